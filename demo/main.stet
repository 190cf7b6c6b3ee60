// Plays a short clip through a Dimmer, prints what happens in each frame, and saves a picture with
// a row for every fourth frame. Its columns are the frame, the lamps, the corrected pixels and the
// simulated view. The power budget is cut for the last four frames, and the highlights roll off.
import backlight { Dimmer, Glow, Limits, Output, Panel }
import io
import ./scene

const panel = Panel { width: 480, height: 270, columns: 24, rows: 12 }
const frame_count = 16

fn main() -> u8 {
  [path] = Env.args() else {
    Log.line("usage: demo PICTURE.bmp")
    return 2
  }

  var dimmer = Dimmer.new(panel, Glow.bell(spread: 0.6, strength: 2.0))
  var output = Output {}, sheet = List<u32>()
  Console.print("frame  power  budget  ceiling  too dim  clipped  too bright")
  for number in 1..=frame_count {
    frame = scene.draw(panel.width, panel.height, F64(number) / F64(frame_count + 2))
    limits = limits_for(number)
    dimmer.show_into(frame, limits, edit output)

    power = output.levels.sum(level => Int(level))
    Console.print(
      cell(number, 5)
        + cell(power, 7)
        + cell(limits.budget, 8)
        + cell(output.ceiling, 9)
        + cell(output.too_dim, 9)
        + cell(output.clipped, 9)
        + cell(output.too_bright, 12)
    )

    if number % 4 == 0 {
      lamps = lamp_picture(output.levels)
      add_row(edit sheet, [frame[..], lamps[..], output.corrected[..], output.view[..]])
    }
  }

  io.save("{path}", bmp(4 * (panel.width + 1), sheet))
  0
}

fn limits_for(number: Int) -> Limits {
  budget = if number <= 12 { 12_000 } else { 2_000 }
  Limits { budget, fade: 24, lowest_ceiling: 85, recovery: 8 }
}

fn cell(number: Int, width: Size) -> Text { "{number}".pad_start(width) }

// Draws each lamp's zone as a gray tile.
fn lamp_picture(levels: [u8]) -> List<u32> {
  List.filled_by(panel.width * panel.height, at => {
    column = at % panel.width * panel.columns / panel.width
    row = at / panel.width * panel.rows / panel.height
    u32(levels[row * panel.columns + column]) * 0x010101
  })
}

// Adds the pictures side by side, with a gray line to the right of each and below it.
fn add_row(edit sheet: List<u32>, pictures: [[u32]]) {
  line: u32 = 0x606060
  for y in 0..panel.height {
    for picture in pictures {
      sheet.extend(picture.chunk(y, panel.width))
      sheet.push(line)
    }
  }

  sheet.grow_by(pictures.size * (panel.width + 1), line)
}

// Encodes an uncompressed 32-bit BMP file.
fn bmp(width: Size, pixels: [u32]) -> List<u8> {
  (headers_size, pixels_size) = (54, 4 * pixels.size)
  var file = copy "BM".bytes
  for field in [headers_size + pixels_size, 0, headers_size, 40, width, pixels.size / width] {
    file.put_le32(u32(field))
  }

  file.put_le16(1)   // planes
  file.put_le16(32)  // bits per pixel
  file.grow_to(headers_size, 0)
  for y in reverse 0..pixels.size / width {
    for pixel in pixels.chunk(y, width) { file.put_le32(pixel) }
  }

  file
}
