// Tests how a short budget is spent on the rings of lamps, as the package's users see it.
import backlight { Dimmer, Glow, Limits, Output, Panel }
import ./helpers { power_of, row_glow, screen, show_on_screen }
import ./plain

fn lit_count(output: Output) -> Int { output.levels.count(level => level > 0) }

test "the second ring gets only the power that the nearer and the idling lamps leave" {
  (budget, idle_level, levels, first) = each(
    (795, u8(0), [u8(255), 255, 245, 0, 0, 0, 40], 207),
    (640, u8(0), [u8(255), 255, 90, 0, 0, 0, 40], 197),
    (640, u8(8), [u8(255), 255, 66, 8, 8, 8, 40], 195),
    (440, u8(0), [u8(200), 200, 0, 0, 0, 0, 40], 150),
  )

  panel = Panel { width: 7, height: 1, columns: 7, rows: 1, gamma: 1.0 }
  var dimmer = Dimmer.new(panel, row_glow([256, 1024, 2048, 1024, 256]))
  frame = [u32(0xffffff), 0, 0, 0, 0, 0, 0x141414]
  output = dimmer.show(frame, Limits { budget, fade: 255, idle_level })
  expect output.levels == levels
  expect plain.peak(output.view[0]) == first and output.view[6] == frame[6]
}

const corner = 5 * 960 + 5

fn show_corner(code: u32, fade: u8) -> Output {
  var frame = List.filled(960 * 540, u32(0))
  frame[corner] = code * 0x010101
  show_on_screen(frame, Limits { budget: 5000, fade }, spread: 2.0)
}

test "under a wide bell, white in a corner looks brighter than a gray there" {
  fade = each(u8(255), u8(8))
  white = show_corner(255, fade)
  expect power_of(white) == 5000 and lit_count(white) == 25
  expect white.levels.count(level => level == 255) == 16
  expect (plain.peak(white.view[corner]) - 192).abs() <= 1

  gray = show_corner(160, fade)
  expect power_of(gray) == 1980 and plain.peak(gray.view[corner]) == 160
}

// A bell whose table is padded to a reach of 31, with every zero raised to 1.
fn faint_tailed_bell() -> Glow {
  bell = Glow.bell(0.6, 2.0)
  (side, margin) = (63 * 8, (31 - bell.reach) * 8)
  var values = List.filled(side * side, u16(1))
  for at, value in bell.values {
    values[(margin + at / bell.side()) * side + margin + at % bell.side()] = max(value, 1)
  }

  Glow.new(8, 31, values)
}

test "a white pixel in a corner doesn't dim a box for the faint tails of distant lamps" {
  var frame = List.filled_by(960 * 540, at => {
    if 420 <= at % 960 < 540 and 210 <= at / 960 < 330 { u32(0xffffff) } else { 0 }
  })

  frame[corner] = 0xffffff
  var dimmer = Dimmer.new(screen, faint_tailed_bell())
  output = dimmer.show(frame, Limits { budget: 20_000, fade: 255 })
  expect power_of(output) == 20_000 and lit_count(output) == 100
  expect (plain.peak(output.view[corner]) - 235).abs() <= 1 and output.too_dim == 1
}
