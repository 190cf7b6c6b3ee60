// Draws a clip that's hard on a backlight: a moon crossing a dark sky, above white subtitles.

const caption = [
  "#...#..###..#......###...###.",
  "#...#.#...#.#.....#...#.#....",
  "#####.#####.#.....#...#..###.",
  "#...#.#...#.#.....#...#.....#",
  "#...#.#...#.#####..###..####.",
]

// The moon goes from the left edge to the right as `time` goes from 0 to 1.
pub fn draw(width: Size, height: Size, time: F64) -> List<u32> {
  List.filled_by(width * height, at => {
    color_at(F64(at % width) / F64(width) * 16.0, F64(at / width) / F64(height) * 9.0, time)
  })
}

// The scene is 16 units wide and 9 high.
fn color_at(x: F64, y: F64, time: F64) -> u32 {
  if is_lettering(x, y) { return 0xffffff }
  if y > 5.9 + 0.4 * (0.7 * x).sin() + 0.15 * (2.3 * x).sin() { return 0 }
  if (x - 16.0 * time).powi(2) + (y - 2.0).powi(2) < 0.45 { return 0xfff4d8 }

  dusk = (y / 6.5).powi(3) * (0.35 + x / 25.0)
  (channel(0.03 + 0.8 * dusk) << 16) | (channel(0.04 + 0.35 * dusk) << 8) | channel(0.14)
}

fn is_lettering(x: F64, y: F64) -> Bool {
  row = caption.get(((y - 7.6) * 7.0).floor().to_int_clamped(-1, 99)) else return false
  row.get(((x - 5.9) * 7.0).floor().to_int_clamped(-1, 99)) == '#'
}

fn channel(share: F64) -> u32 { u32((255.0 * share).to_int_clamped(0, 255)) }
