// Slow and obvious versions of the package's stages, which call none of its code.
import /stages/glow { Glow }

// The light on each sample, from asking every lamp in turn.
pub fn light_map(columns: Int, rows: Int, glow: Glow, levels: [u8]) -> List<Int> {
  zone = glow.samples_per_zone
  (side, width) = ((2 * glow.reach + 1) * zone, columns * zone)
  List.filled_by(width * rows * zone, at => {
    var light = 0
    for lamp, level in levels {
      x = at % width - (lamp % columns - glow.reach) * zone
      y = at / width - (lamp / columns - glow.reach) * zone
      if 0 <= x < side and 0 <= y < side { light += Int(level) * glow.values[y * side + x] }
    }

    light
  })
}
