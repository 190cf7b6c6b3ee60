// Stamps the lamps' glow into a light map, which has the same samples per zone as the glow's table.
//
// The map holds each lamp's level times its table, with no rounding, so stamps can be added in any
// order and white is 255 times a table's white.
import parallel
import ./glow { Glow, Positive, area }

// A grid of lamps that all have the same glow. Levels and maps are stored row by row.
pub type Grid {
  pub readonly columns: Positive,
  pub readonly rows: Positive,
  pub readonly glow: Glow,
  // The most that a sample of the map can hold.
  pub readonly most_light: u32,
}

pub type GridError = map_too_large | light_overflows

pub fn Grid.new(columns: Positive, rows: Positive, take glow: Glow) -> Grid fails GridError {
  lamps = area(columns, rows) else fail :map_too_large
  if area(lamps, glow.samples_per_zone * glow.samples_per_zone) is none { fail :map_too_large }
  most_light = u32.of(255 * glow.overlap()) else fail :light_overflows
  Grid { columns, rows, glow, most_light }
}

pub fn Grid.lamp_count(self) -> Size { @columns * @rows }

pub fn Grid.map_width(self) -> Size { @columns * @glow.samples_per_zone }

pub fn Grid.map_height(self) -> Size { @rows * @glow.samples_per_zone }

pub fn Grid.dark_map(self) -> List<u32> { List.filled(@map_width() * @map_height(), u32(0)) }

// Adds the light that each lamp casts on the zones within `reach` of its own. The levels that are
// stamped for a lamp into one map must add up to 255 at most.
pub fn Grid.stamp(self, levels: [u8], reach: Size, edit map: [u32]) {
  require levels.size == @lamp_count(), reach <= @glow.reach
  require map.size == @map_width() * @map_height()

  // Each pass gathers the light on one row of zones, so no two write the same sample.
  band_size = @map_width() * @glow.samples_per_zone
  parallel.each_index(@rows, row => @stamp_band(levels, reach, row, edit map.chunk(row, band_size)))
}

simd fn Grid.stamp_band(self, levels: [u8], reach: Size, row: Size, edit band: [u32]) {
  (zone, side, width) = (@glow.samples_per_zone, @glow.side(), @map_width())
  for lamp_row in max(row - reach, 0)..min(row + reach + 1, @rows) {
    top = (row - lamp_row + @glow.reach) * zone
    for column, level in levels.chunk(lamp_row, @columns) {
      if level == 0 { continue }
      (first, end) = (max(column - reach, 0), min(column + reach + 1, @columns))
      (left, length) = ((first - column + @glow.reach) * zone, (end - first) * zone)
      for y in 0..zone {
        (from, to) = ((top + y) * side + left, y * width + first * zone)
        add_scaled(@glow.values[from..from + length], level, edit band[to..to + length])
      }
    }
  }
}

inline fn add_scaled(values: [u16], level: u8, edit light: [u32]) {
  require values.size == light.size

  // This never wraps, since Grid.new found that the light of all lamps at full fits.
  for i in 0..light.size { light[i] = light[i] +% u32(values[i]) * u32(level) }
}
