// Stamps the lamps' glow into a light map, which has the same samples per zone as the glow's table.
//
// The map holds each lamp's level times its table, with no rounding, so stamps can be added in any
// order. So white in a map, `curve.map_white`, is 255 times a table's.
part proofs/light_map

import parallel
import ./glow { Glow, Positive, max_side }

// A grid of lamps that all have the same glow. Levels and maps are stored row by row.
pub type Grid {
  pub readonly columns: Positive,
  pub readonly rows: Positive,
  pub readonly glow: Glow,
  // The most that a sample of the map can hold.
  pub readonly most_light: u32,
  // Whether each zone of the glow's table has any light in it.
  lit_zones: List<Bool>,
}
  where columns <= max_side
    and rows <= max_side
    and columns * glow.samples_per_zone <= max_side
    and rows * glow.samples_per_zone <= max_side
    and lit_zones.size == (2 * glow.reach + 1) * (2 * glow.reach + 1)
  claim @glow.overlaps_at_most(@most_light / 255)
  claim @glow.has_lit_zones(@lit_zones)

pub type GridError = map_too_large | light_overflows

pub fn Grid.new(columns: Positive, rows: Positive, take glow: Glow) -> Grid fails GridError {
  claim if succeeds {
    result.columns == columns and result.rows == rows and identical(result.glow, glow)
  }

  if max(columns, rows) > max_side / glow.samples_per_zone { fail :map_too_large }
  most_light = u32.of(glow.overlap())?.checked_mul(255) else fail :light_overflows
  Grid { columns, rows, lit_zones: glow.lit_zones(), glow, most_light }
}

pub fn Grid.lamp_count(self) -> Size { @columns * @rows }

pub fn Grid.map_width(self) -> Size { @columns * @glow.samples_per_zone }

pub fn Grid.map_height(self) -> Size { @rows * @glow.samples_per_zone }

pub fn Grid.sample_count(self) -> Size { @map_width() * @map_height() }

// Whether a lamp casts any light on the zone that's this far below its own and to the right.
pub inline fn Grid.casts_light(self, down: Int, right: Int) -> Bool {
  require -@glow.reach <= down <= @glow.reach, -@glow.reach <= right <= @glow.reach

  claim result == @glow.has_light(down + @glow.reach, right + @glow.reach)

  (row, column, zones) = (down + @glow.reach, right + @glow.reach, 2 * @glow.reach + 1)
  @lit_zones[row * zones + column]
}

// The borders between zones that no light crosses.
pub data Walls { between_columns: Bool, between_rows: Bool }

pub fn Grid.walls(self) -> Walls {
  claim result.between_columns == @glow.stays_in_column()
  claim result.between_rows == @glow.stays_in_row()

  zones = 2 * @glow.reach + 1
  var walls = Walls { between_columns: true, between_rows: true }
  for row in 0..zones {
    for column in 0..zones {
      prove @lit_zones[row * zones + column] == @glow.has_light(row, column)
      if not @lit_zones[row * zones + column] { continue }
      if column != @glow.reach { walls.between_columns = false }
      if row != @glow.reach { walls.between_rows = false }
      if not (walls.between_columns or walls.between_rows) { return walls }
    }
  }

  walls
}

pub fn Grid.dark_map(self) -> List<u32> {
  claim result.size == @sample_count()
  claim every at in 0..result.size { result[at] == 0 }

  List.filled(@sample_count(), u32(0))
}

// Sets the map to the light that each lamp casts on the zones within `reach` of its own.
pub fn Grid.draw(self, levels: [u8], reach: Size, edit map: [u32]) {
  require levels.size == @lamp_count(), reach <= @glow.reach, map.size == @sample_count()

  claim @is_map_of(levels, reach, map)

  proof light_fits(self, levels, reach)
  map.fill(0)
  @stamp(levels, reach, edit map)
}

// Adds the light that each lamp casts on the zones within `reach` of its own. There's always room
// for it if the levels that are stamped for a lamp into one map add up to 255 at most.
pub fn Grid.stamp(self, levels: [u8], reach: Size, edit map: [u32]) {
  require levels.size == @lamp_count(), reach <= @glow.reach, map.size == @sample_count()
  proved require every at in 0..map.size { map[at] + @light(levels, reach, at) <= u32.max_value() }

  claim every at in 0..map.size { map[at] == (old map)[at] + @light(levels, reach, at) }

  // Each pass gathers the light on one row of zones, so no two write the same sample.
  band_size = @map_width() * @glow.samples_per_zone
  parallel.each_index(@rows, row => {
    @stamp_band(levels, reach, row, edit map.chunk(row, band_size))
  })
}

simd fn Grid.stamp_band(self, levels: [u8], reach: Size, row: Size, edit band: [u32]) {
  require levels.size == @lamp_count(), reach <= @glow.reach, row < @rows
  require band.size == @map_width() * @glow.samples_per_zone

  spec start = row * band.size

  proved require every i in 0..band.size {
    band[i] + @light(levels, reach, start + i) <= u32.max_value()
  }

  claim every i in 0..band.size { band[i] == (old band)[i] + @light(levels, reach, start + i) }

  proof far_rows_add_nothing(self, levels, reach, row)
  for lamp_row in max(row - reach, 0)..min(row + reach + 1, @rows) {
    for column, level in levels.chunk(lamp_row, @columns) {
      invariant every i in 0..band.size {
        band[i]
          == (old band)[i] + @light_of_first(lamp_row * @columns + column, levels, reach, start + i)
      }

      spec lamp = lamp_row * @columns + column
      prove every i in 0..band.size {
        @light_of_first(lamp, levels, reach, start + i) + level * @cast(lamp, reach, start + i)
          == @light_of_first(lamp + 1, levels, reach, start + i)
      }

      prove every i in 0..band.size {
        @light_of_first(lamp + 1, levels, reach, start + i) <= @light(levels, reach, start + i)
      } by {
        more_lamps_give_more(self, lamp + 1, @lamp_count(), levels, reach, start + i)
      }

      if level != 0 { @stamp_lamp(lamp_row, column, level, reach, row, edit band) }
    }
  }
}

inline fn Grid.stamp_lamp(
  self,
  lamp_row: Size,
  column: Size,
  level: u8,
  reach: Size,
  row: Size,
  edit band: [u32],
) {
  require lamp_row < @rows, column < @columns, reach <= @glow.reach, row < @rows
  require row - reach <= lamp_row <= row + reach, band.size == @map_width() * @glow.samples_per_zone

  spec start = row * band.size
  spec lamp = lamp_row * @columns + column

  proved require every i in 0..band.size {
    band[i] + level * @cast(lamp, reach, start + i) <= u32.max_value()
  }

  claim every i in 0..band.size {
    band[i] == (old band)[i] + level * @cast(lamp, reach, start + i)
  }

  (zone, side, width) = (@glow.samples_per_zone, @glow.side(), @map_width())
  top = (row - lamp_row + @glow.reach) * zone
  (first, end) = (max(column - reach, 0), min(column + reach + 1, @columns))
  (left, length) = ((first - column + @glow.reach) * zone, (end - first) * zone)
  for y in 0..zone {
    invariant every i in 0..band.size {
      band[i]
        == (old band)[i] + if i < y * width { level * @cast(lamp, reach, start + i) } else { 0 }
    }

    (from, to) = ((top + y) * side + left, y * width + first * zone)
    prove 0 <= from and from + length <= @glow.values.size
    prove y * width <= to and to + length <= y * width + width <= band.size
    prove every i in y * width..y * width + width {
      @cast(lamp, reach, start + i)
        == if to <= i < to + length { Int(@glow.values[from + i - to]) } else { 0 }
    } by {
      cast_on_row(self, lamp_row, column, reach, row, y, i - y * width)
    }

    add_scaled(@glow.values[from..from + length], level, edit band[to..to + length])
  }
}

inline fn add_scaled(values: [u16], level: u8, edit light: [u32]) {
  require values.size == light.size
  proved require every i in 0..light.size { light[i] + level * values[i] <= u32.max_value() }

  claim every i in 0..light.size { light[i] == (old light)[i] + level * values[i] }

  // The claim shows that this never wraps, where a guard would slow the loop down.
  for i in 0..light.size { light[i] = light[i] +% u32(values[i]) * u32(level) }
}

pub spec fn Grid.is_map_of(self, levels: [u8], reach: Int, map: [u32]) -> Bool {
  map.size == @sample_count() and every at in 0..map.size { map[at] == @light(levels, reach, at) }
}

// The column and the row of the zone that a sample is in.
pub spec fn Grid.zone_column(self, at: Int) -> Int { at % @map_width() / @glow.samples_per_zone }

pub spec fn Grid.zone_row(self, at: Int) -> Int { at / @map_width() / @glow.samples_per_zone }

// Which ring around a sample's zone a lamp is in. The zone's own lamp is ring 0.
pub spec fn Grid.ring(self, lamp: Int, at: Int) -> Int {
  max((lamp % @columns - @zone_column(at)).abs(), (lamp / @columns - @zone_row(at)).abs())
}

// The lamp of the zone that a sample is in.
pub spec fn Grid.lamp_of(self, at: Int) -> Int { @zone_row(at) * @columns + @zone_column(at) }

// Which ring around one lamp another is in.
pub spec fn Grid.distance(self, lamp: Int, other: Int) -> Int {
  max((lamp % @columns - other % @columns).abs(), (lamp / @columns - other / @columns).abs())
}

// Whether a lamp casts any light on the zone of another lamp, or on its own.
pub spec fn Grid.shines_on(self, lamp: Int, zone: Int) -> Bool {
  @glow.has_light(
    row: zone / @columns - lamp / @columns + @glow.reach,
    column: zone % @columns - lamp % @columns + @glow.reach,
  )
}

// The light that each level of a lamp casts on a sample, or 0 if it's farther than `reach`.
pub spec fn Grid.cast(self, lamp: Int, reach: Int, at: Int) -> Int {
  opaque

  claim result >= 0
  claim result == 0 or @ring(lamp, at) <= reach

  if @ring(lamp, at) > reach { return 0 }
  @glow.sample(
    x: at % @map_width() % @glow.samples_per_zone,
    y: at / @map_width() % @glow.samples_per_zone,
    row: @zone_row(at) - lamp / @columns + @glow.reach,
    column: @zone_column(at) - lamp % @columns + @glow.reach,
  )
}

// The light on a sample from all the lamps within `reach` of it.
pub spec fn Grid.light(self, levels: [u8], reach: Int, at: Int) -> Int {
  @light_of_first(@lamp_count(), levels, reach, at)
}

// The same, with every lamp at full.
pub spec fn Grid.full_light(self, reach: Int, at: Int) -> Int {
  @light(repeated_byte(255, @lamp_count()), reach, at)
}

pub spec fn Grid.light_of_first(self, count: Int, levels: [u8], reach: Int, at: Int) -> Int {
  claim result >= 0

  if count <= 0 { return 0 }
  level = levels.get(count - 1) else 0
  @light_of_first(count - 1, levels, reach, at) + level * @cast(count - 1, reach, at)
}
