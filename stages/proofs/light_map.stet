// Where a stamp lands, and why the lamps' light never overflows a map.
part of light_map

// Where a sample of a band is.
proof fn place_in_band(grid: Grid, row: Int, y: Int, x: Int) {
  require 0 <= row, 0 <= y < grid.glow.samples_per_zone, 0 <= x < grid.map_width()

  spec zone = grid.glow.samples_per_zone
  spec width = grid.map_width()
  spec at = row * (width * zone) + y * width + x

  claim at % width == x and at / width % zone == y and grid.zone_row(at) == row
}

// A lamp casts one stretch of its table on one stretch of a row of samples.
proof fn cast_on_row(grid: Grid, lamp_row: Int, column: Int, reach: Int, row: Int, y: Int, x: Int) {
  spec glow = grid.glow
  spec zone = glow.samples_per_zone
  spec width = grid.map_width()

  require 0 <= lamp_row, 0 <= column < grid.columns, 0 <= reach <= glow.reach
  require 0 <= row, (row - lamp_row).abs() <= reach, 0 <= y < zone, 0 <= x < width

  spec at = row * (width * zone) + y * width + x
  spec from =
    ((row - lamp_row + glow.reach) * zone + y) * glow.side() + (glow.reach - column) * zone + x

  claim if max(column - reach, 0) * zone <= x < min(column + reach + 1, grid.columns) * zone {
    glow.values.get(from) is some(value)
      and grid.cast(lamp_row * grid.columns + column, reach, at) == value
  } else {
    grid.cast(lamp_row * grid.columns + column, reach, at) == 0
  }

  place_in_band(grid, row, y, x)
  index_splits(lamp_row, column, grid.columns)
  quotient_bound(x, zone, max(column - reach, 0))
  quotient_bound(x, zone, min(column + reach + 1, grid.columns))
  spec table_column = x / zone - column + glow.reach
  if 0 <= table_column <= 2 * glow.reach {
    index_fits(
      (row - lamp_row + glow.reach) * zone + y,
      table_column * zone + x % zone,
      glow.side(),
      glow.side(),
    )
  }
}

pub proof fn index_fits(row: Int, column: Int, rows: Int, columns: Int) {
  require 0 <= row < rows, 0 <= column < columns

  claim 0 <= row * columns + column < rows * columns
}

proof fn more_lamps_give_more(
  grid: Grid,
  fewer: Int,
  more: Int,
  levels: [u8],
  reach: Int,
  at: Int,
) {
  require fewer <= more
  decreases more - fewer

  claim grid.light_of_first(fewer, levels, reach, at)
    <= grid.light_of_first(more, levels, reach, at)

  if fewer < more {
    more_lamps_give_more(grid, fewer, more - 1, levels, reach, at)
  }
}

proof fn far_lamps_add_nothing(grid: Grid, from: Int, to: Int, levels: [u8], reach: Int, at: Int) {
  require 0 <= from <= to, every lamp in from..to { grid.ring(lamp, at) > reach }
  decreases to - from

  claim grid.light_of_first(from, levels, reach, at) == grid.light_of_first(to, levels, reach, at)

  if from < to { far_lamps_add_nothing(grid, from, to - 1, levels, reach, at) }
}

// A band gets all of its light from the rows of lamps within reach.
proof fn far_rows_add_nothing(grid: Grid, levels: [u8], reach: Int, row: Int) {
  require 0 <= row < grid.rows, 0 <= reach

  spec width = grid.map_width()
  spec size = width * grid.glow.samples_per_zone
  spec first = max(row - reach, 0)
  spec end = min(row + reach + 1, grid.rows)

  claim every i in 0..size {
    grid.light_of_first(first * grid.columns, levels, reach, row * size + i) == 0
      and grid.light_of_first(end * grid.columns, levels, reach, row * size + i)
        == grid.light(levels, reach, row * size + i)
  } by {
    spec at = row * size + i
    prove grid.zone_row(at) == row

    // The lamps in the rows before the first are out of reach.
    prove every lamp in 0..first * grid.columns { grid.ring(lamp, at) > reach }

    far_lamps_add_nothing(grid, 0, first * grid.columns, levels, reach, at)
    far_lamps_add_nothing(grid, end * grid.columns, grid.lamp_count(), levels, reach, at)
  }
}

// No levels give a sample more than `most_light`, since no two lamps light it with the same zone of
// the table.
pub proof fn light_fits(grid: Grid, levels: [u8], reach: Int) {
  claim every at in 0..grid.sample_count() { grid.light(levels, reach, at) <= grid.most_light } by {
    rows_fit(grid, grid.rows, levels, reach, at)
  }
}

// The first rows of lamps use the last rows of the table.
proof fn rows_fit(grid: Grid, rows: Int, levels: [u8], reach: Int, at: Int) {
  require 0 <= rows

  spec glow = grid.glow
  spec x = at % grid.map_width() % glow.samples_per_zone
  spec y = at / grid.map_width() % glow.samples_per_zone
  spec unused = grid.zone_row(at) + glow.reach + 1 - rows

  claim grid.light_of_first(rows * grid.columns, levels, reach, at)
    <= 255 * (glow.total(x, y, 2 * glow.reach + 1) - glow.total(x, y, unused))

  if rows == 0 {
    total_is_whole(glow, x, y, unused)
  } else {
    rows_fit(grid, rows - 1, levels, reach, at)
    columns_fit(grid, rows - 1, grid.columns, levels, reach, at)
  }
}

proof fn columns_fit(grid: Grid, row: Int, columns: Int, levels: [u8], reach: Int, at: Int) {
  require 0 <= row, 0 <= columns <= grid.columns

  spec glow = grid.glow
  spec x = at % grid.map_width() % glow.samples_per_zone
  spec y = at / grid.map_width() % glow.samples_per_zone
  spec table_row = grid.zone_row(at) + glow.reach - row
  spec unused = grid.zone_column(at) + glow.reach + 1 - columns

  claim grid.light_of_first(row * grid.columns + columns, levels, reach, at)
      - grid.light_of_first(row * grid.columns, levels, reach, at)
    <= 255 * (
      glow.row_total(x, y, table_row, 2 * glow.reach + 1) - glow.row_total(x, y, table_row, unused)
    )

  if columns == 0 {
    row_total_is_whole(glow, x, y, table_row, unused)
  } else {
    columns_fit(grid, row, columns - 1, levels, reach, at)
    index_splits(row, columns - 1, grid.columns)
  }
}

proof fn row_is_empty(glow: Glow, x: Int, y: Int, row: Int, columns: Int) {
  claim 0 <= row <= 2 * glow.reach or glow.row_total(x, y, row, columns) == 0
}

proof fn row_total_is_whole(glow: Glow, x: Int, y: Int, row: Int, columns: Int) {
  decreases (columns - 2 * glow.reach - 1).abs()

  claim glow.row_total(x, y, row, columns) <= glow.row_total(x, y, row, 2 * glow.reach + 1)

  if columns <= 2 * glow.reach { row_total_is_whole(glow, x, y, row, columns + 1) }
  if columns > 2 * glow.reach + 1 { row_total_is_whole(glow, x, y, row, columns - 1) }
}

proof fn total_is_whole(glow: Glow, x: Int, y: Int, rows: Int) {
  decreases (rows - 2 * glow.reach - 1).abs()

  claim glow.total(x, y, rows) <= glow.total(x, y, 2 * glow.reach + 1)

  row_is_empty(glow, x, y, rows - 1, 2 * glow.reach + 1)
  if rows <= 2 * glow.reach { total_is_whole(glow, x, y, rows + 1) }
  if rows > 2 * glow.reach + 1 { total_is_whole(glow, x, y, rows - 1) }
}

// Light adds up.
pub proof fn light_adds(grid: Grid, first: [u8], second: [u8], both: [u8], reach: Int) {
  require first.size == grid.lamp_count(), second.size == first.size, both.size == first.size
  require every lamp in 0..both.size { both[lamp] == first[lamp] + second[lamp] }

  claim every at in 0..grid.sample_count() {
    grid.light(both, reach, at) == grid.light(first, reach, at) + grid.light(second, reach, at)
  } by {
    prove every count in 0..both.size + 1 {
      grid.light_of_first(count, both, reach, at)
        == grid.light_of_first(count, first, reach, at)
          + grid.light_of_first(count, second, reach, at)
    }
  }
}

pub proof fn lamps_off_give_no_light(grid: Grid, levels: [u8], reach: Int) {
  require every level in levels { level == 0 }

  claim every at in 0..grid.sample_count() { grid.light(levels, reach, at) == 0 } by {
    prove every count in 0..grid.lamp_count() + 1 {
      grid.light_of_first(count, levels, reach, at) == 0
    }
  }
}

pub proof fn sample_is_in_zone(grid: Grid, at: Int) {
  require 0 <= at < grid.sample_count()

  claim 0 <= grid.zone_row(at) < grid.rows and 0 <= grid.zone_column(at) < grid.columns
  claim 0 <= grid.lamp_of(at) < grid.lamp_count()
  claim grid.lamp_of(at) / grid.columns == grid.zone_row(at)
  claim grid.lamp_of(at) % grid.columns == grid.zone_column(at)
}

// A lamp that casts light on a sample shines on its zone.
pub proof fn cast_shines_on_zone(grid: Grid, lamp: Int, reach: Int, at: Int) {
  require 0 <= at < grid.sample_count()

  claim grid.cast(lamp, reach, at) == 0 or grid.shines_on(lamp, grid.lamp_of(at))

  sample_is_in_zone(grid, at)
}

// If each lamp that lights a sample from within `near` is in some proportion to its other level, so
// is the light.
pub proof fn light_keeps_order(
  grid: Grid,
  less: [u8],
  scale: Int,
  near: Int,
  more: [u8],
  other_scale: Int,
  far: Int,
  at: Int,
) {
  require less.size == grid.lamp_count(),
    more.size == less.size,
    0 <= scale,
    0 <= other_scale,
    near <= far
  require every lamp in 0..less.size {
    grid.cast(lamp, near, at) == 0 or scale * less[lamp] <= other_scale * more[lamp]
  }

  claim scale * grid.light(less, near, at) <= other_scale * grid.light(more, far, at)

  prove every lamp in 0..less.size {
    scale * less[lamp] * grid.cast(lamp, near, at)
      <= other_scale * more[lamp] * grid.cast(lamp, far, at)
  }

  prove every count in 0..less.size + 1 {
    scale * grid.light_of_first(count, less, near, at)
      <= other_scale * grid.light_of_first(count, more, far, at)
  }
}

pub proof fn more_gives_more(grid: Grid, less: [u8], near: Int, more: [u8], far: Int, at: Int) {
  require less.size == grid.lamp_count(), more.size == less.size, near <= far
  require every lamp in 0..less.size { less[lamp] <= more[lamp] }

  claim grid.light(less, near, at) <= grid.light(more, far, at)

  light_keeps_order(grid, less, 1, near, more, 1, far, at)
}

pub proof fn no_lamps_give_no_light(grid: Grid, at: Int) { claim grid.full_light(-1, at) == 0 }
