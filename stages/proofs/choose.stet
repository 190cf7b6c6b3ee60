// What each ring of lifts achieves, and why a lamp is only lifted for a sample that needs it.
part of choose

// The sample is short of light, and may ask this ring for it.
spec fn is_short(maps: Shortfall, ring: Int, at: Int) -> Bool {
  0 <= at < maps.needs.size
    and maps.needs[at] > maps.light[at]
    and (ring <= 1 or maps.needs[at] <= maps.full[at])
}

spec fn has_short_sample(grid: Grid, maps: Shortfall, ring: Int, zone: Int) -> Bool {
  any at in 0..maps.needs.size { grid.lamp_of(at) == zone and is_short(maps, ring, at) }
}

// The lift meets the need of each of the zone's samples before `end`, or gives it all that there
// is.
spec fn covers(grid: Grid, maps: Shortfall, ring: Int, zone: Int, lift: Int, end: Int) -> Bool {
  lift == whole_lift or every at in 0..end {
    if grid.lamp_of(at) == zone and is_short(maps, ring, at) and maps.room[at] > 0 {
      whole_lift * (Int(maps.needs[at]) - maps.light[at]) <= lift * maps.room[at]
    }
  }
}

spec fn is_lift_for(grid: Grid, maps: Shortfall, ring: Int, zone: Int, lift: Int) -> Bool {
  opaque

  covers(grid, maps, ring, zone, lift, maps.needs.size)
    and (lift == 0 or has_short_sample(grid, maps, ring, zone))
}

// Each lamp has the largest lift of the zones before `end` that are within `ring` of it.
spec fn is_spread(grid: Grid, lifts: [Lift], ring: Int, lamps: [Lift], end: Int) -> Bool {
  lamps.size == lifts.size
    and end <= lifts.size
    and (every lamp, lift in lamps {
      every zone in 0..end { grid.distance(lamp, zone) > ring or lift >= lifts[zone] }
    })
    and every lamp, lift in lamps {
      lift == 0 or any zone in 0..end { grid.distance(lamp, zone) <= ring and lift == lifts[zone] }
    }
}

// A zone's samples are all in its own rows of the map.
proof fn zone_has_rows(grid: Grid, row: Int, column: Int) {
  require 0 <= row, 0 <= column < grid.columns

  spec zone = grid.glow.samples_per_zone
  spec width = grid.map_width()

  claim every at in 0..grid.sample_count() {
    if grid.lamp_of(at) == row * grid.columns + column {
      row * zone * width <= at < (row + 1) * zone * width
    }
  } by {
    light_map.sample_is_in_zone(grid, at)
    index_splits(row, column, grid.columns)
    quotient_bound(at / width, zone, row)
    quotient_bound(at / width, zone, row + 1)
    quotient_bound(at, width, row * zone)
    quotient_bound(at, width, (row + 1) * zone)
  }
}

// In each of those rows, they're one run.
proof fn zone_has_run(grid: Grid, row: Int, column: Int, y: Int) {
  spec zone = grid.glow.samples_per_zone
  spec width = grid.map_width()

  require 0 <= row < grid.rows, 0 <= column < grid.columns, row * zone <= y < (row + 1) * zone

  claim 0 <= y * width and y * width + width <= grid.sample_count() and (column + 1) * zone <= width
  claim every at in y * width..y * width + width {
    (grid.lamp_of(at) == row * grid.columns + column)
      == (column * zone <= at - y * width < (column + 1) * zone)
  } by {
    index_splits(y, at - y * width, width)
    index_splits(row, y - row * zone, zone)
    quotient_bound(at - y * width, zone, column)
    quotient_bound(at - y * width, zone, column + 1)
  }
}
