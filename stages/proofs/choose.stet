// What each ring of lifts achieves, and why a lamp is only lifted for a sample that needs it.
part of choose

spec fn is_short(maps: Shortfall, at: Int) -> Bool {
  0 <= at < maps.needs.size and maps.needs[at] > maps.light[at]
}

spec fn has_short_sample(grid: Grid, maps: Shortfall, zone: Int) -> Bool {
  any at in 0..maps.needs.size { grid.lamp_of(at) == zone and is_short(maps, at) }
}

// The lift meets the need of each of the zone's samples before `end`, or gives it all that there
// is.
spec fn covers(grid: Grid, maps: Shortfall, zone: Int, lift: Int, end: Int) -> Bool {
  lift == whole_lift or every at in 0..end {
    if grid.lamp_of(at) == zone and is_short(maps, at) and maps.room[at] > 0 {
      whole_lift * (Int(maps.needs[at]) - maps.light[at]) <= lift * maps.room[at]
    }
  }
}

spec fn is_lift_for(grid: Grid, maps: Shortfall, zone: Int, lift: Int) -> Bool {
  opaque

  covers(grid, maps, zone, lift, maps.needs.size)
    and (lift == 0 or has_short_sample(grid, maps, zone))
}

// A lamp serves the zones within `ring` that it shines on.
spec fn serves(grid: Grid, lamp: Int, zone: Int, ring: Int) -> Bool {
  grid.distance(lamp, zone) <= ring and grid.shines_on(lamp, zone)
}

// Each lamp has the largest lift of the zones before `end` that it serves.
spec fn is_spread(grid: Grid, lifts: [Lift], ring: Int, lamps: [Lift], end: Int) -> Bool {
  lamps.size == lifts.size
    and end <= lifts.size
    and (every lamp, lift in lamps {
      every zone in 0..end { not serves(grid, lamp, zone, ring) or lift >= lifts[zone] }
    })
    and every lamp, lift in lamps {
      lift == 0 or any zone in 0..end { serves(grid, lamp, zone, ring) and lift == lifts[zone] }
    }
}

// A zone's samples are all in its own rows of the map.
proof fn zone_has_rows(grid: Grid, row: Int, column: Int) {
  require 0 <= row, 0 <= column < grid.columns

  spec zone = grid.glow.samples_per_zone
  spec width = grid.map_width()

  claim every at in 0..grid.sample_count() {
    if grid.lamp_of(at) == row * grid.columns + column {
      row * zone * width <= at < (row + 1) * zone * width
    }
  } by {
    light_map.sample_is_in_zone(grid, at)
    index_splits(row, column, grid.columns)
    quotient_bound(at / width, zone, row + 1)
  }
}

// In each of those rows, they're one run.
proof fn zone_has_run(grid: Grid, row: Int, column: Int, y: Int) {
  spec zone = grid.glow.samples_per_zone
  spec width = grid.map_width()

  require 0 <= row < grid.rows, 0 <= column < grid.columns, row * zone <= y < (row + 1) * zone

  claim 0 <= y * width and y * width + width <= grid.sample_count() and (column + 1) * zone <= width
  claim every at in y * width..y * width + width {
    (grid.lamp_of(at) == row * grid.columns + column)
      == (column * zone <= at - y * width < (column + 1) * zone)
  } by {
    index_splits(row, y - row * zone, zone)
    quotient_bound(at - y * width, zone, column)
  }
}

spec fn lifted(level: Int, lift: Int) -> Int { level + (lift * (255 - level)).ceil_div(whole_lift) }

// Every sample has what the lamps within `ring` owe it, and no lamp is lit for nothing.
pub spec fn has_done_ring(grid: Grid, needs: [u32], levels: [u8], ring: Int) -> Bool {
  gives_what_is_owed(grid, needs, levels, ring)
    and every lamp, level in levels { level == 0 or is_called_for(grid, needs, lamp, max(ring, 0)) }
}

// The levels after each ring, from the first.
pub spec fn are_rings(grid: Grid, needs: [u32], rings: [List<u8>]) -> Bool {
  rationing.only_rise(rings) and every i, levels in rings {
    levels.size == grid.lamp_count()
      and has_done_ring(grid, needs, levels, min(i + 1, grid.glow.reach))
  }
}

// A first guess only lights a lamp that shines on its own zone, if that needs some light.
proof fn guesses_are_called_for(grid: Grid, maps: Shortfall, lifts: [Lift], guesses: [Lift]) {
  require maps.needs.size == grid.sample_count(), is_spread(grid, lifts, 0, guesses, lifts.size)
  require every zone, lift in lifts { is_lift_for(grid, maps, zone, lift) }

  claim every at in 0..maps.needs.size { owed(grid, maps.needs, -1, at) == 0 }

  claim every lamp, lift in guesses { lift == 0 or is_called_for(grid, maps.needs, lamp, 0) }

  prove every lamp in 0..guesses.size {
    every at in 0..maps.needs.size {
      if is_short(maps, at) and serves(grid, lamp, grid.lamp_of(at), 0) {
        is_called_for(grid, maps.needs, lamp, 0)
      }
    }
  } by {
    light_map.no_lamps_give_no_light(grid, at)
    light_map.sample_is_in_zone(grid, at)
  }
}

// What `lift_ring` works out for one ring.
spec data Step {
  grid: Grid,
  maps: Shortfall,
  ring: Int,
  before: [u8],
  left: [u8],
  lifts: [Lift],
  lamp_lifts: [Lift],
}

spec fn Step.leads_to(self, after: [u8]) -> Bool {
  count = @grid.lamp_count()
  0 <= @ring <= @grid.glow.reach
    and @before.size == count
    and @left.size == count
    and @lifts.size == count
    and after.size == count
    and @grid.is_map_of(@before, @grid.glow.reach, @maps.light)
    and @grid.is_map_of(@left, @ring, @maps.room)
    and has_done_ring(@grid, @maps.needs, @before, @ring - 1)
    and is_spread(@grid, @lifts, @ring, @lamp_lifts, count)
    and (every zone, lift in @lifts { is_lift_for(@grid, @maps, zone, lift) })
    and (every lamp, level in @before { @left[lamp] == 255 - level })
    and every lamp, level in @before { after[lamp] == lifted(level, @lamp_lifts[lamp]) }
}

proof fn ring_is_done(step: Step, after: [u8]) {
  require step.leads_to(after)

  spec grid = step.grid
  spec needs = step.maps.needs

  claim has_done_ring(grid, needs, after, step.ring)

  prove every at in 0..needs.size {
    grid.light(after, grid.glow.reach, at) >= owed(grid, needs, step.ring, at)
  } by {
    sample_gets_its_due(step, after, at)
  }

  prove every lamp in 0..after.size {
    every at in 0..needs.size {
      if is_short(step.maps, at) and serves(grid, lamp, grid.lamp_of(at), step.ring) {
        is_called_for(grid, needs, lamp, step.ring)
      }
    }
  } by {
    short_sample_calls_for(step, after, lamp, at)
  }
}

// Each lamp in the ring that shines on the zone rises by at least the zone's lift, so the light
// rises by that share of the room.
proof fn sample_gets_its_due(step: Step, after: [u8], at: Int) {
  require step.leads_to(after), 0 <= at < step.maps.needs.size

  spec grid = step.grid
  spec reach = grid.glow.reach

  claim grid.light(after, reach, at) >= owed(grid, step.maps.needs, step.ring, at)

  light_map.sample_is_in_zone(grid, at)
  spec lift = step.lifts[grid.lamp_of(at)]
  spec rises = range_list(0, after.size).map(lamp => after[lamp].saturating_sub(step.before[lamp]))
  prove every lamp in 0..after.size {
    after[lamp] == step.before[lamp] + rises[lamp]
      and step.lamp_lifts[lamp] * step.left[lamp] <= whole_lift * rises[lamp]
  }

  // Spreading gave at least this zone's lift to each lamp in the ring that lights this sample.
  prove every lamp in 0..after.size {
    grid.cast(lamp, step.ring, at) == 0 or lift * step.left[lamp] <= whole_lift * rises[lamp]
  } by {
    light_map.cast_shines_on_zone(grid, lamp, step.ring, at)
  }

  light_map.light_keeps_order(grid, step.left, lift, step.ring, rises, whole_lift, reach, at)
  light_map.light_adds(grid, step.before, rises, after, reach)
  light_map.light_adds(grid, step.before, step.left, repeated_byte(255, after.size), step.ring)
  light_map.more_gives_more(grid, step.before, step.ring, step.before, reach, at)
  prove covers(grid, step.maps, grid.lamp_of(at), lift, step.maps.needs.size)
}

// A sample that's still short needs more than the rings before could give it.
proof fn short_sample_calls_for(step: Step, after: [u8], lamp: Int, at: Int) {
  spec grid = step.grid

  require step.leads_to(after), is_short(step.maps, at)
  require serves(grid, lamp, grid.lamp_of(at), step.ring)

  claim is_called_for(grid, step.maps.needs, lamp, step.ring)

  spec all_on = repeated_byte(255, grid.lamp_count())
  light_map.more_gives_more(grid, all_on, grid.ring(lamp, at) - 1, all_on, step.ring - 1, at)
}

// Levels that pay for a ring in full settle as they are, and any others want nothing past it.
pub proof fn rationing_serves_nearest_first(
  grid: Grid,
  needs: [u32],
  rings: [List<u8>],
  wanted: [u8],
  limits: Limits,
) {
  require are_rings(grid, needs, rings), rationing.is_rationed(rings, wanted, limits)

  spec reach = grid.glow.reach
  spec settled = even_cap.settled_levels(wanted, limits.budget)

  claim serves_nearest_first(grid, needs, settled, limits.idle_level)

  prove every ring in 1..reach {
    gives_what_is_owed(grid, needs, settled, ring) or every lamp, level in settled {
      level <= limits.idle_level or is_called_for(grid, needs, lamp, ring)
    }
  } by {
    spec i = min(ring, rings.size) - 1
    spec levels = rings[i]
    if ring <= rings.size and wanted.sum() <= limits.budget and is_within(levels, wanted) {
      more_gives_what_is_owed(grid, needs, levels, settled, ring)
    } else {
      calls_reach_farther(grid, needs, i + 1, ring)
    }
  }
}

pub proof fn all_rings_serve_nearest_first(grid: Grid, needs: [u32], levels: [u8], idle_level: u8) {
  require gives_what_is_owed(grid, needs, levels, grid.glow.reach)

  spec all_on = repeated_byte(255, grid.lamp_count())

  claim serves_nearest_first(grid, needs, levels, idle_level)

  prove every ring in 1..grid.glow.reach {
    every at in 0..needs.size {
      grid.full_light(ring, at) <= grid.full_light(grid.glow.reach, at)
    }
  } by {
    light_map.more_gives_more(grid, all_on, ring, all_on, grid.glow.reach, at)
  }
}

pub proof fn more_gives_what_is_owed(grid: Grid, needs: [u32], less: [u8], more: [u8], ring: Int) {
  require less.size == grid.lamp_count(), is_within(less, more)
  require gives_what_is_owed(grid, needs, less, ring)

  claim gives_what_is_owed(grid, needs, more, ring)
}

proof fn calls_reach_farther(grid: Grid, needs: [u32], near: Int, far: Int) {
  require near <= far

  claim every lamp in 0..grid.lamp_count() {
    if is_called_for(grid, needs, lamp, near) { is_called_for(grid, needs, lamp, far) }
  }
}
