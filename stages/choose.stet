// Chooses the lamp levels that a picture wants, before any limit on power or fading.
//
// Each lamp starts at the level that would light its zone if every other lamp matched it. A zone
// that's still short then raises its own lamp, then the ring of lamps around it, and so on outward,
// so that extra light, and the halo that comes with it, stays as close to a highlight as it can.
// A lamp that casts no light on a zone is never raised for it, even if the zone is its own.
// All zones take each step together, so the result doesn't depend on the order of the lamps.
part proofs/choose

import parallel
import ./even_cap { is_within }
import ./light_map { Grid }
import ./limits { Limits }
import ./rationing

// A lift is a share of the levels that a lamp has left, in 256ths.
const whole_lift = 256

type Lift = Int where 0 <= it <= whole_lift

pub type Chooser {
  // The light map with every lamp at full.
  pub readonly full: List<u32>,
}

pub fn Chooser.new(grid: Grid) -> Chooser {
  claim result.is_for(grid)

  var full = grid.dark_map()
  grid.draw(List.filled(grid.lamp_count(), u8(255)), grid.glow.reach, edit full)
  Chooser { full }
}

// Returns the levels after the first ring, and after each later ring that's needed. The last ones
// meet the need of every sample whose need the lamps can meet.
pub fn Chooser.levels_by_ring(self, grid: Grid, needs: [u32]) -> List<List<u8>> {
  require needs.size == grid.sample_count(), needs.size == @full.size
  proved require @is_for(grid)

  claim result.size >= 1 and are_rings(grid, needs, result)
  claim has_done_ring(grid, needs, result[result.size - 1], grid.glow.reach)

  // The light so far, and what the lamps in a ring could add to it.
  var light = grid.dark_map(), room = grid.dark_map()
  var levels = List.filled(grid.lamp_count(), u8(0)), rings = List<List<u8>>()
  proof light_map.lamps_off_give_no_light(grid, levels, grid.glow.reach)
  maps = Shortfall { needs, light, room: @full }
  lifts = zone_lifts(grid, maps)
  guesses = spread(grid, lifts, 0)
  proof guesses_are_called_for(grid, maps, lifts, guesses)
  raise(grid, guesses, edit levels, edit light)

  for ring in 0..grid.glow.reach + 1 {
    invariant has_done_ring(grid, needs, levels, ring - 1)
    invariant rings.size == max(ring - 2, 0) and are_rings(grid, needs, rings)
    invariant every earlier in rings { is_within(earlier, levels) }

    if are_met(needs, light) { break }
    if ring > 1 { rings.push(levels) }
    lift_ring(grid, needs, ring, edit levels, edit light, edit room)
  }

  rings.push(levels)
  rings
}

// Whether these levels give every sample its need.
pub fn meets_needs(grid: Grid, levels: [u8], needs: [u32]) -> Bool {
  require levels.size == grid.lamp_count(), needs.size == grid.sample_count()

  claim result == every at, need in needs { need <= grid.light(levels, grid.glow.reach, at) }

  var light = grid.dark_map()
  grid.draw(levels, grid.glow.reach, edit light)
  are_met(needs, light)
}

simd fn are_met(needs: [u32], light: [u32]) -> Bool {
  require light.size == needs.size

  claim result == every at in 0..needs.size { needs[at] <= light[at] }

  for at in 0..needs.size {
    if needs[at] > light[at] { return false }
  }

  true
}

// Lifts the lamps within `ring` of each zone that's still short.
fn lift_ring(
  grid: Grid,
  needs: [u32],
  ring: Size,
  edit levels: [u8],
  edit light: [u32],
  edit room: [u32],
) {
  require needs.size == grid.sample_count(), light.size == needs.size, room.size == needs.size
  require levels.size == grid.lamp_count(), ring <= grid.glow.reach
  proved require grid.is_map_of(levels, grid.glow.reach, light)
  proved require has_done_ring(grid, needs, levels, ring - 1)

  claim grid.is_map_of(levels, grid.glow.reach, light)
  claim has_done_ring(grid, needs, levels, ring) and is_within(old levels, levels)

  left = levels.map(level => 255 - level)
  grid.draw(left, ring, edit room)
  maps = Shortfall { needs, light, room }
  lifts = zone_lifts(grid, maps)
  lamp_lifts = spread(grid, lifts, ring)
  spec step = Step { grid, maps, ring, before: levels, left, lifts, lamp_lifts }
  raise(grid, lamp_lifts, edit levels, edit light)
  proof ring_is_done(step, levels)
}

// Lifts the lamps, rounding up, and adds what they gain to the light so far.
fn raise(grid: Grid, lifts: [Lift], edit levels: [u8], edit light: [u32]) {
  require levels.size == grid.lamp_count(), lifts.size == levels.size
  require light.size == grid.sample_count()
  proved require grid.is_map_of(levels, grid.glow.reach, light)

  claim grid.is_map_of(levels, grid.glow.reach, light)
  claim every lamp, level in levels { level == lifted((old levels)[lamp], lifts[lamp]) }

  var rises = List<u8>()
  for i, edit level in levels {
    invariant rises.size == i
    invariant every lamp in 0..levels.size {
      levels[lamp] == (old levels)[lamp] + if lamp < i { rises[lamp] } else { 0 }
    }

    rise = u8((lifts[i] * (255 - level)).ceil_div(whole_lift))
    level += rise
    rises.push(rise)
  }

  proof light_map.light_adds(grid, old levels, rises, levels, grid.glow.reach)
  proof light_map.light_fits(grid, levels, grid.glow.reach)
  grid.stamp(rises, grid.glow.reach, edit light)
}

// Three maps of the same size.
data Shortfall { needs: [u32], light: [u32], room: [u32] }
  where light.size == needs.size and room.size == needs.size

// For each zone, the least lift of the lamps behind `room` that would meet all its samples' needs.
fn zone_lifts(grid: Grid, maps: Shortfall) -> List<Lift> {
  require maps.needs.size == grid.sample_count()

  claim result.size == grid.lamp_count()
  claim every zone, lift in result { is_lift_for(grid, maps, zone, lift) }

  var lifts = List.filled(grid.lamp_count(), Lift(0))
  parallel.each_index(grid.rows, row => {
    lift_row(grid, maps, row, edit lifts.chunk(row, grid.columns))
  })

  lifts
}

inline fn lift_row(grid: Grid, maps: Shortfall, row: Size, edit lifts: [Lift]) {
  require maps.needs.size == grid.sample_count(), row < grid.rows, lifts.size == grid.columns

  claim every column, lift in lifts { is_lift_for(grid, maps, row * grid.columns + column, lift) }

  for column in 0..grid.columns { lifts[column] = zone_lift(grid, maps, row, column) }
}

inline fn zone_lift(grid: Grid, maps: Shortfall, row: Size, column: Size) -> Lift {
  require maps.needs.size == grid.sample_count(), row < grid.rows, column < grid.columns

  spec lamp = row * grid.columns + column

  claim is_lift_for(grid, maps, lamp, result)

  (zone, width) = (grid.glow.samples_per_zone, grid.map_width())
  var lift: Lift = 0
  proof zone_has_rows(grid, row, column)
  for y in row * zone..(row + 1) * zone {
    invariant covers(grid, maps, lamp, lift, y * width)
    invariant lift == 0 or has_short_sample(grid, maps, lamp)

    proof zone_has_run(grid, row, column, y)
    for at in y * width + column * zone..y * width + (column + 1) * zone {
      invariant covers(grid, maps, lamp, lift, at)

      short = whole_lift * (Int(maps.needs[at]) - maps.light[at])
      room = Int(maps.room[at])
      if short <= lift * room or room == 0 { continue }
      prove is_short(maps, at) and grid.lamp_of(at) == lamp
      prove short.ceil_div(room) > lift
      lift = min(short.ceil_div(room), whole_lift)
    }
  }

  lift
}

// Gives each lamp the largest lift that's asked for by a zone that it shines on, within `ring`.
fn spread(grid: Grid, lifts: [Lift], ring: Size) -> List<Lift> {
  require lifts.size == grid.lamp_count(), ring <= grid.glow.reach

  claim is_spread(grid, lifts, ring, result, lifts.size)

  var lamps = List.filled(lifts.size, Lift(0))
  for zone, lift in lifts {
    if lift > 0 { lift_around(grid, zone, ring, lift, edit lamps) }
  }

  lamps
}

inline fn lift_around(grid: Grid, zone: Size, ring: Size, lift: Lift, edit lamps: [Lift]) {
  require lamps.size == grid.lamp_count(), zone < lamps.size, ring <= grid.glow.reach

  claim every i in 0..lamps.size {
    lamps[i] == if serves(grid, i, zone, ring) { max((old lamps)[i], lift) } else { (old lamps)[i] }
  }

  (column, row) = (zone % grid.columns, zone / grid.columns)

  for y in max(row - ring, 0)..min(row + ring + 1, grid.rows) {
    invariant every i in 0..lamps.size {
      is_done = i / grid.columns < y
      lamps[i]
        == if is_done and serves(grid, i, zone, ring) {
          max((old lamps)[i], lift)
        } else {
          (old lamps)[i]
        }
    }

    for x in max(column - ring, 0)..min(column + ring + 1, grid.columns) {
      edit lamp = lamps[y * grid.columns + x]
      if grid.casts_light(row - y, column - x) { lamp = max(lamp, lift) }
    }
  }
}

pub spec fn Chooser.is_for(self, grid: Grid) -> Bool {
  grid.is_map_of(repeated_byte(255, grid.lamp_count()), grid.glow.reach, @full)
}

// The light that a sample is owed by the lamps within `ring` of it: its need, or all that they
// have.
pub spec fn owed(grid: Grid, needs: [u32], ring: Int, at: Int) -> Int {
  min(Int(needs.get(at) else 0), grid.full_light(ring, at))
}

// This lamp shines on a zone, at most `farthest` rings away, where some sample needs more than all
// its nearer lamps could give it.
pub spec fn is_called_for(grid: Grid, needs: [u32], lamp: Int, farthest: Int) -> Bool {
  opaque

  any at in 0..needs.size {
    ring = grid.ring(lamp, at)
    ring <= farthest
      and grid.shines_on(lamp, grid.lamp_of(at))
      and needs[at] > grid.full_light(ring - 1, at)
  }
}

// From the first ring on, either every sample has what the lamps within the ring owe it, or no lamp
// is above the idle level for a sample that's farther away.
pub spec fn serves_nearest_first(grid: Grid, needs: [u32], levels: [u8], idle_level: u8) -> Bool {
  every ring in 1..grid.glow.reach {
    gives_what_is_owed(grid, needs, levels, ring) or every lamp, level in levels {
      level <= idle_level or is_called_for(grid, needs, lamp, ring)
    }
  }
}

pub spec fn gives_what_is_owed(grid: Grid, needs: [u32], levels: [u8], ring: Int) -> Bool {
  every at in 0..needs.size {
    grid.light(levels, grid.glow.reach, at) >= owed(grid, needs, ring, at)
  }
}
