// Chooses the lamp levels that a picture wants, before any limit on power or fading.
//
// Each lamp starts at the level that would light its zone if every other lamp matched it. A zone
// that's still short then raises its own lamp, then the ring of lamps around it, and so on outward,
// so that extra light, and the halo that comes with it, stays as close to a highlight as it can.
// All zones take each step together, so the result doesn't depend on the order of the lamps.
import parallel
import ./light_map { Grid }

// A lift is a share of the levels that a lamp has left, in 256ths.
const whole_lift = 256

type Lift = Int where 0 <= it <= whole_lift

// A sample that would be short even with every lamp at full asks no farther than this ring.
// Otherwise one white pixel in a dim corner would turn on every lamp whose faintest tail reaches
// it.
const last_ring_for_hopeless = 1

pub type Chooser {
  // The light map with every lamp at full.
  full: List<u32>,
  // Scratch space: the light so far, and what the lamps in a ring could add to it.
  light: List<u32>,
  room: List<u32>,
} where light.size == full.size and room.size == full.size

pub fn Chooser.new(grid: Grid) -> Chooser {
  var full = grid.dark_map()
  grid.draw(List.filled(grid.lamp_count(), u8(255)), grid.glow.reach, edit full)
  Chooser { full, light: grid.dark_map(), room: grid.dark_map() }
}

// Returns levels that meet the need of every sample whose need the lamps can meet.
pub fn Chooser.wanted_levels(edit self, grid: Grid, needs: [u32]) -> List<u8> {
  require needs.size == grid.sample_count(), needs.size == @full.size

  @light.fill(0)
  var levels = List.filled(grid.lamp_count(), u8(0))
  proof light_map.lamps_off_give_no_light(grid, levels, grid.glow.reach)
  guesses = zone_lifts(grid, Shortfall { needs, light: @light, room: @full, full: @full }, 0)
  @raise(grid, guesses, edit levels)

  for ring in 0..=grid.glow.reach {
    invariant levels.size == grid.lamp_count() and grid.is_map_of(levels, grid.glow.reach, @light)

    grid.draw(levels.map(level => 255 - level), ring, edit @room)
    lifts = zone_lifts(grid, Shortfall { needs, light: @light, room: @room, full: @full }, ring)
    @raise(grid, spread(grid, lifts, ring), edit levels)
  }

  levels
}

// Lifts the lamps, rounding up, and adds what they gain to the light so far.
fn Chooser.raise(edit self, grid: Grid, lifts: [Lift], edit levels: [u8]) {
  require levels.size == grid.lamp_count(), lifts.size == levels.size
  proved require grid.is_map_of(levels, grid.glow.reach, @light)

  claim grid.is_map_of(levels, grid.glow.reach, @light)

  var rises = List<u8>()
  for i, edit level in levels {
    invariant rises.size == i
    invariant every lamp in 0..levels.size {
      levels[lamp] == (old levels)[lamp] + if lamp < i { rises[lamp] } else { 0 }
    }

    rise = u8((lifts[i] * (255 - level)).ceil_div(whole_lift))
    level += rise
    rises.push(rise)
  }

  proof light_map.light_adds(grid, old levels, rises, levels, grid.glow.reach)
  proof light_map.light_fits(grid, levels, grid.glow.reach)
  grid.stamp(rises, grid.glow.reach, edit @light)
}

// Four maps of the same size.
data Shortfall { needs: [u32], light: [u32], room: [u32], full: [u32] }

// For each zone, the least lift of the lamps behind `room` that would meet all its samples' needs.
fn zone_lifts(grid: Grid, maps: Shortfall, ring: Size) -> List<Lift> {
  (zone, width) = (grid.glow.samples_per_zone, grid.map_width())
  var lifts = List.filled(grid.lamp_count(), Lift(0))
  parallel.each_index(grid.rows, row => {
    for column, edit lift in lifts.chunk(row, grid.columns) {
      for y in row * zone..(row + 1) * zone {
        for at in y * width + column * zone..y * width + (column + 1) * zone {
          short = whole_lift * (Int(maps.needs[at]) - maps.light[at])
          room = Int(maps.room[at])
          if short <= lift * room or room == 0 { continue }
          if ring > last_ring_for_hopeless and maps.needs[at] > maps.full[at] { continue }
          lift = min(short.ceil_div(room), whole_lift)
        }
      }
    }
  })

  lifts
}

// Gives each lamp the largest lift that a zone within `ring` of it asks for.
fn spread(grid: Grid, lifts: [Lift], ring: Size) -> List<Lift> {
  var lamps = List.filled(lifts.size, Lift(0))
  for zone, lift in lifts {
    if lift == 0 { continue }
    (column, row) = (zone % grid.columns, zone / grid.columns)
    for y in max(row - ring, 0)..min(row + ring + 1, grid.rows) {
      for x in max(column - ring, 0)..min(column + ring + 1, grid.columns) {
        edit lamp = lamps[y * grid.columns + x]
        lamp = max(lamp, lift)
      }
    }
  }

  lamps
}
