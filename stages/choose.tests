import random { Rng }
import /tests/generate
import /tests/plain
import ./glow { Glow }

fn wanted(grid: Grid, needs: [u32]) -> List<u8> {
  rings = Chooser.new(grid).levels_by_ring(grid, needs)
  rings[rings.size - 1]
}

// One row of five lamps. Each casts 100 on its own zone, 50 on the next and 10 on the one after.
fn five_lamps() -> Grid {
  var values = [u16(0); 25]
  values[10..15].copy_from([10, 50, 100, 50, 10])
  Grid.new(5, 1, Glow.new(1, 2, values))
}

test "black wants no light" { expect wanted(five_lamps(), [0; 5]) == [0; 5] }

test "a highlight is lit by the nearest lamps that can do it" {
  expect wanted(five_lamps(), [0, 0, 200 * 100, 0, 0]) == [0, 0, 201, 0, 0]
  expect wanted(five_lamps(), [0, 0, 255 * 150, 0, 0]) == [0, 128, 255, 128, 0]
  expect wanted(five_lamps(), [0, 0, 255 * 210, 0, 0]) == [128, 255, 255, 255, 128]
}

test "a need that the lamps can't meet gets all that they have" {
  expect wanted(five_lamps(), [0, 0, 255 * 221, 0, 0]) == [255; 5]
}

// Seven lamps by seven. Each casts 100 on its own zone, 10 on the eight around it, and 1 on the 16
// beyond those. So the rings at full give the middle 100, 180 and 196 times 255.
fn square() -> Grid {
  Grid.new(7, 7, Glow.new(1, 2, rings(5, 2, 2, [100, 10, 1]).map(value => u16(value))))
}

// A square with a value for each ring around one place, and 0 beyond them.
fn rings(side: Int, column: Int, row: Int, values: [u8]) -> List<u8> {
  List.filled_by(side * side, at => {
    values.get(max((at % side - column).abs(), (at / side - row).abs())) else 0
  })
}

fn wanted_for_spot(column: Int, row: Int, need: u32) -> List<u8> {
  wanted(square(), rings(7, column, row, [1]).map(is_spot => need * is_spot))
}

test "a highlight's light spreads by whole rings, no farther down than across" {
  (column, row) = (each(2, 3, 4), each(2, 3, 4))
  expect wanted_for_spot(column, row, 255 * 100) == rings(7, column, row, [255])
  expect wanted_for_spot(column, row, 255 * 140) == rings(7, column, row, [255, 128])
  expect wanted_for_spot(column, row, 255 * 188) == rings(7, column, row, [255, 255, 128])
  expect wanted_for_spot(column, row, 255 * 197) == rings(7, column, row, [255, 255, 255])
}

test "a ring stops at the screen's edge, and doesn't wrap onto another row" {
  (column, row) = (each(0, 6), each(0, 6))
  expect wanted_for_spot(column, row, 255 * 115) == rings(7, column, row, [255, 128])
  expect wanted_for_spot(column, row, 255 * 135) == rings(7, column, row, [255, 255, 255])
}

test "an even picture gets even lamps, away from the edges" {
  grid = Grid.new(15, 1, five_lamps().glow)
  expect wanted(grid, [220 * 51; 15])[4..11] == [52; 7]
}

fn any_needs(edit rng: Rng, count: Int) -> List<u32> {
  rarity = 1 + rng.below(30)
  List.filled_by(count, _ => if rng.below(rarity) == 0 { u32(rng.below(255 * 4096)) } else { 0 })
}

test "every need that the lamps can meet is met" (seed: u32) {
  var rng = random.new(seed)
  grid = generate.any_grid(edit rng)
  needs = any_needs(edit rng, grid.map_width() * grid.map_height())
  light = plain.light_map(grid.columns, grid.rows, grid.glow, wanted(grid, needs))
  all_on = List.filled(grid.lamp_count(), u8(255))
  for at, most in plain.light_map(grid.columns, grid.rows, grid.glow, all_on) {
    if needs[at] <= most { expect light[at] >= needs[at] }
  }
}

test "every lamp that's raised for one spot casts some light on its zone" (seed: u32) {
  var rng = random.new(seed)
  grid = generate.any_grid(edit rng)
  var needs = grid.dark_map()
  spot = rng.below(needs.size)
  needs[spot] = u32(rng.below(255 * 4096))

  (zone, width) = (grid.glow.samples_per_zone, grid.map_width())
  spot_zone = spot / width / zone * grid.columns + spot % width / zone
  for lamp, level in wanted(grid, needs) {
    expect level == 0
      or plain.zones_shone_on(grid.columns, grid.rows, grid.glow, lamp).has(spot_zone)
  }
}

test "the choice agrees with working out one lamp at a time" (seed: u32) {
  var rng = random.new(seed)
  grid = generate.any_grid(edit rng)
  needs = any_needs(edit rng, grid.map_width() * grid.map_height())
  rings = plain.ring_levels(grid.columns, grid.rows, grid.glow, needs.map(need => Int(need)))
  expect wanted(grid, needs) == rings[grid.glow.reach]
  for i, levels in Chooser.new(grid).levels_by_ring(grid, needs) {
    expect levels == rings[min(i + 1, grid.glow.reach)]
  }
}

test "turning the picture and the glow around turns the lamps around" (seed: u32) {
  var rng = random.new(seed)
  grid = generate.any_grid(edit rng)
  needs = any_needs(edit rng, grid.map_width() * grid.map_height())
  turned = Glow.new(grid.glow.samples_per_zone, grid.glow.reach, grid.glow.values.reversed())
  levels = wanted(Grid.new(grid.columns, grid.rows, turned), needs.reversed())
  expect levels.reversed() == wanted(grid, needs)
}

test "the choice doesn't depend on earlier pictures" (seed: u32) {
  var rng = random.new(seed)
  grid = generate.any_grid(edit rng)
  count = grid.map_width() * grid.map_height()
  chooser = Chooser.new(grid)
  _ = chooser.levels_by_ring(grid, any_needs(edit rng, count))
  needs = any_needs(edit rng, count)
  expect chooser.levels_by_ring(grid, needs) == Chooser.new(grid).levels_by_ring(grid, needs)
}
