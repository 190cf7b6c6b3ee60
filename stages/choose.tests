import random { Rng }
import /tests/generate
import /tests/plain
import ./glow { Glow }

fn wanted(grid: Grid, needs: [u32]) -> List<u8> {
  var chooser = Chooser.new(grid)
  chooser.wanted_levels(grid, needs)
}

// One row of five lamps. Each casts 100 on its own zone, 50 on the next and 10 on the one after.
fn strip() -> Grid {
  var values = [u16(0); 25]
  values[10..15].copy_from([10, 50, 100, 50, 10])
  Grid.new(5, 1, Glow.new(1, 2, values))
}

test "black wants no light" { expect wanted(strip(), [0; 5]) == [0; 5] }

test "a highlight is lit by the nearest lamps that can do it" {
  expect wanted(strip(), [0, 0, 200 * 100, 0, 0]) == [0, 0, 201, 0, 0]
  expect wanted(strip(), [0, 0, 255 * 150, 0, 0]) == [0, 128, 255, 128, 0]
  expect wanted(strip(), [0, 0, 255 * 210, 0, 0]) == [128, 255, 255, 255, 128]
}

test "a highlight that no lamps could light doesn't turn on the distant ones" {
  expect wanted(strip(), [0, 0, 255 * 221, 0, 0]) == [0, 255, 255, 255, 0]
}

test "an even picture gets even lamps, away from the edges" {
  grid = Grid.new(15, 1, strip().glow)
  expect wanted(grid, [220 * 51; 15])[4..11] == [52; 7]
}

fn any_needs(edit rng: Rng, count: Int) -> List<u32> {
  rarity = 1 + rng.below(30)
  List.filled_by(count, _ => if rng.below(rarity) == 0 { u32(rng.below(255 * 4096)) } else { 0 })
}

test "every need that the lamps can meet is met" (seed: u32) {
  var rng = random.new(seed)
  grid = generate.any_grid(edit rng)
  needs = any_needs(edit rng, grid.map_width() * grid.map_height())
  light = plain.light_map(grid.columns, grid.rows, grid.glow, wanted(grid, needs))
  all_on = List.filled(grid.lamp_count(), u8(255))
  for at, most in plain.light_map(grid.columns, grid.rows, grid.glow, all_on) {
    if needs[at] <= most { expect light[at] >= needs[at] }
  }
}

test "turning the picture and the glow around turns the lamps around" (seed: u32) {
  var rng = random.new(seed)
  grid = generate.any_grid(edit rng)
  needs = any_needs(edit rng, grid.map_width() * grid.map_height())
  turned = Glow.new(grid.glow.samples_per_zone, grid.glow.reach, grid.glow.values.reversed())
  levels = wanted(Grid.new(grid.columns, grid.rows, turned), needs.reversed())
  expect levels.reversed() == wanted(grid, needs)
}

test "the choice doesn't depend on earlier pictures" (seed: u32) {
  var rng = random.new(seed)
  grid = generate.any_grid(edit rng)
  count = grid.map_width() * grid.map_height()
  var chooser = Chooser.new(grid)
  _ = chooser.wanted_levels(grid, any_needs(edit rng, count))
  needs = any_needs(edit rng, count)
  expect chooser.wanted_levels(grid, needs) == wanted(grid, needs)
}
