import random
import /tests/generate
import /tests/plain

fn stamped(grid: Grid, levels: [u8], reach: Size) -> List<u32> {
  var map = grid.dark_map()
  grid.stamp(levels, reach, edit map)
  map
}

test "a lamp's table is stamped the right way up, and cut off at the edges" {
  grid = Grid.new(3, 2, Glow.new(1, 1, [1, 2, 3, 4, 5, 6, 7, 8, 9]))
  expect stamped(grid, [10, 0, 0, 0, 0, 0], 1) == [50, 60, 0, 80, 90, 0]
  expect stamped(grid, [10, 0, 0, 0, 0, 1], 1) == [50, 61, 2, 80, 94, 5]
  expect stamped(grid, [10, 0, 0, 0, 0, 1], 0) == [50, 0, 0, 0, 0, 5]
}

test "a grid whose light or size wouldn't fit is refused" {
  expect Grid.new(1, 1, Glow.new(1, 7, [65_535; 225])).most_light == 255 * 225 * 65_535
  expect Grid.new(1, 1, Glow.new(1, 8, [65_535; 289])) fails :light_overflows
  expect Grid.new(1 << 40, 1 << 40, Glow.new(1, 0, [1])) fails :map_too_large
  expect Grid.new(2730, 2730, Glow.new(3, 0, [1; 9])).map_width() == 8190
  expect Grid.new(1, 2731, Glow.new(3, 0, [1; 9])) fails :map_too_large
}

test "the map is the sum of every lamp's glow" (seed: u32) {
  var rng = random.new(seed)
  grid = generate.any_grid(edit rng)
  levels = List.filled_by(grid.lamp_count(), _ => generate.any_byte(edit rng))
  map = stamped(grid, levels, grid.glow.reach)
  expect map.map(light => Int(light)) == plain.light_map(grid.columns, grid.rows, grid.glow, levels)
  expect map.all(light => light <= grid.most_light)
}
