test "a table has to cover whole zones around its lamp" {
  expect Glow.new(2, 1, [1; 36]).side() == 6
  expect Glow.new(2, 1, [1; 35]) fails :wrong_size(36)
  expect Glow.new(0, 1, []) fails :no_samples
  expect Glow.new(1, -1, [1]) fails :negative_reach
  expect Glow.new(each(1, Int.max_value()), each(1 << 30, Int.max_value()), []) fails :too_large
}

test "overlap adds up the values that land on the same sample" {
  expect Glow.new(1, 1, [1, 2, 3, 4, 5, 6, 7, 8, 9]).overlap() == 45
  expect Glow.new(2, 0, [1, 9, 3, 4]).overlap() == 9

  var values = [u16(0); 36]
  (values[1], values[15], values[14], values[7]) = (10, 20, 25, 28)
  expect Glow.new(2, 1, values).overlap() == 30
}

test "a bell is symmetric, and its lamps add up to the strength" {
  glow = Glow.bell(0.8, 2.0)
  expect glow.reach == 2 and glow.values == glow.values.reversed()
  expect glow.values.max() == glow.values[20 * 40 + 20]
  expect (glow.overlap() - 2 * white).abs() < white / 100
}

test "a bell that no table can hold is refused" {
  expect Glow.bell(each(0.0, -1.0, 0.0 / 0.0, 1e-300), 1.0) fails :bad_bell
  expect Glow.bell(0.5, each(0.0, -1.0, 0.0 / 0.0, 100.0, F64.infinity())) fails :bad_bell
  expect Glow.bell(each(1e12, F64.infinity()), 1.0) fails :too_large
  expect Glow.bell(0.5, 1.0, 0) fails :no_samples
}
