import /tests/plain

fn curve(gamma: F64, most_light: u32) -> Curve {
  Curve.new(gamma, most_light) else panic("the light is too strong")
}

test "darkness has no gain, and white has the unit" {
  any_curve = curve(each(1.0, 2.2, 1e300), map_white)
  expect any_curve.gain(0) == 0 and any_curve.gain(map_white) == unit_gain
}

test "a quarter of the light is half the gain under a gamma of two" {
  expect curve(2.0, map_white).gain(map_white / 4) == unit_gain / 2
}

test "light is refused from where it would quadruple a code" {
  expect Curve.new(1.0, 4 * map_white - 1) is not none and Curve.new(1.0, 4 * map_white) is none
  expect Curve.new(2.2, 21 * map_white) is not none and Curve.new(2.2, 22 * map_white) is none
}

test "the table follows the power law" (lights: [u32]) {
  steep = curve(7.0, u32.max_value())
  for light in lights { expect steep.gain(light) == plain.gain(light, 7.0) }
}

test "a code's need is the least light that shows it" {
  gamma = each(1.0, 1.8, 2.2, 2.6, 50.0)
  weak = curve(gamma, 0)
  expect weak.need(0) == 0
  for code in 1..256 {
    need = Int(weak.need(u8(code)))
    expect plain.seen(255, plain.gain(need, gamma)) >= code
    expect plain.seen(255, plain.gain(need - 1, gamma)) < code
  }
}

expect leak_code(2.2, 1000.0) == 11
expect leak_code(2.2, F64.infinity()) == 0
expect leak_code(2.2, 1.0) == 255
