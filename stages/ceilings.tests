import random
import /tests/generate
import /tests/plain

const rolling = Limits { budget: 100, fade: 255, lowest_ceiling: 0 }

fn one_lamp(level: u8) -> Demand {
  Demand { paid_ring_levels: [level], all_ring_power: level, is_met_by_idling: false }
}

// Chooses for a picture that fits the budget at just these ceilings.
fn choose_among(fitting: [Int], last: Ceiling, limits: Limits = rolling) -> Int {
  search(last, limits, ceiling => one_lamp(if fitting.has(ceiling) { 100 } else { 101 })).ceiling
}

test "the highest allowed ceiling is taken if it fits, even if no other does" {
  expect choose_among([255], 100) == 255
  expect choose_among([120], 100, Limits { ..rolling, recovery: 20 }) == 120
}

test "if 255 fits, so does the highest allowed ceiling" {
  expect choose_among([100, 255], 100, Limits { ..rolling, recovery: 20 }) == 120
}

test "a last ceiling that fits is the start, even if the lowest doesn't fit" {
  expect choose_among([150, 151, 152], 150) == 152
}

test "a last ceiling that's under the lowest isn't the start" {
  expect choose_among([150, 160, 161], 150, Limits { ..rolling, lowest_ceiling: 160 }) == 161
}

test "the lowest is taken if neither it nor the last fits, even if another does" {
  expect choose_among([86, 149, 170], 150) == 85
}

test "a lowest ceiling that's out of the recovery's reach is taken at once" {
  expect choose_among([100], 100, Limits { ..rolling, lowest_ceiling: 200, recovery: 5 }) == 200
}

test "however the power varies with the ceiling, the choice is one that the rules allow" (
  seed: u32,
) {
  var rng = random.new(seed)
  (slope, noise) = (rng.below(3), 1 + rng.below(85))
  powers = List.filled_by(256, code => u8(slope * code / 3 + rng.below(noise)))
  var last = Ceiling(255)
  for _ in 0..20 {
    limits = Limits {
      budget: rng.below(256),
      fade: 255,
      lowest_ceiling: generate.any_byte(edit rng),
      recovery: generate.any_byte(edit rng) >> rng.below(6),
    }

    choice = search(last, limits, ceiling => one_lamp(powers[ceiling]))
    fits = powers.map(cost => min(cost, powers[255]) <= limits.budget)
    expect plain.ceilings(last, limits.lowest_ceiling, limits.recovery, fits).has(choice.ceiling)
    is_given = powers[255] <= limits.budget < powers[choice.ceiling]
    expect choice.paid_ring_levels == [powers[if is_given { 255 } else { choice.ceiling }]]
    last = choice.ceiling
  }
}
