import /tests/plain

fn step(previous: [u8], wanted: [u8], budget: Size, fade: u8, idle_level: u8 = 0) -> List<u8> {
  limits = Limits { budget, fade, idle_level }
  next_levels(previous, idling.with_idle(wanted, limits), limits)
}

test "lamps brighten at once and fade by the limit" {
  expect step([0, 200, 10], [255, 0, 0], 1000, 30) == [255, 170, 0]
}

test "a shortage dims the brightest lamps and spares the dim ones" {
  expect step([0, 0, 0], [255, 20, 200], 221, 30) == [101, 20, 100]
}

test "a new highlight waits for the power that a fading lamp holds" {
  expect step([200, 0], [0, 200], 200, 30) == [170, 30]
}

test "a lowered budget first takes the light that the picture doesn't want" {
  expect step([200, 200], [0, 200], 250, 10) == [50, 200]
  expect step([200, 200], [0, 200], 100, 10) == [0, 100]
  expect step([200, 200], [0, 200], 0, 10) == [0, 0]
}

test "no lamps need no power" { expect step([], [], 0, 0, each(u8(0), u8(16))).is_empty() }

// Each lamp starts with the lesser of its last level and the one that it would get from the dark.
fn plain_levels(previous: [u8], wanted: [u8], budget: Int, fade: Int) -> List<u8> {
  dark = List.filled(previous.size, u8(0))
  settled = hand_out(dark, dark, wanted, budget, fade)
  first = List.filled_by(previous.size, i => min(previous[i], settled[i]))
  hand_out(first, previous, wanted, budget, fade)
}

// Hands out the rest of the budget one level at a time, each to the dimmest lamp with the best
// reason for it.
fn hand_out(first: [u8], previous: [u8], wanted: [u8], budget: Int, fade: Int) -> List<u8> {
  var levels = copy first
  for _ in first.sum(level => Int(level))..budget {
    var offers = List<(Int, u8, Int)>()
    for i, level in levels {
      is_owed = level < previous[i] - fade
      is_wanted = level < wanted[i]
      rank = if is_owed and is_wanted { 0 } else if is_owed { 1 } else { 2 }
      if is_owed or is_wanted { offers.push((rank, level, i)) }
    }

    (_, _, lamp) = offers.min() else break
    levels[lamp] += 1
  }

  levels
}

type SmallBudget = Int where 0 <= it <= 1500

test "it agrees with handing out one level at a time" (
  lamps: [(u8, u8); 5],
  budget: SmallBudget,
  fade: u8,
) {
  previous = lamps.map(lamp => lamp.0)
  wanted = lamps.map(lamp => lamp.1)
  expect step(previous, wanted, budget, fade) == plain_levels(previous, wanted, budget, fade)
}

test "with an idle level, it agrees too" (
  lamps: [(u8, u8); 5],
  budget: SmallBudget,
  fade: u8,
  idle_level: u8,
) {
  previous = lamps.map(lamp => lamp.0)
  wanted = lamps.map(lamp => lamp.1)
  expect step(previous, wanted, budget, fade, idle_level)
    == plain_levels(previous, plain.with_idle(wanted, idle_level, budget), budget, fade)
}

test "the lamps settle under a still picture, wherever they start" (
  lamps: [(u8, u8); 5],
  budget: SmallBudget,
  fade: u8,
) {
  wanted = lamps.map(lamp => lamp.1)
  var levels = lamps.map(lamp => lamp.0)
  for _ in 0..256 { levels = step(levels, wanted, budget, fade) }
  expect step(levels, wanted, budget, fade) == levels
  if fade > 0 { expect levels == step([0; 5], wanted, budget, fade) }
}
