import math { tau }
import random

test "a table has to cover whole zones around its lamp" {
  expect Glow.new(2, 1, [1; 36]).side() == 6
  expect Glow.new(2, 1, [1; 35]) fails :wrong_size(36)
  expect Glow.new(0, 1, []) fails :no_samples
  expect Glow.new(1, -1, [1]) fails :negative_reach
  expect Glow.new(each(1, Int.max_value()), each(1 << 30, Int.max_value()), []) fails :too_large
  expect Glow.new(1, 4095, []) fails :wrong_size(8191 * 8191)
  expect Glow.new(1, 4096, []) fails :too_large
}

test "overlap adds up the values that land on the same sample" {
  expect Glow.new(1, 1, [1, 2, 3, 4, 5, 6, 7, 8, 9]).overlap() == 45
  expect Glow.new(2, 0, [1, 9, 3, 4]).overlap() == 9

  var values = [u16(0); 36]
  (values[1], values[15], values[14], values[7]) = (10, 20, 25, 28)
  expect Glow.new(2, 1, values).overlap() == 30
}

test "a bell is symmetric, and its lamps add up to the strength" {
  glow = Glow.bell(0.8, 2.0)
  expect glow.reach == 2 and glow.values == glow.values.reversed()
  expect glow.values.max() == glow.values[20 * 40 + 20]
  expect (glow.overlap() - 2 * white).abs() < white / 100
}

// The standard deviation of the table's light, in zones, along its rows or down its columns.
fn deviation(glow: Glow, is_down: Bool) -> F64 {
  var moment = 0.0, total = 0.0
  for at, value in glow.values {
    sample = if is_down { at / glow.side() } else { at % glow.side() }
    zones = (F64(sample) + 0.5) / F64(glow.samples_per_zone) - (F64(glow.reach) + 0.5)
    moment += F64(value) * zones * zones
    total += F64(value)
  }

  (moment / total).sqrt()
}

test "a bell's spread is its standard deviation" {
  spread = each(0.3, 0.5, 0.6, 1.0, 2.5)
  glow = Glow.bell(spread, 2.0, each(4, 5, 8))

  // Cutting a Gaussian off at three deviations narrows it by 1.4%.
  expect 0.98 < deviation(glow, each(false, true)) / spread < 1.001
}

test "a bell falls off as a Gaussian does" {
  // With a sample for each deviation, these are 8 * 4096 / (2 pi) times e^(-n * n / 2).
  expect Glow.bell(1.0, 8.0, 1).values.chunk(3, 7) == [58, 706, 3165, 5218, 3165, 706, 58]
}

test "a bell's table is the smallest that covers three deviations" {
  spreads = [0.1, 0.16, 0.17, 0.5, 0.51, 1.0, 1.5, 1.51]
  expect spreads.map(spread => Glow.bell(spread, 0.5).reach) == [0, 0, 1, 1, 2, 3, 4, 5]
}

test "a bell may be very narrow or faint, or peak at just under 16 times white" {
  expect Glow.bell(0.001, 1.0, 1).values == [4096]
  expect Glow.bell(0.001, 0.001, 1).values == [4]
  expect Glow.bell(0.001, 65_535.0 / 4096.0, 1).values == [65_535]
  expect Glow.bell(0.001, 16.0, 1) fails :bad_bell
}

test "a very faint bell can miss its strength by as much as the README says" {
  light = Glow.bell(0.1, 0.0011, 1).values.sum(value => Int(value))
  expect (100.0 * F64(light) / (0.0011 * F64(white))).round() == 111.0
}

test "a bell that no table can hold is refused" {
  expect Glow.bell(each(0.0, -1.0, 0.0 / 0.0, 1e-300), 1.0) fails :bad_bell
  expect Glow.bell(0.5, each(0.0, -1.0, 0.0 / 0.0, 100.0, F64.infinity())) fails :bad_bell
  expect Glow.bell(each(1e12, F64.infinity()), 1.0) fails :too_large
  expect Glow.bell(each(1365.2, 1e5), 1.0, 1) fails :too_large
  expect Glow.bell(0.5, 1.0, 0) fails :no_samples
}

test "a bell that's too wide for a table's whole numbers is refused, and doesn't come out dark" {
  expect Glow.bell(each(20.0, 40.0, 1365.0), 1.0, 1) fails :too_faint
  expect Glow.bell(4.0, 1.0).reach == 12
  expect Glow.bell(4.1, 1.0) fails :too_faint

  // This one would happen to have its strength, but be 8% too narrow.
  expect Glow.bell(3.1, 0.106, 1) fails :too_faint
  expect Glow.bell(2.43, 0.93, 1).reach == 7
}

test "any bell has the strength and the spread that it's given, or is refused as faint" (
  seed: u32,
) {
  var rng = random.new(seed)
  (spread, strength) = (0.3 * F64(100).pow(rng.float()), 0.1 * F64(80).pow(rng.float()))
  samples = [1, 2, 3, 8][rng.below(4)]
  light = strength * F64(white)
  glow = Glow.bell(spread, strength, samples) catch :too_faint {
    peak = light / (tau * spread * spread)
    expect peak < 50.0
    return
  }

  // Rounding evens out over many samples, but less so over few.
  noise = 0.05 / F64(samples)
  mean = F64(glow.values.sum(value => Int(value))) / F64(samples * samples)
  expect (mean / light - 1.0).abs() < 0.01 + noise

  // Samples that are farther apart than the spread can't show it.
  if spread * F64(samples) >= 1.0 {
    expect (deviation(glow, false) / spread - 1.0).abs() < 0.02 + noise
  }
}
