// Tests the package as a whole, as its users see it. Each of its features has a file beside this.
import backlight { Dimmer, Glow, Limits, Output, Panel, white }
import random
import ./generate
import ./helpers { boxed_lamp, expect_pixels_match_lamps, no_limits, pair, settled_levels }
import ./plain

test "the README's example prints what the README says" {
  panel = Panel { width: 1920, height: 1080, columns: 32, rows: 18 }
  var dimmer = Dimmer.new(panel, Glow.bell(spread: 0.6, strength: 2.0))
  var output = Output {}
  var frame = List.filled(dimmer.pixel_count(), u32(0))
  frame[510 * 1920 + 930] = 0xffffff

  dimmer.show_into(frame, Limits { budget: 20_000, fade: 8 }, edit output)
  lit = output.levels.count(level => level > 0)
  expect "{lit} lamps lit, {output.too_dim} pixels too dim, {output.too_bright} in the halo"
    == "9 lamps lit, 0 pixels too dim, 105082 in the halo"
}

test "a panel has a gamma of 2.2 and a contrast of 1000, unless it says otherwise" {
  panel = Panel { width: 2, height: 1, columns: 1, rows: 1 }
  expect panel.gamma == 2.2 and panel.contrast == 1000.0

  // Code 128 is 21.95% of white's light, and a thousandth of white's light is code 11.
  var dimmer = Dimmer.new(panel, boxed_lamp())
  expect dimmer.show([0x808080, 0], no_limits).levels == [56]
  expect dimmer.show([0xffffff, 0], no_limits).view == [0xffffff, 0x0b0b0b]
}

test "a dim pixel gets a dim lamp and opens fully" {
  var dimmer = Dimmer.new(pair, boxed_lamp())
  output = dimmer.show([0x402000, 0], no_limits)
  expect output.levels == [64, 0] and output.corrected == [0xff8000, 0]
  expect output.view == [0x402000, 0] and (output.too_dim, output.too_bright) == (0, 0)
}

test "a reused output is overwritten, whatever it held" {
  stale = List.filled(each(0, 2, 5), u32(7))
  var output = Output {
    levels: [7],
    corrected: stale,
    view: stale,
    too_dim: 7,
    too_bright: 7,
    ceiling: 7,
    clipped: 7,
  }

  var dimmer = Dimmer.new(pair, boxed_lamp()), other = Dimmer.new(pair, boxed_lamp())
  dimmer.show_into([0x402000, 0], no_limits, edit output)
  expect output == other.show([0x402000, 0], no_limits)
}

test "in any clip, the limits hold and the pixels and counts match the lamps" (seed: u32) {
  var rng = random.new(seed)
  (panel, lamp) = (generate.any_panel(edit rng), generate.any_glow(edit rng))
  var dimmer = Dimmer.new(panel, lamp)
  for _ in 0..4 {
    frame = generate.any_frame(edit rng, panel.width * panel.height)
    limits = generate.any_limits(edit rng, panel)
    before = dimmer.levels
    output = dimmer.show(frame, limits)
    expect_within_limits(before, settled_levels(panel, lamp, frame, limits), output.levels, limits)
    expect output.ceiling == 255 and output.clipped == output.too_dim
    expect_pixels_match_lamps(panel, lamp, frame, output)
  }
}

// No lamp dips, and the lamps fade early by just as much as the budget falls short. One is under
// the idle level just if the budget can't pay for it, or has nothing left to raise it with.
fn expect_within_limits(before: [u8], settled: [u8], after: [u8], limits: Limits) {
  expect after.sum(level => Int(level)) <= limits.budget
  var owed = 0, owed_with_idle = 0, faded_early = 0
  for i, level in after {
    kept = Int(min(before[i], settled[i]))
    expect level >= kept
    floor = max(Int(before[i]) - limits.fade, kept)
    owed += floor
    owed_with_idle += max(floor, Int(limits.idle_level))
    faded_early += max(floor - level, 0)
  }

  expect faded_early == max(owed - limits.budget, 0)
  if owed > limits.budget {
    for i, level in after { expect level <= before[i] }
  }

  is_short = if owed > limits.budget {
    limits.budget < after.size * limits.idle_level or before.any(level => level < limits.idle_level)
  } else {
    limits.budget < owed_with_idle
  }

  expect after.any(level => level < limits.idle_level) == is_short
  if is_short { expect after.sum(level => Int(level)) == limits.budget }
}

test "with power to spare and lamps that can light white, no pixel is ever too dim" (seed: u32) {
  var rng = random.new(seed)
  panel = Panel { ..generate.any_panel(edit rng), gamma: 2.2 }
  var dimmer = Dimmer.new(panel, Glow.bell(0.5 + 0.3 * rng.float(), 8.0, 1 + rng.below(4)))
  for _ in 0..4 {
    frame = generate.any_frame(edit rng, panel.width * panel.height)
    expect dimmer.show(frame, Limits { ..no_limits, fade: generate.any_byte(edit rng) }).too_dim
      == 0
  }
}

// This shares nothing with the package's arithmetic. With a sample for each pixel there's no
// interpolation, so the view should be just the light times what the corrected pixel passes.
test "the view is what the physics gives, to within a code" (seed: u32) {
  var rng = random.new(seed)
  (shape, lamp) = (generate.any_panel(edit rng), generate.any_glow(edit rng))
  panel = Panel {
    ..shape,
    width: shape.columns * lamp.samples_per_zone,
    height: shape.rows * lamp.samples_per_zone,
    contrast: F64.infinity(),
  }

  var dimmer = Dimmer.new(panel, lamp)
  frame = generate.any_frame(edit rng, panel.width * panel.height)
  output = dimmer.show(frame, generate.any_limits(edit rng, panel))
  for at, light in plain.light_map(panel.columns, panel.rows, lamp, output.levels) {
    for i, code in plain.channels(output.corrected[at]) {
      passed = F64(light) / F64(255 * white) * (F64(code) / 255.0).pow(panel.gamma)
      expected = 255.0 * min(passed, 1.0).pow(1.0 / panel.gamma)
      expect (F64(plain.channels(output.view[at])[i]) - expected).abs() < 1.0
    }
  }
}
