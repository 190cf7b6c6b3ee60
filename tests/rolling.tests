// Tests the roll-off as the package's users see it.
import backlight { Dimmer, Glow, Limits, Output, Panel, WrongFrameSize }
import random
import ./generate
import ./helpers {
  boxed_row, expect_pixels_match_lamps, four_lamps, grays, highlights, no_limits, power_of,
  settled_levels, show_on_four_lamps, show_on_screen,
}
import ./plain

fn rolling(budget: Size) -> Limits { Limits { budget, fade: 255, lowest_ceiling: 85 } }

fn dim_and_clipped(output: Output) -> (Int, Int) { (output.too_dim, output.clipped) }

test "a short budget squeezes the highlights, and leaves the shadows alone" {
  output = show_on_four_lamps(highlights, rolling(each(603, 605)))
  expect output.ceiling == 190 and output.levels == [191, 181, 171, 60]
  expect output.view == grays([190, 180, 170, 60]) and dim_and_clipped(output) == (3, 0)
}

test "a ceiling of 128 spares code 65, but not 66" {
  limits = Limits { ..rolling(258), lowest_ceiling: 128 }
  output = show_on_four_lamps(grays([255, 66, 65, 0]), limits)
  expect output.ceiling == 128 and output.levels == [128, 65, 65, 0]
  expect output.view == grays([128, 65, 65, 0]) and dim_and_clipped(output) == (2, 0)
}

test "the roll-off begins just when the picture doesn't fit" {
  enough = show_on_four_lamps(highlights, rolling(737))
  expect enough.ceiling == 255 and enough.too_dim == 0

  short = show_on_four_lamps(highlights, rolling(736))
  expect short.ceiling == 253 and short.view == grays([253, 225, 195, 60])
}

test "with neither setting, the highlights clip" {
  output = show_on_four_lamps(highlights, Limits { budget: 603, fade: 255 })
  expect output.ceiling == 255 and output.view == grays([181, 181, 181, 60])
  expect dim_and_clipped(output) == (3, 3)
}

test "if even the lowest ceiling doesn't fit, the even cap shares the power" {
  high = show_on_four_lamps(highlights, Limits { ..rolling(603), lowest_ceiling: 200 })
  expect high.ceiling == 200 and high.levels == [181, 181, 181, 60]
  expect high.view == grays([181, 181, 180, 60]) and dim_and_clipped(high) == (3, 2)

  low = show_on_four_lamps(highlights, Limits { ..rolling(200), lowest_ceiling: 0 })
  expect low.ceiling == 85 and low.levels == [60, 60, 60, 20]
  expect low.view == grays([60, 60, 60, 20]) and dim_and_clipped(low) == (4, 3)
}

test "the ceiling falls at once, and rises by the recovery, whatever is refused meanwhile" {
  has_refusals = each(false, true)
  var dimmer = four_lamps(), outputs = List<Output>()
  for budget in [603, 1000, 1000, 1000, 1000, 603] {
    limits = Limits { ..rolling(budget), recovery: 20 }
    if has_refusals { expect dimmer.show([0], limits) fails WrongFrameSize { .. } }
    outputs.push(dimmer.show(highlights, limits))
  }

  expect outputs.map(output => output.ceiling) == [190, 210, 230, 250, 255, 190]
  expect outputs[1].view == grays([210, 200, 190, 60])

  held = Limits { ..rolling(1000), recovery: 0 }
  for _ in 0..2 { expect dimmer.show(highlights, held).ceiling == 190 }
  expect dimmer.show(highlights, Limits { ..held, lowest_ceiling: 255 }).ceiling == 255
}

test "fading light doesn't lower the ceiling, though it may clip a pixel" {
  (limits, turned) = (Limits { ..rolling(603), fade: 8 }, highlights.reversed())
  var dimmer = four_lamps()
  first = dimmer.show(highlights, limits)
  second = dimmer.show(turned, limits)
  third = dimmer.show(turned, limits)
  expect (first.ceiling, second.ceiling, third.ceiling) == (190, 190, 190)
  expect first.levels == [191, 181, 171, 60] and second.levels == [183, 173, 171, 76]
  expect third.levels == [175, 171, 171, 86]
  expect second.view == grays([60, 170, 171, 76]) and dim_and_clipped(second) == (3, 2)
}

test "a rolled color keeps its hue and its top byte" {
  (pixel, budget, ceiling, view) =
    each((u32(0xaaff8040), 191, 190, u32(0xaabe5f30)), (u32(0xc86400), 152, 169, u32(0x974c00)))
  var dimmer = boxed_row(1, 1)
  output = dimmer.show([pixel], rolling(budget))
  expect output.ceiling == ceiling and output.view == [view]
}

test "a pixel that leaks past its rolled brightness, but not its given one, is too dim" {
  var dimmer = boxed_row(2, 1, contrast: 2.0)
  output = dimmer.show(grays([255, 60]), rolling(85))
  expect output.ceiling == 85 and output.levels == [85] and output.view == grays([85, 43])
  expect dim_and_clipped(output) == (2, 0) and output.too_bright == 0
}

test "a gray ramp keeps its shape on a short budget" {
  ramp = grays(List.filled_by(960 * 540, at => u32(at % 960 * 256 / 960)))
  output = show_on_screen(ramp, rolling(12_000))
  expect output.ceiling == 144 and power_of(output) == 11_826
  expect dim_and_clipped(output) == (335_880, 0)

  row = output.view.chunk(270, 960)
  expect row.is_sorted() and row[959] == 144 * 0x010101

  clipped = show_on_screen(ramp, Limits { budget: 12_000, fade: 255 })
  flat = clipped.view.chunk(270, 960)
  expect flat.max() == 134 * 0x010101 and flat[959] == 102 * 0x010101
}

test "white stays even out to the corners on a short budget" {
  frame = List.filled(960 * 540, u32(0xffffff))
  output = show_on_screen(frame, rolling(34_560))
  expect output.ceiling == 168 and power_of(output) == 34_468
  expect output.view.all(pixel => pixel == 168 * 0x010101)

  uneven = show_on_screen(frame, Limits { budget: 34_560, fade: 255 }).view
  expect uneven[270 * 960 + 480] == 181 * 0x010101 and uneven[0] == 105 * 0x010101
}

test "the ceiling recovers all the way, past ceilings that want more power than 255 does" {
  panel = Panel { width: 480, height: 270, columns: 32, rows: 18 }
  frame = grays(List.filled_by(480 * 270, at => {
    (x, y) = (at % 480, at / 480)
    if 237 <= x < 237 + 118 and 106 <= y < 106 + 47 { return u32(198) }
    if 86 <= x < 86 + 204 and 161 <= y < 161 + 107 { 149 } else { 0 }
  }))

  var dimmer = Dimmer.new(panel, Glow.bell(1.5, 2.0)), output = Output {}
  var fresh = copy dimmer
  limits = Limits { ..rolling(22_232), recovery: 4 }
  unrolled = fresh.show(frame, limits)
  expect unrolled.ceiling == 255 and power_of(unrolled) == 22_232

  expect dimmer.show(frame, Limits { ..limits, budget: 0 }).ceiling == 85
  for shown in 1..=43 {
    dimmer.show_into(frame, limits, edit output)
    expect output.ceiling == min(85 + 4 * shown, 255) and output.clipped == 0
    if output.ceiling is 209 | 213 { expect output.levels == unrolled.levels }
  }

  expect output == unrolled and output.too_dim == 0
}

test "in any clip, a roll-off gives just what the rolled frames get without one" (seed: u32) {
  var rng = random.new(seed)
  (panel, lamp) = (generate.any_panel(edit rng), generate.any_glow(edit rng))
  var dimmer = Dimmer.new(panel, lamp), twin = Dimmer.new(panel, lamp)
  for _ in 0..4 {
    frame = generate.any_frame(edit rng, panel.width * panel.height)
    limits = generate.any_rolling_limits(edit rng, panel)
    output = dimmer.show(frame, limits)
    rolled = plain.rolled(frame, output.ceiling)

    // The exception is a rolled frame that takes the given frame's levels.
    is_given = power_wanted(panel, lamp, frame, limits)
      <= limits.budget
      < power_wanted(panel, lamp, rolled, limits)
    expected =
      twin.show(if is_given { frame } else { rolled }, Limits { ..limits, lowest_ceiling: 255 })
    expect output.levels == expected.levels
    if not is_given {
      expect output.corrected == expected.corrected and output.view == expected.view
      expect output.clipped == expected.too_dim
    }

    expect_pixels_match_lamps(panel, lamp, frame, output)
  }
}

// The levels that a frame wants under each ceiling, from rolling it by hand. Under 85 is as 85.
fn levels_wanted(panel: Panel, lamp: Glow, frame: [u32]) -> List<List<u8>> {
  var dimmer = Dimmer.new(panel, lamp), wanted = List<List<u8>>()
  for ceiling in 85..256 {
    wanted.push(dimmer.show(plain.rolled(frame, ceiling), no_limits).levels)
  }

  List.filled(85, wanted[0]) + wanted
}

fn power_with_idle(levels: [u8], limits: Limits) -> Int {
  plain.with_idle(levels, limits.idle_level, limits.budget).sum(level => Int(level))
}

fn power_wanted(panel: Panel, lamp: Glow, frame: [u32], limits: Limits) -> Int {
  power_with_idle(settled_levels(panel, lamp, frame, no_limits), limits)
}

// Whether the idling lamps alone meet every sample's need, under each ceiling. Under 85 is as 85.
fn lit_by_idling(panel: Panel, lamp: Glow, frame: [u32], limits: Limits) -> List<Bool> {
  dark = List.filled(panel.columns * panel.rows, u8(0))
  idle = plain.codes_shown(panel, lamp, plain.with_idle(dark, limits.idle_level, limits.budget))
  full = plain.codes_shown(panel, lamp, dark.map(_ => 255))
  peaks = plain.sample_peaks(plain.sizes_of(panel, lamp), frame)
  List.filled_by(256, ceiling => {
    for at, peak in peaks {
      if min(plain.rolled_code(peak, max(ceiling, 85)), full[at]) > idle[at] { return false }
    }

    true
  })
}

test "under any limits, the ceiling is one that the rules allow" (seed: u32) {
  set_time_limit(120s)
  var rng = random.new(seed)
  panel = generate.any_small_panel(edit rng, 8, 6)
  lamp = generate.any_glow(edit rng)
  frame = generate.any_frame(edit rng, panel.width * panel.height)
  wanted = levels_wanted(panel, lamp, frame)
  var dimmer = Dimmer.new(panel, lamp), last = 255
  for _ in 0..18 {
    drawn = generate.any_rolling_limits(edit rng, panel)

    // The budget is at the edge of what some ceiling wants, or else may be all spent on idling.
    edge = max(power_with_idle(wanted[rng.below(256)], drawn) - rng.below(2), 0)
    budget = if rng.below(3) > 0 { edge } else { rng.below(edge + 1) }
    limits = Limits { ..drawn, budget }
    ceiling = dimmer.show(frame, limits).ceiling
    is_lit = lit_by_idling(panel, lamp, frame, limits)
    is_paid = wanted.map(levels => power_with_idle(levels, limits) <= budget)
    fits = List.filled_by(256, c => is_paid[c] or is_paid[255] or is_lit[c])
    expect plain.ceilings(last, limits.lowest_ceiling, limits.recovery, fits).has(ceiling)
    last = ceiling
  }
}

test "a picture that just fits the budget recovers as fast as allowed" (seed: u32) {
  set_time_limit(120s)
  var rng = random.new(seed)
  panel = generate.any_small_panel(edit rng, 8, 6)
  lamp = generate.any_glow(edit rng)
  frame = generate.any_frame(edit rng, panel.width * panel.height)
  idle_level = generate.any_idle_level(edit rng)
  wanted =
    levels_wanted(panel, lamp, frame).map(levels => levels.map(level => max(level, idle_level)))
  budget = wanted[255].sum(level => Int(level))
  limits = Limits {
    budget,
    fade: 255,
    lowest_ceiling: 85,
    recovery: u8(1 + rng.below(4)),
    idle_level,
  }

  var dimmer = Dimmer.new(panel, lamp)
  _ = dimmer.show(frame, Limits { ..limits, budget: 0 })
  while dimmer.ceiling < 255 {
    ceiling = dimmer.ceiling.saturating_add(limits.recovery)
    output = dimmer.show(frame, limits)
    is_paid = wanted[ceiling].sum(level => Int(level)) <= budget
    expect output.ceiling == ceiling
      and output.levels == wanted[if is_paid { ceiling } else { 255 }]
  }
}

test "above the lowest ceiling, strong lamps that needn't fade clip no pixel" (seed: u32) {
  var rng = random.new(seed)
  panel = Panel { ..generate.any_panel(edit rng), gamma: 2.2 }
  var dimmer = Dimmer.new(panel, Glow.bell(0.5 + 0.3 * rng.float(), 8.0, 1 + rng.below(4)))
  for _ in 0..4 {
    limits = Limits { ..generate.any_rolling_limits(edit rng, panel), fade: 255 }
    output = dimmer.show(generate.any_frame(edit rng, panel.width * panel.height), limits)
    expect output.clipped == 0 or output.ceiling == max(limits.lowest_ceiling, 85)
  }
}

test "under a still picture the ceiling only rises, until it and the lamps settle" (seed: u32) {
  var rng = random.new(seed)
  (panel, lamp) = (generate.any_panel(edit rng), generate.any_glow(edit rng))
  var dimmer = Dimmer.new(panel, lamp)
  earlier = generate.any_frame(edit rng, panel.width * panel.height)
  _ = dimmer.show(earlier, generate.any_rolling_limits(edit rng, panel))

  still = generate.any_frame(edit rng, earlier.size)
  limits = Limits { ..generate.any_rolling_limits(edit rng, panel), fade: u8(32 + rng.below(224)) }
  var output = dimmer.show(still, limits)
  loop {
    last = output.ceiling
    output = dimmer.show(still, limits)
    expect last <= output.ceiling <= Int(last) + limits.recovery
    if output.ceiling == last { break }
  }

  for _ in 0..8 { expect dimmer.show(still, limits).ceiling == output.ceiling }
  settled = dimmer.show(still, limits)
  for _ in 0..3 { expect dimmer.show(still, limits) == settled }
}
