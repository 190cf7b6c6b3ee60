// Tests the package as its users see it.
import backlight { Dimmer, Glow, Limits, Output, Panel, WrongFrameSize, white }
import random
import ./generate
import ./helpers {
  boxed_lamp, expect_pixels_match_lamps, four_lamps, grays, no_limits, pair, row_glow, screen,
  settled_levels,
}
import ./plain

test "the README's example prints what the README says" {
  panel = Panel { width: 1920, height: 1080, columns: 32, rows: 18 }
  var dimmer = Dimmer.new(panel, Glow.bell(spread: 0.6, strength: 2.0))
  var output = Output {}
  var frame = List.filled(dimmer.pixel_count(), u32(0))
  frame[510 * 1920 + 930] = 0xffffff

  dimmer.show_into(frame, Limits { budget: 20_000, fade: 8 }, edit output)
  lit = output.levels.count(level => level > 0)
  expect "{lit} lamps lit, {output.too_dim} pixels too dim, {output.too_bright} in the halo"
    == "9 lamps lit, 0 pixels too dim, 105082 in the halo"
}

test "a panel has a gamma of 2.2 and a contrast of 1000, unless it says otherwise" {
  panel = Panel { width: 2, height: 1, columns: 1, rows: 1 }
  expect panel.gamma == 2.2 and panel.contrast == 1000.0

  // Code 128 is 21.95% of white's light, and a thousandth of white's light is code 11.
  var dimmer = Dimmer.new(panel, boxed_lamp())
  expect dimmer.show([0x808080, 0], no_limits).levels == [56]
  expect dimmer.show([0xffffff, 0], no_limits).view == [0xffffff, 0x0b0b0b]
}

test "a dim pixel gets a dim lamp and opens fully" {
  var dimmer = Dimmer.new(pair, boxed_lamp())
  output = dimmer.show([0x402000, 0], no_limits)
  expect output.levels == [64, 0] and output.corrected == [0xff8000, 0]
  expect output.view == [0x402000, 0] and (output.too_dim, output.too_bright) == (0, 0)
}

test "a fading lamp leaves a halo, until a lowered budget puts it out" {
  var dimmer = Dimmer.new(pair, boxed_lamp())
  expect dimmer.show([0xffffff, 0], Limits { budget: 255, fade: 10 }).levels == [255, 0]
  fading = dimmer.show([0, 0xffffff], Limits { budget: 255, fade: 10 })
  expect fading.levels == [245, 10] and fading.view == [0x010101, 0x0a0a0a]
  expect (fading.too_dim, fading.too_bright) == (1, 1)
  expect dimmer.show([0, 0], Limits { budget: 0, fade: 10 }).levels == [0, 0]
}

// Returns the levels, and how many pixels are too dim.
fn show_grays(edit dimmer: Dimmer, codes: [u32], budget: Size) -> (List<u8>, Int) {
  output = dimmer.show(grays(codes), Limits { budget, fade: 8 })
  (output.levels, output.too_dim)
}

test "a budget cut takes a still picture straight to its settled levels" {
  (budget, settled) = each((161, [u8(77), 76, 4, 4]), (184, [u8(88), 88, 4, 4]))
  var dimmer = four_lamps()
  _ = show_grays(edit dimmer, [100, 100, 4, 4], 1000)
  for _ in 0..2 {
    expect show_grays(edit dimmer, [100, 100, 4, 4], budget) == (copy settled[..], 2)
  }
}

test "a budget cut hurries a fade only if it can't also pay for the picture" {
  (budget, fading) = each((160, u8(52)), (200, u8(92)))
  var dimmer = four_lamps()
  _ = show_grays(edit dimmer, [100, 100, 4, 4], 1000)
  expect show_grays(edit dimmer, [100, 0, 4, 4], budget) == ([100, fading, 4, 4], 0)
  expect show_grays(edit dimmer, [100, 0, 4, 4], budget) == ([100, fading - 8, 4, 4], 0)
}

test "under a short budget, a still gray doesn't dip when bright things move" {
  var dimmer = four_lamps()
  _ = show_grays(edit dimmer, [100, 8, 0, 0], 108)
  expect show_grays(edit dimmer, [0, 8, 100, 100], 108).0 == [92, 8, 4, 4]
  expect show_grays(edit dimmer, [0, 8, 100, 100], 108).0 == [84, 8, 8, 8]
}

test "a budget cut doesn't black out the gray around a white window" {
  lamp = Glow.bell(0.6, 2.0)
  (gray, spot) = (u32(0x303030), 60 * 960 + 100)
  frame = List.filled_by(960 * 540, at => {
    if 300 <= at % 960 < 660 and 150 <= at / 960 < 390 { u32(0xffffff) } else { gray }
  })

  var dimmer = Dimmer.new(screen, lamp), fresh = Dimmer.new(screen, lamp)
  expect dimmer.show(frame, Limits { ..no_limits, fade: 8 }).view[spot] == gray

  cut = Limits { budget: 15_000, fade: 8 }
  settled = fresh.show(frame, cut).levels
  for _ in 0..3 {
    output = dimmer.show(frame, cut)
    expect output.view[spot] == gray
    expect output.levels == settled
  }
}

// A 1920 x 1080 screen at a tenth of the size, whose lamps just reach white in the middle.
fn weak_screen() -> Dimmer {
  Dimmer.new(Panel { width: 192, height: 108, columns: 32, rows: 18 }, Glow.bell(1.0, 1.0))
}

test "white near an edge looks no darker than a gray there, and doesn't dim the gray" {
  var dimmer = weak_screen()
  var frame = List.filled(dimmer.pixel_count(), u32(0))
  (spot, gray) = (100 * 192 + 93, u32(0xf0f0f0))
  frame[spot] = gray
  expect dimmer.show(frame, no_limits).view[spot] == gray

  frame[spot] = 0xffffff
  expect plain.peak(dimmer.show(frame, no_limits).view[spot]) >= plain.peak(gray)

  frame[spot + 1] = gray
  output = dimmer.show(frame, no_limits)
  expect output.view[spot + 1] == gray and output.too_dim == 1
}

test "white that no lamps could light doesn't turn on distant ones for less than a code" {
  // The middle three lamps show code 187.3, and the faint outer two only make that 187.45.
  lamp = row_glow([1, 500, 2009, 500, 1])
  var dimmer = Dimmer.new(Panel { ..pair, width: 5, columns: 5 }, lamp)
  output = dimmer.show([0, 0, 0xffffff, 0, 0], no_limits)
  expect output.view[2] == 0xbbbbbb and output.levels[0] == 0 and output.levels[4] == 0
}

// Shows one white pixel in the middle of five by five, each with a lamp that has this table.
fn show_spot(values: [u16], budget: Size) -> Output {
  var dimmer =
    Dimmer.new(Panel { width: 5, height: 5, columns: 5, rows: 5 }, Glow.new(1, 1, values))
  var frame = [u32(0); 25]
  frame[12] = 0xffffff
  dimmer.show(frame, Limits { budget, fade: 8 })
}

// The index and the level of each lamp that's on.
fn lit_lamps(output: Output) -> List<(Int, Int)> {
  List
    .filled_by(output.levels.size, i => (Int(i), Int(output.levels[i])))
    .filter(lamp => lamp.1 > 0)
}

test "a glow that spreads up and down lights a spot with the lamps above and below it" {
  output = show_spot([0, 1024, 0, 0, 2048, 0, 0, 1024, 0], 765)
  expect lit_lamps(output) == [(7, 254), (12, 255), (17, 254)]
  expect output.view[12] == 0xffffff
}

test "a glow that spreads to the right lights a spot with the lamp to its left" {
  output = show_spot([0, 0, 0, 0, 2048, 2048, 0, 0, 0], 510)
  expect lit_lamps(output) == [(11, 254), (12, 255)]
  expect output.view[12] == 0xffffff
}

test "a lamp that doesn't shine on its own zone stays out for a spot there" {
  output = show_spot([0, 0, 0, 0, 0, 0, 0, 4096, 0], 255)
  expect lit_lamps(output) == [(7, 255)]
  expect output.view[12] == 0xffffff
}

test "a frame of the wrong size is refused, and the lamps stay as they were" {
  var dimmer = Dimmer.new(pair, boxed_lamp())
  _ = dimmer.show([0xff, 0], no_limits)
  given = each(0, 1, 3)
  expect dimmer.show(List.filled(given, u32(0)), no_limits) fails WrongFrameSize { expected: 2, .. }
  expect dimmer.levels == [255, 0]
}

test "a refused frame's message gives both sizes" {
  var dimmer = Dimmer.new(pair, boxed_lamp()), output = Output {}, message = ""
  dimmer.show_into([0, 0, 0], no_limits, edit output) catch e { message = "{e}" }
  expect message == "the frame has 3 pixels, but the panel has 2"
}

test "a reused output is overwritten, whatever it held" {
  stale = List.filled(each(0, 2, 5), u32(7))
  var output = Output {
    levels: [7],
    corrected: stale,
    view: stale,
    too_dim: 7,
    too_bright: 7,
    ceiling: 7,
    clipped: 7,
  }

  var dimmer = Dimmer.new(pair, boxed_lamp()), other = Dimmer.new(pair, boxed_lamp())
  dimmer.show_into([0x402000, 0], no_limits, edit output)
  expect output == other.show([0x402000, 0], no_limits)
}

test "a panel that makes no sense is refused" {
  (lamp, bad, huge) = (boxed_lamp(), each(0, -1, Int.min_value()), Int.max_value())
  expect Dimmer.new(Panel { ..pair, width: bad }, lamp) fails :empty
  expect Dimmer.new(Panel { ..pair, height: bad }, lamp) fails :empty
  expect Dimmer.new(Panel { ..pair, columns: bad }, lamp) fails :empty
  expect Dimmer.new(Panel { ..pair, rows: bad }, lamp) fails :empty
  expect Dimmer.new(Panel { ..pair, height: huge }, lamp) fails :too_large
  expect Dimmer.new(Panel { ..pair, rows: huge }, lamp) fails :too_large
  expect Dimmer.new(Panel { ..pair, gamma: F64.infinity() }, lamp) fails :bad_gamma

  low = each(0.99, -2.2, 0.0 / 0.0)
  expect Dimmer.new(Panel { ..pair, gamma: low }, lamp) fails :bad_gamma
  expect Dimmer.new(Panel { ..pair, contrast: low }, lamp) fails :bad_contrast
  expect Dimmer.new(pair, Glow.new(1, 0, [4 * white])) fails :glow_too_strong
  expect Dimmer.new(pair, Glow.new(1, 8, [65_535; 289])) fails :glow_too_strong
}

// A panel of one row of pixels and lamps, or of one column.
fn thin_panel(pixels: Int, lamps: Int, is_upright: Bool) -> Panel {
  if is_upright {
    return Panel { width: 1, height: pixels, columns: 1, rows: lamps }
  }

  Panel { width: pixels, height: 1, columns: lamps, rows: 1 }
}

test "a panel may be 65,536 pixels and 8,192 samples across, and no more" {
  (lamp, is_upright) = (Glow.bell(0.6, 2.0), each(false, true))
  expect Dimmer.new(thin_panel(65_536, 1024, is_upright), lamp).pixel_count() == 65_536
  expect Dimmer.new(thin_panel(65_537, 1024, is_upright), lamp) fails :too_large
  expect Dimmer.new(thin_panel(65_536, 1025, is_upright), lamp) fails :too_large
  expect Dimmer.new(thin_panel(4_294_967_295, 1024, is_upright), lamp) fails :too_large
  expect Dimmer.new(Panel { ..pair, columns: 65_535, rows: 65_535 }, lamp) fails :too_large
}

test "a glow's table may be 8,192 samples across, and no more" {
  expect Glow.new(8192, 0, []) fails :wrong_size(67_108_864)
  expect Glow.new(8193, 0, []) fails :too_large
  expect Glow.bell(0.6, 2.0, 100_000) fails :too_large
}

test "in any clip, the limits hold and the pixels and counts match the lamps" (seed: u32) {
  var rng = random.new(seed)
  (panel, lamp) = (generate.any_panel(edit rng), generate.any_glow(edit rng))
  var dimmer = Dimmer.new(panel, lamp)
  for _ in 0..4 {
    frame = generate.any_frame(edit rng, panel.width * panel.height)
    limits = generate.any_limits(edit rng, panel)
    before = dimmer.levels
    output = dimmer.show(frame, limits)
    expect_within_limits(before, settled_levels(panel, lamp, frame, limits), output.levels, limits)
    expect output.ceiling == 255 and output.clipped == output.too_dim
    expect_pixels_match_lamps(panel, lamp, frame, output)
  }
}

// No lamp dips, and the lamps fade early by just as much as the budget falls short. One is under
// the idle level just if the budget can't pay for it, or has nothing left to raise it with.
fn expect_within_limits(before: [u8], settled: [u8], after: [u8], limits: Limits) {
  expect after.sum(level => Int(level)) <= limits.budget
  var owed = 0, owed_with_idle = 0, faded_early = 0
  for i, level in after {
    kept = Int(min(before[i], settled[i]))
    expect level >= kept
    floor = max(Int(before[i]) - limits.fade, kept)
    owed += floor
    owed_with_idle += max(floor, Int(limits.idle_level))
    faded_early += max(floor - level, 0)
  }

  expect faded_early == max(owed - limits.budget, 0)
  if owed > limits.budget {
    for i, level in after { expect level <= before[i] }
  }

  is_short = if owed > limits.budget {
    limits.budget < after.size * limits.idle_level or before.any(level => level < limits.idle_level)
  } else {
    limits.budget < owed_with_idle
  }

  expect after.any(level => level < limits.idle_level) == is_short
  if is_short { expect after.sum(level => Int(level)) == limits.budget }
}

test "with power to spare and lamps that can light white, no pixel is ever too dim" (seed: u32) {
  var rng = random.new(seed)
  panel = Panel { ..generate.any_panel(edit rng), gamma: 2.2 }
  var dimmer = Dimmer.new(panel, Glow.bell(0.5 + 0.3 * rng.float(), 8.0, 1 + rng.below(4)))
  for _ in 0..4 {
    frame = generate.any_frame(edit rng, panel.width * panel.height)
    expect dimmer.show(frame, Limits { ..no_limits, fade: generate.any_byte(edit rng) }).too_dim
      == 0
  }
}

test "with power to spare, the idle level changes only the lamps that would be under it" (
  seed: u32,
) {
  var rng = random.new(seed)
  (panel, lamp) = (generate.any_panel(edit rng), generate.any_glow(edit rng))
  var dimmer = Dimmer.new(panel, lamp)
  for _ in 0..4 {
    frame = generate.any_frame(edit rng, panel.width * panel.height)
    limits = Limits { ..generate.any_limits(edit rng, panel), budget: no_limits.budget }
    var twin = copy dimmer
    usual = twin.show(frame, Limits { ..limits, idle_level: 0 }).levels
    expect dimmer.show(frame, limits).levels == usual.map(level => max(level, limits.idle_level))
  }
}

test "wherever the power runs out, the rings past the first get only what's left" (seed: u32) {
  var rng = random.new(seed)
  panel = generate.any_small_panel(edit rng, 12, 10)
  lamp = generate.any_glow(edit rng)
  frame = generate.any_frame(edit rng, panel.width * panel.height)
  rings = plain.ring_levels(panel.columns, panel.rows, lamp, plain.needs_of(panel, lamp, frame))
  idle_level = generate.any_idle_level(edit rng)
  var nearer = 0
  for levels in rings {
    cost = levels.sum(level => Int(max(level, idle_level)))
    for budget in [nearer + rng.below(cost - nearer + 1), max(cost - 1, 0), cost] {
      expect settled_levels(panel, lamp, frame, Limits { budget, fade: 255, idle_level })
        == plain.settled(plain.rationed(rings, idle_level, budget), budget)
    }

    nearer = cost
  }
}

test "no lamp is raised for a pixel across a wall" (seed: u32) {
  var rng = random.new(seed)
  (panel, lamp) = (generate.any_panel(edit rng), generate.any_glow(edit rng))
  (x, y) = (rng.below(panel.width), rng.below(panel.height))
  var frame = List.filled(panel.width * panel.height, u32(0))
  frame[y * panel.width + x] = 0xffffff

  (has_column_walls, has_row_walls) = plain.walls(lamp)
  for at, level in settled_levels(panel, lamp, frame, no_limits) {
    if level == 0 { continue }
    expect not has_column_walls
      or at % panel.columns == plain.part_of(x, panel.width, panel.columns)
    expect not has_row_walls or at / panel.columns == plain.part_of(y, panel.height, panel.rows)
  }
}

test "however the budget is cut, a still picture looks as it does on a new dimmer" (seed: u32) {
  var rng = random.new(seed)
  (panel, lamp) = (generate.any_panel(edit rng), generate.any_glow(edit rng))
  still = generate.any_frame(edit rng, panel.width * panel.height)
  var dimmer = Dimmer.new(panel, lamp)
  _ = dimmer.show(still, no_limits)
  for _ in 0..3 {
    budget = rng.below(dimmer.levels.sum(level => Int(level)) + 1)
    limits = Limits { budget, fade: generate.any_byte(edit rng) }
    var fresh = Dimmer.new(panel, lamp)
    expect dimmer.show(still, limits) == fresh.show(still, limits)
  }
}

test "under a still picture the lamps settle, and forget what came before" (seed: u32) {
  var rng = random.new(seed)
  (panel, lamp) = (generate.any_panel(edit rng), generate.any_glow(edit rng))
  limits = Limits { ..generate.any_limits(edit rng, panel), fade: u8(32 + rng.below(224)) }
  still = generate.any_frame(edit rng, panel.width * panel.height)
  var dimmer = Dimmer.new(panel, lamp), fresh = Dimmer.new(panel, lamp)
  settled = fresh.show(still, limits).levels

  _ = dimmer.show(generate.any_frame(edit rng, still.size), no_limits)
  for _ in 0..8 { _ = dimmer.show(still, limits) }
  for _ in 0..3 { expect dimmer.show(still, limits).levels == settled }
}

// This shares nothing with the package's arithmetic. With a sample for each pixel there's no
// interpolation, so the view should be just the light times what the corrected pixel passes.
test "the view is what the physics gives, to within a code" (seed: u32) {
  var rng = random.new(seed)
  (shape, lamp) = (generate.any_panel(edit rng), generate.any_glow(edit rng))
  panel = Panel {
    ..shape,
    width: shape.columns * lamp.samples_per_zone,
    height: shape.rows * lamp.samples_per_zone,
    contrast: F64.infinity(),
  }

  var dimmer = Dimmer.new(panel, lamp)
  frame = generate.any_frame(edit rng, panel.width * panel.height)
  output = dimmer.show(frame, generate.any_limits(edit rng, panel))
  for at, light in plain.light_map(panel.columns, panel.rows, lamp, output.levels) {
    for i, code in plain.channels(output.corrected[at]) {
      passed = F64(light) / F64(255 * white) * (F64(code) / 255.0).pow(panel.gamma)
      expected = 255.0 * min(passed, 1.0).pow(1.0 / panel.gamma)
      expect (F64(plain.channels(output.view[at])[i]) - expected).abs() < 1.0
    }
  }
}

test "in any clip, a roll-off gives just what the rolled frames get without one" (seed: u32) {
  var rng = random.new(seed)
  (panel, lamp) = (generate.any_panel(edit rng), generate.any_glow(edit rng))
  var dimmer = Dimmer.new(panel, lamp), twin = Dimmer.new(panel, lamp)
  for _ in 0..4 {
    frame = generate.any_frame(edit rng, panel.width * panel.height)
    limits = generate.any_rolling_limits(edit rng, panel)
    output = dimmer.show(frame, limits)
    rolled = plain.rolled(frame, output.ceiling)

    // The exception is a rolled frame that takes the given frame's levels.
    is_given = power_wanted(panel, lamp, frame, limits)
      <= limits.budget
      < power_wanted(panel, lamp, rolled, limits)
    expected =
      twin.show(if is_given { frame } else { rolled }, Limits { ..limits, lowest_ceiling: 255 })
    expect output.levels == expected.levels
    if not is_given {
      expect output.corrected == expected.corrected and output.view == expected.view
      expect output.clipped == expected.too_dim
    }

    expect_pixels_match_lamps(panel, lamp, frame, output)
  }
}

// The levels that a frame wants under each ceiling, from rolling it by hand. Under 85 is as 85.
fn levels_wanted(panel: Panel, lamp: Glow, frame: [u32]) -> List<List<u8>> {
  var dimmer = Dimmer.new(panel, lamp), wanted = List<List<u8>>()
  for ceiling in 85..256 {
    wanted.push(dimmer.show(plain.rolled(frame, ceiling), no_limits).levels)
  }

  List.filled(85, wanted[0]) + wanted
}

fn power_with_idle(levels: [u8], limits: Limits) -> Int {
  plain.with_idle(levels, limits.idle_level, limits.budget).sum(level => Int(level))
}

fn power_wanted(panel: Panel, lamp: Glow, frame: [u32], limits: Limits) -> Int {
  power_with_idle(settled_levels(panel, lamp, frame, no_limits), limits)
}

// Whether the idling lamps alone meet every sample's need, under each ceiling. Under 85 is as 85.
fn lit_by_idling(panel: Panel, lamp: Glow, frame: [u32], limits: Limits) -> List<Bool> {
  dark = List.filled(panel.columns * panel.rows, u8(0))
  idle = plain.codes_shown(panel, lamp, plain.with_idle(dark, limits.idle_level, limits.budget))
  full = plain.codes_shown(panel, lamp, dark.map(_ => 255))
  peaks = plain.sample_peaks(plain.sizes_of(panel, lamp), frame)
  List.filled_by(256, ceiling => {
    for at, peak in peaks {
      if min(plain.rolled_code(peak, max(ceiling, 85)), full[at]) > idle[at] { return false }
    }

    true
  })
}

test "under any limits, the ceiling is one that the rules allow" (seed: u32) {
  set_time_limit(120s)
  var rng = random.new(seed)
  panel = generate.any_small_panel(edit rng, 8, 6)
  lamp = generate.any_glow(edit rng)
  frame = generate.any_frame(edit rng, panel.width * panel.height)
  wanted = levels_wanted(panel, lamp, frame)
  var dimmer = Dimmer.new(panel, lamp), last = 255
  for _ in 0..18 {
    drawn = generate.any_rolling_limits(edit rng, panel)

    // The budget is at the edge of what some ceiling wants, or else may be all spent on idling.
    edge = max(power_with_idle(wanted[rng.below(256)], drawn) - rng.below(2), 0)
    budget = if rng.below(3) > 0 { edge } else { rng.below(edge + 1) }
    limits = Limits { ..drawn, budget }
    ceiling = dimmer.show(frame, limits).ceiling
    is_lit = lit_by_idling(panel, lamp, frame, limits)
    is_paid = wanted.map(levels => power_with_idle(levels, limits) <= budget)
    fits = List.filled_by(256, c => is_paid[c] or is_paid[255] or is_lit[c])
    expect plain.ceilings(last, limits.lowest_ceiling, limits.recovery, fits).has(ceiling)
    last = ceiling
  }
}

test "a picture that just fits the budget recovers as fast as allowed" (seed: u32) {
  set_time_limit(120s)
  var rng = random.new(seed)
  panel = generate.any_small_panel(edit rng, 8, 6)
  lamp = generate.any_glow(edit rng)
  frame = generate.any_frame(edit rng, panel.width * panel.height)
  idle_level = generate.any_idle_level(edit rng)
  wanted =
    levels_wanted(panel, lamp, frame).map(levels => levels.map(level => max(level, idle_level)))
  budget = wanted[255].sum(level => Int(level))
  limits = Limits {
    budget,
    fade: 255,
    lowest_ceiling: 85,
    recovery: u8(1 + rng.below(4)),
    idle_level,
  }

  var dimmer = Dimmer.new(panel, lamp)
  _ = dimmer.show(frame, Limits { ..limits, budget: 0 })
  while dimmer.ceiling < 255 {
    ceiling = dimmer.ceiling.saturating_add(limits.recovery)
    output = dimmer.show(frame, limits)
    is_paid = wanted[ceiling].sum(level => Int(level)) <= budget
    expect output.ceiling == ceiling
      and output.levels == wanted[if is_paid { ceiling } else { 255 }]
  }
}

test "the brightest picture that the idling lamps can show isn't rolled or dimmed" (seed: u32) {
  var rng = random.new(seed)
  (shape, lamp) = (generate.any_panel(edit rng), generate.any_glow(edit rng))
  panel = Panel {
    ..shape,
    width: shape.columns * lamp.samples_per_zone,
    height: shape.rows * lamp.samples_per_zone,
  }

  (dark, idle_level) = (List.filled(panel.columns * panel.rows, u8(0)), u8(rng.below(256)))
  budget = rng.below(2 * dark.size * idle_level + 1)
  codes = plain.codes_shown(panel, lamp, plain.with_idle(dark, idle_level, budget))
  var dimmer = Dimmer.new(panel, lamp)
  limits = Limits { budget, fade: 255, lowest_ceiling: 85, idle_level }
  output = dimmer.show(codes.map(code => u32(code * 0x010101)), limits)
  expect output.ceiling == 255 and output.too_dim == 0
}

test "above the lowest ceiling, strong lamps that needn't fade clip no pixel" (seed: u32) {
  var rng = random.new(seed)
  panel = Panel { ..generate.any_panel(edit rng), gamma: 2.2 }
  var dimmer = Dimmer.new(panel, Glow.bell(0.5 + 0.3 * rng.float(), 8.0, 1 + rng.below(4)))
  for _ in 0..4 {
    limits = Limits { ..generate.any_rolling_limits(edit rng, panel), fade: 255 }
    output = dimmer.show(generate.any_frame(edit rng, panel.width * panel.height), limits)
    expect output.clipped == 0 or output.ceiling == max(limits.lowest_ceiling, 85)
  }
}

test "under a still picture the ceiling only rises, until it and the lamps settle" (seed: u32) {
  var rng = random.new(seed)
  (panel, lamp) = (generate.any_panel(edit rng), generate.any_glow(edit rng))
  var dimmer = Dimmer.new(panel, lamp)
  earlier = generate.any_frame(edit rng, panel.width * panel.height)
  _ = dimmer.show(earlier, generate.any_rolling_limits(edit rng, panel))

  still = generate.any_frame(edit rng, earlier.size)
  limits = Limits { ..generate.any_rolling_limits(edit rng, panel), fade: u8(32 + rng.below(224)) }
  var output = dimmer.show(still, limits)
  loop {
    last = output.ceiling
    output = dimmer.show(still, limits)
    expect last <= output.ceiling <= Int(last) + limits.recovery
    if output.ceiling == last { break }
  }

  for _ in 0..8 { expect dimmer.show(still, limits).ceiling == output.ceiling }
  settled = dimmer.show(still, limits)
  for _ in 0..3 { expect dimmer.show(still, limits) == settled }
}
