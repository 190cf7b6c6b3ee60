// Tests the idle level as the package's users see it.
import backlight { Dimmer, Glow, Limits, Output, Panel, WrongFrameSize }
import random
import ./generate
import ./helpers {
  four_lamps, glowing_row, grays, highlights, no_limits, power_of, show_on_four_lamps,
  show_on_screen,
}
import ./plain

fn idling(idle_level: u8, budget: Size = 2000, fade: u8 = 255) -> Limits {
  Limits { budget, fade, idle_level }
}

const black = grays([0, 0, 0, 0])

test "dim lamps are raised to the idle level, and their pixels still look as they should" {
  frame = grays([0, 4, 16, 100])
  output = show_on_four_lamps(frame, idling(16))
  expect output.levels == [16, 16, 16, 100] and output.corrected == grays([0, 64, 255, 255])
  expect output.view == frame and (output.too_dim, output.too_bright) == (0, 0)
  expect show_on_four_lamps(frame, Limits { budget: 2000, fade: 255 }).levels == [0, 4, 16, 100]
}

test "the lamps burn behind a black frame" {
  level = each(u8(16), u8(255))
  output = show_on_four_lamps(black, idling(level))
  expect output.levels == [level; 4] and output.view == black
}

test "a fade stops at the idle level, which is lowered by fading and raised at once" {
  var dimmer = four_lamps()
  expect dimmer.show(grays([40, 0, 0, 0]), idling(16, fade: 8)).levels == [40, 16, 16, 16]
  for first in [u8(32), 24, 16, 16] {
    expect dimmer.show(black, idling(16, fade: 8)).levels == [first, 16, 16, 16]
  }

  expect dimmer.show([0], idling(200, fade: 8)) fails WrongFrameSize { .. }
  expect dimmer.levels == [16; 4]
  expect dimmer.show(black, idling(0, fade: 8)).levels == [8; 4]
  expect dimmer.show(black, idling(0, fade: 8)).levels == [0; 4]
  expect dimmer.show(black, idling(30, fade: 8)).levels == [30; 4]
}

test "pixels that leak an idling lamp's light are too bright" {
  var dimmer = four_lamps(contrast: 2.0)
  output = dimmer.show(grays([0, 40, 60, 100]), idling(100))
  expect output.levels == [100; 4] and output.view == grays([50, 50, 60, 100])
  expect (output.too_dim, output.too_bright) == (0, 2)
}

test "a rolled frame is corrected for idling lamps" {
  var dimmer = four_lamps()
  first = dimmer.show(highlights, Limits { ..idling(40, budget: 603), lowest_ceiling: 85 })
  expect first.ceiling == 190 and first.levels == [191, 181, 171, 60]

  second = dimmer.show(highlights, Limits { ..idling(180), lowest_ceiling: 85, recovery: 0 })
  expect second.ceiling == 190 and second.levels == [191, 181, 180, 180]
  expect second.view == grays([190, 180, 170, 60]) and (second.too_dim, second.clipped) == (3, 0)
}

test "a dark gray looks the same in front of idling lamps" {
  frame = List.filled(960 * 540, u32(0x101010))
  output = show_on_screen(frame, idling(8, budget: 20_000))
  expect output.levels == [8; 576] and output.view == frame
}

test "the idle level costs what the README says in black" {
  (idle_level, code) =
    each((u8(0), u32(0)), (u8(1), u32(1)), (u8(8), u32(3)), (u8(16), u32(4)), (u8(32), u32(6)))
  output = show_on_screen(List.filled(960 * 540, u32(0)), idling(idle_level, budget: 20_000))
  expect output.view[270 * 960 + 480] == code * 0x010101
  expect output.too_bright == if idle_level == 0 { 0 } else { 960 * 540 }
}

test "a highlight's lamps aren't lowered for the light of idling neighbors" {
  var frame = List.filled(960 * 540, u32(0))
  spot = 255 * 960 + 465
  frame[spot] = 0xffffff
  output = show_on_screen(frame, idling(8, budget: 20_000))
  for lamp, level in output.levels {
    ring = max((lamp % 32 - 15).abs(), (lamp / 32 - 8).abs())
    expect level == if ring == 0 { 255 } else if ring == 1 { 28 } else { 8 }
  }

  expect power_of(output) == 5015 and output.view[spot] == 0xffffff
  expect (output.too_dim, output.too_bright) == (0, 518_399)
}

test "a lamp that lights nothing idles too" {
  var dimmer = Dimmer.new(Panel { width: 1, height: 1, columns: 2, rows: 1 }, Glow.new(1, 0, [0]))
  expect dimmer.show([0xffffff], idling(16)).levels == [16, 16]
}

test "on a short budget, the brightest lamps pay for the idling ones" {
  (budget, first) = each((200, u8(152)), (64, u8(16)))
  expect show_on_four_lamps(grays([200, 0, 0, 0]), idling(16, budget)).levels == [first, 16, 16, 16]
}

test "the ceiling allows for the power of idling lamps, so nothing is clipped" {
  output = show_on_four_lamps(highlights, Limits { ..idling(90, budget: 603), lowest_ceiling: 85 })
  expect output.ceiling == 180 and output.levels == [181, 171, 161, 90]
  expect output.view == grays([180, 170, 160, 60]) and output.clipped == 0
}

test "a budget that can't pay for the idle level still holds, and is shared evenly" {
  frame = each(black, highlights)
  expect show_on_four_lamps(frame, idling(16, budget: 63)).levels == [16, 16, 16, 15]
  expect show_on_four_lamps(frame, idling(255, budget: 50)).levels == [13, 13, 12, 12]
  expect show_on_four_lamps(frame, idling(16, budget: 0)).levels == [0; 4]
}

test "an idle level that's over the budget rolls a picture only as far as its shares need" {
  (limits, dark) =
    (Limits { ..idling(101, budget: 400), lowest_ceiling: 85 }, grays([0, 16, 60, 100]))
  lit = show_on_four_lamps(dark, limits)
  expect lit.ceiling == 255 and lit.levels == [100; 4] and lit.view == dark

  rolled = show_on_four_lamps(highlights, limits)
  expect rolled.ceiling == 100 and rolled.levels == [100; 4]
  expect rolled.view == grays([100, 90, 80, 35]) and rolled.clipped == 0
}

// A gray of 16 with one brighter pixel, on a budget that the idling lamps take all of.
fn show_spot_on_gray(code: u32, budget: Size) -> Output {
  var frame = List.filled(960 * 540, u32(0x101010))
  frame[255 * 960 + 465] = code * 0x010101
  show_on_screen(frame, Limits { ..idling(8, budget), lowest_ceiling: 85 }, spread: 1.0)
}

test "a picture that the idling lamps can show isn't rolled" {
  budget = each(4608, 4000)
  output = show_spot_on_gray(68, budget)
  expect output.ceiling == 255 and output.too_dim == 0
  if budget == 4608 { expect output.levels == [8; 576] }
}

test "a picture is rolled only until the idling lamps can show it" {
  output = show_spot_on_gray(100, 4608)
  expect output.ceiling == 123 and (output.too_dim, output.clipped) == (1, 0)
  expect output.view[255 * 960 + 465] == 72 * 0x010101
  expect output.view.count(pixel => pixel == 0x101010) == 960 * 540 - 1
}

test "where only idling light makes 255 fit, a recovering frame keeps its own levels" {
  frame = grays([0, 40, 0, 36, 0])
  limits = Limits { ..idling(40, budget: 210), lowest_ceiling: 85, recovery: 10 }
  var dimmer = glowing_row(5, [1024, 2048, 1024])
  expect dimmer.show(frame, Limits { ..limits, budget: 0, idle_level: 0 }).ceiling == 85
  for (ceiling, levels, view) in [
    (95, [u8(40), 46, 40, 44, 40], grays([0, 24, 0, 22, 0])),
    (105, [u8(40), 45, 40, 45, 40], grays([0, 34, 0, 32, 0])),
    (115, [u8(40), 45, 40, 45, 40], frame),
  ] {
    output = dimmer.show(frame, limits)
    expect output.ceiling == ceiling and output.levels == levels
    expect output.view == view and output.clipped == 0
  }
}

test "a raised idle level waits for the power that a fading lamp holds" {
  var dimmer = four_lamps()
  _ = dimmer.show(grays([100, 0, 0, 0]), idling(0))
  limits = idling(16, budget: 100, fade: 8)
  expect dimmer.show(black, limits).levels == [92, 3, 3, 2]
  for _ in 0..4 { _ = dimmer.show(black, limits) }
  expect dimmer.show(black, limits).levels == [52, 16, 16, 16]
}

test "a raised idle level gets its power before a new highlight does" {
  var dimmer = four_lamps()
  _ = dimmer.show(grays([100, 0, 0, 0]), idling(0))
  limits = idling(16, budget: 140, fade: 8)
  expect dimmer.show(grays([0, 200, 0, 0]), limits).levels == [92, 16, 16, 16]
}

test "a budget cut hurries a fade before it takes a lamp under the idle level" {
  var dimmer = four_lamps()
  _ = dimmer.show(grays([200, 0, 0, 0]), idling(16))
  expect dimmer.show(black, idling(16, budget: 70, fade: 8)).levels == [22, 16, 16, 16]
}

test "with power to spare, the idle level changes only the lamps that would be under it" (
  seed: u32,
) {
  var rng = random.new(seed)
  (panel, lamp) = (generate.any_panel(edit rng), generate.any_glow(edit rng))
  var dimmer = Dimmer.new(panel, lamp)
  for _ in 0..4 {
    frame = generate.any_frame(edit rng, panel.width * panel.height)
    limits = Limits { ..generate.any_limits(edit rng, panel), budget: no_limits.budget }
    var twin = copy dimmer
    usual = twin.show(frame, Limits { ..limits, idle_level: 0 }).levels
    expect dimmer.show(frame, limits).levels == usual.map(level => max(level, limits.idle_level))
  }
}

test "the brightest picture that the idling lamps can show isn't rolled or dimmed" (seed: u32) {
  var rng = random.new(seed)
  (shape, lamp) = (generate.any_panel(edit rng), generate.any_glow(edit rng))
  panel = Panel {
    ..shape,
    width: shape.columns * lamp.samples_per_zone,
    height: shape.rows * lamp.samples_per_zone,
  }

  (dark, idle_level) = (List.filled(panel.columns * panel.rows, u8(0)), u8(rng.below(256)))
  budget = rng.below(2 * dark.size * idle_level + 1)
  codes = plain.codes_shown(panel, lamp, plain.with_idle(dark, idle_level, budget))
  var dimmer = Dimmer.new(panel, lamp)
  limits = Limits { budget, fade: 255, lowest_ceiling: 85, idle_level }
  output = dimmer.show(codes.map(code => u32(code * 0x010101)), limits)
  expect output.ceiling == 255 and output.too_dim == 0
}
