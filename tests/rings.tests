// Tests which rings of lamps light a spot, and how a short budget is spent on them, as the
// package's users see it.
import backlight { Dimmer, Glow, Limits, Output, Panel }
import random
import ./generate
import ./helpers {
  glowing_row, grays, no_limits, pair, power_of, row_glow, screen, settled_levels, show_on_screen,
}
import ./plain

fn lit_count(output: Output) -> Int { output.levels.count(level => level > 0) }

test "the second ring gets only the power that the nearer and the idling lamps leave" {
  (budget, idle_level, levels, first) = each(
    (795, u8(0), [u8(255), 255, 245, 0, 0, 0, 40], 207),
    (640, u8(0), [u8(255), 255, 90, 0, 0, 0, 40], 197),
    (640, u8(8), [u8(255), 255, 66, 8, 8, 8, 40], 195),
    (440, u8(0), [u8(200), 200, 0, 0, 0, 0, 40], 150),
  )

  var dimmer = glowing_row(7, [256, 1024, 2048, 1024, 256])
  frame = [u32(0xffffff), 0, 0, 0, 0, 0, 0x141414]
  output = dimmer.show(frame, Limits { budget, fade: 255, idle_level })
  expect output.levels == levels
  expect plain.peak(output.view[0]) == first and output.view[6] == frame[6]
}

test "the power may run out in the second ring or in the third" {
  (budget, levels, first) = each(
    (700, [u8(255), 255, 150, 0, 0, 0, 0, 40], u32(210)),
    (900, [u8(255), 255, 255, 95, 0, 0, 0, 40], u32(229)),
  )

  var dimmer = glowing_row(8, [256, 512, 1024, 2048, 1024, 512, 256])
  output = dimmer.show(grays([255, 0, 0, 0, 0, 0, 0, 20]), Limits { budget, fade: 255 })
  expect output.levels == levels and grays([first, 20]) == [output.view[0], output.view[7]]
}

test "the rings give way to a budget cut at once, but a new highlight's wait for the fade" {
  left = grays([255, 0, 0, 0, 0, 0, 20])
  var dimmer = glowing_row(7, [256, 1024, 2048, 1024, 256])
  for (frame, budget, levels, ends) in [
    (left, 795, [u8(255), 255, 245, 0, 0, 0, 40], grays([207, 20])),
    (left, 640, [u8(255), 255, 90, 0, 0, 0, 40], grays([197, 20])),
    (left.reversed(), 640, [u8(247), 247, 82, 0, 12, 12, 40], grays([20, 24])),
    (left, 640, [u8(251), 251, 90, 0, 4, 4, 40], grays([194, 20])),
  ] {
    output = dimmer.show(frame, Limits { budget, fade: 8 })
    expect output.levels == levels and ends == [output.view[0], output.view[6]]
  }
}

const corner = 5 * 960 + 5

fn show_corner(code: u32, fade: u8) -> Output {
  var frame = List.filled(960 * 540, u32(0))
  frame[corner] = code * 0x010101
  show_on_screen(frame, Limits { budget: 5000, fade }, spread: 2.0)
}

test "under a wide bell, white in a corner looks brighter than a gray there" {
  fade = each(u8(255), u8(8))
  white = show_corner(255, fade)
  expect power_of(white) == 5000 and lit_count(white) == 25
  expect white.levels.count(level => level == 255) == 16
  expect (plain.peak(white.view[corner]) - 192).abs() <= 1

  gray = show_corner(160, fade)
  expect power_of(gray) == 1980 and plain.peak(gray.view[corner]) == 160
}

// A bell whose table is padded to a reach of 31, with every zero raised to 1.
fn faint_tailed_bell() -> Glow {
  bell = Glow.bell(0.6, 2.0)
  (side, margin) = (63 * 8, (31 - bell.reach) * 8)
  var values = List.filled(side * side, u16(1))
  for at, value in bell.values {
    values[(margin + at / bell.side()) * side + margin + at % bell.side()] = max(value, 1)
  }

  Glow.new(8, 31, values)
}

test "a white pixel in a corner doesn't dim a box for the faint tails of distant lamps" {
  var frame = List.filled_by(960 * 540, at => {
    if 420 <= at % 960 < 540 and 210 <= at / 960 < 330 { u32(0xffffff) } else { 0 }
  })

  frame[corner] = 0xffffff
  var dimmer = Dimmer.new(screen, faint_tailed_bell())
  output = dimmer.show(frame, Limits { budget: 20_000, fade: 255 })
  expect power_of(output) == 20_000 and lit_count(output) == 100
  expect (plain.peak(output.view[corner]) - 235).abs() <= 1 and output.too_dim == 1
}

// A 1920 x 1080 screen at a tenth of the size, whose lamps just reach white in the middle.
fn weak_screen() -> Dimmer {
  Dimmer.new(Panel { width: 192, height: 108, columns: 32, rows: 18 }, Glow.bell(1.0, 1.0))
}

test "white near an edge looks no darker than a gray there, and doesn't dim the gray" {
  var dimmer = weak_screen()
  var frame = List.filled(dimmer.pixel_count(), u32(0))
  (spot, gray) = (100 * 192 + 93, u32(0xf0f0f0))
  frame[spot] = gray
  expect dimmer.show(frame, no_limits).view[spot] == gray

  frame[spot] = 0xffffff
  expect plain.peak(dimmer.show(frame, no_limits).view[spot]) >= plain.peak(gray)

  frame[spot + 1] = gray
  output = dimmer.show(frame, no_limits)
  expect output.view[spot + 1] == gray and output.too_dim == 1
}

test "white that no lamps could light doesn't turn on distant ones for less than a code" {
  // The middle three lamps show code 187.3, and the faint outer two only make that 187.45.
  lamp = row_glow([1, 500, 2009, 500, 1])
  var dimmer = Dimmer.new(Panel { ..pair, width: 5, columns: 5 }, lamp)
  output = dimmer.show([0, 0, 0xffffff, 0, 0], no_limits)
  expect output.view[2] == 0xbbbbbb and output.levels[0] == 0 and output.levels[4] == 0
}

// Shows one white pixel in the middle of five by five, each with a lamp that has this table.
fn show_spot(values: [u16], budget: Size) -> Output {
  var dimmer =
    Dimmer.new(Panel { width: 5, height: 5, columns: 5, rows: 5 }, Glow.new(1, 1, values))
  var frame = [u32(0); 25]
  frame[12] = 0xffffff
  dimmer.show(frame, Limits { budget, fade: 8 })
}

// The index and the level of each lamp that's on.
fn lit_lamps(output: Output) -> List<(Int, Int)> {
  List
    .filled_by(output.levels.size, i => (Int(i), Int(output.levels[i])))
    .filter(lamp => lamp.1 > 0)
}

test "a glow that spreads up and down lights a spot with the lamps above and below it" {
  output = show_spot([0, 1024, 0, 0, 2048, 0, 0, 1024, 0], 765)
  expect lit_lamps(output) == [(7, 254), (12, 255), (17, 254)]
  expect output.view[12] == 0xffffff
}

test "a glow that spreads to the right lights a spot with the lamp to its left" {
  output = show_spot([0, 0, 0, 0, 2048, 2048, 0, 0, 0], 510)
  expect lit_lamps(output) == [(11, 254), (12, 255)]
  expect output.view[12] == 0xffffff
}

test "a lamp that doesn't shine on its own zone stays out for a spot there" {
  output = show_spot([0, 0, 0, 0, 0, 0, 0, 4096, 0], 255)
  expect lit_lamps(output) == [(7, 255)]
  expect output.view[12] == 0xffffff
}

test "wherever the power runs out, the rings past the first get only what's left" (seed: u32) {
  var rng = random.new(seed)
  panel = generate.any_small_panel(edit rng, 12, 10)
  lamp = generate.any_glow(edit rng)
  frame = generate.any_frame(edit rng, panel.width * panel.height)
  rings = plain.ring_levels(panel.columns, panel.rows, lamp, plain.needs_of(panel, lamp, frame))
  idle_level = generate.any_idle_level(edit rng)
  var nearer = 0
  for levels in rings {
    cost = levels.sum(level => Int(max(level, idle_level)))
    for budget in [nearer + rng.below(cost - nearer + 1), max(cost - 1, 0), cost] {
      expect settled_levels(panel, lamp, frame, Limits { budget, fade: 255, idle_level })
        == plain.settled(plain.rationed(rings, idle_level, budget), budget)
    }

    nearer = cost
  }
}
