// Tests the budget and the fade limit as the package's users see them.
import backlight { Dimmer, Glow, Limits, Panel }
import random
import ./generate
import ./helpers { boxed_lamp, four_lamps, grays, no_limits, pair, screen }

test "a fading lamp leaves a halo, until a lowered budget puts it out" {
  var dimmer = Dimmer.new(pair, boxed_lamp())
  expect dimmer.show([0xffffff, 0], Limits { budget: 255, fade: 10 }).levels == [255, 0]
  fading = dimmer.show([0, 0xffffff], Limits { budget: 255, fade: 10 })
  expect fading.levels == [245, 10] and fading.view == [0x010101, 0x0a0a0a]
  expect (fading.too_dim, fading.too_bright) == (1, 1)
  expect dimmer.show([0, 0], Limits { budget: 0, fade: 10 }).levels == [0, 0]
}

// Returns the levels, and how many pixels are too dim.
fn show_grays(edit dimmer: Dimmer, codes: [u32], budget: Size) -> (List<u8>, Int) {
  output = dimmer.show(grays(codes), Limits { budget, fade: 8 })
  (output.levels, output.too_dim)
}

test "a budget cut takes a still picture straight to its settled levels" {
  (budget, settled) = each((161, [u8(77), 76, 4, 4]), (184, [u8(88), 88, 4, 4]))
  var dimmer = four_lamps()
  _ = show_grays(edit dimmer, [100, 100, 4, 4], 1000)
  for _ in 0..2 {
    expect show_grays(edit dimmer, [100, 100, 4, 4], budget) == (copy settled[..], 2)
  }
}

test "a budget cut hurries a fade only if it can't also pay for the picture" {
  (budget, fading) = each((160, u8(52)), (200, u8(92)))
  var dimmer = four_lamps()
  _ = show_grays(edit dimmer, [100, 100, 4, 4], 1000)
  expect show_grays(edit dimmer, [100, 0, 4, 4], budget) == ([100, fading, 4, 4], 0)
  expect show_grays(edit dimmer, [100, 0, 4, 4], budget) == ([100, fading - 8, 4, 4], 0)
}

test "under a short budget, a still gray doesn't dip when bright things move" {
  var dimmer = four_lamps()
  _ = show_grays(edit dimmer, [100, 8, 0, 0], 108)
  expect show_grays(edit dimmer, [0, 8, 100, 100], 108).0 == [92, 8, 4, 4]
  expect show_grays(edit dimmer, [0, 8, 100, 100], 108).0 == [84, 8, 8, 8]
}

test "after a scene cut on a spent budget, the new scene waits for the old one's lamps" {
  (fade, codes) = each((u8(8), grays([8, 16, 24])), (u8(0), grays([0, 0, 0])))
  var dimmer = four_lamps()
  limits = Limits { budget: 200, fade }
  _ = dimmer.show(grays([200, 0, 0, 0]), limits)
  for code in codes {
    expect dimmer.show(grays([0, 0, 0, 100]), limits).view[3] == code
  }
}

test "with less than one level to a lamp, the top rows get the power" {
  panel = Panel { width: 2, height: 3, columns: 2, rows: 3, gamma: 1.0 }
  var dimmer = Dimmer.new(panel, boxed_lamp())
  output = dimmer.show(grays([200; 6]), Limits { budget: 3, fade: 255 })
  expect output.levels == [1, 1, 1, 0, 0, 0] and output.clipped == 6
}

test "a budget cut doesn't black out the gray around a white window" {
  lamp = Glow.bell(0.6, 2.0)
  (gray, spot) = (u32(0x303030), 60 * 960 + 100)
  frame = List.filled_by(960 * 540, at => {
    if 300 <= at % 960 < 660 and 150 <= at / 960 < 390 { u32(0xffffff) } else { gray }
  })

  var dimmer = Dimmer.new(screen, lamp), fresh = Dimmer.new(screen, lamp)
  expect dimmer.show(frame, Limits { ..no_limits, fade: 8 }).view[spot] == gray

  cut = Limits { budget: 15_000, fade: 8 }
  settled = fresh.show(frame, cut).levels
  for _ in 0..3 {
    output = dimmer.show(frame, cut)
    expect output.view[spot] == gray
    expect output.levels == settled
  }
}

test "however the budget is cut, a still picture looks as it does on a new dimmer" (seed: u32) {
  var rng = random.new(seed)
  (panel, lamp) = (generate.any_panel(edit rng), generate.any_glow(edit rng))
  still = generate.any_frame(edit rng, panel.width * panel.height)
  var dimmer = Dimmer.new(panel, lamp)
  _ = dimmer.show(still, no_limits)
  for _ in 0..3 {
    budget = rng.below(dimmer.levels.sum(level => Int(level)) + 1)
    limits = Limits { budget, fade: generate.any_byte(edit rng) }
    var fresh = Dimmer.new(panel, lamp)
    expect dimmer.show(still, limits) == fresh.show(still, limits)
  }
}

test "under a still picture the lamps settle, and forget what came before" (seed: u32) {
  var rng = random.new(seed)
  (panel, lamp) = (generate.any_panel(edit rng), generate.any_glow(edit rng))
  limits = Limits { ..generate.any_limits(edit rng, panel), fade: u8(32 + rng.below(224)) }
  still = generate.any_frame(edit rng, panel.width * panel.height)
  var dimmer = Dimmer.new(panel, lamp), fresh = Dimmer.new(panel, lamp)
  settled = fresh.show(still, limits).levels

  _ = dimmer.show(generate.any_frame(edit rng, still.size), no_limits)
  for _ in 0..8 { _ = dimmer.show(still, limits) }
  for _ in 0..3 { expect dimmer.show(still, limits).levels == settled }
}
