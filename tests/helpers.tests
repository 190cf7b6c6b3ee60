// The panels, frames, calls and checks that several of the tests in this folder share.
import backlight { Dimmer, Glow, Limits, Output, Panel, white }
import ./plain

pub const no_limits = Limits { budget: 1 << 40, fade: 255 }

// Two pixels, each with a lamp of its own.
pub const pair = Panel { width: 2, height: 1, columns: 2, rows: 1, gamma: 1.0, contrast: 255.0 }

// Each zone is 30 x 30 pixels.
pub const screen = Panel { width: 960, height: 540, columns: 32, rows: 18 }

// A lamp that can just show white in its own zone, and lights no other.
pub fn boxed_lamp() -> Glow { Glow.new(1, 0, [white]) }

// One row of pixels at a gamma of 1, in front of boxed lamps. A lamp wants its brightest pixel's
// code as its level, or one more.
pub fn boxed_row(width: Int, columns: Int, contrast: F64 = 1000.0) -> Dimmer {
  Dimmer.new(Panel { width, height: 1, columns, rows: 1, gamma: 1.0, contrast }, boxed_lamp())
}

// Four pixels, each with a boxed lamp of its own.
pub fn four_lamps(contrast: F64 = 1000.0) -> Dimmer { boxed_row(4, 4, contrast) }

// A glow with one sample to a zone, which is all zeros outside its middle row.
pub fn row_glow(middle: [u16]) -> Glow {
  dark_rows = List.filled(middle.size / 2 * middle.size, u16(0))
  Glow.new(1, middle.size / 2, dark_rows + middle + dark_rows)
}

// One row of pixels at a gamma of 1, each with a lamp whose glow has this middle row.
pub fn glowing_row(width: Int, middle: [u16]) -> Dimmer {
  Dimmer.new(Panel { width, height: 1, columns: width, rows: 1, gamma: 1.0 }, row_glow(middle))
}

pub fn grays(codes: [u32]) -> List<u32> { codes.map(code => code * 0x010101) }

pub const highlights = grays([255, 225, 195, 60])

// Each of these two shows a frame on a new dimmer.
pub fn show_on_four_lamps(frame: [u32], limits: Limits) -> Output {
  var dimmer = four_lamps()
  dimmer.show(frame, limits)
}

pub fn show_on_screen(frame: [u32], limits: Limits, spread: F64 = 0.6) -> Output {
  var dimmer = Dimmer.new(screen, Glow.bell(spread, 2.0))
  dimmer.show(frame, limits)
}

pub fn power_of(output: Output) -> Int { output.levels.sum(level => Int(level)) }

// The levels that a frame gets on a new dimmer, with no limit on fading.
pub fn settled_levels(panel: Panel, lamp: Glow, frame: [u32], limits: Limits) -> List<u8> {
  var fresh = Dimmer.new(panel, lamp)
  fresh.show(frame, Limits { ..limits, fade: 255 }).levels
}

// Each pixel and each count is what the plain versions give for the output's ceiling and levels.
pub fn expect_pixels_match_lamps(panel: Panel, lamp: Glow, frame: [u32], output: Output) {
  (rolled, leak) = (plain.rolled(frame, output.ceiling), plain.leak_of(panel))
  light = plain.light_map(panel.columns, panel.rows, lamp, output.levels)
  var too_dim = 0, too_bright = 0, clipped = 0
  for at, gain in plain.pixel_gains(plain.sizes_of(panel, lamp), light, panel.gamma) {
    expect (output.corrected[at], output.view[at]) == plain.correct(rolled[at], gain, leak)
    (given, seen) = (plain.peak(frame[at]), plain.peak(output.view[at]))
    darkest = plain.seen(leak, gain)
    too_dim += Int(seen < given)
    too_bright += Int(darkest > given)
    if seen < plain.peak(rolled[at]) {
      clipped += 1
    } else {
      expect_as_intended(rolled[at], output.view[at], darkest, gain)
    }
  }

  expect (output.too_dim, output.too_bright, output.clipped) == (too_dim, too_bright, clipped)
}

// Each channel is exact up to white's light, and at most three codes over in the strongest light.
fn expect_as_intended(pixel: u32, seen: u32, darkest: Int, gain: Int) {
  for i, code in plain.channels(pixel) {
    over = plain.channels(seen)[i] - max(code, darkest)
    expect 0 <= over <= max(gain - 1, 0) / 4096
  }
}
