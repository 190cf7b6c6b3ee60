// Checks the rules on full-sized frames in a built program, where the loops run on several threads.
import backlight { Dimmer, Glow, Limits, Output, Panel, white }
import random

data Broken { rule: Text }

fn main() {
  for panel in [
    // Neither side is a multiple of the lamps, of a block or of a band.
    Panel { width: 3841, height: 2161, columns: 48, rows: 27, contrast: F64.infinity() },
    // These are as wide and as high as a panel and its light map may be.
    Panel { width: 65_536, height: 64, columns: 1024, rows: 2, contrast: F64.infinity() },
    Panel { width: 64, height: 65_536, columns: 2, rows: 1024, contrast: F64.infinity() },
  ] {
    check_clip(panel)
    check_walls(panel)
  }
}

// A checkerboard of white zones takes just their own lamps, wherever the borders fall.
fn check_walls(panel: Panel) {
  frame = List.filled_by(panel.width * panel.height, at => {
    column = (2 * (at % panel.width) + 1) * panel.columns / (2 * panel.width)
    row = (2 * (at / panel.width) + 1) * panel.rows / (2 * panel.height)
    u32((column + row) % 2 * 0xffffff)
  })

  var dimmer = Dimmer.new(panel, Glow.new(8, 0, [white; 64]))
  output = dimmer.show(frame, Limits { budget: 255 * panel.columns * panel.rows / 2, fade: 8 })
  if output.view != frame {
    fail Broken { rule: "walled zones are lit by their own lamps" }
  }
}

fn check_clip(panel: Panel) {
  var dimmer = Dimmer.new(panel, Glow.bell(1.0, 2.0))
  var unfaded = copy dimmer, rolling = copy dimmer, twin = copy dimmer, idling = copy dimmer
  var output = Output {}, rng = random.new(1)
  for budget in [255 * panel.columns * panel.rows, 40_000, 40_000] {
    // Noise, in patches of different brightness.
    shifts = List.filled_by(100, _ => rng.below(6))
    frame = List.filled_by(dimmer.pixel_count(), at => {
      shift =
        shifts[at / panel.width * 10 / panel.height * 10 + at % panel.width * 10 / panel.width]
      u32(rng.below(1 << 24) & ((255 >> shift) * 0x010101))
    })

    (limits, before) = (Limits { budget, fade: 8 }, dimmer.levels)
    unfaded.show_into(frame, Limits { budget, fade: 255 }, edit output)
    dimmer.show_into(frame, limits, edit output)
    check_levels(before, unfaded.levels, output.levels, limits)
    check_pixels(frame, output)

    // This dimmer's budget has room, or else can only just pay for the idle level.
    idle_limits = Limits { budget, fade: 8, idle_level: u8(40_000 / before.size) }
    idling.show_into(frame, idle_limits, edit output)
    check_idle(output.levels, idle_limits)
    check_pixels(frame, output)

    rolled_limits = Limits { ..limits, budget: budget / 2, lowest_ceiling: 85 }
    rolling.show_into(frame, rolled_limits, edit output)
    if budget == 40_000 and output.ceiling == 255 { fail Broken { rule: "a short budget rolls" } }
    check_roll_off(frame, output, rolled_limits, edit twin)
  }
}

// The twin has no roll-off, and is given frames that are rolled here.
fn check_roll_off(frame: [u32], output: Output, limits: Limits, edit twin: Dimmer) {
  rolled = frame.map(pixel => {
    given = max(peak(pixel), 1)
    kept = min(given, output.ceiling - (255 - given) / 3)
    u32(
      [0, 8, 16].sum(shift => ((2 * channel(pixel, shift) * kept + given) / (2 * given)) << shift)
    )
  })

  var too_dim = 0
  for at, pixel in frame { too_dim += Int(peak(output.view[at]) < peak(pixel)) }

  expected = twin.show(rolled, Limits { ..limits, lowest_ceiling: 255 })
  if output != (Output { ..expected, ceiling: output.ceiling, too_dim }) {
    fail Broken { rule: "a roll-off shows the rolled frame" }
  }
}

fn check_levels(before: [u8], settled: [u8], after: [u8], limits: Limits) {
  if after.sum(level => Int(level)) > limits.budget { fail Broken { rule: "budget" } }
  var owed = 0, faded_early = 0
  for i, level in after {
    kept = Int(min(before[i], settled[i]))
    if level < kept { fail Broken { rule: "no lamp dips" } }
    floor = max(Int(before[i]) - limits.fade, kept)
    owed += floor
    faded_early += max(floor - level, 0)
  }

  if faded_early != max(owed - limits.budget, 0) { fail Broken { rule: "fade" } }
}

fn check_idle(levels: [u8], limits: Limits) {
  if levels.sum(level => Int(level)) > limits.budget { fail Broken { rule: "budget" } }
  if levels.any(level => level < limits.idle_level) { fail Broken { rule: "idle level" } }
}

fn check_pixels(frame: [u32], output: Output) {
  var too_dim = 0
  for at, pixel in frame {
    if peak(output.view[at]) < peak(pixel) {
      too_dim += 1
      if peak(output.corrected[at]) != 255 { fail Broken { rule: "a dim pixel is fully open" } }
    } else {
      for shift in [0, 8, 16] {
        over = channel(output.view[at], shift) - channel(pixel, shift)
        if not (0 <= over <= 1) { fail Broken { rule: "a pixel looks as intended" } }
      }
    }
  }

  if (output.too_dim, output.too_bright) != (too_dim, 0) { fail Broken { rule: "counts" } }
}

fn channel(pixel: u32, shift: Int) -> Int { Int(pixel >> shift) & 255 }

fn peak(pixel: u32) -> Int {
  max(max(channel(pixel, 0), channel(pixel, 8)), channel(pixel, 16))
}
