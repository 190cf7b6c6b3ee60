// Tests the roll-off as the package's users see it.
import backlight { Dimmer, Glow, Limits, Output, Panel, WrongFrameSize }
import ./helpers {
  boxed_row, four_lamps, grays, highlights, power_of, show_on_four_lamps, show_on_screen,
}

fn rolling(budget: Size) -> Limits { Limits { budget, fade: 255, lowest_ceiling: 85 } }

fn dim_and_clipped(output: Output) -> (Int, Int) { (output.too_dim, output.clipped) }

test "a short budget squeezes the highlights, and leaves the shadows alone" {
  output = show_on_four_lamps(highlights, rolling(each(603, 605)))
  expect output.ceiling == 190 and output.levels == [191, 181, 171, 60]
  expect output.view == grays([190, 180, 170, 60]) and dim_and_clipped(output) == (3, 0)
}

test "the roll-off begins just when the picture doesn't fit" {
  enough = show_on_four_lamps(highlights, rolling(737))
  expect enough.ceiling == 255 and enough.too_dim == 0

  short = show_on_four_lamps(highlights, rolling(736))
  expect short.ceiling == 253 and short.view == grays([253, 225, 195, 60])
}

test "with neither setting, the highlights clip" {
  output = show_on_four_lamps(highlights, Limits { budget: 603, fade: 255 })
  expect output.ceiling == 255 and output.view == grays([181, 181, 181, 60])
  expect dim_and_clipped(output) == (3, 3)
}

test "if even the lowest ceiling doesn't fit, the even cap shares the power" {
  high = show_on_four_lamps(highlights, Limits { ..rolling(603), lowest_ceiling: 200 })
  expect high.ceiling == 200 and high.levels == [181, 181, 181, 60]
  expect high.view == grays([181, 181, 180, 60]) and dim_and_clipped(high) == (3, 2)

  low = show_on_four_lamps(highlights, Limits { ..rolling(200), lowest_ceiling: 0 })
  expect low.ceiling == 85 and low.levels == [60, 60, 60, 20]
  expect low.view == grays([60, 60, 60, 20]) and dim_and_clipped(low) == (4, 3)
}

test "the ceiling falls at once, and rises by the recovery, whatever is refused meanwhile" {
  has_refusals = each(false, true)
  var dimmer = four_lamps(), outputs = List<Output>()
  for budget in [603, 1000, 1000, 1000, 1000, 603] {
    limits = Limits { ..rolling(budget), recovery: 20 }
    if has_refusals { expect dimmer.show([0], limits) fails WrongFrameSize { .. } }
    outputs.push(dimmer.show(highlights, limits))
  }

  expect outputs.map(output => output.ceiling) == [190, 210, 230, 250, 255, 190]
  expect outputs[1].view == grays([210, 200, 190, 60])

  held = Limits { ..rolling(1000), recovery: 0 }
  for _ in 0..2 { expect dimmer.show(highlights, held).ceiling == 190 }
  expect dimmer.show(highlights, Limits { ..held, lowest_ceiling: 255 }).ceiling == 255
}

test "fading light doesn't lower the ceiling, though it may clip a pixel" {
  (limits, turned) = (Limits { ..rolling(603), fade: 8 }, highlights.reversed())
  var dimmer = four_lamps()
  first = dimmer.show(highlights, limits)
  second = dimmer.show(turned, limits)
  third = dimmer.show(turned, limits)
  expect (first.ceiling, second.ceiling, third.ceiling) == (190, 190, 190)
  expect first.levels == [191, 181, 171, 60] and second.levels == [183, 173, 171, 76]
  expect third.levels == [175, 171, 171, 86]
  expect second.view == grays([60, 170, 171, 76]) and dim_and_clipped(second) == (3, 2)
}

test "a rolled color keeps its hue and its top byte" {
  (pixel, budget, ceiling, view) =
    each((u32(0xaaff8040), 191, 190, u32(0xaabe5f30)), (u32(0xc86400), 152, 169, u32(0x974c00)))
  var dimmer = boxed_row(1, 1)
  output = dimmer.show([pixel], rolling(budget))
  expect output.ceiling == ceiling and output.view == [view]
}

test "a pixel that leaks past its rolled brightness, but not its given one, is too dim" {
  var dimmer = boxed_row(2, 1, contrast: 2.0)
  output = dimmer.show(grays([255, 60]), rolling(85))
  expect output.ceiling == 85 and output.levels == [85] and output.view == grays([85, 43])
  expect dim_and_clipped(output) == (2, 0) and output.too_bright == 0
}

test "a gray ramp keeps its shape on a short budget" {
  ramp = grays(List.filled_by(960 * 540, at => u32(at % 960 * 256 / 960)))
  output = show_on_screen(ramp, rolling(12_000))
  expect output.ceiling == 144 and power_of(output) == 11_826
  expect dim_and_clipped(output) == (335_880, 0)

  row = output.view.chunk(270, 960)
  expect row.is_sorted() and row[959] == 144 * 0x010101

  clipped = show_on_screen(ramp, Limits { budget: 12_000, fade: 255 })
  flat = clipped.view.chunk(270, 960)
  expect flat.max() == 134 * 0x010101 and flat[959] == 102 * 0x010101
}

test "white stays even out to the corners on a short budget" {
  frame = List.filled(960 * 540, u32(0xffffff))
  output = show_on_screen(frame, rolling(34_560))
  expect output.ceiling == 168 and power_of(output) == 34_468
  expect output.view.all(pixel => pixel == 168 * 0x010101)

  uneven = show_on_screen(frame, Limits { budget: 34_560, fade: 255 }).view
  expect uneven[270 * 960 + 480] == 181 * 0x010101 and uneven[0] == 105 * 0x010101
}

test "the ceiling recovers all the way, past ceilings that want more power than 255 does" {
  panel = Panel { width: 480, height: 270, columns: 32, rows: 18 }
  frame = grays(List.filled_by(480 * 270, at => {
    (x, y) = (at % 480, at / 480)
    if 237 <= x < 237 + 118 and 106 <= y < 106 + 47 { return u32(198) }
    if 86 <= x < 86 + 204 and 161 <= y < 161 + 107 { 149 } else { 0 }
  }))

  var dimmer = Dimmer.new(panel, Glow.bell(1.5, 2.0)), output = Output {}
  var fresh = copy dimmer
  limits = Limits { ..rolling(22_232), recovery: 4 }
  unrolled = fresh.show(frame, limits)
  expect unrolled.ceiling == 255 and power_of(unrolled) == 22_232

  expect dimmer.show(frame, Limits { ..limits, budget: 0 }).ceiling == 85
  for shown in 1..=43 {
    dimmer.show_into(frame, limits, edit output)
    expect output.ceiling == min(85 + 4 * shown, 255) and output.clipped == 0
    if output.ceiling is 209 | 213 { expect output.levels == unrolled.levels }
  }

  expect output == unrolled and output.too_dim == 0
}
