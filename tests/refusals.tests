// Tests which frames, panels and glows are refused, as the package's users see it.
import backlight { Dimmer, Glow, Output, Panel, WrongFrameSize, white }
import ./helpers { boxed_lamp, no_limits, pair }

test "a frame of the wrong size is refused, and the lamps stay as they were" {
  var dimmer = Dimmer.new(pair, boxed_lamp())
  _ = dimmer.show([0xff, 0], no_limits)
  given = each(0, 1, 3)
  expect dimmer.show(List.filled(given, u32(0)), no_limits) fails WrongFrameSize { expected: 2, .. }
  expect dimmer.levels == [255, 0]
}

test "a refused frame's message gives both sizes" {
  var dimmer = Dimmer.new(pair, boxed_lamp()), output = Output {}, message = ""
  dimmer.show_into([0, 0, 0], no_limits, edit output) catch e { message = "{e}" }
  expect message == "the frame has 3 pixels, but the panel has 2"
}

test "a panel that makes no sense is refused" {
  (lamp, bad, huge) = (boxed_lamp(), each(0, -1, Int.min_value()), Int.max_value())
  expect Dimmer.new(Panel { ..pair, width: bad }, lamp) fails :empty
  expect Dimmer.new(Panel { ..pair, height: bad }, lamp) fails :empty
  expect Dimmer.new(Panel { ..pair, columns: bad }, lamp) fails :empty
  expect Dimmer.new(Panel { ..pair, rows: bad }, lamp) fails :empty
  expect Dimmer.new(Panel { ..pair, height: huge }, lamp) fails :too_large
  expect Dimmer.new(Panel { ..pair, rows: huge }, lamp) fails :too_large
  expect Dimmer.new(Panel { ..pair, gamma: F64.infinity() }, lamp) fails :bad_gamma

  low = each(0.99, -2.2, 0.0 / 0.0)
  expect Dimmer.new(Panel { ..pair, gamma: low }, lamp) fails :bad_gamma
  expect Dimmer.new(Panel { ..pair, contrast: low }, lamp) fails :bad_contrast
  expect Dimmer.new(pair, Glow.new(1, 0, [4 * white])) fails :glow_too_strong
  expect Dimmer.new(pair, Glow.new(1, 8, [65_535; 289])) fails :glow_too_strong
}

// A panel of one row of pixels and lamps, or of one column.
fn thin_panel(pixels: Int, lamps: Int, is_upright: Bool) -> Panel {
  if is_upright {
    return Panel { width: 1, height: pixels, columns: 1, rows: lamps }
  }

  Panel { width: pixels, height: 1, columns: lamps, rows: 1 }
}

test "a panel may be 65,536 pixels and 8,192 samples across, and no more" {
  (lamp, is_upright) = (Glow.bell(0.6, 2.0), each(false, true))
  expect Dimmer.new(thin_panel(65_536, 1024, is_upright), lamp).pixel_count() == 65_536
  expect Dimmer.new(thin_panel(65_537, 1024, is_upright), lamp) fails :too_large
  expect Dimmer.new(thin_panel(65_536, 1025, is_upright), lamp) fails :too_large
  expect Dimmer.new(thin_panel(4_294_967_295, 1024, is_upright), lamp) fails :too_large
  expect Dimmer.new(Panel { ..pair, columns: 65_535, rows: 65_535 }, lamp) fails :too_large
}

test "a glow's table may be 8,192 samples across, and no more" {
  expect Glow.new(8192, 0, []) fails :wrong_size(67_108_864)
  expect Glow.new(8193, 0, []) fails :too_large
  expect Glow.bell(0.6, 2.0, 100_000) fails :too_large
}

test "a panel or a bell that's too large, and makes no sense either, gets the other error" {
  (wide, lamp) = (Panel { width: 65_537, height: 1, columns: 1, rows: 1, gamma: 1.0 }, boxed_lamp())
  expect Dimmer.new(Panel { ..wide, height: 0 }, lamp) fails :empty
  expect Dimmer.new(Panel { ..wide, gamma: 0.5 }, lamp) fails :bad_gamma
  expect Dimmer.new(Panel { ..wide, contrast: 0.5 }, lamp) fails :bad_contrast
  expect Dimmer.new(wide, lamp) fails :too_large
  expect Glow.bell(2000.0, -1.0) fails :bad_bell
  expect Glow.bell(2000.0, 1.0) fails :too_large
}
