// Tests glows that stop at the borders of their zones, as the package's users see them.
import backlight { Dimmer, Glow, Limits, Panel, white }
import random
import ./generate
import ./helpers { boxed_lamp, no_limits, row_glow, screen, settled_levels }
import ./plain

test "a box that fills one walled zone takes just its own lamp" {
  var dimmer = Dimmer.new(screen, Glow.new(8, 0, [white; 64]))
  frame = List.filled_by(960 * 540, at => {
    if 450 <= at % 960 < 480 and 240 <= at / 960 < 270 { u32(0xffffff) } else { 0 }
  })

  output = dimmer.show(frame, Limits { budget: each(255, no_limits.budget), fade: 255 })
  expect output.too_dim == 0
  for lamp, level in output.levels {
    expect level == if lamp == 8 * 32 + 15 { 255 } else { 0 }
  }
}

test "a pixel whose center is on a wall is in the later zone" {
  panel = each(
    Panel { width: 3, height: 1, columns: 2, rows: 1, gamma: 1.0 },
    Panel { width: 1, height: 3, columns: 1, rows: 2, gamma: 1.0 },
  )

  var dimmer = Dimmer.new(panel, boxed_lamp())
  frame = [u32(40 * 0x010101), 100 * 0x010101, 0]
  output = dimmer.show(frame, no_limits)
  expect output.levels == [40, 100] and output.view == frame
}

test "a glow that spreads only up and down has walls between its columns, and blends its rows" {
  panel = Panel { width: 150, height: 150, columns: 5, rows: 5 }
  var dimmer = Dimmer.new(panel, Glow.new(1, 1, [0, 1024, 0, 0, 2048, 0, 0, 1024, 0]))
  var frame = List.filled(150 * 150, u32(0))
  frame[75 * 150 + 75] = 0xffffff
  output = dimmer.show(frame, no_limits)
  expect output.view[75 * 150 + 75] == 0xffffff
  for row, level in [u8(0), 252, 255, 255, 252] {
    expect output.levels.chunk(row, 5) == [0, 0, level, 0, 0]
  }
}

test "a glow that spreads only sideways has walls between its rows, and blends its columns" {
  panel = Panel { width: 4, height: 4, columns: 2, rows: 2, gamma: 1.0 }
  var dimmer = Dimmer.new(panel, row_glow([0, 2048, 2048]))
  var frame = [u32(0); 16]
  frame[1 * 4 + 2] = 100 * 0x010101
  output = dimmer.show(frame, Limits { budget: 2000, fade: 255 })
  expect output.levels == [200, 100, 0, 0] and output.view == frame
}

test "no lamp is raised for a pixel across a wall" (seed: u32) {
  var rng = random.new(seed)
  (panel, lamp) = (generate.any_panel(edit rng), generate.any_glow(edit rng))
  (x, y) = (rng.below(panel.width), rng.below(panel.height))
  var frame = List.filled(panel.width * panel.height, u32(0))
  frame[y * panel.width + x] = 0xffffff

  (has_column_walls, has_row_walls) = plain.walls(lamp)
  for at, level in settled_levels(panel, lamp, frame, no_limits) {
    if level == 0 { continue }
    expect not has_column_walls
      or at % panel.columns == plain.walls_passed(x, panel.width, panel.columns - 1)
    expect not has_row_walls
      or at / panel.columns == plain.walls_passed(y, panel.height, panel.rows - 1)
  }
}
