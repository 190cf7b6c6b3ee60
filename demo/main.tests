test "a picture is saved bottom row first, after its headers" {
  file = bmp(1, [0x010203, 0x040506])
  expect file.starts_with("BM") and file.le32(2) == 62 and file.le32(10) == 54
  expect file.le32(18) == 1 and file.le32(22) == 2
  expect file[54..] == [6, 5, 4, 0, 3, 2, 1, 0]
}

test "the scene is fully lit for a quarter of the power of an undimmed backlight" {
  var dimmer = Dimmer.new(panel, Glow.bell(0.6, 2.0))
  undimmed = 128 * panel.columns * panel.rows
  output =
    dimmer.show(scene.draw(panel.width, panel.height, 0.5), Limits { budget: undimmed, fade: 24 })
  expect output.too_dim == 0
  expect output.levels.sum(level => Int(level)) <= undimmed / 4
}

test "the budget cut rolls off the highlights, and by the last frame clips none of them" {
  var dimmer = Dimmer.new(panel, Glow.bell(0.6, 2.0)), output = Output {}
  for number in 12..=frame_count {
    frame = scene.draw(panel.width, panel.height, F64(number) / F64(frame_count + 2))
    dimmer.show_into(frame, limits_for(number), edit output)
    expect (output.ceiling < 255) == (number > 12)
  }

  expect output.clipped == 0
}
