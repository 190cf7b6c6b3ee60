// Joins the stages' claims, from the levels that were chosen to how the pixels look.
part of backlight

proof fn wanted_levels_light_frame(dimmer: Dimmer, frame: [u32], wanted: [u8], output: Output) {
  spec grid = dimmer.grid
  spec reach = grid.glow.reach
  spec needs = dimmer.sampling.needs(frame, dimmer.curve)

  require dimmer.accounts_for(frame, output), wanted.size == grid.lamp_count()
  require every at in 0..needs.size {
    grid.light(wanted, reach, at) >= choose.owed(grid, needs, reach, at)
  }

  claim if every lamp, level in wanted { dimmer.levels[lamp] >= level } {
    dimmer.lights(frame, output)
  }

  if every lamp, level in wanted { dimmer.levels[lamp] >= level } {
    spec gains = dimmer.gains()
    light_map.light_fits(grid, dimmer.levels, reach)
    prove every at, light in dimmer.light { light >= choose.owed(grid, needs, reach, at) } by {
      light_map.more_gives_more(grid, wanted, reach, dimmer.levels, reach, at)
    }

    prove every at in 0..frame.size {
      if dimmer.can_show(pixels.peak_of(frame[at]), at) or dimmer.can_light_white() {
        not pixels.is_too_dim(frame[at], gains[at])
          and pixels.brightness(output.view[at]) >= pixels.brightness(frame[at])
      }
    } by {
      sampling.pixel_is_lit(dimmer.sampling, frame, dimmer.light, dimmer.curve, at)
      pixels.miss_shows_in_view(
        frame[at],
        gains[at],
        dimmer.leak,
        output.corrected[at],
        output.view[at],
      )
    }
  }
}
