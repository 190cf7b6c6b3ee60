// Joins the stages' claims, from the levels that were chosen to how the pixels look.
part of backlight

spec fn rolled_aims(curve: Curve, full: [u32], peaks: [u8], ceiling: Ceiling) -> List<u32> {
  lowered_needs(curve, full, peaks.map(peak => curve.need(rolled_code(peak, ceiling))))
}

// Rolling a frame's peaks gives the same aims as rolling the frame.
proof fn peaks_give_aims(dimmer: Dimmer, frame: [u32]) {
  require every at, peak in dimmer.peaks { peak == dimmer.sampling.peak_at(frame, at) }

  claim every ceiling: Ceiling {
    identical(
      rolled_aims(dimmer.curve, dimmer.chooser.full, dimmer.peaks, ceiling),
      dimmer.aims(frame, ceiling),
    )
  } by {
    prove every at, peak in dimmer.peaks {
      rolled_code(peak, ceiling) == dimmer.sampling.peak_at(rolled_frame(frame, ceiling), at)
    } by {
      sampling.peaks_roll(dimmer.sampling, frame, ceiling, at)
    }
  }
}

proof fn peaks_give_demands(dimmer: Dimmer, frame: [u32], limits: Limits) {
  require every at, peak in dimmer.peaks { peak == dimmer.sampling.peak_at(frame, at) }

  claim every ceiling: Ceiling {
    demand = dimmer.demand_at(ceiling, limits)
    fit.fits(ceiling, limits.budget, tried => dimmer.demand_at(tried, limits))
        == dimmer.fits(frame, ceiling, limits)
      and demand.all_ring_power == dimmer.all_ring_levels(frame, ceiling, limits).sum()
      and demand.paid_ring_levels == dimmer.demand_of(frame, ceiling, limits).paid_ring_levels
  }

  peaks_give_aims(dimmer, frame)
}

// Rolling raises no sample's aim, so whatever lights the given frame lights the rolled one.
proof fn rolling_lowers_aims(dimmer: Dimmer, frame: [u32], ceiling: Ceiling) {
  spec given = dimmer.aims(frame, 255)

  claim every at, aim in dimmer.aims(frame, ceiling) { aim <= given[at] } by {
    sampling.peaks_roll(dimmer.sampling, frame, ceiling, at)
    spec peak = dimmer.sampling.peak_at(frame, at)
    curve.needs_keep_order(dimmer.curve, rolled_code(peak, ceiling), peak)
  }
}

// The search was made on `before`, and showing the frame changed nothing that it depends on.
proof fn search_keeps_ceiling_rules(before: Dimmer, after: Dimmer, frame: [u32], limits: Limits) {
  require identical(after.grid, before.grid), identical(after.chooser, before.chooser)
  require every ceiling: Ceiling {
    identical(after.aims(frame, ceiling), before.aims(frame, ceiling))
  }

  require after.is_rationed_for(frame, limits)
  require ceilings.is_chosen(
    after.ceiling,
    before.ceiling,
    limits,
    ceiling => before.fits(frame, ceiling, limits),
  )

  claim after.rolls(frame, before.ceiling, limits) and after.recovers(frame, before.ceiling, limits)

  prove every ceiling: Ceiling {
    after.fits(frame, ceiling, limits) == before.fits(frame, ceiling, limits)
  }

  rolling_lowers_aims(after, frame, ceilings.highest_allowed(before.ceiling, limits))
}

proof fn counts_show_in_view(dimmer: Dimmer, frame: [u32], output: Output) {
  require dimmer.accounts_for(frame, output), output.ceiling == dimmer.ceiling
  require output.too_dim == pixels.too_dim_count(frame, output.view, frame.size)

  claim counts_match_view(frame, output)

  spec rolled = rolled_frame(frame, dimmer.ceiling)
  pixels.counts_show_in_view(rolled, dimmer.gains(), dimmer.leak, output.corrected, output.view)
  pixels.halos_show_in_view(
    frame,
    rolled,
    dimmer.gains(),
    dimmer.leak,
    output.corrected,
    output.view,
  )
}

// A frame that fits is lit by its own levels, the given frame's or the idling lamps, and settling
// keeps those.
proof fn fitting_frame_is_lit(dimmer: Dimmer, frame: [u32], limits: Limits, output: Output) {
  spec picture = dimmer.picture_wants(frame, dimmer.lit_for(frame, limits))
  spec settled = dimmer.settled_levels(limits)

  require dimmer.accounts_for(frame, output)
  require dimmer.is_rationed_for(frame, limits)

  claim if dimmer.levels.sum() < limits.budget
      and even_cap.is_within(dimmer.paid_ring_levels, dimmer.levels) {
    dimmer.lights(frame, output)
  }

  claim if dimmer.fits(frame, dimmer.ceiling, limits) and dimmer.levels == settled {
    dimmer.lights(frame, output)
  }

  if even_cap.is_within(dimmer.paid_ring_levels, dimmer.levels) {
    even_cap.sums_keep_order(dimmer.paid_ring_levels, dimmer.levels)
  }

  even_cap.paid_levels_settle(dimmer.paid_ring_levels, limits.budget)
  idling.settling_spares_idle(dimmer.paid_ring_levels, limits)
  rolling_lowers_aims(dimmer, frame, dimmer.ceiling)
  spec aims = dimmer.aims(frame, dimmer.ceiling)
  prove choose.gives_what_is_owed(dimmer.grid, aims, picture, dimmer.grid.glow.reach)

  prove if dimmer.paid_ring_levels.sum() < limits.budget {
    even_cap.is_within(picture, dimmer.paid_ring_levels)
  }

  levels_light_frame(dimmer, frame, picture, output)
  levels_light_frame(dimmer, frame, idling.idle_levels(dimmer.levels.size, limits), output)
}

// The frame is lit if the lamps have at least some levels that are enough for it.
proof fn levels_light_frame(dimmer: Dimmer, frame: [u32], enough: [u8], output: Output) {
  spec grid = dimmer.grid
  spec reach = grid.glow.reach
  spec rolled = rolled_frame(frame, dimmer.ceiling)
  spec aims = dimmer.aims(frame, dimmer.ceiling)
  spec has_enough = choose.gives_what_is_owed(grid, aims, enough, reach)
    and even_cap.is_within(enough, dimmer.levels)

  require dimmer.accounts_for(frame, output)

  claim if has_enough { dimmer.lights(frame, output) }

  if has_enough {
    prove every at, light in dimmer.light { light >= aims[at] } by {
      light_map.more_gives_more(grid, enough, reach, dimmer.levels, reach, at)
    }

    prove every at in 0..frame.size {
      every code in 0..pixels.brightness(rolled[at]) + 1 {
        if dimmer.can_show(u8(code), at) { pixels.brightness(output.view[at]) >= code }
      }
    } by {
      met_aims_show_code(dimmer, frame, output, at, u8(code))
    }

    prove every at in 0..frame.size {
      if dimmer.can_light_white() { not pixels.is_clipped(rolled[at], dimmer.gains()[at]) }
    } by {
      met_aims_show_code(dimmer, frame, output, at, pixels.peak_of(rolled[at]))
    }
  }
}

proof fn met_aims_show_code(dimmer: Dimmer, frame: [u32], output: Output, at: Int, code: u8) {
  spec grid = dimmer.grid
  spec rolled = rolled_frame(frame, dimmer.ceiling)
  spec aims = dimmer.aims(frame, dimmer.ceiling)

  require dimmer.accounts_for(frame, output), 0 <= at < frame.size
  require code <= pixels.brightness(rolled[at])
  require every sample, light in dimmer.light { light >= aims[sample] }

  spec gain = dimmer.gains()[at]

  claim if dimmer.can_show(code, at) or dimmer.can_light_white() {
    pixels.appears(255, gain) >= code and pixels.brightness(output.view[at]) >= code
  }

  light_map.light_fits(grid, dimmer.levels, grid.glow.reach)
  sampling.pixel_is_lit(dimmer.sampling, rolled, dimmer.light, dimmer.curve, at, code)
  prove every sample in dimmer.sampling.samples_of(at) {
    dimmer.curve.need(code) > grid.full_light(grid.glow.reach, sample)
      or dimmer.curve.need(code) <= aims[sample]
  } by {
    aim_covers_code(dimmer, frame, sample, code)
  }

  pixels.miss_shows_in_view(rolled[at], gain, dimmer.leak, output.corrected[at], output.view[at])
}

proof fn aim_covers_code(dimmer: Dimmer, frame: [u32], sample: Int, code: u8) {
  spec grid = dimmer.grid
  spec need = dimmer.curve.need(code)
  spec aims = dimmer.aims(frame, dimmer.ceiling)

  require 0 <= sample < grid.sample_count()
  require need <= dimmer.sampling.needs(rolled_frame(frame, dimmer.ceiling), dimmer.curve)[sample]

  claim need > grid.full_light(grid.glow.reach, sample) or need <= aims[sample]

  light_map.light_fits(grid, repeated_byte(255, grid.lamp_count()), grid.glow.reach)
}

proof fn rationing_serves_nearest_first(dimmer: Dimmer, frame: [u32], limits: Limits) {
  spec grid = dimmer.grid
  spec aims = dimmer.aims(frame, dimmer.ceiling)

  require dimmer.is_rationed_for(frame, limits)

  claim dimmer.serves_nearest_first(frame, limits)

  if dimmer.lit_for(frame, limits) == dimmer.ceiling {
    spec rings = dimmer.chooser.levels_by_ring(grid, aims)
    choose.rationing_serves_nearest_first(grid, aims, rings, dimmer.paid_ring_levels, limits)
  } else {
    // The given frame's levels are paid for in full, so no spot goes short.
    spec settled = dimmer.settled_levels(limits)
    spec picture = dimmer.picture_wants(frame, 255)
    even_cap.paid_levels_settle(dimmer.paid_ring_levels, limits.budget)
    rolling_lowers_aims(dimmer, frame, dimmer.ceiling)
    choose.more_gives_what_is_owed(grid, aims, picture, settled, grid.glow.reach)
    choose.all_rings_serve_nearest_first(grid, aims, settled, limits.idle_level)
  }
}

proof fn walls_hold(dimmer: Dimmer, frame: [u32], before: [u8], limits: Limits) {
  require frame.size == dimmer.pixel_count(), dimmer.wastes_no_lamp(frame, before, limits)

  spec grid = dimmer.grid
  spec lit_for = dimmer.lit_for(frame, limits)
  spec aims = dimmer.aims(frame, lit_for)

  claim dimmer.keeps_to_walls(frame, before, limits)

  prove every at in 0..frame.size {
    every sample in dimmer.sampling.samples_of(at) {
      not dimmer.is_across_wall(grid.lamp_of(sample), at)
    }
  } by {
    sample_is_inside_walls(dimmer, at, sample)
  }

  prove every lamp in 0..grid.lamp_count() {
    if choose.is_called_for(grid, aims, lamp, grid.glow.reach) {
      dimmer.has_pixel_inside_walls(frame, lamp)
    }
  } by {
    prove every sample in 0..aims.size {
      if aims[sample] > 0
          and grid.ring(lamp, sample) <= grid.glow.reach
          and grid.shines_on(lamp, grid.lamp_of(sample)) {
        dimmer.has_pixel_inside_walls(frame, lamp)
      }
    } by {
      aim_is_for_pixel_inside_walls(dimmer, frame, lit_for, lamp, sample)
    }
  }
}

proof fn sample_is_inside_walls(dimmer: Dimmer, at: Int, sample: Int) {
  require 0 <= at < dimmer.pixel_count(), dimmer.sampling.samples_of(at).has(sample)

  spec grid = dimmer.grid

  claim not dimmer.is_across_wall(grid.lamp_of(sample), at)

  spec screen = Layout.new(dimmer.sampling.width(), dimmer.sampling.height(), grid)
  sampling.samples_are_inside_walls(dimmer.sampling, screen, at)
  light_map.sample_is_in_zone(grid, sample)
  spec zone = grid.glow.samples_per_zone
  spec column = zone_of(at % dimmer.sampling.width(), dimmer.sampling.width(), grid.columns)
  spec row = zone_of(at / dimmer.sampling.width(), dimmer.sampling.height(), grid.rows)
  prove if grid.glow.stays_in_column() { grid.zone_column(sample) == column } by {
    index_splits(column, sample % grid.map_width() - column * zone, zone)
  }

  prove if grid.glow.stays_in_row() { grid.zone_row(sample) == row } by {
    index_splits(row, sample / grid.map_width() - row * zone, zone)
  }
}

// Only a pixel that isn't black gives a sample an aim, and a lamp only shines inside its walls.
proof fn aim_is_for_pixel_inside_walls(
  dimmer: Dimmer,
  frame: [u32],
  ceiling: Ceiling,
  lamp: Int,
  sample: Int,
) {
  spec grid = dimmer.grid

  require frame.size == dimmer.pixel_count(), 0 <= sample < grid.sample_count()
  require dimmer.aims(frame, ceiling)[sample] > 0
  require grid.ring(lamp, sample) <= grid.glow.reach, grid.shines_on(lamp, grid.lamp_of(sample))

  claim dimmer.has_pixel_inside_walls(frame, lamp)

  curve.need_is_exact(dimmer.curve, 0, 0)
  sampling.peaks_roll(dimmer.sampling, frame, ceiling, sample)
  sampling.peak_has_pixel(dimmer.sampling, frame, sample)
  light_map.sample_is_in_zone(grid, sample)
  prove every at in 0..frame.size {
    if dimmer.sampling.samples_of(at).has(sample) { not dimmer.is_across_wall(lamp, at) }
  } by {
    sample_is_inside_walls(dimmer, at, sample)
  }
}
