// What the claims in backlight.stet mean. The rules come first, in the order of NOTES.md, and then
// the terms that they share. None of this is built into a program.
part of backlight

// Whether a frame was shown by the rules, as it took the dimmer from `before` to self. Both `show`
// and `show_into` claim this. The rules that it leaves out are claimed elsewhere:
// - Rule 9 is `rolling_does_no_harm`, in stages/rolloff.stet.
// - Rule 10 is on each call that can refuse.
// - Rule 11 is the line `must not panic`, in backlight.stet.
// Rule 12 is about these claims themselves, and test/callers.sh checks it.
pub spec fn Dimmer.keeps_rules(
  self,
  before: Dimmer,
  frame: [u32],
  limits: Limits,
  output: Output,
) -> Bool {
  output.levels == @levels
    and output.ceiling == @ceiling
    // 1. The budget, and 2. Fading.
    and @obeys(before.levels, limits)
    and @hurries_only_for_cuts(before.levels, limits)
    // 3. Enough light.
    and @brightens(frame, before.levels, limits, output)
    // 4. Nearest lamps first.
    and @wastes_no_lamp(frame, before.levels, limits)
    and @serves_nearest_first(frame, limits)
    and @keeps_to_walls(frame, before.levels, limits)
    // 5. The idle level.
    and @idles(frame, before.levels, limits)
    // 6. The ceiling.
    and @rolls(frame, before.ceiling, limits)
    and @recovers(frame, before.ceiling, limits)
    // 7. No pumping. That the lamps settle too is only tested.
    and (if before.ceiling_suits(frame, limits) { @ceiling >= before.ceiling })
    // 8. The pixels.
    and @accounts_for(frame, output)
    and counts_match_view(frame, output)
}

// ---- Rules 1 and 2: the budget and fading

// Whether the lamps got from `before` to their levels within the limits, and without a dip.
pub spec fn Dimmer.obeys(self, before: [u8], limits: Limits) -> Bool {
  settled = @settled_levels(limits)
  fading.obeys(before, settled, @levels, limits) and if limits.fade == 255 { @levels == settled }
}

// A budget that the last frame met never forces a fast fade.
pub spec fn Dimmer.hurries_only_for_cuts(self, before: [u8], limits: Limits) -> Bool {
  before.size == @levels.size
    and if before.sum() <= limits.budget {
      every i in 0..@levels.size { @levels[i] >= before[i] - Int(limits.fade) }
    }
}

// ---- Rule 3: enough light

// The frame is lit if there's power left over. Above the lowest ceiling it's lit even if there
// isn't, unless some lamp is still fading.
pub spec fn Dimmer.brightens(
  self,
  frame: [u32],
  before: [u8],
  limits: Limits,
  output: Output,
) -> Bool {
  (if @levels.sum() < limits.budget { @lights(frame, output) })
    and if @ceiling > lowest_allowed(limits) and not @is_fading(before, limits) {
      @lights(frame, output)
    }
}

// Whether each pixel looks as bright as in the rolled frame, or else as the brightest code that the
// lamps could show there, whatever the other pixels are.
pub spec fn Dimmer.lights(self, frame: [u32], output: Output) -> Bool {
  (rolled, aims) = (rolled_frame(frame, @ceiling), @aims(frame, @ceiling))
  output.view.size == frame.size
    and (every sample, light in @light { light >= aims[sample] })
    and (every at in 0..frame.size {
      every code in 0..pixels.brightness(rolled[at]) + 1 {
        if @can_show(u8(code), at) { pixels.brightness(output.view[at]) >= code }
      }
    })
    and if @can_light_white() { output.clipped == 0 }
}

// With every lamp at full, the samples around this pixel would have the light that shows the code.
pub spec fn Dimmer.can_show(self, code: u8, at: Int) -> Bool {
  every sample in @sampling.samples_of(at) {
    @curve.need(code) <= @grid.full_light(@grid.glow.reach, sample)
  }
}

pub spec fn Dimmer.can_light_white(self) -> Bool {
  every sample in 0..@light.size { @grid.full_light(@grid.glow.reach, sample) >= 255 * white }
}

// Whether the limit on fading holds some lamp above its settled level.
pub spec fn Dimmer.is_fading(self, before: [u8], limits: Limits) -> Bool {
  fading.is_fading(before, @settled_levels(limits), limits)
}

// ---- Rule 4: nearest lamps first

// Each lamp is at the idle level at most, or is fading as fast as it may, or shines on the zone of
// a spot that nearer lamps couldn't light.
pub spec fn Dimmer.wastes_no_lamp(self, frame: [u32], before: [u8], limits: Limits) -> Bool {
  aims = @aims(frame, @lit_for(frame, limits))
  before.size == @levels.size and every lamp, level in @levels {
    level <= max(before[lamp] - Int(limits.fade), Int(limits.idle_level))
      or choose.is_called_for(@grid, aims, lamp, @grid.glow.reach)
  }
}

// In the settled levels, no ring past the first has power while any spot's nearer lamps go short.
pub spec fn Dimmer.serves_nearest_first(self, frame: [u32], limits: Limits) -> Bool {
  aims = @aims(frame, @ceiling)
  choose.serves_nearest_first(@grid, aims, @settled_levels(limits), limits.idle_level)
}

// No pixel takes or asks for light from a sample across a wall. A lamp with only black on its side
// of the walls is at the idle level at most, or is fading as fast as it may.
pub spec fn Dimmer.keeps_to_walls(self, frame: [u32], before: [u8], limits: Limits) -> Bool {
  before.size == @levels.size
    and (every at in 0..frame.size {
      every sample in @sampling.samples_of(at) { not @is_across_wall(@grid.lamp_of(sample), at) }
    })
    and every lamp, level in @levels {
      level <= max(before[lamp] - Int(limits.fade), Int(limits.idle_level))
        or @has_pixel_inside_walls(frame, lamp)
    }
}

// Whether some pixel on a lamp's side of the walls isn't black.
pub spec fn Dimmer.has_pixel_inside_walls(self, frame: [u32], lamp: Int) -> Bool {
  opaque

  any at, pixel in frame {
    pixels.brightness(pixel) > 0 and not @is_across_wall(lamp, at)
  }
}

// Whether there's a wall between a lamp's zone and a pixel's.
pub spec fn Dimmer.is_across_wall(self, lamp: Int, at: Int) -> Bool {
  column = zone_of(at % @sampling.width(), @sampling.width(), @grid.columns)
  row = zone_of(at / @sampling.width(), @sampling.height(), @grid.rows)
  (@grid.glow.stays_in_column() and lamp % @grid.columns != column)
    or (@grid.glow.stays_in_row() and lamp / @grid.columns != row)
}

// ---- Rule 5: the idle level

// Whether the lamps keep to the idle level as far as the other limits let them. At an idle level of
// 0, the picture alone says what's wanted under each ceiling.
pub spec fn Dimmer.idles(self, frame: [u32], before: [u8], limits: Limits) -> Bool {
  settled = @settled_levels(limits)
  fading.idles(before, @picture_wants(frame, @lit_for(frame, limits)), settled, @levels, limits)
    and if limits.idle_level == 0 {
      every ceiling: Ceiling {
        @all_ring_levels(frame, ceiling, limits) == @picture_wants(frame, ceiling)
      }
    }
}

// ---- Rules 6 and 7: the ceiling, and no pumping

// Whether the ceiling is one that the rules allow after `last`, and the lamps' settled levels are
// those of the frame that they're lit for.
pub spec fn Dimmer.rolls(self, frame: [u32], last: Ceiling, limits: Limits) -> Bool {
  ceilings.is_chosen(@ceiling, last, limits, ceiling => @fits(frame, ceiling, limits))
    and @is_rationed_for(frame, limits)
    and @ceiling <= max(Int(last) + limits.recovery, Int(lowest_allowed(limits)))
    and @ceiling_suits(frame, limits)
}

// If 255 fits, the ceiling rises by all that it may.
pub spec fn Dimmer.recovers(self, frame: [u32], last: Ceiling, limits: Limits) -> Bool {
  if @fits(frame, 255, limits) { @ceiling == ceilings.highest_allowed(last, limits) }
}

// Whether the ceiling is the lowest allowed, or is above that and fits. Showing a frame makes this
// true, and then the ceiling can't fall until the frame or the limits change.
pub spec fn Dimmer.ceiling_suits(self, frame: [u32], limits: Limits) -> Bool {
  lowest = lowest_allowed(limits)
  @ceiling == lowest or (@ceiling > lowest and @fits(frame, @ceiling, limits))
}

// Whether the budget can pay for the rolled frame or the given one, or the idling lamps alone can
// light the rolled frame.
pub spec fn Dimmer.fits(self, frame: [u32], ceiling: Ceiling, limits: Limits) -> Bool {
  @all_ring_levels(frame, ceiling, limits).sum() <= limits.budget
    or @all_ring_levels(frame, 255, limits).sum() <= limits.budget
    or fit.idling_meets(@grid, @aims(frame, ceiling), limits)
}

// ---- Rule 8: the pixels

// Whether every rolled pixel is corrected for the light that the lamps now give it, and the counts
// are of just the pixels that it clips, or that leak more than they were given.
pub spec fn Dimmer.accounts_for(self, frame: [u32], output: Output) -> Bool {
  (gains, rolled) = (@gains(), rolled_frame(frame, @ceiling))
  frame.size == gains.size
    and output.corrected.size == frame.size
    and output.view.size == frame.size
    and output.clipped == pixels.clipped_count(rolled, gains, frame.size)
    and output.too_bright == pixels.too_bright_count(frame, gains, @leak, frame.size)
    and every at in 0..frame.size {
      pixels.is_corrected(rolled[at], gains[at], @leak, output.corrected[at], output.view[at])
    }
}

// What a caller can check from the frame and the view alone. No pixel is darker than it was given
// without being counted, or brighter by more than rounding.
pub spec fn counts_match_view(frame: [u32], output: Output) -> Bool {
  view = output.view
  view.size == frame.size
    and output.too_dim == pixels.too_dim_count(frame, view, frame.size)
    and output.ceiling >= 85
    and output.clipped == pixels.darker_count(rolled_frame(frame, output.ceiling), view, frame.size)
    and (if output.ceiling == 255 { output.clipped == output.too_dim })
    and pixels.brighter_count(frame, view, 3, frame.size) <= output.too_bright
    and output.too_bright <= pixels.brighter_count(frame, view, 0, frame.size)
}

// The gain that the lamps now give each pixel.
spec fn Dimmer.gains(self) -> List<pixels.Gain> { @sampling.gains(@light, @curve) }

// ---- Terms: from a frame to the levels that it settles at

// The light that the lamps aim to give each sample, once the frame is rolled to a ceiling.
spec fn Dimmer.aims(self, frame: [u32], ceiling: Ceiling) -> List<u32> {
  lowered_needs(@curve, @chooser.full, @sampling.needs(rolled_frame(frame, ceiling), @curve))
}

// Lowers each need to what the lamps could show there, if they're too weak for it.
spec fn lowered_needs(curve: Curve, full: [u32], needs: [u32]) -> List<u32> {
  range_list(0, needs.size).map(at => {
    light = full.get(at) else 0
    if light <= curve.most_light { curve.need_within(needs[at], light) } else { 0 }
  })
}

// The levels that the picture alone wants once it's rolled to a ceiling, with all the rings.
pub spec fn Dimmer.picture_wants(self, frame: [u32], ceiling: Ceiling) -> List<u8> {
  rings = @chooser.levels_by_ring(@grid, @aims(frame, ceiling))
  rings[rings.size - 1]
}

// The same, with the idling lamps.
pub spec fn Dimmer.all_ring_levels(
  self,
  frame: [u32],
  ceiling: Ceiling,
  limits: Limits,
) -> List<u8> {
  idling.with_idle(@picture_wants(frame, ceiling), limits)
}

// An earlier name for that, which callers' claims may use.
pub spec fn Dimmer.wants(self, frame: [u32], ceiling: Ceiling, limits: Limits) -> List<u8> {
  @all_ring_levels(frame, ceiling, limits)
}

spec fn Dimmer.demand_of(self, frame: [u32], ceiling: Ceiling, limits: Limits) -> Demand {
  Demand.new(@grid, @chooser, @aims(frame, ceiling), limits)
}

// The ceiling of the frame that the lamps are lit for. That's the rolled frame, unless the budget
// can pay only for the given one.
pub spec fn Dimmer.lit_for(self, frame: [u32], limits: Limits) -> Ceiling {
  is_given = @all_ring_levels(frame, 255, limits).sum()
    <= limits.budget
    < @all_ring_levels(frame, @ceiling, limits).sum()
  if is_given { 255 } else { @ceiling }
}

// Whether the levels that were last wanted are those of the frame that the lamps are lit for.
spec fn Dimmer.is_rationed_for(self, frame: [u32], limits: Limits) -> Bool {
  @paid_ring_levels == @demand_of(frame, @lit_for(frame, limits), limits).paid_ring_levels
}

// The levels that the last frame would have got with no limit on fading.
spec fn Dimmer.settled_levels(self, limits: Limits) -> List<u8> {
  even_cap.settled_levels(@paid_ring_levels, limits.budget)
}

// ---- Terms: the panel

// Whether the light map is of this many lamps, with this glow.
pub spec fn Dimmer.has_lamps(self, columns: Int, rows: Int, lamp: Glow) -> Bool {
  @grid.columns == columns and @grid.rows == rows and identical(@grid.glow, lamp)
}

pub spec fn Dimmer.has_pixels(self, width: Int, height: Int) -> Bool {
  @sampling.width() == width and @sampling.height() == height
}
