// Local dimming for a screen with a grid of backlight lamps. For each frame it chooses the lamps'
// levels under a power limit, stamps their glow into a light map, and divides the picture by it.
// When power is short, it can first roll off the highlights, until the picture fits the limit.
//
// A pixel is a u32 with three gamma-encoded 8-bit channels in its low bytes, such as 0xRRGGBB. The
// channels may be in any order, and the top byte is passed through. Pixels and lamps are listed row
// by row, from the top left.

pub module

part proofs/backlight

must not panic

import parallel
import ./stages/ceilings { lowest_allowed }
import ./stages/choose { Chooser }
import ./stages/curve { Curve, Gamma }
import ./stages/even_cap
import ./stages/fading
import ./stages/fit { Demand }
import ./stages/glow
import ./stages/idling
import ./stages/light_map { Grid }
import ./stages/limits
import ./stages/pixels
import ./stages/rolloff { rolled_code, rolled_frame }
import ./stages/sampling { Sampling, max_pixels, zone_of }

pub type Ceiling = rolloff.Ceiling

pub type Glow = glow.Glow
pub type GlowError = glow.GlowError
pub type Limits = limits.Limits

// The amount of light, in a Glow's table, that shows white through a fully open pixel.
pub const white = glow.white

pub data Panel {
  // The size in pixels.
  width: Int,
  height: Int,
  // The size in lamps. They divide the screen into equal zones, which needn't be whole pixels.
  columns: Int,
  rows: Int,
  // A pixel passes its code to this power, in both the frames and the panel. Linear is 1.
  gamma: F64 = 2.2,
  // How many times more light an open pixel passes than a closed one.
  contrast: F64 = 1000.0,
}

pub type PanelError = empty | too_large | bad_gamma | bad_contrast | glow_too_strong

PanelError is Shown {
  fn text(self) -> Text {
    match self {
      :empty => "a panel needs at least one pixel and one lamp"
      :too_large => "the panel is over {max_pixels} pixels or {glow.max_side} samples across"
      :bad_gamma => "gamma must be finite and at least 1"
      :bad_contrast => "contrast must be at least 1"
      :glow_too_strong => "the lamps together give more light than pixels can be corrected for"
    }
  }
}

pub data WrongFrameSize { expected: Size, given: Size }

WrongFrameSize is Shown {
  fn text(self) -> Text {
    "the frame has {@given} pixels, but the panel has {@expected}"
  }
}

// The result for one frame.
pub data Output {
  // Each lamp's level. Its light is in proportion, from none at 0 to its whole glow at 255.
  levels: List<u8> = [],
  // The pixels to send to the panel.
  corrected: List<u32> = [],
  // How those pixels look in front of those lamps, encoded as the frame was.
  view: List<u32> = [],
  // The pixels whose brightest channel looks darker than it was given, whether rolled or clipped.
  too_dim: Int = 0,
  // The pixels that leak more light than their brightest channel should show. They make up halos.
  too_bright: Int = 0,
  // The code that white was rolled to. At 255, the frame wasn't changed.
  ceiling: u8 = 255,
  // The pixels that are short of light for the rolled frame, even when fully open.
  clipped: Int = 0,
}

// Drives one screen. It remembers the lamps' levels and the ceiling from one frame to the next.
pub type Dimmer {
  // The lamps' levels in the last frame. They start at 0.
  pub readonly levels: List<u8>,
  // The last frame's ceiling. It starts at 255.
  pub readonly ceiling: Ceiling,
  // The levels that the last frame wanted, idling lamps included, before the even cap and the fade.
  wanted: ProofOnly<List<u8>>,
  grid: Grid,
  curve: Curve,
  leak: u8,
  chooser: Chooser,
  sampling: Sampling,
  // The light map of those levels.
  light: List<u32>,
  // This is kept only to save allocating it for each frame.
  peaks: List<u8>,
}
  where levels.size == grid.lamp_count()
    and peaks.size == grid.sample_count()
    and light.size == peaks.size
    and sampling.sample_count() == peaks.size
    and curve.most_light == grid.most_light
  claim @grid.is_map_of(@levels, @grid.glow.reach, @light)
  claim @chooser.is_for(@grid)
  claim @sampling.has_parts(
    @grid.map_width(),
    @grid.map_height(),
    @grid.parts_across(),
    @grid.parts_down(),
  )

pub fn Dimmer.new(panel: Panel, take lamp: Glow) -> Dimmer fails PanelError {
  claim if succeeds {
    result.pixel_count() == panel.width * panel.height
      and result.levels == repeated_byte(0, panel.columns * panel.rows)
      and result.ceiling == 255
  }

  claim if succeeds { result.has_lamps(panel.columns, panel.rows, old lamp) }
  claim if succeeds { result.has_pixels(panel.width, panel.height) }

  // A panel is too large just if it's over these limits, and is then refused before any of its maps
  // or tables are made.
  spec is_too_large = max(panel.width, panel.height) > 65_536
    or max(panel.columns, panel.rows) * (old lamp).samples_per_zone > 8192

  claim if fails :too_large { is_too_large }
  claim if is_too_large {
    (fails :too_large or fails :empty or fails :bad_gamma or fails :bad_contrast)
      and Sampling.new never called
      and Chooser.new never called
      and Grid.dark_map never called
  }

  if min(panel.width, panel.height) < 1 or min(panel.columns, panel.rows) < 1 { fail :empty }
  gamma = Gamma.of(panel.gamma) else fail :bad_gamma
  if not (panel.contrast >= 1.0) { fail :bad_contrast }
  if max(panel.width, panel.height) > max_pixels { fail :too_large }

  grid = Grid.new(panel.columns, panel.rows, lamp) catch e {
    fail match e {
      :map_too_large => PanelError.too_large
      :light_overflows => PanelError.glow_too_strong
    }
  }

  tone = Curve.new(gamma, grid.most_light) else fail :glow_too_strong
  screen = Sampling.new(
    panel.width,
    panel.height,
    grid.map_width(),
    grid.map_height(),
    grid.parts_across(),
    grid.parts_down(),
  )

  levels = List.filled(grid.lamp_count(), u8(0))
  proof light_map.lamps_off_give_no_light(grid, levels, grid.glow.reach)
  Dimmer {
    levels,
    ceiling: 255,
    wanted: proof_only(levels),
    leak: curve.leak_code(gamma, panel.contrast),
    chooser: Chooser.new(grid),
    peaks: List.filled(grid.sample_count(), u8(0)),
    light: grid.dark_map(),
    grid,
    curve: tone,
    sampling: screen,
  }
}

pub fn Dimmer.pixel_count(self) -> Size { @sampling.pixel_count() }

// Works out the next frame. The limits may differ from one frame to the next.
pub fn Dimmer.show(edit self, frame: [u32], limits: Limits) -> Output fails WrongFrameSize {
  claim fails == (frame.size != (old self).pixel_count())
  claim if fails { identical(self, old self) }
  claim if succeeds { result.levels == @levels and @obeys(old @levels, limits) }
  claim if succeeds {
    result.ceiling == @ceiling and @rolls(frame, old @ceiling, limits)
  }

  claim if succeeds and (old self).ceiling_suits(frame, limits) { @ceiling >= old @ceiling }
  claim if succeeds and @fits(frame, 255, limits) {
    @ceiling == ceilings.highest_allowed(old @ceiling, limits)
  }

  claim if succeeds {
    @accounts_for(frame, result) and counts_match_view(frame, result)
  }

  claim if succeeds and @levels.sum() < limits.budget { @lights(frame, result) }
  claim if succeeds and @ceiling > lowest_allowed(limits) and not @is_fading(old @levels, limits) {
    @lights(frame, result)
  }

  claim if succeeds { @wastes_no_lamp(frame, old @levels, limits) }
  claim if succeeds { @serves_nearest_first(frame, limits) }
  claim if succeeds { @keeps_to_walls(frame, old @levels, limits) }
  claim if succeeds { @idles(frame, old @levels, limits) }
  claim @has_lamps(old @grid.columns, old @grid.rows, old @grid.glow)
  claim @has_pixels((old @sampling).width(), (old @sampling).height())

  var output = Output {}
  @show_into(frame, limits, edit output)
  output
}

// The same, but it reuses an Output's memory, which is much faster for video.
pub fn Dimmer.show_into(edit self, frame: [u32], limits: Limits, edit output: Output)
    fails WrongFrameSize {
  claim fails == (frame.size != (old self).pixel_count())
  claim if fails { identical(self, old self) and identical(output, old output) }
  claim if succeeds { output.levels == @levels and @obeys(old @levels, limits) }
  claim if succeeds {
    output.ceiling == @ceiling and @rolls(frame, old @ceiling, limits)
  }

  claim if succeeds and (old self).ceiling_suits(frame, limits) { @ceiling >= old @ceiling }
  claim if succeeds and @fits(frame, 255, limits) {
    @ceiling == ceilings.highest_allowed(old @ceiling, limits)
  }

  claim if succeeds {
    @accounts_for(frame, output) and counts_match_view(frame, output)
  }

  claim if succeeds and @levels.sum() < limits.budget { @lights(frame, output) }
  claim if succeeds and @ceiling > lowest_allowed(limits) and not @is_fading(old @levels, limits) {
    @lights(frame, output)
  }

  claim if succeeds { @wastes_no_lamp(frame, old @levels, limits) }
  claim if succeeds { @serves_nearest_first(frame, limits) }
  claim if succeeds { @keeps_to_walls(frame, old @levels, limits) }
  claim if succeeds { @idles(frame, old @levels, limits) }
  claim @has_lamps(old @grid.columns, old @grid.rows, old @grid.glow)
  claim @has_pixels((old @sampling).width(), (old @sampling).height())

  // A budget that the last frame met never forces a fast fade.
  claim if succeeds and (old @levels).sum() <= limits.budget {
    every i in 0..@levels.size { @levels[i] >= (old @levels)[i] - Int(limits.fade) }
  }

  if frame.size != @pixel_count() {
    fail WrongFrameSize { expected: @pixel_count(), given: frame.size }
  }

  @sampling.find_peaks(frame, edit @peaks)
  proof peaks_give_demands(self, frame, limits)
  proof rolling_lowers_aims(self, frame, ceilings.highest_allowed(@ceiling, limits))
  trial = ceilings.search(@ceiling, limits, ceiling => @demand_at(ceiling, limits))
  @levels = fading.next_levels(@levels, trial.paid_ring_levels, limits)
  @wanted = proof_only(trial.paid_ring_levels)
  @ceiling = trial.ceiling

  proof light_map.light_fits(@grid, @levels, @grid.glow.reach)
  @grid.draw(@levels, @grid.glow.reach, edit @light)
  resize(edit output.corrected, frame.size)
  resize(edit output.view, frame.size)
  misses = @sampling.correct(
    frame,
    @ceiling,
    @light,
    @curve,
    @leak,
    edit output.corrected,
    edit output.view,
  )

  output.levels = @levels
  output.too_dim = misses.too_dim
  output.too_bright = misses.too_bright
  output.ceiling = @ceiling
  output.clipped = misses.clipped
  proof counts_show_in_view(self, frame, output)
  spec picture = @picture_wants(frame, @lit_for(frame, limits))
  proof fading.lamps_idle(old @levels, picture, @wanted, @levels, limits)
  proof rationing_serves_nearest_first(self, frame, limits)
  proof walls_hold(self, frame, old @levels, limits)
  proof fitting_frame_is_lit(self, frame, limits, output)
}

// What the frame's peaks ask of the lamps once they're rolled. Where even the lamps at full can't
// show a code, they aim for the brightest one that they can.
fn Dimmer.demand_at(self, ceiling: Ceiling, limits: Limits) -> Demand {
  spec needed = rolled_aims(@curve, @chooser.full, @peaks, ceiling)

  claim result == @demand_for(needed, limits)

  proof light_map.light_fits(@grid, repeated_byte(255, @levels.size), @grid.glow.reach)
  aims = parallel.filled_by(@peaks.size, at => {
    @curve.need_within(@curve.need(rolled_code(@peaks[at], ceiling)), @chooser.full[at])
  })

  prove identical(aims, needed)
  Demand.new(@grid, @chooser, aims, limits)
}

fn resize(edit image: List<u32>, size: Size) {
  claim image.size == size

  if image.size != size { image = List.filled(size, u32(0)) }
}

// Whether the lamps got from `before` to their levels within the limits, and without a dip. Their
// settled levels are the ones that they get when there's no limit on fading.
pub spec fn Dimmer.obeys(self, before: [u8], limits: Limits) -> Bool {
  settled = even_cap.settled_levels(@wanted, limits.budget)
  fading.obeys(before, settled, @levels, limits) and if limits.fade == 255 { @levels == settled }
}

// Whether the lamps keep to the idle level as far as the other limits let them. At an idle level of
// 0, the picture alone says what's wanted under each ceiling.
pub spec fn Dimmer.idles(self, frame: [u32], before: [u8], limits: Limits) -> Bool {
  settled = even_cap.settled_levels(@wanted, limits.budget)
  fading.idles(before, @picture_wants(frame, @lit_for(frame, limits)), settled, @levels, limits)
    and if limits.idle_level == 0 {
      every ceiling: Ceiling {
        @wants(frame, ceiling, limits) == @picture_wants(frame, ceiling)
      }
    }
}

// Whether the ceiling is one that the rules allow after `last`, and the lamps' settled levels are
// those of the frame that they're lit for.
pub spec fn Dimmer.rolls(self, frame: [u32], last: Ceiling, limits: Limits) -> Bool {
  ceilings.is_chosen(@ceiling, last, limits, ceiling => @fits(frame, ceiling, limits))
    and @wanted
      == @demand_for(@aims(rolled_frame(frame, @lit_for(frame, limits))), limits).paid_ring_levels
    and @ceiling <= max(Int(last) + limits.recovery, Int(lowest_allowed(limits)))
    and @ceiling_suits(frame, limits)
}

// Whether the ceiling is the lowest allowed, or is above that and fits. Showing a frame makes this
// true, and then the ceiling can't fall until the frame or the limits change.
pub spec fn Dimmer.ceiling_suits(self, frame: [u32], limits: Limits) -> Bool {
  lowest = lowest_allowed(limits)
  @ceiling == lowest or (@ceiling > lowest and @fits(frame, @ceiling, limits))
}

// Whether the budget can pay for the rolled frame or the given one, or the idling lamps alone can
// light the rolled frame.
pub spec fn Dimmer.fits(self, frame: [u32], ceiling: Ceiling, limits: Limits) -> Bool {
  @wants(frame, ceiling, limits).sum() <= limits.budget
    or @wants(frame, 255, limits).sum() <= limits.budget
    or fit.idling_meets(@grid, @aims(rolled_frame(frame, ceiling)), limits)
}

// The ceiling of the frame that the lamps are lit for. That's the rolled frame, unless the budget
// can pay only for the given one.
pub spec fn Dimmer.lit_for(self, frame: [u32], limits: Limits) -> Ceiling {
  is_given =
    @wants(frame, 255, limits).sum() <= limits.budget < @wants(frame, @ceiling, limits).sum()
  if is_given { 255 } else { @ceiling }
}

// The levels that a frame wants once it's rolled to a ceiling, with all the rings and the idling
// lamps.
pub spec fn Dimmer.wants(self, frame: [u32], ceiling: Ceiling, limits: Limits) -> List<u8> {
  idling.with_idle(@picture_wants(frame, ceiling), limits)
}

// The same, for the picture alone.
pub spec fn Dimmer.picture_wants(self, frame: [u32], ceiling: Ceiling) -> List<u8> {
  rings = @chooser.levels_by_ring(@grid, @aims(rolled_frame(frame, ceiling)))
  rings[rings.size - 1]
}

spec fn Dimmer.demand_for(self, aims: [u32], limits: Limits) -> Demand {
  require aims.size == @grid.sample_count()

  Demand.new(@grid, @chooser, aims, limits)
}

// Whether the limit on fading holds some lamp above its settled level.
pub spec fn Dimmer.is_fading(self, before: [u8], limits: Limits) -> Bool {
  fading.is_fading(before, even_cap.settled_levels(@wanted, limits.budget), limits)
}

// Whether the light map is of this many lamps, with this glow.
pub spec fn Dimmer.has_lamps(self, columns: Int, rows: Int, lamp: Glow) -> Bool {
  @grid.columns == columns and @grid.rows == rows and identical(@grid.glow, lamp)
}

pub spec fn Dimmer.has_pixels(self, width: Int, height: Int) -> Bool {
  @sampling.width() == width and @sampling.height() == height
}

// The gain that the lamps now give each pixel.
spec fn Dimmer.gains(self) -> List<pixels.Gain> { @sampling.gains(@light, @curve) }

// The light that the lamps aim to give each sample.
spec fn Dimmer.aims(self, frame: [u32]) -> List<u32> {
  lowered_needs(@curve, @chooser.full, @sampling.needs(frame, @curve))
}

spec fn lowered_needs(curve: Curve, full: [u32], needs: [u32]) -> List<u32> {
  range_list(0, needs.size).map(at => {
    light = full.get(at) else 0
    if light <= curve.most_light { curve.need_within(needs[at], light) } else { 0 }
  })
}

// Whether every rolled pixel is corrected for the light that the lamps now give it, and the counts
// are of just the pixels that it clips, or that leak more than they were given.
pub spec fn Dimmer.accounts_for(self, frame: [u32], output: Output) -> Bool {
  (gains, rolled) = (@gains(), rolled_frame(frame, @ceiling))
  frame.size == gains.size
    and output.corrected.size == frame.size
    and output.view.size == frame.size
    and output.clipped == pixels.dim_count(rolled, gains, frame.size)
    and output.too_bright == pixels.halo_count(frame, gains, @leak, frame.size)
    and every at in 0..frame.size {
      pixels.is_corrected(rolled[at], gains[at], @leak, output.corrected[at], output.view[at])
    }
}

// What a caller can check from the frame and the view alone. No pixel is darker than it was given
// without being counted, or brighter by more than rounding.
pub spec fn counts_match_view(frame: [u32], output: Output) -> Bool {
  view = output.view
  view.size == frame.size
    and output.too_dim == pixels.darker_count(frame, view, frame.size)
    and output.ceiling >= 85
    and output.clipped == pixels.darker_count(rolled_frame(frame, output.ceiling), view, frame.size)
    and (if output.ceiling == 255 { output.clipped == output.too_dim })
    and pixels.brighter_count(frame, view, 3, frame.size) <= output.too_bright
    and output.too_bright <= pixels.brighter_count(frame, view, 0, frame.size)
}

// Whether each pixel looks as bright as in the rolled frame, or else as the brightest code that the
// lamps could show there, whatever the other pixels are.
pub spec fn Dimmer.lights(self, frame: [u32], output: Output) -> Bool {
  rolled = rolled_frame(frame, @ceiling)
  aims = @aims(rolled)
  output.view.size == frame.size
    and (every sample, light in @light { light >= aims[sample] })
    and (every at in 0..frame.size {
      every code in 0..pixels.brightness(rolled[at]) + 1 {
        if @can_show(u8(code), at) { pixels.brightness(output.view[at]) >= code }
      }
    })
    and if @can_light_white() { output.clipped == 0 }
}

// With every lamp at full, the samples around this pixel would have the light that shows the code.
pub spec fn Dimmer.can_show(self, code: u8, at: Int) -> Bool {
  every sample in @sampling.samples_of(at) {
    @curve.need(code) <= @grid.full_light(@grid.glow.reach, sample)
  }
}

pub spec fn Dimmer.can_light_white(self) -> Bool {
  every sample in 0..@light.size { @grid.full_light(@grid.glow.reach, sample) >= 255 * white }
}

// Each lamp is at the idle level at most, or is fading as fast as it may, or shines on the zone of
// a spot that nearer lamps couldn't light.
pub spec fn Dimmer.wastes_no_lamp(self, frame: [u32], before: [u8], limits: Limits) -> Bool {
  aims = @aims(rolled_frame(frame, @lit_for(frame, limits)))
  before.size == @levels.size and every lamp, level in @levels {
    level <= max(before[lamp] - Int(limits.fade), Int(limits.idle_level))
      or choose.is_called_for(@grid, aims, lamp, @grid.glow.reach)
  }
}

// In the settled levels, no ring past the first has power while any spot's nearer lamps go short.
pub spec fn Dimmer.serves_nearest_first(self, frame: [u32], limits: Limits) -> Bool {
  (aims, settled) =
    (@aims(rolled_frame(frame, @ceiling)), even_cap.settled_levels(@wanted, limits.budget))
  choose.serves_nearest_first(@grid, aims, settled, limits.idle_level)
}

// No pixel takes or asks for light from a sample across a wall. A lamp with only black on its side
// of the walls is at the idle level at most, or is fading as fast as it may.
pub spec fn Dimmer.keeps_to_walls(self, frame: [u32], before: [u8], limits: Limits) -> Bool {
  before.size == @levels.size
    and (every at in 0..frame.size {
      every sample in @sampling.samples_of(at) { not @is_across_wall(@grid.lamp_of(sample), at) }
    })
    and every lamp, level in @levels {
      level <= max(before[lamp] - Int(limits.fade), Int(limits.idle_level))
        or @has_pixel_inside_walls(frame, lamp)
    }
}

// Whether some pixel on a lamp's side of the walls isn't black.
pub spec fn Dimmer.has_pixel_inside_walls(self, frame: [u32], lamp: Int) -> Bool {
  opaque

  any at, pixel in frame {
    pixels.brightness(pixel) > 0 and not @is_across_wall(lamp, at)
  }
}

// Whether there's a wall between a lamp's zone and a pixel's.
pub spec fn Dimmer.is_across_wall(self, lamp: Int, at: Int) -> Bool {
  column = zone_of(at % @sampling.width(), @sampling.width(), @grid.columns)
  row = zone_of(at / @sampling.width(), @sampling.height(), @grid.rows)
  (@grid.glow.stays_in_column() and lamp % @grid.columns != column)
    or (@grid.glow.stays_in_row() and lamp / @grid.columns != row)
}
