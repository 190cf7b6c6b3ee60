// Local dimming for a screen with a grid of backlight lamps. For each frame it chooses the lamps'
// levels under a power limit, stamps their glow into a light map, and divides the picture by it.
// When power is short, it can first roll off the highlights, until the picture fits the limit.
//
// A pixel is a u32 with three gamma-encoded 8-bit channels in its low bytes, such as 0xRRGGBB. The
// channels may be in any order, and the top byte is passed through. Pixels and lamps are listed row
// by row, from the top left.
//
// The rules that the calls claim are in rules.stet, and the work is done in stages/.

pub module

part rules, proofs/backlight

must not panic

import parallel
import ./stages/ceilings { lowest_allowed }
import ./stages/choose { Chooser }
import ./stages/curve { Curve, Gamma }
import ./stages/even_cap
import ./stages/fading
import ./stages/fit { Demand }
import ./stages/glow
import ./stages/idling
import ./stages/layout { Layout, max_pixels, zone_of }
import ./stages/light_map { Grid }
import ./stages/limits
import ./stages/pixels
import ./stages/rolloff { rolled_code, rolled_frame }
import ./stages/sampling { Sampling }

pub type Ceiling = rolloff.Ceiling

pub type Glow = glow.Glow
pub type GlowError = glow.GlowError
pub type Limits = limits.Limits

// The amount of light, in a Glow's table, that shows white through a fully open pixel.
pub const white = glow.white

pub data Panel {
  // The size in pixels.
  width: Int,
  height: Int,
  // The size in lamps. They divide the screen into equal zones, which needn't be whole pixels.
  columns: Int,
  rows: Int,
  // A pixel passes its code to this power, in both the frames and the panel. Linear is 1.
  gamma: F64 = 2.2,
  // How many times more light an open pixel passes than a closed one.
  contrast: F64 = 1000.0,
}

pub type PanelError = empty | too_large | bad_gamma | bad_contrast | glow_too_strong

PanelError is Shown {
  fn text(self) -> Text {
    match self {
      :empty => "a panel needs at least one pixel and one lamp"
      :too_large => "the panel is over {max_pixels} pixels or {glow.max_side} samples across"
      :bad_gamma => "gamma must be finite and at least 1"
      :bad_contrast => "contrast must be at least 1"
      :glow_too_strong => "the lamps together give more light than pixels can be corrected for"
    }
  }
}

pub data WrongFrameSize { expected: Size, given: Size }

WrongFrameSize is Shown {
  fn text(self) -> Text {
    "the frame has {@given} pixels, but the panel has {@expected}"
  }
}

// The result for one frame.
pub data Output {
  // Each lamp's level. Its light is in proportion, from none at 0 to its whole glow at 255.
  levels: List<u8> = [],
  // The pixels to send to the panel.
  corrected: List<u32> = [],
  // How those pixels look in front of those lamps, encoded as the frame was.
  view: List<u32> = [],
  // The pixels whose brightest channel looks darker than it was given, whether rolled or clipped.
  too_dim: Int = 0,
  // The pixels that leak more light than their brightest channel should show. They make up halos.
  too_bright: Int = 0,
  // The code that white was rolled to. At 255, the frame wasn't changed.
  ceiling: u8 = 255,
  // The pixels that are short of light for the rolled frame, even when fully open.
  clipped: Int = 0,
}

// Drives one screen. It remembers the lamps' levels and the ceiling from one frame to the next.
pub type Dimmer {
  // The lamps' levels in the last frame. They start at 0.
  pub readonly levels: List<u8>,
  // The last frame's ceiling. It starts at 255.
  pub readonly ceiling: Ceiling,
  // The levels that the last frame wanted, before the even cap and the fade. They count the idling
  // lamps, the first ring, and the later rings as far as those were paid for.
  paid_ring_levels: ProofOnly<List<u8>>,
  grid: Grid,
  curve: Curve,
  leak: u8,
  chooser: Chooser,
  sampling: Sampling,
  // The light map of those levels.
  light: List<u32>,
  // This is kept only to save allocating it for each frame.
  peaks: List<u8>,
}
  where levels.size == grid.lamp_count()
    and peaks.size == grid.sample_count()
    and light.size == peaks.size
    and sampling.sample_count() == peaks.size
    and curve.most_light == grid.most_light
  claim @grid.is_map_of(@levels, @grid.glow.reach, @light)
  claim @chooser.is_for(@grid)
  claim @sampling.follows(Layout.new(@sampling.width(), @sampling.height(), @grid))
  claim every pub method {
    @has_lamps(old @grid.columns, old @grid.rows, old @grid.glow)
      and @has_pixels((old @sampling).width(), (old @sampling).height())
  }

pub fn Dimmer.new(panel: Panel, take lamp: Glow) -> Dimmer fails PanelError {
  claim if succeeds {
    result.pixel_count() == panel.width * panel.height
      and result.levels == repeated_byte(0, panel.columns * panel.rows)
      and result.ceiling == 255
  }

  claim if succeeds { result.has_lamps(panel.columns, panel.rows, old lamp) }
  claim if succeeds { result.has_pixels(panel.width, panel.height) }

  // A panel is too large just if it's over these limits, and is then refused before any of its maps
  // or tables are made.
  spec is_too_large = max(panel.width, panel.height) > 65_536
    or max(panel.columns, panel.rows) * (old lamp).samples_per_zone > 8192

  claim if fails :too_large { is_too_large }
  claim if is_too_large {
    (fails :too_large or fails :empty or fails :bad_gamma or fails :bad_contrast)
      and Sampling.new never called
      and Chooser.new never called
      and Grid.dark_map never called
  }

  if min(panel.width, panel.height) < 1 or min(panel.columns, panel.rows) < 1 { fail :empty }
  gamma = Gamma.of(panel.gamma) else fail :bad_gamma
  if not (panel.contrast >= 1.0) { fail :bad_contrast }
  if max(panel.width, panel.height) > max_pixels { fail :too_large }

  grid = Grid.new(panel.columns, panel.rows, lamp) catch e {
    fail match e {
      :map_too_large => PanelError.too_large
      :light_overflows => PanelError.glow_too_strong
    }
  }

  tone = Curve.new(gamma, grid.most_light) else fail :glow_too_strong
  screen = Sampling.new(Layout.new(panel.width, panel.height, grid))
  levels = List.filled(grid.lamp_count(), u8(0))
  proof light_map.lamps_off_give_no_light(grid, levels, grid.glow.reach)
  Dimmer {
    levels,
    ceiling: 255,
    paid_ring_levels: proof_only(levels),
    leak: curve.leak_code(gamma, panel.contrast),
    chooser: Chooser.new(grid),
    peaks: List.filled(grid.sample_count(), u8(0)),
    light: grid.dark_map(),
    grid,
    curve: tone,
    sampling: screen,
  }
}

pub fn Dimmer.pixel_count(self) -> Size { @sampling.pixel_count() }

// Works out the next frame. The limits may differ from one frame to the next.
pub fn Dimmer.show(edit self, frame: [u32], limits: Limits) -> Output fails WrongFrameSize {
  claim fails == (frame.size != (old self).pixel_count())
  claim if fails { identical(self, old self) }
  claim if succeeds { @keeps_rules(old self, frame, limits, result) }

  var output = Output {}
  @show_into(frame, limits, edit output)
  output
}

// The same, but it reuses an Output's memory, which is much faster for video.
pub fn Dimmer.show_into(edit self, frame: [u32], limits: Limits, edit output: Output)
    fails WrongFrameSize {
  claim fails == (frame.size != (old self).pixel_count())
  claim if fails { identical(self, old self) and identical(output, old output) }
  claim if succeeds { @keeps_rules(old self, frame, limits, output) }

  if frame.size != @pixel_count() {
    fail WrongFrameSize { expected: @pixel_count(), given: frame.size }
  }

  @sampling.find_peaks(frame, edit @peaks)
  proof peaks_give_demands(self, frame, limits)
  trial = ceilings.search(@ceiling, limits, ceiling => @demand_at(ceiling, limits))
  spec searched = self
  @levels = fading.next_levels(@levels, trial.paid_ring_levels, limits)
  @paid_ring_levels = proof_only(trial.paid_ring_levels)
  @ceiling = trial.ceiling

  proof light_map.light_fits(@grid, @levels, @grid.glow.reach)
  @grid.draw(@levels, @grid.glow.reach, edit @light)
  resize(edit output.corrected, frame.size)
  resize(edit output.view, frame.size)
  misses = @sampling.correct(
    frame,
    @ceiling,
    @light,
    @curve,
    @leak,
    edit output.corrected,
    edit output.view,
  )

  output.levels = @levels
  output.too_dim = misses.too_dim
  output.too_bright = misses.too_bright
  output.ceiling = @ceiling
  output.clipped = misses.clipped
  proof search_keeps_ceiling_rules(searched, self, frame, limits)
  proof counts_show_in_view(self, frame, output)
  spec picture = @picture_wants(frame, @lit_for(frame, limits))
  proof fading.lamps_idle(old @levels, picture, @paid_ring_levels, @levels, limits)
  proof rationing_serves_nearest_first(self, frame, limits)
  proof walls_hold(self, frame, old @levels, limits)
  proof fitting_frame_is_lit(self, frame, limits, output)
}

// What the frame's peaks ask of the lamps once they're rolled. Where even the lamps at full can't
// show a code, they aim for the brightest one that they can.
fn Dimmer.demand_at(self, ceiling: Ceiling, limits: Limits) -> Demand {
  spec needed = rolled_aims(@curve, @chooser.full, @peaks, ceiling)

  claim result == Demand.new(@grid, @chooser, needed, limits)

  proof light_map.light_fits(@grid, repeated_byte(255, @levels.size), @grid.glow.reach)
  aims = parallel.filled_by(@peaks.size, at => {
    @curve.need_within(@curve.need(rolled_code(@peaks[at], ceiling)), @chooser.full[at])
  })

  prove identical(aims, needed)
  Demand.new(@grid, @chooser, aims, limits)
}

fn resize(edit image: List<u32>, size: Size) {
  claim image.size == size

  if image.size != size { image = List.filled(size, u32(0)) }
}
