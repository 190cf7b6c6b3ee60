// Why meeting the samples' needs lights every pixel.
part of sampling

spec fn Sampling.blended_gains(self) -> List<Gain> {
  opaque

  claim result.size == @pixel_count()
  claim every at in 0..result.size { result[at] == blended(@across, @down, @stretched, at) }

  range_list(0, @pixel_count()).map(at => blended(@across, @down, @stretched, at))
}

// A pixel's gain, from the two stretched rows that it lies between.
spec fn blended(across: Axis, down: Axis, stretched: [Gain], at: Int) -> Gain {
  width = across.taps.size
  tap = down.taps.get(at / width) else return 0
  above = stretched.get(tap.first * width + at % width) else 0
  below = stretched.get(tap.second * width + at % width) else 0
  mixed(above, below, tap.weight)
}

proof fn stretched_rows_give_gains(sampling: Sampling, light: [u32], curve: Curve) {
  spec across = sampling.across
  spec down = sampling.down
  spec width = across.taps.size

  require every at, gain in sampling.stretched {
    gain == row_gain(across, light, curve, at / width, at % width)
  }

  claim identical(sampling.gains(light, curve), sampling.blended_gains())

  prove every at in 0..sampling.pixel_count() {
    pixel_gain(across, down, light, curve, at) == blended(across, down, sampling.stretched, at)
  } by {
    spec tap = down.taps[at / width]
    scaling_keeps_order(tap.second, down.runs.size, width)
  }
}

// Each of a pixel's samples needs at least what the pixel does, and the pixel can reach any code
// whose need they all meet.
pub proof fn pixel_is_lit(
  sampling: Sampling,
  frame: [u32],
  light: [u32],
  curve: Curve,
  at: Int,
  code: u8,
) {
  require frame.size == sampling.pixel_count(),
    light.size == sampling.sample_count(),
    0 <= at < frame.size
  require every amount in light { amount <= curve.most_light }
  require code <= pixels.brightness(frame[at])

  spec needs = sampling.needs(frame, curve)

  claim every sample in sampling.samples_of(at) {
    0 <= sample < light.size and needs[sample] >= curve.need(code)
  }

  claim if every sample in sampling.samples_of(at) { light[sample] >= curve.need(code) } {
    pixels.appears(255, sampling.gains(light, curve)[at]) >= code
  }

  spec width = sampling.across.taps.size
  spec across = sampling.across.taps[at % width]
  spec down = sampling.down.taps[at / width]
  sample_lights_pixel(sampling, frame, light, curve, at, code, across.first, down.first)
  sample_lights_pixel(sampling, frame, light, curve, at, code, across.second, down.first)
  sample_lights_pixel(sampling, frame, light, curve, at, code, across.first, down.second)
  sample_lights_pixel(sampling, frame, light, curve, at, code, across.second, down.second)
}

proof fn sample_lights_pixel(
  sampling: Sampling,
  frame: [u32],
  light: [u32],
  tone: Curve,
  at: Int,
  code: u8,
  column: Int,
  row: Int,
) {
  spec width = sampling.across.taps.size
  spec sample = row * sampling.across.runs.size + column

  require light.size == sampling.sample_count(), 0 <= at < frame.size
  require every amount in light { amount <= tone.most_light }
  require code <= pixels.brightness(frame[at])
  require sampling.across.runs.get(column) is some(run) and run.start <= at % width < run.end
  require sampling.down.runs.get(row) is some(run) and run.start <= at / width < run.end

  claim 0 <= sample < light.size and sampling.needs(frame, tone)[sample] >= tone.need(code)
  claim if light[sample] >= tone.need(code) {
    pixels.appears(255, gain_of(light, tone, sample)) >= code
  }

  spec columns = sampling.across.runs[column]
  spec rows = sampling.down.runs[row]
  column_peak_is_highest(frame, width, at % width, rows.start, rows.end, at / width)
  patch_peak_is_highest(frame, width, rows, columns.start, columns.end, at % width)
  curve.needs_keep_order(tone, code, sampling.peak_at(frame, sample))
  curve.need_is_exact(tone, code, light[sample])
}

proof fn column_peak_is_highest(frame: [u32], width: Int, x: Int, top: Int, bottom: Int, y: Int) {
  require top <= y < bottom
  decreases bottom - top

  claim column_peak(frame, width, x, top, bottom)
    >= pixels.brightness(frame.get(y * width + x) else 0)

  if y < bottom - 1 { column_peak_is_highest(frame, width, x, top, bottom - 1, y) }
}

proof fn patch_peak_is_highest(frame: [u32], width: Int, rows: Run, left: Int, right: Int, x: Int) {
  require left <= x < right
  decreases right - left

  claim patch_peak(frame, width, rows, left, right)
    >= column_peak(frame, width, x, rows.start, rows.end)

  if x < right - 1 {
    patch_peak_is_highest(frame, width, rows, left, right - 1, x)
  }
}

// Rolling keeps brightnesses in order, so a sample's peak in the rolled frame is its rolled peak.
pub proof fn peaks_roll(sampling: Sampling, frame: [u32], ceiling: Ceiling, sample: Int) {
  claim sampling.peak_at(rolled_frame(frame, ceiling), sample)
    == rolloff.rolled_brightness(sampling.peak_at(frame, sample), ceiling)

  spec map_width = sampling.across.runs.size
  if sampling.across.runs.get(sample % map_width) is some(columns)
      and sampling.down.runs.get(sample / map_width) is some(rows) {
    patch_peak_rolls(frame, ceiling, sampling.across.taps.size, rows, columns.start, columns.end)
  }
}

proof fn patch_peak_rolls(
  frame: [u32],
  ceiling: Ceiling,
  width: Int,
  rows: Run,
  left: Int,
  right: Int,
) {
  decreases right - left

  claim patch_peak(rolled_frame(frame, ceiling), width, rows, left, right)
    == rolloff.rolled_brightness(patch_peak(frame, width, rows, left, right), ceiling)

  if left < right {
    patch_peak_rolls(frame, ceiling, width, rows, left, right - 1)
    column_peak_rolls(frame, ceiling, width, right - 1, rows.start, rows.end)
  }
}

proof fn column_peak_rolls(
  frame: [u32],
  ceiling: Ceiling,
  width: Int,
  x: Int,
  top: Int,
  bottom: Int,
) {
  decreases bottom - top

  claim column_peak(rolled_frame(frame, ceiling), width, x, top, bottom)
    == rolloff.rolled_brightness(column_peak(frame, width, x, top, bottom), ceiling)

  if top < bottom { column_peak_rolls(frame, ceiling, width, x, top, bottom - 1) }
}

// A sample whose peak isn't black is one of the samples of a pixel that isn't black.
pub proof fn peak_has_pixel(sampling: Sampling, frame: [u32], sample: Int) {
  require frame.size == sampling.pixel_count(), 0 <= sample < sampling.sample_count()
  require sampling.peak_at(frame, sample) > 0

  claim any at, pixel in frame {
    pixels.brightness(pixel) > 0 and sampling.samples_of(at).has(sample)
  }

  spec width = sampling.across.taps.size
  spec map_width = sampling.across.runs.size
  spec columns = sampling.across.runs[sample % map_width]
  spec rows = sampling.down.runs[sample / map_width]
  spec x = lit_column(frame, width, rows, columns.start, columns.end)
  spec y = lit_row(frame, width, x, rows.start, rows.end)
  index_splits(y, x, width)
  prove pixels.brightness(frame[y * width + x]) > 0
    and sampling.samples_of(y * width + x).has(sample)
}

spec fn lit_column(frame: [u32], width: Int, rows: Run, left: Int, right: Int) -> Int {
  decreases right - left

  claim if patch_peak(frame, width, rows, left, right) > 0 {
    left <= result < right and column_peak(frame, width, result, rows.start, rows.end) > 0
  }

  if right <= left or column_peak(frame, width, right - 1, rows.start, rows.end) > 0 {
    return right - 1
  }

  lit_column(frame, width, rows, left, right - 1)
}

spec fn lit_row(frame: [u32], width: Int, x: Int, top: Int, bottom: Int) -> Int {
  decreases bottom - top

  claim if column_peak(frame, width, x, top, bottom) > 0 {
    top <= result < bottom and pixels.brightness(frame.get(result * width + x) else 0) > 0
  }

  if bottom <= top or pixels.brightness(frame.get((bottom - 1) * width + x) else 0) > 0 {
    return bottom - 1
  }

  lit_row(frame, width, x, top, bottom - 1)
}

pub proof fn samples_are_inside_walls(sampling: Sampling, screen: Layout, at: Int) {
  require sampling.follows(screen), 0 <= at < sampling.pixel_count()

  spec map_width = screen.across.sample_count()

  claim every sample in sampling.samples_of(at) {
    0 <= sample < sampling.sample_count()
      and screen.across.is_inside_walls(at % sampling.width(), sample % map_width)
      and screen.down.is_inside_walls(at / sampling.width(), sample / map_width)
  }

  spec x = sampling.across.taps[at % sampling.width()]
  spec y = sampling.down.taps[at / sampling.width()]
  index_splits(y.first, x.first, map_width)
  index_splits(y.first, x.second, map_width)
  index_splits(y.second, x.first, map_width)
  index_splits(y.second, x.second, map_width)
}
