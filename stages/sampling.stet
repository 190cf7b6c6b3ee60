// Carries values between the screen's pixels and the light map's samples.
//
// Both grids cover the same rectangle, and neither size has to divide the other. A pixel's gain is
// interpolated from the four samples around its center, or the nearest ones at the screen's edge.
// A wall counts as an edge, so no pixel takes light from across one.
part proofs/sampling

import parallel
import ./curve { Curve }
import ./layout { Extent, Layout, max_pixels }
import ./pixels { Gain, clipped_count, is_corrected, too_bright_count, too_dim_count }
import ./rolloff { Ceiling, Misses, Roll, rolled_frame }

// A pixel's place between two samples. The second one's weight is in 256ths.
data Tap { first: u32, second: u32, weight: u8 }

// The pixels from `start` up to `end`.
data Run { start: Size, end: Size } where start <= end

// One direction of the screen. It has a tap for each pixel, and for each sample the run of pixels
// whose gain depends on it.
type Axis { taps: List<Tap>, runs: List<Run> } where taps.size >= 1 and runs.size >= 1
  claim every tap in @taps { tap.first < @runs.size and tap.second < @runs.size }
  claim every run in @runs { run.end <= @taps.size }
  claim every sample, run in @runs {
    every pixel, tap in @taps {
      (run.start <= pixel < run.end) == (sample == tap.first or sample == tap.second)
    }
  }

pub type Sampling {
  across: Axis,
  down: Axis,
  // Scratch space: the map's rows as gains, each stretched to the screen's width.
  stretched: List<Gain>,
}
  where stretched.size == across.taps.size * down.runs.size
    and across.taps.size <= max_pixels
    and down.taps.size <= max_pixels
    and across.runs.size * down.runs.size <= 1 << 48

// Each parallel pass corrects this many rows of pixels.
const band_height = 16

pub fn Sampling.new(screen: Layout) -> Sampling {
  claim result.pixel_count() == screen.across.pixel_count * screen.down.pixel_count
  claim result.sample_count() == screen.across.sample_count() * screen.down.sample_count()
  claim result.follows(screen)

  stretched = List.filled(screen.across.pixel_count * screen.down.sample_count(), Gain(0))
  Sampling { across: Axis.new(screen.across), down: Axis.new(screen.down), stretched }
}

fn Axis.new(extent: Extent) -> Axis {
  claim result.follows(extent)

  taps = List.filled_by(extent.pixel_count, pixel => {
    place = extent.place_of(pixel)
    Tap { first: u32(place / 256), second: u32(place.ceil_div(256)), weight: u8(place % 256) }
  })

  prove every j in 0..taps.size {
    every i in 0..j {
      taps[i].first <= taps[j].first and taps[i].second <= taps[j].second
    }
  } by {
    layout.places_keep_order(extent, i, j)
  }

  runs = List.filled_by(extent.sample_count(), sample => run_of(sample, taps))
  Axis { taps, runs }
}

fn run_of(sample: Size, taps: [Tap]) -> Run {
  proved require every tap in taps { tap.first <= tap.second }
  proved require every j in 0..taps.size {
    every i in 0..j {
      taps[i].first <= taps[j].first and taps[i].second <= taps[j].second
    }
  }

  claim result.end <= taps.size
  claim every pixel, tap in taps {
    (result.start <= pixel < result.end) == (tap.first <= sample <= tap.second)
  }

  Run {
    start: taps.partition_point(tap => tap.second < sample),
    end: taps.partition_point(tap => tap.first <= sample),
  }
}

pub fn Sampling.pixel_count(self) -> Size { @across.taps.size * @down.taps.size }

pub fn Sampling.sample_count(self) -> Size { @across.runs.size * @down.runs.size }

// Sets each sample to the brightness of the brightest pixel depending on it. An interpolated gain
// is never below all of its samples', so meeting the needs of these peaks lights every pixel.
pub fn Sampling.find_peaks(self, frame: [u32], edit peaks: [u8]) {
  require frame.size == @pixel_count(), peaks.size == @sample_count()

  claim every at in 0..peaks.size { peaks[at] == @peak_at(frame, at) }

  map_width = @across.runs.size
  parallel.each_index(@down.runs.size, y => {
    find_row_peaks(frame, @down.runs[y], @across, edit peaks.chunk(y, map_width))
  })
}

simd fn find_row_peaks(frame: [u32], rows: Run, across: Axis, edit samples: [u8]) {
  require samples.size == across.runs.size, rows.end <= frame.size / across.taps.size

  spec width = across.taps.size

  claim every x, run in across.runs {
    samples[x] == patch_peak(frame, width, rows, run.start, run.end)
  }

  var peaks = List.filled(across.taps.size, u8(0))
  for y in rows.start..rows.end {
    invariant every x in 0..width { peaks[x] == column_peak(frame, width, x, rows.start, y) }

    raise_peaks(frame.chunk(y, peaks.size), edit peaks)
  }

  for x, run in across.runs {
    var peak: u8 = 0
    for i, code in peaks[run.start..run.end] {
      invariant peak == patch_peak(frame, width, rows, run.start, run.start + i)

      peak = max(peak, code)
    }

    samples[x] = peak
  }
}

inline fn raise_peaks(row: [u32], edit peaks: [u8]) {
  require row.size == peaks.size

  claim every x in 0..row.size {
    peaks[x] == max(Int((old peaks)[x]), pixels.brightness(row[x]))
  }

  for x in 0..row.size { peaks[x] = max(peaks[x], pixels.peak_of(row[x])) }
}

// Rolls a frame to a ceiling, and divides it by a light map.
pub fn Sampling.correct(
  edit self,
  frame: [u32],
  ceiling: Ceiling,
  light: [u32],
  curve: Curve,
  leak: u8,
  edit corrected: [u32],
  edit view: [u32],
) -> Misses {
  require frame.size == @pixel_count(), corrected.size == frame.size, view.size == frame.size
  require light.size == @sample_count()
  proved require every sample in light { sample <= curve.most_light }

  spec gains = (old self).gains(light, curve)
  spec rolled = rolled_frame(frame, ceiling)

  claim identical(@across, old @across) and identical(@down, old @down)
  claim every at in 0..frame.size {
    is_corrected(rolled[at], gains[at], leak, corrected[at], view[at])
  }

  claim result.too_dim == too_dim_count(frame, view, frame.size)
  claim result.too_bright == too_bright_count(frame, gains, leak, frame.size)
  claim result.clipped == clipped_count(rolled, gains, frame.size)

  stretch_rows(light, curve, @across, @down.runs.size, edit @stretched)
  proof stretched_rows_give_gains(self, light, curve)

  (roll, band_size) = (Roll.new(ceiling), band_height * @across.taps.size)
  var bands = List.filled(@down.taps.size.ceil_div(band_height), Misses {})
  parallel.each_index(bands.size, band => {
    invariant bands[..band].sum(misses => misses.too_dim)
      == too_dim_count(frame, view, min(band * band_size, frame.size))
    invariant bands[..band].sum(misses => misses.too_bright)
      == too_bright_count(frame, gains, leak, min(band * band_size, frame.size))
    invariant bands[..band].sum(misses => misses.clipped)
      == clipped_count(rolled, gains, min(band * band_size, frame.size))

    spec before = view
    bands[band] = @correct_band(
      band * band_height,
      frame,
      roll,
      leak,
      edit corrected.chunk_up_to(band, band_size),
      edit view.chunk_up_to(band, band_size),
    )

    spec start = band * band_size
    proof pixels.too_dim_counts_add_up(
      frame,
      before,
      view,
      start,
      min(start + band_size, frame.size),
    )
  })

  add_up(bands)
}

fn add_up(bands: [Misses]) -> Misses {
  spec too_dim = bands.sum(band => band.too_dim)
  spec too_bright = bands.sum(band => band.too_bright)
  spec clipped = bands.sum(band => band.clipped)

  proved require max(max(too_dim, too_bright), clipped) <= 1 << 56

  claim result.too_dim == too_dim and result.too_bright == too_bright and result.clipped == clipped

  var misses = Misses {}
  for band in bands { misses = misses.plus(band) }

  misses
}

// Corrects the band of rows that starts at `top`, once the map's rows have been stretched.
fn Sampling.correct_band(
  self,
  top: Size,
  frame: [u32],
  roll: Roll,
  leak: u8,
  edit corrected: [u32],
  edit view: [u32],
) -> Misses {
  spec gains = @blended_gains()
  spec rolled = rolled_frame(frame, roll.ceiling)
  spec start = top * @across.taps.size
  spec end = start + corrected.size

  require top < @down.taps.size, frame.size == @pixel_count(), view.size == corrected.size
  require corrected.size == min(@down.taps.size - top, band_height) * @across.taps.size

  claim every at in start..end {
    is_corrected(rolled[at], gains[at], leak, corrected[at - start], view[at - start])
  }

  claim result.too_dim == too_dim_count(frame[start..end], view, view.size)
  claim result.clipped == clipped_count(rolled, gains, end) - clipped_count(rolled, gains, start)
  claim result.too_bright
    == too_bright_count(frame, gains, leak, end) - too_bright_count(frame, gains, leak, start)

  width = @across.taps.size
  var row_gains = List.filled(width, Gain(0)), misses = Misses {}
  for y in 0..min(@down.taps.size - top, band_height) {
    invariant misses.too_dim == too_dim_count(frame[start..end], view, y * width)
    invariant misses.clipped
      == clipped_count(rolled, gains, start + y * width) - clipped_count(rolled, gains, start)
    invariant misses.too_bright
      == too_bright_count(frame, gains, leak, start + y * width)
        - too_bright_count(frame, gains, leak, start)

    tap = @down.taps[top + y]
    (above, below) = (@stretched.chunk(tap.first, width), @stretched.chunk(tap.second, width))
    blend_rows(above, below, tap.weight, edit row_gains)

    row = frame.chunk(top + y, width)
    proof pixels.counts_add_up(frame, gains, leak, start + y * width, row, row_gains)
    proof pixels.counts_add_up(
      rolled,
      gains,
      leak,
      start + y * width,
      rolled_frame(row, roll.ceiling),
      row_gains,
    )
    spec before = view
    misses = misses.plus(
      roll.correct_row(
        row,
        row_gains,
        leak,
        edit corrected.chunk(y, width),
        edit view.chunk(y, width),
      )
    )

    proof pixels.too_dim_counts_add_up(
      frame[start..end],
      before,
      view,
      y * width,
      y * width + width,
    )
  }

  misses
}

fn stretch_rows(light: [u32], curve: Curve, across: Axis, rows: Size, edit stretched: [Gain]) {
  require light.size == rows * across.runs.size, stretched.size == rows * across.taps.size
  proved require every sample in light { sample <= curve.most_light }

  claim every at in 0..stretched.size {
    stretched[at] == row_gain(across, light, curve, at / across.taps.size, at % across.taps.size)
  }

  (width, map_width) = (across.taps.size, across.runs.size)
  parallel.each_index(rows, y => {
    invariant every at in 0..y * width {
      stretched[at] == row_gain(across, light, curve, at / width, at % width)
    }

    prove every at in y * width..y * width + width {
      at / width == y and at % width == at - y * width
    }

    stretch(light.chunk(y, map_width), curve, across, edit stretched.chunk(y, width))
  })
}

fn stretch(light: [u32], curve: Curve, across: Axis, edit row: [Gain]) {
  require light.size == across.runs.size, row.size == across.taps.size
  proved require every sample in light { sample <= curve.most_light }

  claim every x, tap in across.taps {
    row[x] == mixed(gain_of(light, curve, tap.first), gain_of(light, curve, tap.second), tap.weight)
  }

  gains = light.map(sample => curve.gain(sample))
  for x, tap in across.taps {
    row[x] = blend(gains[tap.first], gains[tap.second], tap.weight)
  }
}

simd fn blend_rows(above: [Gain], below: [Gain], weight: u8, edit row: [Gain]) {
  require above.size == row.size, below.size == row.size

  claim every x in 0..row.size { row[x] == mixed(above[x], below[x], weight) }

  for x in 0..row.size { row[x] = blend(above[x], below[x], weight) }
}

inline fn blend(first: Gain, second: Gain, weight: u8) -> Gain {
  claim result == mixed(first, second, weight)

  Gain((u32(first) * (256 - u32(weight)) + u32(second) * u32(weight) + 128) / 256)
}

// The gain behind each pixel, interpolated from a light map across and then down.
pub spec fn Sampling.gains(self, light: [u32], curve: Curve) -> List<Gain> {
  claim result.size == @pixel_count()
  claim every at in 0..result.size { result[at] == pixel_gain(@across, @down, light, curve, at) }

  range_list(0, @pixel_count()).map(at => pixel_gain(@across, @down, light, curve, at))
}

spec fn pixel_gain(across: Axis, down: Axis, light: [u32], curve: Curve, at: Int) -> Gain {
  tap = down.taps.get(at / across.taps.size) else return 0
  above = row_gain(across, light, curve, tap.first, at % across.taps.size)
  below = row_gain(across, light, curve, tap.second, at % across.taps.size)
  mixed(above, below, tap.weight)
}

// The gain on one of the map's rows, in the column of a pixel.
spec fn row_gain(across: Axis, light: [u32], curve: Curve, row: Int, x: Int) -> Gain {
  tap = across.taps.get(x) else return 0
  start = row * across.runs.size
  mixed(
    gain_of(light, curve, start + tap.first),
    gain_of(light, curve, start + tap.second),
    tap.weight,
  )
}

spec fn gain_of(light: [u32], curve: Curve, sample: Int) -> Gain {
  opaque

  if light.get(sample) is some(amount) and amount <= curve.most_light {
    curve.gain(amount)
  } else {
    0
  }
}

spec fn mixed(first: Gain, second: Gain, weight: u8) -> Gain {
  opaque

  claim min(first, second) <= result <= max(first, second)

  Gain((Int(first) * (256 - Int(weight)) + Int(second) * Int(weight) + 128) / 256)
}

pub spec fn Sampling.width(self) -> Int { @across.taps.size }

pub spec fn Sampling.height(self) -> Int { @down.taps.size }

// Whether it has a layout's sizes, and each pixel's samples are on its side of the walls.
pub spec fn Sampling.follows(self, screen: Layout) -> Bool {
  @across.follows(screen.across) and @down.follows(screen.down)
}

spec fn Axis.follows(self, extent: Extent) -> Bool {
  @taps.size == extent.pixel_count
    and @runs.size == extent.sample_count()
    and every pixel, tap in @taps {
      tap.first <= tap.second
        and extent.is_inside_walls(pixel, tap.first)
        and extent.is_inside_walls(pixel, tap.second)
    }
}

// The four samples around a pixel, which needn't all be different.
pub spec fn Sampling.samples_of(self, at: Int) -> List<Int> {
  across = @across.taps.get(at % @across.taps.size) else return []
  down = @down.taps.get(at / @across.taps.size) else return []
  (above, below) = (down.first * @across.runs.size, down.second * @across.runs.size)
  [above + across.first, above + across.second, below + across.first, below + across.second]
}

// The light that a frame needs at each sample.
pub spec fn Sampling.needs(self, frame: [u32], curve: Curve) -> List<u32> {
  claim result.size == @sample_count()
  claim every at in 0..result.size { result[at] == curve.need(@peak_at(frame, at)) }

  range_list(0, @sample_count()).map(at => curve.need(@peak_at(frame, at)))
}

// The brightness of the brightest pixel that depends on a sample.
pub spec fn Sampling.peak_at(self, frame: [u32], sample: Int) -> u8 {
  columns = @across.runs.get(sample % @across.runs.size) else return 0
  rows = @down.runs.get(sample / @across.runs.size) else return 0
  patch_peak(frame, @across.taps.size, rows, columns.start, columns.end)
}

spec fn patch_peak(frame: [u32], width: Int, rows: Run, left: Int, right: Int) -> u8 {
  decreases right - left

  if right <= left { return 0 }
  last = column_peak(frame, width, right - 1, rows.start, rows.end)
  max(patch_peak(frame, width, rows, left, right - 1), last)
}

spec fn column_peak(frame: [u32], width: Int, x: Int, top: Int, bottom: Int) -> u8 {
  decreases bottom - top

  if bottom <= top { return 0 }
  last = pixels.brightness(frame.get((bottom - 1) * width + x) else 0)
  max(column_peak(frame, width, x, top, bottom - 1), u8(last))
}
