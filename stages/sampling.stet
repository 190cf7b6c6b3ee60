// Carries values between the screen's pixels and the light map's samples.
//
// Both grids cover the same rectangle, and neither size has to divide the other. A pixel's gain is
// interpolated from the four samples around its center, or the nearest ones at the screen's edge.
part proofs/sampling

import parallel
import ./curve { Curve }
import ./glow { Positive, area }
import ./pixels { Gain, Misses }

// A pixel's place between two samples. The second one's weight is in 256ths.
data Tap { first: u32, second: u32, weight: u8 }

// The pixels from `start` up to `end`.
data Run { start: Size, end: Size } where start <= end

// One direction of the screen. It has a tap for each pixel, and for each sample the run of pixels
// whose gain depends on it.
type Axis { taps: List<Tap>, runs: List<Run> }
  where taps.size >= 1
    and runs.size >= 1
    and taps.all(tap => tap.first < runs.size and tap.second < runs.size)
    and runs.all(run => run.end <= taps.size)
  claim every pixel, tap in @taps {
    @runs[tap.first].start <= pixel < @runs[tap.first].end
      and @runs[tap.second].start <= pixel < @runs[tap.second].end
  }

pub type Sampling {
  across: Axis,
  down: Axis,
  // Scratch space: the map's rows as gains, each stretched to the screen's width.
  stretched: List<Gain>,
}
  where stretched.size == across.taps.size * down.runs.size
    and across.taps.size * down.taps.size <= 1 << 48
    and across.runs.size * down.runs.size <= 1 << 48

// Each parallel pass corrects this many rows of pixels.
const band_height = 16

// Returns none if the screen or the map is too large to address.
pub fn Sampling.new(
  width: Positive,
  height: Positive,
  map_width: Positive,
  map_height: Positive,
) -> Sampling? {
  claim if result is some(sampling) {
    sampling.pixel_count() == width * height and sampling.sample_count() == map_width * map_height
  }

  if area(width, height) is none or max(map_width, map_height) > u32.max_value() { return none }
  if area(map_width, map_height) is none { return none }
  if area(width, map_width) is none or area(height, map_height) is none { return none }
  stretched = List.filled(try area(width, map_height), Gain(0))
  Sampling { across: Axis.new(width, map_width), down: Axis.new(height, map_height), stretched }
}

fn Axis.new(pixel_count: Positive, sample_count: Positive) -> Axis {
  require sample_count <= u32.max_value(), pixel_count <= (1 << 48) / sample_count

  claim result.taps.size == pixel_count and result.runs.size == sample_count

  taps = List.filled_by(pixel_count, pixel => {
    place = place_of(pixel, pixel_count, sample_count)
    Tap { first: u32(place / 256), second: u32(place.ceil_div(256)), weight: u8(place % 256) }
  })

  prove every j in 0..pixel_count {
    every i in 0..j {
      taps[i].first <= taps[j].first and taps[i].second <= taps[j].second
    }
  } by {
    places_keep_order(i, j, pixel_count, sample_count)
  }

  runs = List.filled_by(sample_count, sample => run_of(sample, taps))
  Axis { taps, runs }
}

// A pixel's center, in 256ths of a sample from the first sample's center.
fn place_of(pixel: Size, pixel_count: Positive, sample_count: Positive) -> Int {
  require pixel < pixel_count, pixel_count <= (1 << 48) / sample_count

  claim 0 <= result <= (sample_count - 1) * 256

  ((2 * pixel + 1) * sample_count * 128 / pixel_count - 128).clamp(0, (sample_count - 1) * 256)
}

fn run_of(sample: Size, taps: [Tap]) -> Run {
  proved require every tap in taps { tap.first <= tap.second }
  proved require every j in 0..taps.size {
    every i in 0..j {
      taps[i].first <= taps[j].first and taps[i].second <= taps[j].second
    }
  }

  claim result.end <= taps.size
  claim every pixel, tap in taps {
    (result.start <= pixel < result.end) == (tap.first <= sample <= tap.second)
  }

  Run {
    start: taps.partition_point(tap => tap.second < sample),
    end: taps.partition_point(tap => tap.first <= sample),
  }
}

pub fn Sampling.pixel_count(self) -> Size { @across.taps.size * @down.taps.size }

pub fn Sampling.sample_count(self) -> Size { @across.runs.size * @down.runs.size }

// Sets each sample to the light that the brightest pixel depending on it needs. An interpolated
// gain is never below all of its samples', so meeting these needs lights every pixel.
pub fn Sampling.find_needs(self, frame: [u32], curve: Curve, edit needs: [u32]) {
  require frame.size == @pixel_count(), needs.size == @sample_count()

  claim every at in 0..needs.size { needs[at] == curve.need(@peak_at(frame, at)) }

  map_width = @across.runs.size
  parallel.each_index(@down.runs.size, y => {
    invariant every at in 0..y * map_width { needs[at] == curve.need(@peak_at(frame, at)) }

    prove every at in y * map_width..y * map_width + map_width {
      at / map_width == y and at % map_width == at - y * map_width
    } by {
      index_splits(y, at - y * map_width, map_width)
    }

    find_row_needs(frame, @down.runs[y], @across, curve, edit needs.chunk(y, map_width))
  })
}

simd fn find_row_needs(frame: [u32], rows: Run, across: Axis, curve: Curve, edit needs: [u32]) {
  require needs.size == across.runs.size, rows.end <= frame.size / across.taps.size

  spec width = across.taps.size

  claim every x, run in across.runs {
    needs[x] == curve.need(patch_peak(frame, width, rows, run.start, run.end))
  }

  var peaks = List.filled(across.taps.size, u8(0))
  for y in rows.start..rows.end {
    invariant peaks.size == width
    invariant every x in 0..width { peaks[x] == column_peak(frame, width, x, rows.start, y) }

    raise_peaks(frame.chunk(y, peaks.size), edit peaks)
  }

  for x, run in across.runs {
    invariant every i in 0..x {
      needs[i]
        == curve.need(patch_peak(frame, width, rows, across.runs[i].start, across.runs[i].end))
    }

    var peak: u8 = 0
    for i, code in peaks[run.start..run.end] {
      invariant peak == patch_peak(frame, width, rows, run.start, run.start + i)

      peak = max(peak, code)
    }

    needs[x] = curve.need(peak)
  }
}

inline fn raise_peaks(row: [u32], edit peaks: [u8]) {
  require row.size == peaks.size

  claim every x in 0..row.size {
    peaks[x] == max(Int((old peaks)[x]), pixels.brightness(row[x]))
  }

  for x in 0..row.size { peaks[x] = max(peaks[x], pixels.peak_of(row[x])) }
}

// Divides a frame by a light map.
pub fn Sampling.correct(
  edit self,
  frame: [u32],
  light: [u32],
  curve: Curve,
  leak: u8,
  edit corrected: [u32],
  edit view: [u32],
) -> Misses {
  require frame.size == @pixel_count(), corrected.size == frame.size, view.size == frame.size
  require light.size == @across.runs.size * @down.runs.size

  (width, map_width) = (@across.taps.size, @across.runs.size)
  edit stretched = @stretched[..]
  parallel.each_index(@down.runs.size, y => {
    stretch(light.chunk(y, map_width), curve, @across.taps, edit stretched.chunk(y, width))
  })

  band_size = band_height * width
  var bands = List.filled(@down.taps.size.ceil_div(band_height), Misses {})
  parallel.each_index(bands.size, band => {
    edit corrected_band = corrected.chunk_up_to(band, band_size)
    edit view_band = view.chunk_up_to(band, band_size)
    var gains = List.filled(width, Gain(0))
    for y, tap in @down.taps.chunk_up_to(band, band_height) {
      (above, below) = (@stretched.chunk(tap.first, width), @stretched.chunk(tap.second, width))
      blend_rows(above, below, tap.weight, edit gains)
      bands[band] = bands[band].plus(
        pixels.correct_row(
          frame.chunk(band * band_height + y, width),
          gains,
          leak,
          edit corrected_band.chunk(y, width),
          edit view_band.chunk(y, width),
        )
      )
    }
  })

  var misses = Misses {}
  for band in bands { misses = misses.plus(band) }
  misses
}

fn stretch(light: [u32], curve: Curve, taps: [Tap], edit row: [Gain]) {
  require row.size == taps.size

  gains = light.map(sample => curve.gain(sample))
  for x, tap in taps {
    row[x] = blend(gains[tap.first], gains[tap.second], tap.weight)
  }
}

simd fn blend_rows(above: [Gain], below: [Gain], weight: u8, edit row: [Gain]) {
  require above.size == row.size, below.size == row.size

  for x in 0..row.size { row[x] = blend(above[x], below[x], weight) }
}

inline fn blend(first: Gain, second: Gain, weight: u8) -> Gain {
  Gain((u32(first) * (256 - u32(weight)) + u32(second) * u32(weight) + 128) / 256)
}

// The brightness of the brightest pixel that depends on a sample.
pub spec fn Sampling.peak_at(self, frame: [u32], sample: Int) -> u8 {
  columns = @across.runs.get(sample % @across.runs.size) else return 0
  rows = @down.runs.get(sample / @across.runs.size) else return 0
  patch_peak(frame, @across.taps.size, rows, columns.start, columns.end)
}

spec fn patch_peak(frame: [u32], width: Int, rows: Run, left: Int, right: Int) -> u8 {
  decreases right - left

  if right <= left { return 0 }
  last = column_peak(frame, width, right - 1, rows.start, rows.end)
  max(patch_peak(frame, width, rows, left, right - 1), last)
}

spec fn column_peak(frame: [u32], width: Int, x: Int, top: Int, bottom: Int) -> u8 {
  decreases bottom - top

  if bottom <= top { return 0 }
  last = pixels.brightness(frame.get((bottom - 1) * width + x) else 0)
  max(column_peak(frame, width, x, top, bottom - 1), u8(last))
}
