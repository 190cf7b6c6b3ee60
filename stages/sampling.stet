// Carries values between the screen's pixels and the light map's samples.
//
// Both grids cover the same rectangle, and neither size has to divide the other. A pixel's gain is
// interpolated from the four samples around its center, or the nearest ones at the screen's edge.
import parallel
import ./curve { Curve }
import ./glow { Positive, area }
import ./pixels { Gain, Misses }

// A pixel's place between two samples. The second one's weight is in 256ths.
data Tap { first: u32, second: u32, weight: u8 }

// The pixels from `start` up to `end`.
data Run { start: Size, end: Size }

// One direction of the screen. It has a tap for each pixel, and for each sample the run of pixels
// whose gain depends on it.
type Axis { taps: List<Tap>, runs: List<Run> }

pub type Sampling {
  across: Axis,
  down: Axis,
  // Scratch space: the map's rows as gains, each stretched to the screen's width.
  stretched: List<Gain>,
}

// Each parallel pass corrects this many rows of pixels.
const band_height = 16

// Returns none if the screen or the map is too large to address.
pub fn Sampling.new(
  width: Positive,
  height: Positive,
  map_width: Positive,
  map_height: Positive,
) -> Sampling? {
  if area(width, height) is none or max(map_width, map_height) > u32.max_value() { return none }
  if area(width, map_width) is none or area(height, map_height) is none { return none }
  stretched = List.filled(try area(width, map_height), Gain(0))
  Sampling { across: Axis.new(width, map_width), down: Axis.new(height, map_height), stretched }
}

fn Axis.new(pixel_count: Positive, sample_count: Positive) -> Axis {
  last = sample_count - 1
  taps = List.filled_by(pixel_count, pixel => {
    // This is in 256ths of a sample, from the first sample's center.
    place = ((2 * pixel + 1) * sample_count * 128 / pixel_count - 128).clamp(0, last * 256)
    Tap { first: u32(place / 256), second: u32(place.ceil_div(256)), weight: u8(place % 256) }
  })

  runs = List.filled_by(sample_count, sample => Run {
    start: taps.partition_point(tap => tap.second < sample),
    end: taps.partition_point(tap => tap.first <= sample),
  })

  Axis { taps, runs }
}

pub fn Sampling.pixel_count(self) -> Size { @across.taps.size * @down.taps.size }

// Sets each sample to the light that the brightest pixel depending on it needs. An interpolated
// gain is never below all of its samples', so meeting these needs lights every pixel.
pub fn Sampling.find_needs(self, frame: [u32], curve: Curve, edit needs: [u32]) {
  require frame.size == @pixel_count(), needs.size == @across.runs.size * @down.runs.size

  (width, map_width) = (@across.taps.size, @across.runs.size)
  parallel.each_index(@down.runs.size, y => {
    run = @down.runs[y]
    rows = frame[run.start * width..run.end * width]
    find_row_needs(rows, @across, curve, edit needs.chunk(y, map_width))
  })
}

simd fn find_row_needs(rows: [u32], across: Axis, curve: Curve, edit needs: [u32]) {
  require needs.size == across.runs.size

  var peaks = List.filled(across.taps.size, u8(0))
  for row in rows.chunks(peaks.size) { raise_peaks(row, edit peaks) }
  for x, run in across.runs {
    var peak: u8 = 0
    for code in peaks[run.start..run.end] { peak = max(peak, code) }
    needs[x] = curve.need(peak)
  }
}

inline fn raise_peaks(row: [u32], edit peaks: [u8]) {
  require row.size == peaks.size

  for x in 0..row.size { peaks[x] = max(peaks[x], pixels.peak_of(row[x])) }
}

// Divides a frame by a light map.
pub fn Sampling.correct(
  edit self,
  frame: [u32],
  light: [u32],
  curve: Curve,
  leak: u8,
  edit corrected: [u32],
  edit view: [u32],
) -> Misses {
  require frame.size == @pixel_count(), corrected.size == frame.size, view.size == frame.size
  require light.size == @across.runs.size * @down.runs.size

  (width, map_width) = (@across.taps.size, @across.runs.size)
  edit stretched = @stretched[..]
  parallel.each_index(@down.runs.size, y => {
    stretch(light.chunk(y, map_width), curve, @across.taps, edit stretched.chunk(y, width))
  })

  band_size = band_height * width
  var bands = List.filled(@down.taps.size.ceil_div(band_height), Misses {})
  parallel.each_index(bands.size, band => {
    edit corrected_band = corrected.chunk_up_to(band, band_size)
    edit view_band = view.chunk_up_to(band, band_size)
    var gains = List.filled(width, Gain(0))
    for y, tap in @down.taps.chunk_up_to(band, band_height) {
      (above, below) = (@stretched.chunk(tap.first, width), @stretched.chunk(tap.second, width))
      blend_rows(above, below, tap.weight, edit gains)
      bands[band] = bands[band].plus(
        pixels.correct_row(
          frame.chunk(band * band_height + y, width),
          gains,
          leak,
          edit corrected_band.chunk(y, width),
          edit view_band.chunk(y, width),
        )
      )
    }
  })

  var misses = Misses {}
  for band in bands { misses = misses.plus(band) }
  misses
}

fn stretch(light: [u32], curve: Curve, taps: [Tap], edit row: [Gain]) {
  require row.size == taps.size

  gains = light.map(sample => curve.gain(sample))
  for x, tap in taps {
    row[x] = blend(gains[tap.first], gains[tap.second], tap.weight)
  }
}

simd fn blend_rows(above: [Gain], below: [Gain], weight: u8, edit row: [Gain]) {
  require above.size == row.size, below.size == row.size

  for x in 0..row.size { row[x] = blend(above[x], below[x], weight) }
}

inline fn blend(first: Gain, second: Gain, weight: u8) -> Gain {
  Gain((u32(first) * (256 - u32(weight)) + u32(second) * u32(weight) + 128) / 256)
}
