// Squeezes a frame's highlights under a ceiling. The lower that is, the fewer codes are spared.
part proofs/rolloff

import ./pixels { Counts, Gain, block_size, brightness, channel }

// The code that white is shown as. Under 85, the darkest codes would be rolled below black.
pub type Ceiling = u8 where it >= 85

// The brightness that a pixel of brightness `code` is rolled to.
pub inline fn rolled_code(code: u8, ceiling: Ceiling) -> u8 {
  claim result == rolled_brightness(code, ceiling)

  min(code, ceiling - (255 - code) / 3)
}

// The pixels whose brightest channel doesn't look as it should. Those that are too dim or too
// bright are judged by the frame as it was given, and those that are clipped by the rolled frame.
pub data Misses { too_dim: Size = 0, too_bright: Size = 0, clipped: Size = 0 }

pub fn Misses.plus(self, other: Misses) -> Misses {
  proved require max(@too_dim + other.too_dim, @too_bright + other.too_bright) <= 1 << 56
  proved require @clipped + other.clipped <= 1 << 56

  Misses {
    too_dim: @too_dim + other.too_dim,
    too_bright: @too_bright + other.too_bright,
    clipped: @clipped + other.clipped,
  }
}

const fraction_bits = 23

type Share = u32 where it <= 1 << fraction_bits

// Rolls pixels to one ceiling.
pub type Roll {
  pub readonly ceiling: Ceiling,
  // For each brightness, the share of it that's kept, rounded up.
  shares: [Share; 256],
}
  claim every code in 0..256 { @shares[code] == share_of(code, @ceiling) }

pub fn Roll.new(ceiling: Ceiling) -> Roll {
  claim result.ceiling == ceiling

  var shares = [Share(0); 256]
  for code in 1..256 {
    shares[code] = Share((Int(rolled_code(u8(code), ceiling)) << fraction_bits).ceil_div(code))
  }

  Roll { ceiling, shares }
}

// Rolls a row of pixels, and rewrites them for their gains.
pub simd fn Roll.correct_row(
  self,
  frame: [u32],
  gains: [Gain],
  leak: u8,
  edit corrected: [u32],
  edit view: [u32],
) -> Misses {
  require gains.size == frame.size, corrected.size == frame.size, view.size == frame.size
  require frame.size <= u32.max_value()

  spec rolled = rolled_frame(frame, @ceiling)

  claim every x in 0..frame.size {
    pixels.is_corrected(rolled[x], gains[x], leak, corrected[x], view[x])
  }

  claim result.too_dim == pixels.too_dim_count(frame, view, frame.size)
  claim result.too_bright == pixels.too_bright_count(frame, gains, leak, frame.size)
  claim result.clipped == pixels.clipped_count(rolled, gains, frame.size)

  // Where nothing is rolled, a pixel is too dim just if it's clipped.
  if @ceiling == 255 {
    Counts { clipped, too_bright } =
      pixels.correct_row(frame, frame, gains, leak, edit corrected, edit view)
    proof pixels.counts_show_in_view(frame, gains, leak, corrected, view)
    return Misses { too_dim: clipped, too_bright, clipped }
  }

  Counts { clipped, too_bright } =
    pixels.correct_row(frame, @roll_row(frame), gains, leak, edit corrected, edit view)
  Misses { too_dim: count_too_dim(frame, view), too_bright, clipped }
}

simd fn count_too_dim(given: [u32], view: [u32]) -> u32 {
  require view.size == given.size, given.size <= u32.max_value()

  claim result == pixels.too_dim_count(given, view, given.size)

  var too_dim: u32 = 0
  for x in 0..given.size {
    // Comparing these as bytes would make the vectors narrow them and widen them again.
    too_dim += u32(u32(pixels.peak_of(given[x])) > u32(pixels.peak_of(view[x])))
  }

  too_dim
}

simd fn Roll.roll_row(self, frame: [u32]) -> List<u32> {
  claim result == rolled_frame(frame, @ceiling)

  // As with reciprocals, the lookups get a loop of their own, so that the others can use vectors.
  var row = List.filled(frame.size, u32(0))
  var peaks = [u8(0); block_size], shares = [Share(0); block_size]
  for start in 0..frame.size by block_size {
    invariant every at in 0..start { row[at] == rolled_pixel(frame[at], @ceiling) }

    size = min(frame.size - start, block_size)
    block = frame[start..start + size]
    for x in 0..size { peaks[x] = pixels.peak_of(block[x]) }
    for x in 0..size { shares[x] = @shares[peaks[x]] }
    for x in 0..size { row[start + x] = @roll_pixel(block[x], shares[x]) }
  }

  row
}

inline fn Roll.roll_pixel(self, pixel: u32, share: Share) -> u32 {
  proved require share == share_of(brightness(pixel), @ceiling)

  claim result == rolled_pixel(pixel, @ceiling) by {
    share_is_exact(channel(pixel, 0), brightness(pixel), @ceiling)
    share_is_exact(channel(pixel, 1), brightness(pixel), @ceiling)
    share_is_exact(channel(pixel, 2), brightness(pixel), @ceiling)
  }

  red = scaled((pixel >> 16) & 255, share)
  green = scaled((pixel >> 8) & 255, share)
  pixels.with_channels(pixel, red, green, scaled(pixel & 255, share))
}

inline fn scaled(code: u32, share: Share) -> u32 {
  require code <= 255

  claim result == (code * share + (1 << 22)) / (1 << 23)

  (code * share + (1 << (fraction_bits - 1))) >> fraction_bits
}

pub spec fn rolled_brightness(code: Int, ceiling: Int) -> Int {
  min(code, ceiling - (255 - code) / 3)
}

// A channel keeps its proportion to the pixel's brightness, to the nearest code with halves up.
spec fn rolled_channel(code: Int, peak: Int, ceiling: Ceiling) -> Int {
  opaque

  require 0 <= code <= peak <= 255

  claim 0 <= result <= min(code, rolled_brightness(peak, ceiling))
  claim if code == peak { result == rolled_brightness(peak, ceiling) }
  claim if ceiling == 255 { result == code }

  if peak <= 0 {
    0
  } else {
    (2 * code * rolled_brightness(peak, ceiling) + peak) / (2 * peak)
  }
}

pub spec fn rolled_pixel(pixel: u32, ceiling: Ceiling) -> u32 {
  opaque

  claim brightness(result) == rolled_brightness(brightness(pixel), ceiling)
  claim channel(result, 3) == channel(pixel, 3)
  claim every c in 0..3 {
    channel(result, c) == rolled_channel(channel(pixel, c), brightness(pixel), ceiling)
  }

  claim if ceiling == 255 { result == pixel } by { channels_make_pixel(result, pixel) }

  blue = rolled_channel(channel(pixel, 0), brightness(pixel), ceiling)
  green = rolled_channel(channel(pixel, 1), brightness(pixel), ceiling)
  red = rolled_channel(channel(pixel, 2), brightness(pixel), ceiling)
  packed(channel(pixel, 3), red, green, blue)
}

pub spec fn rolled_frame(frame: [u32], ceiling: Ceiling) -> List<u32> {
  claim result.size == frame.size
  claim every at in 0..frame.size { result[at] == rolled_pixel(frame[at], ceiling) }
  claim if ceiling == 255 { result == frame }

  frame.map(pixel => rolled_pixel(pixel, ceiling))
}

// Rolling never brightens a channel, swaps the order of two brightnesses, or merges two that are
// three or more codes apart.
pub proof fn rolling_does_no_harm(pixel: u32, other: u32, ceiling: Ceiling) {
  spec rolled = rolled_pixel(pixel, ceiling)
  spec gap = brightness(other) - brightness(pixel)
  spec rolled_gap = brightness(rolled_pixel(other, ceiling)) - brightness(rolled)

  claim every c in 0..3 { channel(rolled, c) <= channel(pixel, c) }
  claim if gap >= 0 { rolled_gap >= 0 }
  claim if gap >= 3 { rolled_gap > 0 }
}

// The codes up to this limit are left as they are, and all the others are darkened.
pub proof fn rolling_spares_shadows(code: u8, ceiling: Ceiling) {
  claim (rolled_brightness(code, ceiling) == code) == (code <= (3 * ceiling - 253) / 2)
}
