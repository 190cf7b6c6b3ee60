// Divides pixels by the light behind them, and works out how they then look.
//
// Under a power-law gamma, dividing two amounts of light is the same as dividing their encoded
// values. So pixels are never decoded. The light is encoded instead, and is then called a gain: the
// factor by which it scales a pixel's codes.
part proofs/pixels

// The gain at which a pixel looks just as its codes say.
pub const unit_gain = 4096

// At four times the unit, a pixel has only a quarter of its codes left to reach white with. The
// reciprocals below wouldn't be exact beyond that, either.
pub const gain_limit = 4 * unit_gain

pub type Gain = u16 where it < gain_limit

// The pixels that are short of light, and those that leak too much of it.
pub data Counts { clipped: Size = 0, too_bright: Size = 0 }

const fraction_bits = 23
const one: u32 = 1 << fraction_bits

// Holds unit_gain / gain, rounded up. A gain under 9 would overflow, but it can't show anything but
// black, so only zero is ever divided by it.
type Reciprocals { of: List<u32> } where of.size == gain_limit
  claim every gain in 0..gain_limit { @of[gain] == reciprocal_of(gain) }

fn Reciprocals.new() -> Reciprocals {
  scaled_unit = unit_gain << fraction_bits
  Reciprocals { of: List.filled_by(gain_limit, gain => u32(scaled_unit.ceil_div(max(gain, 9)))) }
}

const reciprocals = Reciprocals.new()

// A row is worked on in blocks, so that looking up reciprocals, which vectors do badly, can have a
// loop of its own between two that they do well.
pub const block_size = 256

// Rewrites a rolled row of pixels for their gains. `leak` is the code that a closed pixel acts as,
// and `given` is the row before it was rolled, which only decides whether a pixel is too bright.
// It's inline so that a caller who passes one row as both doesn't pay for two.
pub inline fn correct_row(
  given: [u32],
  rolled: [u32],
  gains: [Gain],
  leak: u8,
  edit corrected: [u32],
  edit view: [u32],
) -> Counts {
  require given.size == rolled.size, gains.size == rolled.size
  require corrected.size == rolled.size, view.size == rolled.size

  claim every x in 0..rolled.size {
    is_corrected(rolled[x], gains[x], leak, corrected[x], view[x])
  }

  claim result.clipped == clipped_count(rolled, gains, rolled.size)
  claim result.too_bright == too_bright_count(given, gains, leak, rolled.size)

  var counts = Counts {}, divisors = [Gain(0); block_size], factors = [u32(0); block_size]
  for start in 0..rolled.size by block_size {
    size = min(rolled.size - start, block_size)
    end = start + size
    block =
      find_divisors(given[start..end], rolled[start..end], gains[start..end], leak, edit divisors)
    proof counts_add_up(given, gains, leak, start, given[start..end], gains[start..end])
    proof counts_add_up(rolled, gains, leak, start, rolled[start..end], gains[start..end])
    counts.clipped += block.clipped
    counts.too_bright += block.too_bright
    for x in 0..size { factors[x] = reciprocals.of[divisors[x]] }

    rewrite(
      rolled[start..end],
      gains[start..end],
      factors[..size],
      leak,
      edit corrected[start..end],
      edit view[start..end],
    )
  }

  counts
}

// A pixel is divided by its gain. If it's clipped it's divided by its own peak, to keep its hue.
inline fn find_divisors(
  given: [u32],
  rolled: [u32],
  gains: [Gain],
  leak: u8,
  edit divisors: [Gain],
) -> Counts {
  require given.size == rolled.size, gains.size == rolled.size
  require rolled.size <= divisors.size, rolled.size <= block_size

  claim every x in 0..rolled.size { divisors[x] == divisor_for(rolled[x], gains[x]) }
  claim result.clipped == clipped_count(rolled, gains, rolled.size)
  claim result.too_bright == too_bright_count(given, gains, leak, rolled.size)

  var clipped: u16 = 0, too_bright: u16 = 0
  for x in 0..rolled.size {
    // A block is too short to overflow its counts, so they need no guards.
    invariant clipped <= x and too_bright <= x

    (peak, gain) = (u32(peak_of(rolled[x])), u32(gains[x]))
    is_short = peak > seen(255, gain)
    clipped += u16(is_short)
    too_bright += u16(u32(peak_of(given[x])) < seen(u32(leak), gain))
    divisors[x] = Gain(if is_short { peak * (unit_gain / 256) } else { gain })
  }

  Counts { clipped, too_bright }
}

inline fn rewrite(
  frame: [u32],
  gains: [Gain],
  factors: [u32],
  leak: u8,
  edit corrected: [u32],
  edit view: [u32],
) {
  require gains.size == frame.size, factors.size == frame.size
  require corrected.size == frame.size, view.size == frame.size
  proved require every x in 0..frame.size {
    factors[x] == reciprocal_of(divisor_for(frame[x], gains[x]))
  }

  claim every x in 0..frame.size {
    is_corrected(frame[x], gains[x], leak, corrected[x], view[x])
  }

  for x in 0..frame.size {
    invariant every i in 0..x {
      is_corrected(frame[i], gains[i], leak, corrected[i], view[i])
    }

    (pixel, gain, reciprocal) = (frame[x], u32(gains[x]), factors[x])
    proof divisor_suits(pixel, gain, leak)
    red = divide((pixel >> 16) & 255, reciprocal)
    green = divide((pixel >> 8) & 255, reciprocal)
    blue = divide(pixel & 255, reciprocal)
    corrected[x] = with_channels(pixel, red, green, blue)
    view[x] = with_channels(
      pixel,
      seen(max(red, u32(leak)), gain),
      seen(max(green, u32(leak)), gain),
      seen(max(blue, u32(leak)), gain),
    )
  }
}

// The code of a pixel's brightest channel.
pub inline fn peak_of(pixel: u32) -> u8 {
  claim result == brightness(pixel)

  u8(max(max((pixel >> 16) & 255, (pixel >> 8) & 255), pixel & 255))
}

// The code that a channel appears to have under a gain.
pub inline fn seen(code: u32, gain: u32) -> u32 {
  require code <= 255, gain < gain_limit

  claim result == appears(code, gain)

  min((code * gain + unit_gain / 2) / unit_gain, 255)
}

// Rounds to the nearest code, or up if the nearest would look darker than intended. That can only
// happen above the unit gain, where one step of the result moves the view by more than one.
inline fn divide(code: u32, reciprocal: u32) -> u32 {
  require code <= 255
  proved require code * reciprocal <= 500 * one

  claim result == min(quotient(code, reciprocal), 255)

  // This outweighs a reciprocal's rounding (under 256), and is less than the smallest remainder
  // that a true quotient can have (one / gain_limit, or 512).
  margin: u32 = 384
  bias = one - min(reciprocal / 2 + margin, one / 2)

  // The claim shows that this never wraps, where a guard would slow the loop down.
  min((code *% reciprocal +% bias) >> fraction_bits, 255)
}

pub inline fn with_channels(pixel: u32, red: u32, green: u32, blue: u32) -> u32 {
  require red <= 255, green <= 255, blue <= 255

  claim channel(result, 0) == blue and channel(result, 1) == green and channel(result, 2) == red
  claim channel(result, 3) == channel(pixel, 3)

  (pixel & 0xff00_0000) | (red << 16) | (green << 8) | blue
}

// A pixel's bytes, from the lowest. The first three are its channels.
pub spec fn channel(pixel: u32, number: Int) -> Int {
  claim 0 <= result <= 255

  match number {
    0 => Int(pixel) % 256
    1 => Int(pixel) / 0x100 % 256
    2 => Int(pixel) / 0x1_0000 % 256
    else => Int(pixel) / 0x100_0000
  }
}

pub spec fn brightness(pixel: u32) -> Int {
  max(max(channel(pixel, 0), channel(pixel, 1)), channel(pixel, 2))
}

// How a code looks under a gain, to the nearest code and no brighter than white.
pub spec fn appears(code: Int, gain: Int) -> Int { min((code * gain + 2048) / 4096, 255) }

// Even fully open, the pixel is short of light. That's judged once it has been rolled.
pub spec fn is_clipped(pixel: u32, gain: Int) -> Bool { appears(255, gain) < brightness(pixel) }

// Even closed, the pixel would look brighter than it's meant to.
pub spec fn is_too_bright(pixel: u32, gain: Int, leak: Int) -> Bool {
  appears(leak, gain) > brightness(pixel)
}

// The view is how the corrected pixel looks. A pixel that's clipped opens fully. In any other, each
// channel looks as it's meant to, or as dark as the leak allows. That's exact up to white's light,
// and may be a code too high for each further unit of gain.
pub spec fn is_corrected(pixel: u32, gain: Int, leak: Int, corrected: u32, view: u32) -> Bool {
  opaque

  channel(corrected, 3) == channel(pixel, 3)
    and channel(view, 3) == channel(pixel, 3)
    and (every c in 0..3 {
      channel(view, c) == appears(max(channel(corrected, c), leak), gain)
    })
    and if is_clipped(pixel, gain) {
      brightness(corrected) == 255
    } else {
      every c in 0..3 {
        0
          <= channel(view, c) - max(channel(pixel, c), appears(leak, gain))
          <= max(gain - 1, 0) / 4096
      }
    }
}

// How many of the first pixels are clipped.
pub spec fn clipped_count(frame: [u32], gains: [Gain], end: Int) -> Int {
  require end <= frame.size, end <= gains.size

  range_list(0, end).count(x => is_clipped(frame[x], gains[x]))
}

pub spec fn too_bright_count(frame: [u32], gains: [Gain], leak: Int, end: Int) -> Int {
  require end <= frame.size, end <= gains.size

  range_list(0, end).count(x => is_too_bright(frame[x], gains[x], leak))
}

// How many of the first pixels look darker than they were given, whether rolled or clipped.
pub spec fn too_dim_count(given: [u32], view: [u32], end: Int) -> Int {
  require end <= given.size, end <= view.size

  darker_count(given, view, end)
}

// How many of the first pixels look darker than they are in some frame.
pub spec fn darker_count(frame: [u32], view: [u32], end: Int) -> Int {
  require end <= frame.size, end <= view.size

  range_list(0, end).count(x => brightness(view[x]) < brightness(frame[x]))
}

// How many look brighter, by more than `margin` codes.
pub spec fn brighter_count(frame: [u32], view: [u32], margin: Int, end: Int) -> Int {
  require end <= frame.size, end <= view.size

  range_list(0, end).count(x => brightness(view[x]) > brightness(frame[x]) + margin)
}
