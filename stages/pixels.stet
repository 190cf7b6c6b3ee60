// Divides pixels by the light behind them, and works out how they then look.
//
// Under a power-law gamma, dividing two amounts of light is the same as dividing their encoded
// values. So pixels are never decoded. The light is encoded instead, and is then called a gain: the
// factor by which it scales a pixel's codes.

// The gain at which a pixel looks just as its codes say.
pub const unit_gain = 4096

// At four times the unit, a pixel has only a quarter of its codes left to reach white with. The
// reciprocals below wouldn't be exact beyond that, either.
pub const gain_limit = 4 * unit_gain

pub type Gain = u16 where it < gain_limit

// The pixels that can't reach their intended brightness, which is that of their brightest channel.
pub data Misses { too_dim: Int = 0, too_bright: Int = 0 }

pub fn Misses.plus(self, other: Misses) -> Misses {
  Misses { too_dim: @too_dim + other.too_dim, too_bright: @too_bright + other.too_bright }
}

const fraction_bits = 23
const one: u32 = 1 << fraction_bits

// Holds unit_gain / gain, rounded up. A gain under 9 would overflow, but it can't show anything but
// black, so only zero is ever divided by it.
const reciprocals: List<u32> =
  List.filled_by(gain_limit, gain => { u32((unit_gain << fraction_bits).ceil_div(max(gain, 9))) })

// A row is worked on in blocks, so that looking up reciprocals, which vectors do badly, can have a
// loop of its own between two that they do well.
const block_size = 256

// Rewrites a row of pixels for their gains. `leak` is the code that a closed pixel acts as.
pub simd fn correct_row(
  frame: [u32],
  gains: [Gain],
  leak: u8,
  edit corrected: [u32],
  edit view: [u32],
) -> Misses {
  require gains.size == frame.size, corrected.size == frame.size, view.size == frame.size

  var misses = Misses {}, divisors = [Gain(0); block_size], factors = [u32(0); block_size]
  for start in 0..frame.size by block_size {
    size = min(frame.size - start, block_size)
    end = start + size
    misses = misses.plus(find_divisors(frame[start..end], gains[start..end], leak, edit divisors))
    for x in 0..size { factors[x] = reciprocals[divisors[x]] }
    rewrite(
      frame[start..end],
      gains[start..end],
      factors[..size],
      leak,
      edit corrected[start..end],
      edit view[start..end],
    )
  }

  misses
}

// A pixel is divided by its gain. If it's too dim it's divided by its own peak, to keep its hue.
inline fn find_divisors(frame: [u32], gains: [Gain], leak: u8, edit divisors: [Gain]) -> Misses {
  require gains.size == frame.size, frame.size <= divisors.size, frame.size <= block_size

  // These count one block, so they never wrap.
  var too_dim: u16 = 0, too_bright: u16 = 0
  for x in 0..frame.size {
    (peak, gain) = (u32(peak_of(frame[x])), u32(gains[x]))
    is_too_dim = peak > seen(255, gain)
    too_dim = too_dim +% u16(is_too_dim)
    too_bright = too_bright +% u16(peak < seen(u32(leak), gain))
    divisors[x] = Gain(if is_too_dim { peak * (unit_gain / 256) } else { gain })
  }

  Misses { too_dim, too_bright }
}

inline fn rewrite(
  frame: [u32],
  gains: [Gain],
  factors: [u32],
  leak: u8,
  edit corrected: [u32],
  edit view: [u32],
) {
  require gains.size == frame.size, factors.size == frame.size
  require corrected.size == frame.size, view.size == frame.size

  for x in 0..frame.size {
    (pixel, gain, reciprocal) = (frame[x], u32(gains[x]), factors[x])
    red = divide((pixel >> 16) & 255, reciprocal)
    green = divide((pixel >> 8) & 255, reciprocal)
    blue = divide(pixel & 255, reciprocal)
    corrected[x] = with_channels(pixel, red, green, blue)
    view[x] = with_channels(
      pixel,
      seen(max(red, u32(leak)), gain),
      seen(max(green, u32(leak)), gain),
      seen(max(blue, u32(leak)), gain),
    )
  }
}

// The code of a pixel's brightest channel.
pub inline fn peak_of(pixel: u32) -> u8 {
  u8(max(max((pixel >> 16) & 255, (pixel >> 8) & 255), pixel & 255))
}

// The code that a channel appears to have under a gain.
pub inline fn seen(code: u32, gain: u32) -> u32 {
  require code <= 255, gain < gain_limit

  min((code * gain + unit_gain / 2) / unit_gain, 255)
}

// Rounds to the nearest code, or up if the nearest would look darker than intended. That can only
// happen above the unit gain, where one step of the result moves the view by more than one.
inline fn divide(code: u32, reciprocal: u32) -> u32 {
  require code <= 255

  // This outweighs a reciprocal's rounding (under 256), and is less than the smallest remainder
  // that a true quotient can have (one / gain_limit, or 512).
  margin: u32 = 384
  bias = one - min(reciprocal / 2 + margin, one / 2)

  // This never wraps, since the divisor was chosen to keep the quotient under 512.
  min((code *% reciprocal +% bias) >> fraction_bits, 255)
}

inline fn with_channels(pixel: u32, red: u32, green: u32, blue: u32) -> u32 {
  require red <= 255, green <= 255, blue <= 255

  (pixel & 0xff00_0000) | (red << 16) | (green << 8) | blue
}
