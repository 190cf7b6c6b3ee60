// Converts between light, which adds up, and the gamma-encoded gains that pixels are divided by.
import ./glow
import ./pixels { Gain, gain_limit, unit_gain }

// White, in a light map's units.
pub const white = 255 * glow.white

// Light is rounded down to this many bits below its highest one, as a float is. That keeps the
// table small, and as precise in the shadows as near white.
const precision = 10

pub type Gamma = F64 where 1.0 <= it <= F64.max_value()

pub type Curve {
  // The gain for each key.
  gains: List<Gain>,
  // The least light under which a pixel can reach each code.
  needs: [u32; 256],
}

// Covers light up to `most_light`. Returns none if that much is too strong to divide by.
pub fn Curve.new(gamma: Gamma, most_light: u32) -> Curve? {
  var gains = List<Gain>()
  for key in 0..=key_of(max(most_light, white)) {
    gain = (F64(unit_gain) * (F64(light_of(key)) / F64(white)).pow(1.0 / gamma)).round()
    gains.push(Gain(try gain.to_int(0, gain_limit - 1)))
  }

  // These come from the table and not the formula, so that rounding can't leave a pixel short.
  var needs = [u32(0); 256]
  for code, edit need in needs {
    need = light_of(gains.partition_point(gain => pixels.seen(255, gain) < code))
  }

  Curve { gains, needs }
}

pub inline fn Curve.gain(self, light: u32) -> Gain { @gains[key_of(light)] }

pub inline fn Curve.need(self, code: u8) -> u32 { @needs[code] }

// The code that a closed pixel acts as, on a panel whose white is `contrast` times its black.
pub fn leak_code(gamma: Gamma, contrast: F64) -> u8 {
  require contrast >= 1.0

  u8((255.0 * (1.0 / contrast).pow(1.0 / gamma)).round().to_int_clamped(0, 255))
}

inline fn key_of(light: u32) -> Int {
  dropped = max(light.bit_width() - 1 - precision, 0)
  (dropped << precision) + Int(light >> dropped)
}

// The least light that has this key.
fn light_of(key: Int) -> u32 {
  dropped = max((key >> precision) - 1, 0)
  u32((key - (dropped << precision)) << dropped)
}
