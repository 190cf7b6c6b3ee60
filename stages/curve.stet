// Converts between light, which adds up, and the gamma-encoded gains that pixels are divided by.
import ./glow
import ./pixels { Gain, gain_limit, unit_gain }

// White, in a light map's units, which are a table's times a lamp's level.
pub const map_white = 255 * glow.white

// Light is rounded down to this many bits below its highest one, as a float is. That keeps the
// table small, and as precise in the shadows as near white.
const precision = 10

pub type Gamma = F64 where 1.0 <= it <= F64.max_value()

pub type Curve {
  // The most light that it has a gain for.
  pub readonly most_light: u32,
  // The gain for each key.
  gains: List<Gain>,
  // The least light under which a pixel can reach each code.
  needs: [u32; 256],
} where key_of(most_light) < gains.size
  claim key_of(map_white) < @gains.size
  claim every code in 0..256 { @needs[code] <= map_white }
  claim every code in 0..256 {
    every key in 0..@gains.size {
      (key >= key_of(@needs[code])) == (pixels.appears(255, @gains[key]) >= code)
    }
  }
  claim every code in 0..256 { light_of(key_of(@needs[code])) == @needs[code] }

// Covers light up to `most_light`. Returns none if that much is too strong to divide by.
pub fn Curve.new(gamma: Gamma, most_light: u32) -> Curve? {
  claim if result is some(curve) { curve.most_light == most_light }

  var gains = List<Gain>(), highest = 0
  for key in 0..key_of(max(most_light, map_white)) + 1 {
    invariant gains.size == key and 0 <= highest < gain_limit
    invariant every j in 0..key {
      gains[j] <= highest and every i in 0..j { gains[i] <= gains[j] }
    }

    invariant key <= key_of(map_white) or gains[key_of(map_white)] >= unit_gain

    rounded = (F64(unit_gain) * (F64(light_of(key)) / F64(map_white)).pow(1.0 / gamma)).round()

    // However floats round, more light never looks darker, and white's light shows white.
    if key == key_of(map_white) { highest = max(highest, unit_gain) }
    highest = max(highest, try rounded.to_int(0, gain_limit - 1))
    gains.push(Gain(highest))
  }

  // These come from the table and not the formula, so that rounding can't leave a pixel short.
  var needs = [u32(0); 256]
  for code in 0..256 {
    invariant every done in 0..code {
      every key in 0..gains.size {
        (key >= key_of(needs[done])) == (pixels.appears(255, gains[key]) >= done)
      }
    }

    key = gains[..key_of(map_white)].partition_point(gain => pixels.seen(255, gain) < code)
    needs[code] = light_of(key)
  }

  Curve { most_light, gains, needs }
}

pub inline fn Curve.gain(self, light: u32) -> Gain {
  proved require light <= @most_light

  @gains[key_of(light)]
}

pub inline fn Curve.need(self, code: u8) -> u32 { @needs[code] }

// Lowers a need that `light` can't meet to that of the brightest code that it can show. Asking for
// all of the light would turn on distant lamps whose faint tails couldn't add one more code.
pub inline fn Curve.need_within(self, need: u32, light: u32) -> u32 {
  proved require light <= @most_light

  claim result <= min(need, light)
  claim result == need or any code in 0..256 { result == @need(u8(code)) }
  claim every code in 0..256 {
    if @need(u8(code)) <= min(need, light) { @need(u8(code)) <= result }
  }

  spec best = u8(pixels.appears(255, @gain(light)))
  proof need_is_exact(self, best, light)
  prove every code in 0..256 { @need(u8(code)) > light or @need(u8(code)) <= @need(best) } by {
    need_is_exact(self, u8(code), light)
    needs_keep_order(self, u8(code), best)
  }

  if need <= light { need } else { @need(u8(pixels.seen(255, @gain(light)))) }
}

// A pixel can reach a code just if it has the light that the code needs.
pub proof fn need_is_exact(curve: Curve, code: u8, light: u32) {
  require light <= curve.most_light

  claim (light >= curve.need(code)) == (pixels.appears(255, curve.gain(light)) >= code)
  claim curve.need(code) <= map_white

  keys_keep_order(light, curve.need(code))
  keys_keep_order(curve.need(code), light)
}

pub proof fn needs_keep_order(curve: Curve, less: u8, more: u8) {
  claim if less <= more { curve.need(less) <= curve.need(more) }

  spec key = key_of(curve.need(more))
  prove pixels.appears(255, curve.gains[key]) >= more
  keys_keep_order(curve.need(more), curve.need(less))
}

// The code that a closed pixel acts as, on a panel whose white is `contrast` times its black.
pub fn leak_code(gamma: Gamma, contrast: F64) -> u8 {
  require contrast >= 1.0

  u8((255.0 * (1.0 / contrast).pow(1.0 / gamma)).round().to_int_clamped(0, 255))
}

// Keys run from 0 to that of the most light that a u32 holds.
type Key = Int where 0 <= it < 23 << precision

inline fn key_of(light: u32) -> Key {
  dropped = max(light.bit_width() - 1 - precision, 0)
  (dropped << precision) + Int(light >> dropped)
}

// The least light that has this key.
fn light_of(key: Key) -> u32 {
  claim key_of(result) == key
  claim if key <= key_of(map_white) { result <= map_white }

  dropped = max((key >> precision) - 1, 0)
  u32((key - (dropped << precision)) << dropped)
}

proof fn keys_keep_order(less: u32, more: u32) {
  claim if less <= more { key_of(less) <= key_of(more) } by bits
  claim light_of(key_of(less)) <= less by bits
}
