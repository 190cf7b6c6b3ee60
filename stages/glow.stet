// The table that describes how one lamp's light spreads.

// The amount of light, in a table's units, that shows white through a fully open pixel.
pub const white = 4096

pub type Positive = Int where it >= 1

// The light that one lamp adds at full level. The table is a square of whole zones, with the lamp's
// own zone in the middle, and each value is the light at the center of one sample's cell.
pub type Glow {
  // How many samples a zone has in each direction.
  pub readonly samples_per_zone: Int where it >= 1,
  // How many zones the table covers on each side of the lamp's own.
  pub readonly reach: Size,
  // The table, row by row.
  pub readonly values: List<u16>,
}

pub type GlowError = no_samples | negative_reach | wrong_size(Int) | too_large | bad_bell

GlowError is Shown {
  fn text(self) -> Text {
    match self {
      :no_samples => "a zone needs at least one sample"
      :negative_reach => "a glow's reach can't be negative"
      :wrong_size(needed) => "the glow's table needs {needed} values"
      :too_large => "the glow's table is too large to address"
      :bad_bell => "a bell needs a positive spread and strength, and a peak under 16 times white"
    }
  }
}

// Takes a measured table, whose side is (2 * reach + 1) * samples_per_zone values long.
pub fn Glow.new(samples_per_zone: Int, reach: Int, values: [u16]) -> Glow fails GlowError {
  side = side_of(samples_per_zone, reach)
  if values.size != side * side { fail :wrong_size(side * side) }
  Glow { samples_per_zone, reach, values }
}

// Makes a Gaussian glow, for when there are no measurements. The spread is its standard deviation,
// in zones. With every lamp at full, the middle of a large screen gets `strength` times white on
// average. A corner gets less than half of that, since light that passes the edge is lost.
pub fn Glow.bell(spread: F64, strength: F64, samples_per_zone: Int = 8) -> Glow fails GlowError {
  if not (spread > 0.0 and strength > 0.0) { fail :bad_bell }

  // The table's edge is then at least three deviations from the lamp.
  reach = (3.0 * spread - 0.5).ceil().to_int() else fail :too_large
  side = side_of(samples_per_zone, reach)
  profile = List.filled_by(side, i => {
    deviations = (F64(i) - F64(side - 1) / 2.0) / F64(samples_per_zone) / spread
    (-deviations * deviations / 2.0).exp()
  })

  mean_overlap = profile.sum() / F64(samples_per_zone)
  scale = strength * F64(white) / (mean_overlap * mean_overlap)
  values = List.filled_by(side * side, at => {
    value = (scale * profile[at / side] * profile[at % side]).round()
    u16(value.to_int(0, 65_535) else fail GlowError.bad_bell)
  })

  Glow { samples_per_zone, reach, values }
}

// The length of the table's side, in samples.
pub fn Glow.side(self) -> Int { (2 * @reach + 1) * @samples_per_zone }

// The most light that any sample can get from a grid of these lamps at full, however large.
pub fn Glow.overlap(self) -> Int {
  (side, zone) = (@side(), @samples_per_zone)
  var totals = List.filled(zone * zone, 0), most = 0
  for at, value in @values {
    edit total = totals[at / side % zone * zone + at % zone]
    total += value
    most = max(most, total)
  }

  most
}

// The number of items in a grid, or none if no list could hold that many.
pub fn area(width: Int, height: Int) -> Size? {
  count = try width.checked_mul(height)
  if 0 <= count <= 1 << 48 { count } else { none }
}

fn side_of(samples_per_zone: Int, reach: Int) -> Size fails GlowError {
  if samples_per_zone < 1 { fail :no_samples }
  if reach < 0 { fail :negative_reach }
  zones = 2 * (area(reach, 1) else fail :too_large) + 1
  side = area(zones, samples_per_zone) else fail :too_large
  if area(side, side) is none { fail :too_large }
  side
}
