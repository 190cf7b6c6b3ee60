// The table that describes how one lamp's light spreads.

// The amount of light, in a table's units, that shows white through a fully open pixel.
pub const white = 4096

pub type Positive = Int where it >= 1

// The most samples across a table or a light map. A table this wide takes 128 MiB.
pub const max_side = 8192

// Under a lower peak, a bell loses 1% or more of its light in tails that round to zero.
const least_bell_peak = 40.0

// The light that one lamp adds at full level. The table is a square of whole zones, with the lamp's
// own zone in the middle, and each value is the light at the center of one sample's cell.
pub type Glow {
  // How many samples a zone has in each direction.
  pub readonly samples_per_zone: Int where 1 <= it <= max_side,
  // How many zones the table covers on each side of the lamp's own.
  pub readonly reach: Int where 0 <= it <= max_side,
  // The table, row by row.
  pub readonly values: List<u16>,
}
  where (2 * reach + 1) * samples_per_zone <= max_side
    and values.size == (2 * reach + 1) * samples_per_zone * ((2 * reach + 1) * samples_per_zone)

pub type GlowError =
  | no_samples
  | negative_reach
  | wrong_size(Int)
  | too_large
  | bad_bell
  | too_faint

GlowError is Shown {
  fn text(self) -> Text {
    match self {
      :no_samples => "a zone needs at least one sample"
      :negative_reach => "a glow's reach can't be negative"
      :wrong_size(needed) => "the glow's table needs {needed} values"
      :too_large => "the glow's table is over {max_side} samples across"
      :bad_bell => "a bell needs a positive spread and strength, and a peak under 16 times white"
      :too_faint => "the bell is too wide or too faint for a table's whole numbers"
    }
  }
}

// Takes a measured table, whose side is (2 * reach + 1) * samples_per_zone values long.
pub fn Glow.new(samples_per_zone: Int, reach: Int, values: [u16]) -> Glow fails GlowError {
  spec length = (2 * reach + 1) * samples_per_zone

  claim succeeds
    == (samples_per_zone >= 1 and reach >= 0 and length <= 8192 and values.size == length * length)
  claim (fails :too_large) == (samples_per_zone >= 1 and reach >= 0 and length > 8192)
  claim if succeeds {
    result.samples_per_zone == samples_per_zone
      and result.reach == reach
      and result.values == values
  }

  side = side_of(samples_per_zone, reach)
  if values.size != side * side { fail :wrong_size(side * side) }
  Glow { samples_per_zone, reach, values }
}

// Makes a Gaussian glow, for when there are no measurements. The spread is its standard deviation,
// in zones. With every lamp at full, the middle of a large screen gets `strength` times white on
// average. A corner gets less than half of that, since light that passes the edge is lost.
// A bell is refused if it's so wide or faint that rounding would cut off its tails.
pub fn Glow.bell(spread: F64, strength: F64, samples_per_zone: Int = 8) -> Glow fails GlowError {
  if not (spread > 0.0 and strength > 0.0) { fail :bad_bell }

  // The table's edge is then at least three deviations from the lamp.
  reach = (3.0 * spread - 0.5).ceil().to_int() else fail :too_large
  side = side_of(samples_per_zone, reach)
  profile = List.filled_by(side, i => {
    deviations = (F64(i) - F64(side - 1) / 2.0) / F64(samples_per_zone) / spread
    (-deviations * deviations / 2.0).exp()
  })

  mean_overlap = profile.sum() / F64(samples_per_zone)
  scale = strength * F64(white) / (mean_overlap * mean_overlap)

  peak = scale * profile[side / 2] * profile[side / 2]
  if side > 1 and peak < least_bell_peak { fail :too_faint }

  values = List.filled_by(side * side, at => {
    value = (scale * profile[at / side] * profile[at % side]).round()
    u16(value.to_int(0, 65_535) else fail GlowError.bad_bell)
  })

  Glow { samples_per_zone, reach, values }
}

// The length of the table's side, in samples.
pub fn Glow.side(self) -> Int { (2 * @reach + 1) * @samples_per_zone }

// The most light that any sample can get from a grid of these lamps at full, however large.
pub fn Glow.overlap(self) -> Int {
  claim result >= 0 and @overlaps_at_most(result)

  var most = 0
  for y in 0..@samples_per_zone {
    for x in 0..@samples_per_zone { most = max(most, @overlap_at(x, y)) }
  }

  most
}

// Adds up the sample at the same place in each of the table's zones.
fn Glow.overlap_at(self, x: Size, y: Size) -> Int {
  require x < @samples_per_zone, y < @samples_per_zone

  claim result == @total(x, y, 2 * @reach + 1)

  (zone, zones) = (@samples_per_zone, 2 * @reach + 1)
  var total = 0
  for row in 0..zones {
    for column in 0..zones {
      // The whole rows so far, and the start of this one.
      invariant total == @total(x, y, row) + @row_total(x, y, row, column)

      total += @values[(row * zone + y) * @side() + column * zone + x]
    }
  }

  total
}

// Whether each of the table's zones has any light in it, row by row.
pub fn Glow.lit_zones(self) -> List<Bool> {
  claim @has_lit_zones(result)

  zones = 2 * @reach + 1
  List.filled_by(zones * zones, at => @is_lit(at / zones, at % zones))
}

fn Glow.is_lit(self, row: Size, column: Size) -> Bool {
  require row <= 2 * @reach, column <= 2 * @reach

  claim result == @has_light(row, column)

  zone = @samples_per_zone
  for y in 0..zone {
    for x in 0..zone {
      value = @values[(row * zone + y) * @side() + column * zone + x]
      prove value == @sample(x, y, row, column)
      if value > 0 { return true }
    }
  }

  false
}

fn side_of(samples_per_zone: Int, reach: Int) -> Size fails GlowError {
  claim if succeeds {
    1 <= samples_per_zone <= max_side
      and 0 <= reach <= max_side
      and result == (2 * reach + 1) * samples_per_zone
      and result <= max_side
  }

  if samples_per_zone < 1 { fail :no_samples }
  if reach < 0 { fail :negative_reach }
  if max(samples_per_zone, reach) > max_side { fail :too_large }
  side = (2 * reach + 1) * samples_per_zone
  if side > max_side { fail :too_large }
  side
}

// The sample at `x` and `y` within one of the table's zones. There's no light beyond the table.
pub spec fn Glow.sample(self, x: Int, y: Int, row: Int, column: Int) -> Int {
  claim 0 <= result <= 65_535

  zone = @samples_per_zone
  is_inside = 0 <= row <= 2 * @reach and 0 <= column <= 2 * @reach
  at = (row * zone + y) * @side() + column * zone + x
  if is_inside and 0 <= at < @values.size { @values[at] } else { 0 }
}

// Whether one of the table's zones has any light in it.
pub spec fn Glow.has_light(self, row: Int, column: Int) -> Bool {
  opaque

  any y in 0..@samples_per_zone {
    any x in 0..@samples_per_zone { @sample(x, y, row, column) > 0 }
  }
}

// Whether the table is all zeros outside the lamp's own column of zones. The borders between
// columns are then walls.
pub spec fn Glow.stays_in_column(self) -> Bool {
  every row in 0..2 * @reach + 1 {
    every column in 0..2 * @reach + 1 { column == @reach or not @has_light(row, column) }
  }
}

pub spec fn Glow.stays_in_row(self) -> Bool {
  every row in 0..2 * @reach + 1 {
    every column in 0..2 * @reach + 1 { row == @reach or not @has_light(row, column) }
  }
}

pub spec fn Glow.has_lit_zones(self, lit: [Bool]) -> Bool {
  zones = 2 * @reach + 1
  lit.size == zones * zones
    and every at, is_lit in lit { is_lit == @has_light(at / zones, at % zones) }
}

// A sample, added up over the first zones of a row.
pub spec fn Glow.row_total(self, x: Int, y: Int, row: Int, columns: Int) -> Int {
  claim result >= 0

  if columns <= 0 {
    0
  } else {
    @row_total(x, y, row, columns - 1) + @sample(x, y, row, columns - 1)
  }
}

// The same, over the first rows of zones.
pub spec fn Glow.total(self, x: Int, y: Int, rows: Int) -> Int {
  claim result >= 0

  if rows <= 0 {
    0
  } else {
    @total(x, y, rows - 1) + @row_total(x, y, rows - 1, 2 * @reach + 1)
  }
}

pub spec fn Glow.overlaps_at_most(self, limit: Int) -> Bool {
  every y in 0..@samples_per_zone {
    every x in 0..@samples_per_zone { @total(x, y, 2 * @reach + 1) <= limit }
  }
}
