// Why meeting the samples' needs lights every pixel.
part of sampling

proof fn places_keep_order(left: Size, right: Size, pixel_count: Positive, sample_count: Positive) {
  require left <= right < pixel_count, pixel_count <= (1 << 48) / sample_count

  claim place_of(left, pixel_count, sample_count) <= place_of(right, pixel_count, sample_count)
}

spec fn Sampling.blended_gains(self) -> List<Gain> {
  opaque

  claim result.size == @pixel_count()
  claim every at in 0..result.size { result[at] == blended(@across, @down, @stretched, at) }

  range_list(0, @pixel_count()).map(at => blended(@across, @down, @stretched, at))
}

// A pixel's gain, from the two stretched rows that it lies between.
spec fn blended(across: Axis, down: Axis, stretched: [Gain], at: Int) -> Gain {
  width = across.taps.size
  tap = down.taps.get(at / width) else return 0
  above = stretched.get(tap.first * width + at % width) else 0
  below = stretched.get(tap.second * width + at % width) else 0
  mixed(above, below, tap.weight)
}

proof fn stretched_rows_give_gains(sampling: Sampling, light: [u32], curve: Curve) {
  spec across = sampling.across
  spec down = sampling.down
  spec width = across.taps.size

  require every at, gain in sampling.stretched {
    gain == row_gain(across, light, curve, at / width, at % width)
  }

  claim identical(sampling.gains(light, curve), sampling.blended_gains())

  prove every at in 0..sampling.pixel_count() {
    pixel_gain(across, down, light, curve, at) == blended(across, down, sampling.stretched, at)
  } by {
    quotient_bound(at, width, down.taps.size)
    spec tap = down.taps[at / width]
    index_splits(tap.first, at % width, width)
    index_splits(tap.second, at % width, width)
    scaling_keeps_order(tap.first, down.runs.size, width)
    scaling_keeps_order(tap.second, down.runs.size, width)
  }
}
