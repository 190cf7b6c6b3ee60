// Why meeting the samples' needs lights every pixel.
part of sampling

proof fn places_keep_order(left: Size, right: Size, pixel_count: Positive, sample_count: Positive) {
  require left <= right < pixel_count, pixel_count <= (1 << 48) / sample_count

  claim place_of(left, pixel_count, sample_count) <= place_of(right, pixel_count, sample_count)
}
