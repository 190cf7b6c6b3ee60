import random { Rng }
import /tests/generate
import /tests/plain { Sizes }

fn test_curve() -> Curve {
  Curve.new(2.0, 4 * curve.map_white) else panic("the light is too strong")
}

fn sampling_of(sizes: Sizes) -> Sampling {
  across = extent_of(sizes.width, sizes.map_width, sizes.column_walls)
  Sampling.new(Layout { across, down: extent_of(sizes.height, sizes.map_height, sizes.row_walls) })
}

// Where there are no walls, each sample is a zone.
fn extent_of(pixel_count: Int, sample_count: Int, walls: Int) -> Extent {
  zone_count = if walls > 0 { walls + 1 } else { sample_count }
  Extent {
    pixel_count,
    zone_count,
    samples_per_zone: sample_count / zone_count,
    has_walls: walls > 0,
  }
}

// The map may have more samples than the screen has pixels.
fn any_sizes(edit rng: Rng) -> Sizes {
  (map_width, map_height) = (1 + rng.below(12), 1 + rng.below(12))
  Sizes {
    width: 1 + rng.below(70),
    height: 1 + rng.below(40),
    map_width,
    map_height,
    column_walls: map_width.gcd(1 + rng.below(12)) - 1,
    row_walls: map_height.gcd(1 + rng.below(12)) - 1,
  }
}

test "a pixel between two samples gets a share of each" {
  var sampling = sampling_of(Sizes { width: 4, height: 1, map_width: 2, map_height: 1 })
  var corrected = [u32(0); 4], view = [u32(0); 4]
  misses = sampling.correct(
    [0xff; 4],
    255,
    [0, curve.map_white],
    test_curve(),
    0,
    edit corrected,
    edit view,
  )
  expect view == [0, 64, 191, 255] and misses == Misses { too_dim: 3, clipped: 3 }
}

test "with a sample for each pixel, a pixel needs light from its own alone" {
  sampling = sampling_of(Sizes { width: 3, height: 2, map_width: 3, map_height: 2 })
  var peaks = [u8(9); 6]
  sampling.find_peaks([0, 0xff00, 0, 0, 0, 0xff00_0000], edit peaks)
  expect peaks == [0, 255, 0, 0, 0, 0]
}

test "a sample needs what the brightest pixel that depends on it does" (seed: u32) {
  var rng = random.new(seed)
  sizes = any_sizes(edit rng)
  frame = generate.any_frame(edit rng, sizes.width * sizes.height)
  var peaks = List.filled(sizes.map_width * sizes.map_height, u8(9))
  sampling_of(sizes).find_peaks(frame, edit peaks)
  expect peaks == plain.sample_peaks(sizes, frame).map(peak => u8(peak))
}

test "a frame is rolled and corrected as if one pixel at a time" (seed: u32, leak: u8) {
  var rng = random.new(seed)
  ceiling = each(Ceiling(255), Ceiling(85 + rng.below(170)))
  sizes = any_sizes(edit rng)
  frame = generate.any_frame(edit rng, sizes.width * sizes.height)
  light = List.filled_by(sizes.map_width * sizes.map_height, _ => {
    u32(rng.below(4 * curve.map_white) >> rng.below(12))
  })

  var sampling = sampling_of(sizes)
  var corrected = List.filled(frame.size, u32(9)), view = List.filled(frame.size, u32(9))
  misses = sampling.correct(frame, ceiling, light, test_curve(), leak, edit corrected, edit view)

  rolled = plain.rolled(frame, ceiling)
  var expected = Misses {}
  for at, gain in plain.pixel_gains(sizes, light.map(sample => Int(sample)), 2.0) {
    expect (corrected[at], view[at]) == plain.correct(rolled[at], gain, leak)
    expected.too_dim += Int(plain.peak(view[at]) < plain.peak(frame[at]))
    expected.too_bright += Int(plain.seen(leak, gain) > plain.peak(frame[at]))
    expected.clipped += Int(plain.peak(view[at]) < plain.peak(rolled[at]))
  }

  expect misses == expected
}
