import random
import /tests/generate
import /tests/plain

fn correct(pixel: u32, gain: Gain, leak: u8 = 0) -> (u32, u32, Counts) {
  var corrected = [u32(0)], view = [u32(0)]
  counts = correct_row([pixel], [pixel], [gain], leak, edit corrected, edit view)
  (corrected[0], view[0], counts)
}

test "under half the gain, a pixel opens twice as far and looks the same" {
  expect correct(0xab_102040, 2048) == (0xab_204080, 0xab_102040, Counts {})
}

test "a pixel that's short of light keeps its hue, and is counted" {
  expect correct(0xc86400, 2048) == (0xff8000, 0x804000, Counts { clipped: 1 })
}

// The plain version divides as the code does, so this compares with the channels' true proportion.
test "every pixel that's short of light keeps its hue to within a code and a half" {
  for peak in 1..256 {
    for code in 0..=peak {
      corrected = correct(u32(peak * 256 + code), 0).0
      expect corrected >> 8 == 255
      expect (F64(corrected & 255) - 255.0 * F64(code) / F64(peak)).abs() < 1.5
    }
  }
}

test "with no light, only black is shown as intended" {
  expect correct(0, 0, 11) == (0, 0, Counts {})
  expect correct(1, 0, 11) == (0xff, 0, Counts { clipped: 1 })
}

test "light that leaks through black is counted as a halo" {
  expect correct(0, unit_gain, 11) == (0, 0x0b0b0b, Counts { too_bright: 1 })
  expect correct(0x0b0000, unit_gain, 11) == (0x0b0000, 0x0b0b0b, Counts {})
}

test "a row agrees with real division" (row: [(u32, Gain)], leak: u8) {
  expect_real_division(row, leak)
}

fn expect_real_division(row: [(u32, Gain)], leak: u8) {
  var corrected = List.filled(row.size, u32(0)), view = List.filled(row.size, u32(0))
  frame = row.map(at => at.0)
  counts = correct_row(frame, frame, row.map(at => at.1), leak, edit corrected, edit view)
  for x, (pixel, gain) in row {
    expect (corrected[x], view[x]) == plain.correct(pixel, gain, leak)
  }

  expect counts.clipped == row.count(at => plain.peak(at.0) > plain.seen(255, at.1))
  expect counts.too_bright == row.count(at => plain.peak(at.0) < plain.seen(leak, at.1))
}

test "every code under every gain is divided exactly, and is clipped just if it looks darker" {
  set_time_limit(120s)
  frame = List.filled_by(256, code => u32(code))
  var corrected = [u32(0); 256], view = [u32(0); 256]
  for gain in 0..gain_limit {
    counts = correct_row(frame, frame, [Gain(gain); 256], 0, edit corrected, edit view)
    var clipped = 0
    for code in 0..256 {
      if view[code] < code {
        clipped += 1
        expect corrected[code] == 255
      } else {
        expect corrected[code] == plain.corrected_code(code, gain)
        expect view[code] <= code + max(gain - 1, 0) / unit_gain
      }
    }

    expect counts == Counts { clipped }
  }
}

test "a row of several blocks agrees with real division" (seed: u32, leak: u8) {
  var rng = random.new(seed)
  size = (1 + rng.below(3)) * block_size + rng.below(3) - 1
  row = generate.any_frame(edit rng, size).map(pixel => (pixel, Gain(rng.below(gain_limit) >> 2)))
  expect_real_division(row, leak)
}
