import /tests/plain

test "a rolled pixel keeps its hue and its top byte, and a shadow is left alone" {
  expect Roll.new(190).roll_row([0xaa_ff8040, 0x3c3c3c, 0xff_000000])
    == [0xaa_be5f30, 0x3c3c3c, 0xff_000000]
  expect Roll.new(169).roll_row([0xc86400]) == [0x974c00]
}

test "every channel of every brightness is rolled as real division gives, at every ceiling" {
  set_time_limit(120s)
  for ceiling in 85..256 {
    roll = Roll.new(Ceiling(ceiling))
    for peak in 1..256 {
      kept = min(peak, ceiling - (255 - peak) / 3)
      for code, rolled in roll.roll_row(List.filled_by(peak + 1, code => u32(peak * 256 + code))) {
        expect rolled == kept * 256 + (2 * code * kept + peak) / (2 * peak)
      }
    }
  }
}

test "a row agrees with rolling one pixel at a time" (row: [u32], ceiling: Ceiling) {
  expect Roll.new(ceiling).roll_row(row) == plain.rolled(row, ceiling)
}

test "a ceiling of 255 changes nothing" (row: [u32]) { expect Roll.new(255).roll_row(row) == row }

test "a gray ramp ends at the ceiling, gets no brighter, and rises at least every third code" {
  for ceiling in 85..256 {
    ramp = Roll.new(Ceiling(ceiling)).roll_row(List.filled_by(256, code => u32(code)))
    expect ramp.is_sorted() and ramp[255] == ceiling
    for code in 0..256 {
      expect ramp[code] <= code and (code < 3 or ramp[code - 3] < ramp[code])
    }
  }
}

test "a rolled pixel is too dim only if it looks darker than it was given" {
  // Both are rolled to 20 or 21, and then leak up to 60.
  var corrected = [u32(0); 2], view = [u32(0); 2]
  misses = Roll.new(85).correct_row([60, 63], [4096; 2], 60, edit corrected, edit view)
  expect corrected == [20, 21] and view == [0x3c3c3c; 2] and misses == Misses { too_dim: 1 }
}

test "where nothing is rolled, the pixels that are too dim are the clipped ones" {
  var corrected = [u32(0); 2], view = [u32(0); 2]
  misses = Roll.new(255).correct_row([200, 0], [2048; 2], 11, edit corrected, edit view)
  expect misses == Misses { too_dim: 1, too_bright: 1, clipped: 1 }
}
