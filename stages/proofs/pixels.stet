// Why multiplying by a reciprocal divides a pixel closely enough, and never overflows.
part of pixels

spec fn divisor_for(pixel: u32, gain: Int) -> Int {
  if is_clipped(pixel, gain) { 16 * brightness(pixel) } else { gain }
}

spec fn reciprocal_of(divisor: Int) -> Int { (1 << 35).ceil_div(max(divisor, 9)) }

// What `divide` works out, in exact arithmetic.
spec fn quotient(code: Int, reciprocal: Int) -> Int {
  (code * reciprocal + (1 << 23) - min(reciprocal / 2 + 384, 1 << 22)) / (1 << 23)
}

// The quotient times the divisor is close to the dividend.
proof fn quotient_is_close(code: Int, divisor: Int) {
  require 0 <= code <= 255, 9 <= divisor < gain_limit

  spec r = reciprocal_of(divisor)
  spec q = quotient(code, r)

  claim 0 <= q * divisor + 2048 - 4096 * code < 4096 * (1 + (divisor - 1) / 4096)
  claim if 4096 * code <= 490 * divisor { code * r <= 500 * one }
  claim if 16 * code == divisor { q >= 255 }

  spec half = min(r / 2 + 384, 1 << 22)
  prove 1 << 35 <= r * divisor < (1 << 35) + divisor

  // The product is rounded up from `half`, and multiplying by the divisor undoes the reciprocal.
  prove code * r - half < q * one <= code * r + one - half
  prove (code * r - half + 1) * divisor <= q * one * divisor <= (code * r + one - half) * divisor
  prove 2 * half * divisor <= (r + 768) * divisor
}

proof fn channel_is_right(code: Int, gain: Int, leak: Int) {
  require 0 <= code <= appears(255, gain), 0 <= gain < gain_limit, 0 <= leak <= 255

  spec r = reciprocal_of(gain)
  spec seen = appears(max(min(quotient(code, r), 255), leak), gain)

  claim code * r <= 500 * one
  claim 0 <= seen - max(code, appears(leak, gain)) <= max(gain - 1, 0) / 4096

  if gain >= 9 { quotient_is_close(code, gain) }
}

proof fn divisor_suits(pixel: u32, gain: Int, leak: Int) {
  require 0 <= gain < gain_limit, 0 <= leak <= 255

  spec r = reciprocal_of(divisor_for(pixel, gain))

  claim every c in 0..3 { channel(pixel, c) * r <= 500 * one }
  claim if is_clipped(pixel, gain) { quotient(brightness(pixel), r) >= 255 }
  claim if not is_clipped(pixel, gain) {
    every c in 0..3 {
      0
        <= appears(max(min(quotient(channel(pixel, c), r), 255), leak), gain)
          - max(channel(pixel, c), appears(leak, gain))
        <= max(gain - 1, 0) / 4096
    }
  }

  if not is_clipped(pixel, gain) {
    channel_is_right(channel(pixel, 0), gain, leak)
    channel_is_right(channel(pixel, 1), gain, leak)
    channel_is_right(channel(pixel, 2), gain, leak)
  }
}

// A frame's counts can be made a row at a time.
pub proof fn counts_add_up(
  frame: [u32],
  gains: [Gain],
  leak: Int,
  start: Int,
  row: [u32],
  row_gains: [Gain],
) {
  require 0 <= start,
    start + row.size <= frame.size,
    gains.size == frame.size,
    row_gains.size == row.size
  require every x in 0..row.size {
    row[x] == frame[start + x] and row_gains[x] == gains[start + x]
  }

  claim every x in 0..row.size + 1 {
    clipped_count(frame, gains, start + x)
      == clipped_count(frame, gains, start) + clipped_count(row, row_gains, x)
  }

  claim every x in 0..row.size + 1 {
    too_bright_count(frame, gains, leak, start + x)
      == too_bright_count(frame, gains, leak, start) + too_bright_count(row, row_gains, leak, x)
  }
}

// So can the count of pixels that are too dim, and writing a row leaves the earlier ones alone.
pub proof fn too_dim_counts_add_up(frame: [u32], before: [u32], view: [u32], start: Int, end: Int) {
  require 0 <= start <= end <= frame.size, before.size == frame.size, view.size == frame.size
  require every at in 0..start { view[at] == before[at] }

  claim too_dim_count(frame, view, start) == too_dim_count(frame, before, start)
  claim every x in 0..end - start + 1 {
    too_dim_count(frame, view, start + x)
      == too_dim_count(frame, view, start) + too_dim_count(frame[start..end], view[start..end], x)
  }
}

// The view shows whether a pixel was counted.
pub proof fn miss_shows_in_view(pixel: u32, gain: Gain, leak: u8, corrected: u32, view: u32) {
  require is_corrected(pixel, gain, leak, corrected, view)

  claim is_clipped(pixel, gain) == (brightness(view) < brightness(pixel))
  claim brightness(view) >= min(brightness(pixel), appears(255, gain))
  claim appears(leak, gain) <= brightness(view) <= max(brightness(pixel), appears(leak, gain)) + 3
}

pub proof fn counts_show_in_view(
  frame: [u32],
  gains: [Gain],
  leak: u8,
  corrected: [u32],
  view: [u32],
) {
  spec size = frame.size

  require gains.size == size, corrected.size == size, view.size == size
  require every x in 0..size {
    is_corrected(frame[x], gains[x], leak, corrected[x], view[x])
  }

  claim clipped_count(frame, gains, size) == darker_count(frame, view, size)

  prove every x in 0..size {
    is_clipped(frame[x], gains[x]) == (brightness(view[x]) < brightness(frame[x]))
  }
}

// Halos are judged by the frame as it was given, and rolling it only made it darker.
pub proof fn halos_show_in_view(
  frame: [u32],
  rolled: [u32],
  gains: [Gain],
  leak: u8,
  corrected: [u32],
  view: [u32],
) {
  spec size = frame.size

  require rolled.size == size, gains.size == size, corrected.size == size, view.size == size
  require every x in 0..size {
    brightness(rolled[x]) <= brightness(frame[x])
      and is_corrected(rolled[x], gains[x], leak, corrected[x], view[x])
  }

  claim brighter_count(frame, view, 3, size) <= too_bright_count(frame, gains, leak, size)
  claim too_bright_count(frame, gains, leak, size) <= brighter_count(frame, view, 0, size)

  prove every x in 0..size {
    if is_too_bright(frame[x], gains[x], leak) {
      brightness(view[x]) > brightness(frame[x])
    } else {
      brightness(view[x]) <= brightness(frame[x]) + 3
    }
  } by {
    miss_shows_in_view(rolled[x], gains[x], leak, corrected[x], view[x])
  }
}
