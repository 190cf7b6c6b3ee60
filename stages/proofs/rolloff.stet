// Why multiplying by a share rolls a pixel exactly.
part of rolloff

spec fn share_of(code: Int, ceiling: Ceiling) -> Int {
  if code <= 0 {
    0
  } else {
    (rolled_brightness(code, ceiling) * (1 << 23)).ceil_div(code)
  }
}

// A share's rounding adds less than 256 to a product, which is too little to cross a half.
proof fn share_is_exact(code: Int, peak: Int, ceiling: Ceiling) {
  require 0 <= code <= peak <= 255

  spec share = share_of(peak, ceiling)
  spec rolled = rolled_channel(code, peak, ceiling)

  claim (code * share + (1 << 22)) / (1 << 23) == rolled

  if peak > 0 {
    spec kept = rolled_brightness(peak, ceiling)
    prove kept * (1 << 23) <= share * peak < kept * (1 << 23) + peak
    prove code * kept * (1 << 23) <= code * share * peak <= code * kept * (1 << 23) + 255 * 255
    prove (code * share + (1 << 22)) * peak < (rolled + 1) * (1 << 23) * peak
  }
}

spec fn packed(top: Int, red: Int, green: Int, blue: Int) -> u32 {
  opaque

  require 0 <= top <= 255, 0 <= red <= 255, 0 <= green <= 255, 0 <= blue <= 255

  claim channel(result, 0) == blue and channel(result, 1) == green and channel(result, 2) == red
  claim channel(result, 3) == top

  u32(top * 0x100_0000 + red * 0x1_0000 + green * 0x100 + blue)
}

proof fn channels_make_pixel(pixel: u32, other: u32) {
  claim pixel == other or any c in 0..4 { channel(pixel, c) != channel(other, c) }
}
