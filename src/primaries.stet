// How far a chroma puts R', G' and B' from the luma, in arithmetic that suits vectors.

import ./model { b_offset, g_offset, r_offset }

// How many levels R', G' and B' move for each level of Cb (blue) or Cr (red), in BT.709.
pub const r_per_red = 1.5748 * 219.0 / 224.0
pub const b_per_blue = 1.8556 * 219.0 / 224.0
pub const g_per_red = -0.2126 / 0.7152 * r_per_red
pub const g_per_blue = -0.0722 / 0.7152 * b_per_blue

const r_red = i32(r_per_red.ldexp(20).round())
const b_blue = i32(b_per_blue.ldexp(20).round())

// Some chromas bring G' very near a half, so its factors are kept to three places of 16 bits.
fn place_of(factor: F64, place: Int) -> i16 {
  i16(factor.ldexp(16 * place).round() - factor.ldexp(16 * (place - 1)).round().ldexp(16))
}

const g_red = [place_of(g_per_red, 1), place_of(g_per_red, 2), place_of(g_per_red, 3)]
const g_blue = [place_of(g_per_blue, 1), place_of(g_per_blue, 2), place_of(g_per_blue, 3)]

// This is more than the last place can be out by, so G' is never too low.
const g_nudge = 1024

// A number of levels, up or down.
pub type Distance = i32 where -1024 <= it <= 1023

// Returns how far R', G' and B' are above the luma, rounded to whole levels.
pub inline fn rgb_offsets(blue: Distance, red: Distance) -> (i32, i32, i32) {
  claim if -512 <= red <= 511 { result.0 == r_offset(red) }
  claim if -512 <= red <= 511 and -512 <= blue <= 511 { result.1 == g_offset(blue, red) }
  claim if -512 <= blue <= 511 { result.2 == b_offset(blue) }

  third = blue * i32(g_blue[2]) + red * i32(g_red[2]) + g_nudge
  second = blue * i32(g_blue[1]) + red * i32(g_red[1]) + (third >> 16)
  first = blue * i32(g_blue[0]) + red * i32(g_red[0]) + (second >> 16)

  // Dropping each place's low bits as it's carried gives what rounding the whole sum would.
  spec all_places =
    (Int(first - (second >> 16)) << 32) + (Int(second - (third >> 16)) << 16) + third
  prove (first + (1 << 15)) >> 16 == (all_places + (1 << 47)).floor_div(1 << 48)

  ((red * r_red + (1 << 19)) >> 20, (first + (1 << 15)) >> 16, (blue * b_blue + (1 << 19)) >> 20)
}
