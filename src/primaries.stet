// How far a chroma puts R', G' and B' from the luma, in arithmetic that suits vectors.

import arrays

// How many levels R', G' and B' move for each level of Cb (blue) or Cr (red), in BT.709.
pub const r_per_red = 1.5748 * 219.0 / 224.0
pub const b_per_blue = 1.8556 * 219.0 / 224.0
pub const g_per_red = -0.2126 / 0.7152 * r_per_red
pub const g_per_blue = -0.0722 / 0.7152 * b_per_blue

const r_red = i32(r_per_red.ldexp(20).round())
const b_blue = i32(b_per_blue.ldexp(20).round())

// Some chromas bring G' very near a half, so its factors are kept to three places of 16 bits.
fn places_of(factor: F64) -> [i16; 3] {
  arrays.map([0, 16, 32], bits => {
    i16(factor.ldexp(bits + 16).round() - factor.ldexp(bits).round().ldexp(16))
  })
}

const g_red = places_of(g_per_red)
const g_blue = places_of(g_per_blue)

// A number of levels, up or down.
pub type Distance = i32 where -1024 <= it <= 1023

// Returns how far R', G' and B' are above the luma, rounded to whole levels.
pub inline fn rgb_offsets(blue: Distance, red: Distance) -> (i32, i32, i32) {
  third = blue * i32(g_blue[2]) + red * i32(g_red[2])
  second = blue * i32(g_blue[1]) + red * i32(g_red[1]) + (third >> 16)
  first = blue * i32(g_blue[0]) + red * i32(g_red[0]) + (second >> 16)
  ((red * r_red + (1 << 19)) >> 20, (first + (1 << 15)) >> 16, (blue * b_blue + (1 << 19)) >> 20)
}
