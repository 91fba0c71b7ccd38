// How different two colors look, by their distance in Oklab, on a BT.1886 studio monitor.
//
// These are the stages that both the vector code and the plain version use. They're written so that
// they vectorize, and floats round the same way in a lane as alone, so they get identical answers.
import ./signal { Depth }

// Differences are whole hundredths of a ΔE, so that they add up the same in any order. Black and
// white are 100 ΔE apart.
pub const hundredths = 100

// A difference of 2 ΔE is about the smallest that people notice.
pub const visible_difference = 2 * hundredths

pub data Look { lightness: F32, a: F32, b: F32 }

// R', G' and B' can be nearly twice the largest 10-bit sample.
pub const level_count = 2048

// The light at each 10-bit level, where white is 1. There's none below black, but it goes on rising
// above white, since that part of the color is what correction takes away.
pub const light_at: List<F32> =
  List.filled_by(level_count, level => F32((F64(max(level - 64, 0)) / 876.0).pow(2.4)))

pub inline fn ten_bit_levels_per_level(depth: Depth) -> Int {
  if depth is :eight { 4 } else { 1 }
}

fn light(level: i32, depth: Depth) -> F32 {
  light_at[(level * ten_bit_levels_per_level(depth)).clamp(0, level_count - 1)]
}

// It's good to about six digits, and several times as fast as `cbrt`. Dividing a float's bits by
// three guesses x^(-1/3), and each of Newton's steps then doubles the digits that are right. Taking
// many roots a stage at a time gives the processor other work while it waits for each product.
pub inline fn cube_roots<n>(xs: [F32; n]) -> [F32; n] {
  var inverses = [F32(0); n]
  for k in 0..n {
    third_of_bits = (F32(i32.wrap(xs[k].bits())) * (1.0 / 3.0)).to_int_clamped(0, 1 << 30)
    inverses[k] = F32.from_bits(0x54a2_1d2a -% u32(third_of_bits))
  }

  for k in 0..n { inverses[k] = refine(xs[k], inverses[k]) }
  for k in 0..n { inverses[k] = refine(xs[k], inverses[k]) }
  for k in 0..n { inverses[k] = refine(xs[k], inverses[k]) }

  var roots = [F32(0); n]
  for k in 0..n { roots[k] = xs[k] * inverses[k] * inverses[k] }
  roots
}

inline fn refine(x: F32, inverse: F32) -> F32 {
  inverse * (4.0 / 3.0 - x * inverse * inverse * inverse * (1.0 / 3.0))
}

// Returns how the eye's long, medium and short cones respond to red, green and blue light. The
// numbers here and in `look_of_roots` are those of Björn Ottosson's Oklab.
pub inline fn cones_of(r: F32, g: F32, b: F32) -> (F32, F32, F32) {
  (
    0.412_221_47 * r + 0.536_332_54 * g + 0.051_445_99 * b,
    0.211_903_5 * r + 0.680_699_55 * g + 0.107_396_96 * b,
    0.088_302_46 * r + 0.281_718_84 * g + 0.629_978_7 * b,
  )
}

// Takes the cube roots of the cones' responses.
pub inline fn look_of_roots(long: F32, medium: F32, short: F32) -> Look {
  Look {
    lightness: 0.210_454_26 * long + 0.793_617_8 * medium - 0.004_072_047 * short,
    a: 1.977_998_5 * long - 2.428_592_2 * medium + 0.450_593_7 * short,
    b: 0.025_904_037 * long + 0.782_771_77 * medium - 0.808_675_77 * short,
  }
}

// Takes R', G' and B' in whole levels. The vector code goes through the same stages for a block.
pub fn look_of(r_level: i32, g_level: i32, b_level: i32, depth: Depth) -> Look {
  (long, medium, short) =
    cones_of(light(r_level, depth), light(g_level, depth), light(b_level, depth))
  roots = cube_roots([long, medium, short])
  look_of_roots(roots[0], roots[1], roots[2])
}

// No two colors are anywhere near 1000 ΔE apart.
pub type Difference = i32 where 0 <= it <= 1000 * hundredths

pub inline fn difference(first: Look, second: Look) -> Difference {
  (lightness, a, b) = (first.lightness - second.lightness, first.a - second.a, first.b - second.b)
  distance = (lightness * lightness + a * a + b * b).sqrt()
  Difference((distance * F32(100 * hundredths) + 0.5).to_int_clamped(0, 1000 * hundredths))
}

// Returns whether the lightness, and whether the color, makes up at least a third of the squared
// difference. One of them always does.
pub inline fn main_changes(first: Look, second: Look) -> (Bool, Bool) {
  (lightness, a, b) = (first.lightness - second.lightness, first.a - second.a, first.b - second.b)
  (in_lightness, in_color) = (lightness * lightness, a * a + b * b)
  (2.0 * in_lightness >= in_color, 2.0 * in_color >= in_lightness)
}

inline fn Look.vividness(self) -> F32 { (@a * @a + @b * @b).sqrt() }

// Whether a loss of vividness makes up at least half of the squared difference in color. The rest
// of that is a turn of the hue, as when a monitor couldn't show the part that was below black.
pub inline fn is_paler(first: Look, second: Look) -> Bool {
  (a, b, loss) = (first.a - second.a, first.b - second.b, first.vividness() - second.vividness())
  2.0 * loss * loss.abs() >= a * a + b * b
}
