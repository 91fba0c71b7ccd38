// The vector code that fits pixels to the limits, 16 at a time. Each `for` over the lanes becomes
// vector instructions, so these functions are meant to be inlined into a `simd fn`.
//
// The answers have to be exactly those of plain.stet. The wrapping operators never wrap: they only
// keep overflow guards out of the vector loops.
import ./signal { Depth, Level, Limits, Method }

pub const lanes = 16

pub type Row = [i32; lanes]

// One pixel in each lane, with its chroma counted from neutral.
pub data Block { luma: Row, blue: Row, red: Row }

const zeros: Row = [0; lanes]

// A pixel's three samples, in 10 bits each, with the luma lowest.
pub type Packed = u32

pub inline fn pack(luma: Level, blue: Level, red: Level) -> Packed {
  u32(luma) | u32(blue) << 10 | u32(red) << 20
}

pub inline fn Block.unpacked(pixels: [Packed], depth: Depth) -> Block {
  require pixels.size == lanes

  var luma = zeros, blue = zeros, red = zeros
  for k in 0..lanes {
    luma[k] = i32(pixels[k] & 1023)
    blue[k] = i32(pixels[k] >> 10 & 1023) - depth.neutral
    red[k] = i32(pixels[k] >> 20 & 1023) - depth.neutral
  }

  Block { luma, blue, red }
}

pub inline fn Block.packed(self, depth: Depth) -> [Packed; lanes] {
  var pixels = [Packed(0); lanes]
  for k in 0..lanes {
    (blue, red) = (@blue[k] +% depth.neutral, @red[k] +% depth.neutral)
    pixels[k] = pack(@luma[k] & 1023, blue & 1023, red & 1023)
  }

  pixels
}

// How many levels R', G' and B' move for each level of Cb (blue) or Cr (red), in BT.709.
pub const r_per_red = 1.5748 * 219.0 / 224.0
pub const b_per_blue = 1.8556 * 219.0 / 224.0
pub const g_per_red = -0.2126 / 0.7152 * r_per_red
pub const g_per_blue = -0.0722 / 0.7152 * b_per_blue

// A factor in fixed point. `coarse` counts in 2^-20, and `fine` is what's left over, in 2^-40.
data Factor { coarse: i32, fine: i32 }

const fraction_bits = 20

fn Factor.new(value: F64) -> Factor {
  scaled = value.ldexp(2 * fraction_bits).round().to_int() else panic("a factor is small")
  Factor { coarse: i32(scaled >> fraction_bits), fine: i32(scaled.floor_mod(1 << fraction_bits)) }
}

const r_red = Factor(r_per_red)
const b_blue = Factor(b_per_blue)
const g_red = Factor(g_per_red)
const g_blue = Factor(g_per_blue)

inline fn to_levels(fixed: i32) -> i32 { (fixed +% (1 << (fraction_bits - 1))) >> fraction_bits }

// Returns how far R', G' and B' are above the luma, rounded to whole levels. G' needs the fine part
// of its factors to round as exact arithmetic does, since some chromas bring it very near a half.
pub inline fn rgb_offsets(blue: i32, red: i32) -> (i32, i32, i32) {
  g_fine = (blue *% g_blue.fine +% red *% g_red.fine) >> fraction_bits
  (
    to_levels(red *% r_red.coarse),
    to_levels(blue *% g_blue.coarse +% red *% g_red.coarse +% g_fine),
    to_levels(blue *% b_blue.coarse),
  )
}

// Returns the lowest and highest luma at which a chroma's R', G' and B' are within the limits.
inline fn luma_range(blue: i32, red: i32, limits: Limits) -> (i32, i32) {
  (r, g, b) = rgb_offsets(blue, red)
  (limits.rgb.low -% min(r, min(g, b)), limits.rgb.high -% max(r, max(g, b)))
}

pub inline fn Block.is_within(self, limits: Limits) -> Bool {
  var margins = i32(0)  // This turns negative if any margin is.
  for k in 0..lanes {
    (low, high) = luma_range(@blue[k], @red[k], limits)
    margins |= @luma[k] -% max(low, limits.luma.low)
    margins |= min(high, limits.luma.high) -% @luma[k]
  }

  margins >= 0
}

// Returns how far something has gone at a step, with halves rounded away from zero. An exact value
// is a half or at least 1/1024 from one, so the extra 1/2048 absorbs the error of the floats.
inline fn distance_at(per_step: F32, step: i32) -> i32 {
  half: F32 = 0.5 + 1.0 / 2048.0
  i32((per_step * F32(step) + half.copysign(per_step)).to_int_clamped(-1024, 1024))
}

// The way from gray, at step 0, out to a pixel. At step 0 the luma may be anything from `darkest`
// to `lightest`, and each step narrows that range from both ends as it adds chroma.
data Walk {
  darkest: i32,
  lightest: i32,
  floor_per_step: F32,
  ceiling_per_step: F32,
  blue_per_step: F32,
  red_per_step: F32,
}

// Returns a step beyond which nothing fits. It solves for the unrounded color, and allows for the
// most that rounding could help by.
inline fn furthest_step(walk: Walk, limits: Limits, method: Method) -> F32 {
  r = walk.red_per_step * F32(r_per_red)
  b = walk.blue_per_step * F32(b_per_blue)
  g = walk.blue_per_step * F32(g_per_blue) + walk.red_per_step * F32(g_per_red)
  rise = max(r, max(g, b))
  fall = min(r, min(g, b))

  // Rounding the smaller chroma moves G' by under 0.23, and R' or B' by under 0.91. Rounding those
  // to whole levels adds 0.5, and so does rounding a luma that moves.
  slack_above: F32 = if rise == g { 0.75 } else { 1.42 }
  slack_below: F32 = if fall == g { 0.75 } else { 1.42 }
  luma_slack: F32 = if method is :brightness { 0.51 } else { 0.01 }

  // Each is some room, over how much of it a step uses. If a step uses none, that's infinity.
  by_top = (F32(limits.rgb.high -% walk.darkest) + slack_above + luma_slack)
    / (rise.abs() + walk.floor_per_step)
  by_bottom = (F32(walk.lightest -% limits.rgb.low) + slack_below + luma_slack)
    / (fall.abs() + walk.ceiling_per_step)
  by_spread =
    (F32(limits.rgb.high -% limits.rgb.low) + slack_above + slack_below) / (rise - fall).abs()
  by_luma = (F32(walk.lightest -% walk.darkest) + luma_slack)
    / max(walk.floor_per_step, walk.ceiling_per_step)
  min(min(by_top, by_bottom), min(by_spread, by_luma))
}

// Returns each pixel as `plain.fit` would. That tries every step toward gray. This skips to the
// first that could fit, and so usually tries one or two.
pub inline fn Block.fitted(self, limits: Limits, method: Method) -> Block {
  darkest_gray = max(limits.luma.low, limits.rgb.low)
  lightest_gray = min(limits.luma.high, limits.rgb.high)

  // These hold each lane's Walk, and how far along it the search has come.
  var darkest = zeros, lightest = zeros, step = zeros
  var floor_per_step = [F32(0); lanes], ceiling_per_step = [F32(0); lanes]
  var blue_per_step = [F32(0); lanes], red_per_step = [F32(0); lanes]
  for k in 0..lanes {
    // The methods differ only here: `toward_gray` allows one luma all the way.
    held = min(max(@luma[k], darkest_gray), lightest_gray)
    aim = if method is :toward_gray { held } else { @luma[k] }
    darkest[k] = if method is :toward_gray { held } else { darkest_gray }
    lightest[k] = if method is :toward_gray { held } else { lightest_gray }

    steps = max(max(F32(@blue[k]).abs(), F32(@red[k]).abs()), 1.0)
    per_step = 1.0 / steps
    floor_per_step[k] = F32(max(aim -% darkest[k], 0)) * per_step
    ceiling_per_step[k] = F32(max(lightest[k] -% aim, 0)) * per_step
    blue_per_step[k] = F32(@blue[k]) * per_step
    red_per_step[k] = F32(@red[k]) * per_step

    walk = Walk {
      darkest: darkest[k],
      lightest: lightest[k],
      floor_per_step: floor_per_step[k],
      ceiling_per_step: ceiling_per_step[k],
      blue_per_step: blue_per_step[k],
      red_per_step: red_per_step[k],
    }

    step[k] = i32(min(furthest_step(walk, limits, method), steps).to_int_clamped(0, 512))
  }

  // This ends, because step 0 is gray, which fits.
  var luma = zeros, blue = zeros, red = zeros
  loop {
    var unfinished = i32(0)
    for k in 0..lanes {
      blue[k] = distance_at(blue_per_step[k], step[k])
      red[k] = distance_at(red_per_step[k], step[k])
      (rgb_low, rgb_high) = luma_range(blue[k], red[k], limits)
      low = max(rgb_low, darkest[k] +% distance_at(floor_per_step[k], step[k]))
      high = min(rgb_high, lightest[k] -% distance_at(ceiling_per_step[k], step[k]))
      luma[k] = min(max(@luma[k], low), high)
      misses: i32 = if low > high { 1 } else { 0 }
      step[k] = step[k] -% misses
      unfinished |= misses
    }

    if unfinished == 0 { return Block { luma, blue, red } }
  }
}
