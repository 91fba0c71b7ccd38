// The vector code that fits pixels to the limits, a block at a time. Each `for` over the lanes
// becomes vector instructions, so these functions are meant to be inlined into a `simd fn`.
//
// The answers have to be exactly those of plain.stet. Levels are whole numbers held in floats, so
// each way of rounding them has a test against exact arithmetic.
import masks
import ./signal { Depth, Level, Limits, Method }

// That's several vectors, so that the processor has other work while it waits for a result.
pub const lanes = 32

pub type Row = [F32; lanes]

// One pixel in each lane, with its chroma counted from neutral.
pub data Block { luma: Row, blue: Row, red: Row }

pub const zeros: Row = [0.0; lanes]

// A pixel's three samples, in 10 bits each, with the luma lowest.
pub type Packed = u32

pub inline fn pack(luma: Level, blue: Level, red: Level) -> Packed {
  u32(luma) | u32(blue) << 10 | u32(red) << 20
}

pub inline fn Block.unpacked(pixels: [Packed], depth: Depth) -> Block {
  require pixels.size == lanes

  var luma = zeros, blue = zeros, red = zeros
  for k in 0..lanes {
    luma[k] = F32(i32(pixels[k] & 1023))
    blue[k] = F32(i32(pixels[k] >> 10 & 1023) - depth.neutral)
    red[k] = F32(i32(pixels[k] >> 20 & 1023) - depth.neutral)
  }

  Block { luma, blue, red }
}

inline fn to_level(whole: F32) -> Level { Level(whole.to_int_clamped(0, 1023)) }

pub inline fn Block.packed(self, depth: Depth) -> [Packed; lanes] {
  neutral = F32(depth.neutral)
  var pixels = [Packed(0); lanes]
  for k in 0..lanes {
    pixels[k] = pack(to_level(@luma[k]), to_level(@blue[k] + neutral), to_level(@red[k] + neutral))
  }

  pixels
}

// Unlike `min` and `max`, these don't look out for NaN, and so are one instruction.
inline fn least(a: F32, b: F32) -> F32 {
  if a < b { a } else { b }
}

inline fn most(a: F32, b: F32) -> F32 {
  if a > b { a } else { b }
}

// Floats near this have no fraction, so adding it to a number rounds that to a whole one.
const rounder: F32 = 12_582_912.0

inline fn rounded_product(a: F32, b: F32) -> F32 { a.mul_add(b, rounder) - rounder }

// How many levels R', G' and B' move for each level of Cb (blue) or Cr (red), in BT.709.
pub const r_per_red = 1.5748 * 219.0 / 224.0
pub const b_per_blue = 1.8556 * 219.0 / 224.0
pub const g_per_red = -0.2126 / 0.7152 * r_per_red
pub const g_per_blue = -0.0722 / 0.7152 * b_per_blue

// Some chromas bring G' too near a half for one float to tell. So its factors have a coarse part,
// whose products and their sum are exact, and a fine part, which is the rest.
data Factor { coarse: F32, fine: F32 }

fn Factor.new(value: F64) -> Factor {
  coarse = value.ldexp(13).round().ldexp(-13)
  Factor { coarse: F32(coarse), fine: F32(value - coarse) }
}

const g_red = Factor(g_per_red)
const g_blue = Factor(g_per_blue)

// Returns how far G' is above the level that's `offset` from the luma, where `offset` is a whole
// number of half levels. The nearer the result is to 0, the more precise it is.
inline fn g_beyond(offset: F32, blue: F32, red: F32) -> F32 {
  coarse = blue.mul_add(g_blue.coarse, red.mul_add(g_red.coarse, -offset))
  blue.mul_add(g_blue.fine, red.mul_add(g_red.fine, coarse))
}

// Returns how far R', G' and B' are above the luma, rounded to whole levels.
pub inline fn rgb_offsets(blue: F32, red: F32) -> (F32, F32, F32) {
  near_g = blue.mul_add(F32(g_per_blue), red.mul_add(F32(g_per_red), rounder))
  (
    rounded_product(red, F32(r_per_red)),
    (near_g + g_beyond(near_g - rounder, blue, red)) - rounder,
    rounded_product(blue, F32(b_per_blue)),
  )
}

// Returns how many steps a chroma is from gray, which is one for each level of its larger part, and
// the share of the way that one step is.
//
// A distance times a step's share is a half or at least 1/1024 from one. The share is too large by
// more than the error of the floats and less than that, so halves round away from zero.
inline fn steps_of(blue: F32, red: F32) -> (F32, F32) {
  steps = most(most(blue.abs(), red.abs()), 1.0)
  (steps, (1.0 + 1.0 / 2_097_152.0) / steps)
}

// Returns the most by which rounding can move R', G' and B' at a step. Only the smaller part of the
// chroma is rounded, by half a level. These allow a little for the error of the floats.
inline fn rounding_slack(blue: F32, red: F32) -> (F32, F32, F32) {
  is_blue_larger = blue.abs() > red.abs()
  (
    if is_blue_larger { 0.78 } else { 0.01 },
    if is_blue_larger { 0.24 } else { 0.1 },
    if is_blue_larger { 0.01 } else { 0.92 },
  )
}

// Returns a number whose whole part is the last step at which R' or B' has moved by less than
// `room`, given its chroma's part in each step. If it never moves, that's infinity.
inline fn last_step_within(room: F32, per_chroma: F64, chroma_per_step: F32) -> F32 {
  ((room * F32(1.0 / per_chroma)).floor() + 0.5) / chroma_per_step.abs()
}

// R' and B' each follow one part of the chroma, so their last step is solved for. G' follows both,
// and so wavers as they're rounded. Its last few steps are tried.
inline fn Block.moved_toward_gray(self, limits: Limits) -> Block {
  darkest = F32(max(limits.luma.low, limits.rgb.low))
  lightest = F32(min(limits.luma.high, limits.rgb.high))
  (bottom, top) = (F32(limits.rgb.low) - 0.5, F32(limits.rgb.high) + 0.5)

  // Where G' falls, the chroma is turned over for the search, so that it always rises.
  var luma = zeros, step = zeros, sign = zeros, g_room = zeros
  var blue_per_step = zeros, red_per_step = zeros
  for k in 0..lanes {
    luma[k] = least(most(@luma[k], darkest), lightest)
    (below, above) = (luma[k] - bottom, top - luma[k])
    (steps, share) = steps_of(@blue[k], @red[k])
    g = @blue[k].mul_add(F32(g_per_blue), @red[k] * F32(g_per_red))
    sign[k] = if g < 0.0 { -1.0 } else { 1.0 }
    g_room[k] = if g < 0.0 { below } else { above }
    blue_per_step[k] = @blue[k] * share * sign[k]
    red_per_step[k] = @red[k] * share * sign[k]

    by_r = last_step_within(if @red[k] < 0.0 { below } else { above }, r_per_red, red_per_step[k])
    by_b =
      last_step_within(if @blue[k] < 0.0 { below } else { above }, b_per_blue, blue_per_step[k])
    by_g = (g_room[k] + rounding_slack(@blue[k], @red[k]).1) / (g.abs() * share)
    step[k] = least(least(by_r, by_b), least(by_g, steps)).floor()
  }

  // This ends, because step 0 is gray, which fits.
  var blue = zeros, red = zeros, excess = zeros
  loop {
    for k in 0..lanes {
      blue[k] = rounded_product(blue_per_step[k], step[k])
      red[k] = rounded_product(red_per_step[k], step[k])
      excess[k] = g_beyond(g_room[k], blue[k], red[k])
    }

    if masks.bitmask_x32(k => excess[k] > 0.0) == 0 { break }
    for k in 0..lanes {
      step[k] = if excess[k] > 0.0 { step[k] - 1.0 } else { step[k] }
    }
  }

  for k in 0..lanes { (blue[k], red[k]) = (blue[k] * sign[k], red[k] * sign[k]) }
  Block { luma, blue, red }
}

// At step 0 the luma may be anything from the darkest gray to the lightest, and each step narrows
// that range from both ends as it adds chroma. The search starts at a step beyond which nothing
// fits, which is solved for the unrounded color, allowing for the most that rounding could help by.
inline fn Block.dimmed_or_lifted(self, limits: Limits) -> Block {
  darkest = F32(max(limits.luma.low, limits.rgb.low))
  lightest = F32(min(limits.luma.high, limits.rgb.high))
  (bottom, top) = (F32(limits.rgb.low), F32(limits.rgb.high))

  var step = zeros, floor_per_step = zeros, ceiling_per_step = zeros
  var blue_per_step = zeros, red_per_step = zeros
  for k in 0..lanes {
    (steps, share) = steps_of(@blue[k], @red[k])
    floor_per_step[k] = most(@luma[k] - darkest, 0.0) * share
    ceiling_per_step[k] = most(lightest - @luma[k], 0.0) * share
    blue_per_step[k] = @blue[k] * share
    red_per_step[k] = @red[k] * share

    (r, b) = (red_per_step[k] * F32(r_per_red), blue_per_step[k] * F32(b_per_blue))
    g = blue_per_step[k].mul_add(F32(g_per_blue), red_per_step[k] * F32(g_per_red))
    (rise, fall) = (most(r, most(g, b)), least(r, least(g, b)))
    (r_slack, g_slack, b_slack) = rounding_slack(@blue[k], @red[k])
    slack_above = if rise == g { g_slack } else if rise == r { r_slack } else { b_slack }
    slack_below = if fall == g { g_slack } else if fall == r { r_slack } else { b_slack }

    // Each is some room, over how much of it a step uses. If a step uses none, that's infinity.
    // Rounding the luma, R', G' or B' to a whole level can help by half a level each.
    by_top = (top - darkest + 1.0 + slack_above) / (rise.abs() + floor_per_step[k])
    by_bottom = (lightest - bottom + 1.0 + slack_below) / (fall.abs() + ceiling_per_step[k])
    by_spread = (top - bottom + 1.0 + slack_above + slack_below) / (rise - fall).abs()
    by_luma = (lightest - darkest + 0.51) / most(floor_per_step[k], ceiling_per_step[k])
    step[k] = least(least(least(by_top, by_bottom), least(by_spread, by_luma)), steps).floor()
  }

  // This ends, because step 0 is gray, which fits.
  var blue = zeros, red = zeros, low = zeros, high = zeros
  loop {
    for k in 0..lanes {
      blue[k] = rounded_product(blue_per_step[k], step[k])
      red[k] = rounded_product(red_per_step[k], step[k])
      (r, g, b) = rgb_offsets(blue[k], red[k])
      floor = floor_per_step[k].mul_add(step[k], rounder) - (rounder - darkest)
      ceiling = (rounder + lightest) - ceiling_per_step[k].mul_add(step[k], rounder)
      low[k] = most(floor, bottom - least(r, least(g, b)))
      high[k] = least(ceiling, top - most(r, most(g, b)))
    }

    if masks.bitmask_x32(k => low[k] > high[k]) == 0 { break }
    for k in 0..lanes {
      step[k] = if low[k] > high[k] { step[k] - 1.0 } else { step[k] }
    }
  }

  var luma = zeros
  for k in 0..lanes { luma[k] = least(most(@luma[k], low[k]), high[k]) }
  Block { luma, blue, red }
}

// Returns each pixel as `plain.fit` would. That tries every step toward gray. This skips to the
// first that could fit, and so usually tries one or two.
pub inline fn Block.fitted(self, limits: Limits, method: Method) -> Block {
  match method {
    :toward_gray => @moved_toward_gray(limits)
    :brightness => @dimmed_or_lifted(limits)
  }
}
