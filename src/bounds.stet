// Says at which step a pixel's search can start, because no step with more chroma could fit.
//
// The step is solved for the unrounded color, in floats, allowing for the most that rounding could
// help by. It's usually the answer, or one or two past it.
part proofs/bounds

import ./model {
  b_offset, blue_at, fits_at, g_offset, nearest_gray, none_fits_after, r_offset, red_at, scaled,
  scaled_is_between,
}
import ./primaries { b_per_blue, g_per_blue, g_per_red, r_per_red }
import ./signal { Chroma, Level, Limits, Method, Pixel }

// A chroma is one step from gray for each level of its larger part. A gray has one step too.
pub type Steps = i32 where 1 <= it <= 512

pub inline fn steps_of(pixel: Pixel) -> Steps {
  max(i32(max(pixel.blue.abs(), pixel.red.abs())), 1)
}

// Returns the darkest and the lightest gray that are within the limits.
pub inline fn grays_of(limits: Limits) -> (Level, Level) {
  (max(limits.luma.low, limits.rgb.low), min(limits.luma.high, limits.rgb.high))
}

// Unlike `max`, this doesn't look out for NaN, and so is one instruction.
inline fn most(a: F32, b: F32) -> F32 {
  if a > b { a } else { b }
}

// Something that grows evenly from nothing at gray to `total` at the pixel's own chroma, and that
// mustn't pass `room`.
data Bound { room: F32, total: F32 }

// Comparing two bounds is much quicker than dividing both.
inline fn tighter(a: Bound, b: Bound) -> Bound {
  claim identical(result, a) or identical(result, b)

  is_a = a.room * b.total < b.room * a.total
  Bound { room: if is_a { a.room } else { b.room }, total: if is_a { a.total } else { b.total } }
}

inline fn Bound.last_step(self, steps: Steps) -> Level {
  min(i32((@room * F32(steps) / most(@total, 0.001)).to_int_clamped(0, 512)), steps)
}

// A number of levels that grows evenly from nothing at gray to `total`, but for rounding. `slack`
// is the most that this can move it by, and a little more for the error of the floats.
data Trend { total: F32, slack: F32 }

inline fn higher(a: Trend, b: Trend) -> Trend {
  claim identical(result, a) or identical(result, b)

  Trend { total: most(a.total, b.total), slack: if a.total > b.total { a.slack } else { b.slack } }
}

inline fn lower(a: Trend, b: Trend) -> Trend {
  claim identical(result, a) or identical(result, b)

  is_a = a.total < b.total
  Trend { total: if is_a { a.total } else { b.total }, slack: if is_a { a.slack } else { b.slack } }
}

// The trend may go no further than `room`, in whichever direction it's going.
inline fn Trend.within(self, room: i32) -> Bound {
  Bound { room: F32(room) + @slack, total: @total.abs() }
}

// Two trends may add up to no more than `room`.
inline fn together(a: Trend, b: Trend, room: i32) -> Bound {
  Bound { room: F32(room) + a.slack + b.slack, total: a.total + b.total }
}

// One trend may go no further than `room` above another.
inline fn apart(upper: Trend, under: Trend, room: i32) -> Bound {
  Bound { room: F32(room) + upper.slack + under.slack, total: upper.total - under.total }
}

// Each of these is rounded by half a level. R', G' and B' also move with the rounding of the
// smaller part of the chroma.
inline fn luma_trend(distance: Level) -> Trend { Trend { total: F32(distance), slack: 0.51 } }

inline fn r_trend(red: Chroma, is_rounded: Bool) -> Trend {
  Trend { total: F32(red) * F32(r_per_red), slack: if is_rounded { 1.28 } else { 0.51 } }
}

inline fn g_trend(blue: Chroma, red: Chroma, is_red_rounded: Bool) -> Trend {
  total = F32(blue).mul_add(F32(g_per_blue), F32(red) * F32(g_per_red))
  Trend { total, slack: if is_red_rounded { 0.74 } else { 0.6 } }
}

inline fn b_trend(blue: Chroma, is_rounded: Bool) -> Trend {
  Trend { total: F32(blue) * F32(b_per_blue), slack: if is_rounded { 1.42 } else { 0.51 } }
}

// Returns how far R', G' and B' are above the luma.
inline fn trends_of(pixel: Pixel) -> (Trend, Trend, Trend) {
  is_red_rounded = pixel.blue.abs() > pixel.red.abs()
  (
    r_trend(pixel.red, is_red_rounded),
    g_trend(pixel.blue, pixel.red, is_red_rounded),
    b_trend(pixel.blue, not is_red_rounded),
  )
}

const red_per_r = i32((1.0 / r_per_red).ldexp(20).round())
const blue_per_b = i32((1.0 / b_per_blue).ldexp(20).round())

// Returns the most chroma that moves R' or B' by no more than `room`, once that's rounded.
inline fn most_chroma(room: i32, per_level: i32) -> i32 {
  (room *% per_level +% per_level / 2) >> 20
}

// R' and B' each follow one part of the chroma, so the room that they have is turned into the most
// whole levels of that part. One that's much smaller than the other would otherwise take many steps
// to lose its slack.
inline fn chroma_bound(most_levels: i32, chroma: Chroma) -> Bound {
  Bound { room: F32(most_levels) + 0.502, total: F32(chroma).abs() }
}

inline fn paler_bound(pixel: Pixel, limits: Limits) -> Bound {
  (darkest, lightest) = grays_of(limits)
  luma = min(max(pixel.luma, darkest), lightest)
  (below, above) = (luma - limits.rgb.low, limits.rgb.high - luma)
  g = trends_of(pixel).1
  most_red = most_chroma(if pixel.red < 0 { below } else { above }, red_per_r)
  most_blue = most_chroma(if pixel.blue < 0 { below } else { above }, blue_per_b)
  by_chroma = tighter(chroma_bound(most_red, pixel.red), chroma_bound(most_blue, pixel.blue))
  tighter(by_chroma, g.within(if g.total < 0.0 { below } else { above }))
}

// At step 0 the luma may be anything from the darkest gray to the lightest, and each step narrows
// that range from both ends as it adds chroma.
inline fn dimmer_bound(pixel: Pixel, limits: Limits) -> Bound {
  (darkest, lightest) = grays_of(limits)
  (bottom, top) = (limits.rgb.low, limits.rgb.high)
  floor = luma_trend(max(pixel.luma - darkest, 0))
  ceiling = luma_trend(max(lightest - pixel.luma, 0))
  (r, g, b) = trends_of(pixel)
  (rise, fall) = (higher(r, higher(g, b)), lower(r, lower(g, b)))

  by_top = together(rise, floor, top - darkest)
  by_bottom = apart(ceiling, fall, lightest - bottom)
  by_spread = apart(rise, fall, top - bottom)
  by_luma = higher(floor, ceiling).within(lightest - darkest)
  tighter(tighter(by_top, by_bottom), tighter(by_spread, by_luma))
}

inline fn bound_of(pixel: Pixel, limits: Limits, method: Method) -> Bound {
  match method {
    :toward_gray => paler_bound(pixel, limits)
    :brightness => dimmer_bound(pixel, limits)
  }
}

pub inline fn first_step(pixel: Pixel, limits: Limits, method: Method) -> Level {
  claim result <= steps_of(pixel) and none_fits_after(result, pixel, limits, method)

  start = bound_of(pixel, limits, method).last_step(steps_of(pixel))
  prove every step in 0..Int(steps_of(pixel)) + 1 {
    if fits_at(step, pixel, limits, method) { step <= start }
  } by {
    fitting_step_is_reached(pixel, limits, method, Level(step))
  }

  start
}
