// Says at which step a pixel's search can start, because no step with more chroma could fit.
//
// The step is solved for the unrounded color, in floats, allowing for the most that rounding could
// help by. It's usually the answer, or one or two past it.
import ./primaries { b_per_blue, g_per_blue, g_per_red, r_per_red }
import ./signal { Chroma, Level, Limits, Method, Pixel }

// A chroma is one step from gray for each level of its larger part. A gray has one step too.
pub type Steps = i32 where 1 <= it <= 512

pub inline fn steps_of(pixel: Pixel) -> Steps {
  max(i32(max(pixel.blue.abs(), pixel.red.abs())), 1)
}

// Returns the darkest and the lightest gray that are within the limits.
pub inline fn grays_of(limits: Limits) -> (Level, Level) {
  (max(limits.luma.low, limits.rgb.low), min(limits.luma.high, limits.rgb.high))
}

// Unlike `min` and `max`, these don't look out for NaN, and so are one instruction.
inline fn least(a: F32, b: F32) -> F32 {
  if a < b { a } else { b }
}

inline fn most(a: F32, b: F32) -> F32 {
  if a > b { a } else { b }
}

// Something that grows evenly from nothing at gray to `total` at the pixel's own chroma, and that
// mustn't pass `room`.
data Bound { room: F32, total: F32 }

// Comparing two bounds is much quicker than dividing both.
inline fn tighter(a: Bound, b: Bound) -> Bound {
  is_a = a.room * b.total < b.room * a.total
  Bound { room: if is_a { a.room } else { b.room }, total: if is_a { a.total } else { b.total } }
}

inline fn Bound.last_step(self, steps: Steps) -> Level {
  min(i32((@room * F32(steps) / most(@total, 0.001)).to_int_clamped(0, 512)), steps)
}

// How far R', G' or B' is above the luma before any rounding, and the most by which rounding can
// move it at a step.
data Trend { total: F32, slack: F32 }

// Each is rounded by half a level, and so is the smaller part of the chroma. The slack also allows
// a little for the error of the floats.
inline fn trends_of(pixel: Pixel) -> (Trend, Trend, Trend) {
  is_blue_larger = pixel.blue.abs() > pixel.red.abs()
  (blue, red) = (F32(pixel.blue), F32(pixel.red))
  g = blue.mul_add(F32(g_per_blue), red * F32(g_per_red))
  (
    Trend { total: red * F32(r_per_red), slack: if is_blue_larger { 1.28 } else { 0.51 } },
    Trend { total: g, slack: if is_blue_larger { 0.74 } else { 0.6 } },
    Trend { total: blue * F32(b_per_blue), slack: if is_blue_larger { 0.51 } else { 1.42 } },
  )
}

// R' and B' each follow one part of the chroma, so the room that they have is turned into the most
// whole levels of that part. One that's much smaller than the other would otherwise take many steps
// to lose its slack.
inline fn chroma_bound(room: Level, per_chroma: F64, chroma: Chroma) -> Bound {
  levels = F32(room).mul_add(F32(1.0 / per_chroma), F32(0.501 / per_chroma)).floor()
  Bound { room: levels + 0.501, total: F32(chroma).abs() }
}

inline fn paler_bound(pixel: Pixel, limits: Limits) -> Bound {
  (darkest, lightest) = grays_of(limits)
  luma = min(max(pixel.luma, darkest), lightest)
  (below, above) = (Level(luma - limits.rgb.low), Level(limits.rgb.high - luma))
  g = trends_of(pixel).1
  by_r = chroma_bound(if pixel.red < 0 { below } else { above }, r_per_red, pixel.red)
  by_b = chroma_bound(if pixel.blue < 0 { below } else { above }, b_per_blue, pixel.blue)
  g_room = if g.total < 0.0 { below } else { above }
  tighter(tighter(by_r, by_b), Bound { room: F32(g_room) + g.slack, total: g.total.abs() })
}

// At step 0 the luma may be anything from the darkest gray to the lightest, and each step narrows
// that range from both ends as it adds chroma. Those ends are rounded by half a level too.
inline fn dimmer_bound(pixel: Pixel, limits: Limits) -> Bound {
  (darkest, lightest) = grays_of(limits)
  (bottom, top) = (limits.rgb.low, limits.rgb.high)
  (floor, ceiling) = (F32(max(pixel.luma - darkest, 0)), F32(max(lightest - pixel.luma, 0)))
  (r, g, b) = trends_of(pixel)
  (rise, fall) = (most(r.total, most(g.total, b.total)), least(r.total, least(g.total, b.total)))
  slack_above = if rise == g.total { g.slack } else if rise == r.total { r.slack } else { b.slack }
  slack_below = if fall == g.total { g.slack } else if fall == r.total { r.slack } else { b.slack }

  by_top = Bound { room: F32(top - darkest) + 0.5 + slack_above, total: rise + floor }
  by_bottom = Bound { room: F32(lightest - bottom) + 0.5 + slack_below, total: ceiling - fall }
  by_spread = Bound { room: F32(top - bottom) + slack_above + slack_below, total: rise - fall }
  by_luma = Bound { room: F32(lightest - darkest) + 0.51, total: most(floor, ceiling) }
  tighter(tighter(by_top, by_bottom), tighter(by_spread, by_luma))
}

pub inline fn first_step(pixel: Pixel, limits: Limits, method: Method) -> Level {
  bound = match method {
    :toward_gray => paler_bound(pixel, limits)
    :brightness => dimmer_bound(pixel, limits)
  }

  bound.last_step(steps_of(pixel))
}
