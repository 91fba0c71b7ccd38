// Why no step past a bound can fit. Each lemma is about one step that does fit, at which `share` of
// the pixel's chroma is left. They're small because the prover follows few floats at a time.
part of bounds

spec fn share_at(step: Int, steps: Int) -> F64 {
  opaque
  F64(step) / F64(steps)
}

spec fn is_share(share: F64) -> Bool { 0.0 <= share <= 1.000_000_1 }

// Whether a bound lets that share through, with enough to spare for the error of dividing.
spec fn Bound.allows(self, share: F64) -> Bool {
  opaque
  0.1 <= @room <= 1030.0
    and -2100.0 <= @total <= 2100.0
    and F64(@total) * share <= F64(@room) - 0.0005
}

// Whether a whole number of levels is within a trend's slack of it, with some to spare.
spec fn Trend.is_near(self, levels: Int, share: F64) -> Bool {
  opaque
  0.5 <= @slack <= 1.5
    and -1030.0 <= @total <= 1030.0
    and -1030 <= levels <= 1030
    and (F64(levels) - F64(@total) * share).abs() <= F64(@slack) - 0.004
}

// Whether `levels` is that share of the distance, to within `error`.
spec fn is_part(levels: Int, distance: Int, share: F64, error: F64) -> Bool {
  opaque
  -1023 <= levels <= 1023
    and -1023 <= distance <= 1023
    and (F64(levels) - F64(distance) * share).abs() <= error
}

proof fn allowed_step_is_reached(bound: Bound, step: Level, steps: Steps) {
  require step <= steps, bound.allows(share_at(step, steps))
  claim step <= bound.last_step(steps)

  spec total = most(bound.total, 0.001)
  prove is_share(share_at(step, steps))
  prove F64(total) * share_at(step, steps) <= F64(bound.room) - 0.0004
  prove F64(total) * F64(step) <= (F64(bound.room) - 0.000_39) * F64(steps)
  prove F64(total) * F64(step) * 1.000_000_3 <= F64(bound.room) * F64(steps)
  prove F64(bound.room * F32(steps) / total) >= F64(step)
}

proof fn scaled_is_part(distance: Int, step: Level, steps: Steps) {
  require step <= steps, -1023 <= distance <= 1023

  spec share = share_at(step, steps)
  claim is_share(share)
  claim is_part(scaled(distance, step, steps), distance, share, 0.500_001)
  claim if distance.abs() == steps or distance == 0 {
    is_part(scaled(distance, step, steps), distance, share, 0.000_001)
  }

  scaled_is_between(distance, step, steps)
}

proof fn r_is_near(red: Chroma, at_step: Chroma, share: F64, is_rounded: Bool) {
  require is_share(share),
    is_part(at_step, red, share, if is_rounded { 0.500_001 } else { 0.000_001 })
  claim r_trend(red, is_rounded).is_near(r_offset(at_step), share)

  prove (F64(r_offset(at_step)) - r_per_red * F64(at_step)).abs() <= 0.500_001
}

proof fn b_is_near(blue: Chroma, at_step: Chroma, share: F64, is_rounded: Bool) {
  require is_share(share),
    is_part(at_step, blue, share, if is_rounded { 0.500_001 } else { 0.000_001 })
  claim b_trend(blue, is_rounded).is_near(b_offset(at_step), share)

  prove (F64(b_offset(at_step)) - b_per_blue * F64(at_step)).abs() <= 0.500_001
}

proof fn g_is_rounded(blue: Chroma, red: Chroma, g: Int) {
  require g == g_offset(blue, red)
  claim -330 <= g <= 330
  claim (F64(g) - g_per_blue * F64(blue) - g_per_red * F64(red)).abs() <= 0.500_1

  prove (667_520_000 * g + 305_507_263 * Int(red) + 122_251_567 * Int(blue)).abs() <= 333_760_000
}

proof fn g_is_near(pixel: Pixel, blue: Chroma, red: Chroma, share: F64, is_red_rounded: Bool) {
  require is_share(share)
  require is_part(red, pixel.red, share, if is_red_rounded { 0.500_001 } else { 0.000_001 })
  require is_part(blue, pixel.blue, share, if is_red_rounded { 0.000_001 } else { 0.500_001 })
  claim g_trend(pixel.blue, pixel.red, is_red_rounded).is_near(g_offset(blue, red), share)

  g_is_rounded(blue, red, g_offset(blue, red))
  spec total = F64(g_trend(pixel.blue, pixel.red, is_red_rounded).total)
  spec exact = g_per_blue * F64(pixel.blue) + g_per_red * F64(pixel.red)
  prove (total - exact).abs() <= 0.001
  prove (total * share - exact * share).abs() <= 0.001_1
  prove (F64(g_offset(blue, red)) - exact * share).abs()
    <= if is_red_rounded { 0.73 } else { 0.592 }
}

proof fn trends_are_near(pixel: Pixel, step: Level) {
  require step <= steps_of(pixel)

  spec share = share_at(step, steps_of(pixel))
  spec blue = blue_at(step, pixel)
  spec red = red_at(step, pixel)
  claim trends_of(pixel).0.is_near(r_offset(red), share)
  claim trends_of(pixel).1.is_near(g_offset(blue, red), share)
  claim trends_of(pixel).2.is_near(b_offset(blue), share)

  scaled_is_between(pixel.blue, step, steps_of(pixel))
  scaled_is_between(pixel.red, step, steps_of(pixel))
  scaled_is_part(pixel.blue, step, steps_of(pixel))
  scaled_is_part(pixel.red, step, steps_of(pixel))
  spec is_red_rounded = pixel.blue.abs() > pixel.red.abs()
  r_is_near(pixel.red, Chroma(red), share, is_red_rounded)
  g_is_near(pixel, Chroma(blue), Chroma(red), share, is_red_rounded)
  b_is_near(pixel.blue, Chroma(blue), share, not is_red_rounded)
}

proof fn luma_is_near(distance: Level, levels: Int, share: F64) {
  require is_share(share), is_part(levels, distance, share, 0.500_001)
  claim luma_trend(distance).is_near(levels, share)

  prove (F64(F32(distance)) * share - F64(distance) * share).abs() <= 0.001
}

proof fn together_allows(a: Trend, first: Int, b: Trend, second: Int, room: Level, share: F64) {
  require is_share(share), a.is_near(first, share), b.is_near(second, share), first + second <= room
  claim together(a, b, room).allows(share)
}

proof fn within_allows(trend: Trend, levels: Int, room: Level, share: F64) {
  require is_share(share), trend.is_near(levels, share)
  require if trend.total < 0.0 { -levels <= room } else { levels <= room }
  claim trend.within(room).allows(share)
}

proof fn apart_allows(upper: Trend, high: Int, under: Trend, low: Int, room: Level, share: F64) {
  require is_share(share), upper.is_near(high, share), under.is_near(low, share), high - low <= room
  claim apart(upper, under, room).allows(share)
}

proof fn most_chroma_allows(most_levels: i32, chroma: Chroma, at_step: Chroma, share: F64) {
  require is_share(share), is_part(at_step, chroma, share, 0.500_001)
  require min(chroma, 0) <= at_step <= max(chroma, 0)
  require at_step.abs() <= most_levels <= 1000
  claim chroma_bound(most_levels, chroma).allows(share)
}

proof fn paler_bound_allows(pixel: Pixel, limits: Limits, step: Level) {
  require step <= steps_of(pixel), fits_at(step, pixel, limits, :toward_gray)

  spec share = share_at(step, steps_of(pixel))
  claim paler_bound(pixel, limits).allows(share)

  trends_are_near(pixel, step)
  scaled_is_between(pixel.blue, step, steps_of(pixel))
  scaled_is_between(pixel.red, step, steps_of(pixel))
  scaled_is_part(pixel.blue, step, steps_of(pixel))
  scaled_is_part(pixel.red, step, steps_of(pixel))
  spec (blue, red) = (Chroma(blue_at(step, pixel)), Chroma(red_at(step, pixel)))
  spec below = Level(nearest_gray(pixel, limits) - limits.rgb.low)
  spec above = Level(limits.rgb.high - nearest_gray(pixel, limits))
  spec g = trends_of(pixel).1
  r_bound_allows(if pixel.red < 0 { below } else { above }, pixel.red, red, share)
  b_bound_allows(if pixel.blue < 0 { below } else { above }, pixel.blue, blue, share)
  within_allows(g, g_offset(blue, red), if g.total < 0.0 { below } else { above }, share)
}

proof fn r_bound_allows(room: Level, red: Chroma, at_step: Chroma, share: F64) {
  require is_share(share), is_part(at_step, red, share, 0.500_001)
  require min(red, 0) <= at_step <= max(red, 0)
  require if red < 0 { -r_offset(at_step) <= room } else { r_offset(at_step) <= room }
  claim chroma_bound(most_chroma(room, red_per_r), red).allows(share)

  most_chroma_allows(most_chroma(room, red_per_r), red, at_step, share)
}

proof fn b_bound_allows(room: Level, blue: Chroma, at_step: Chroma, share: F64) {
  require is_share(share), is_part(at_step, blue, share, 0.500_001)
  require min(blue, 0) <= at_step <= max(blue, 0)
  require if blue < 0 { -b_offset(at_step) <= room } else { b_offset(at_step) <= room }
  claim chroma_bound(most_chroma(room, blue_per_b), blue).allows(share)

  most_chroma_allows(most_chroma(room, blue_per_b), blue, at_step, share)
}

// Returns the levels that go with whichever trend was picked.
spec fn levels_of(picked: Trend, trends: (Trend, Trend, Trend), blue: Int, red: Int) -> Int {
  if identical(picked, trends.0) { return r_offset(red) }
  if identical(picked, trends.1) { g_offset(blue, red) } else { b_offset(blue) }
}

proof fn dimmer_bound_allows(pixel: Pixel, limits: Limits, step: Level) {
  require step <= steps_of(pixel), fits_at(step, pixel, limits, :brightness)

  spec share = share_at(step, steps_of(pixel))
  claim dimmer_bound(pixel, limits).allows(share)

  spec (darkest, lightest) = grays_of(limits)
  spec (bottom, top) = (limits.rgb.low, limits.rgb.high)
  spec (above, below) = (Level(max(pixel.luma - darkest, 0)), Level(max(lightest - pixel.luma, 0)))
  spec (raised, lowered) =
    (scaled(above, step, steps_of(pixel)), scaled(below, step, steps_of(pixel)))
  spec (floor, ceiling) = (luma_trend(above), luma_trend(below))
  scaled_is_part(above, step, steps_of(pixel))
  scaled_is_part(below, step, steps_of(pixel))
  luma_is_near(above, raised, share)

  trends_are_near(pixel, step)
  spec (r, g, b) = trends_of(pixel)
  spec (rise, fall) = (higher(r, higher(g, b)), lower(r, lower(g, b)))
  spec risen = levels_of(rise, (r, g, b), blue_at(step, pixel), red_at(step, pixel))
  spec fallen = levels_of(fall, (r, g, b), blue_at(step, pixel), red_at(step, pixel))
  together_allows(rise, risen, floor, raised, Level(top - darkest), share)
  apart_allows(ceiling, lowered, fall, fallen, Level(lightest - bottom), share)
  apart_allows(rise, risen, fall, fallen, Level(top - bottom), share)
  within_allows(floor, raised, Level(lightest - darkest), share)
  within_allows(ceiling, lowered, Level(lightest - darkest), share)
}

proof fn fitting_step_is_reached(pixel: Pixel, limits: Limits, method: Method, step: Level) {
  require step <= steps_of(pixel), fits_at(step, pixel, limits, method)
  claim step <= bound_of(pixel, limits, method).last_step(steps_of(pixel))

  match method {
    :toward_gray => paler_bound_allows(pixel, limits, step)
    :brightness => dimmer_bound_allows(pixel, limits, step)
  }

  allowed_step_is_reached(bound_of(pixel, limits, method), step, steps_of(pixel))
}
