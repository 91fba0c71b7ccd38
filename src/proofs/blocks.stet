// Why each lane's search ends at the plain version's answer.
part of blocks

spec fn Walk.is_at(self, step: Int, pixel: Pixel, limits: Limits) -> Bool {
  opaque
  steps = step_count(pixel)
  0 <= step <= steps
    and @blue.is_at(pixel.blue, step, steps)
    and @red.is_at(pixel.red, step, steps)
    and @floor.is_at(max(pixel.luma - darkest_gray(limits), 0), step, steps)
    and @ceiling.is_at(max(lightest_gray(limits) - pixel.luma, 0), step, steps)
}

// A walk is at a step, and hasn't passed any that fits.
spec fn Walk.has_reached(self, step: Int, pixel: Pixel, limits: Limits, method: Method) -> Bool {
  opaque
  0 <= step <= 512 and @is_at(step, pixel, limits) and none_fits_after(step, pixel, limits, method)
}

spec fn Walk.stepped_back(self) -> Walk {
  Walk {
    blue: @blue.stepped_back(),
    red: @red.stepped_back(),
    floor: @floor.stepped_back(),
    ceiling: @ceiling.stepped_back(),
  }
}

proof fn walk_is_exact(walk: Walk, step: Int, pixel: Pixel, limits: Limits, method: Method) {
  require walk.is_at(step, pixel, limits)
  claim 0 <= step <= step_count(pixel)
  claim walk.blue.left() == blue_at(step, pixel) and walk.red.left() == red_at(step, pixel)
  claim -512 <= walk.blue.left() <= 511 and -512 <= walk.red.left() <= 511
  claim walk.lumas(pixel, limits, method).0 == low_at(step, pixel, limits, method)
  claim walk.lumas(pixel, limits, method).1 == high_at(step, pixel, limits, method)
  claim 0 <= walk.lumas(pixel, limits, method).0 and walk.lumas(pixel, limits, method).1 <= 1023
  claim if step > 0 { walk.stepped_back().is_at(step - 1, pixel, limits) }

  spec steps = step_count(pixel)
  spec above = max(pixel.luma - darkest_gray(limits), 0)
  spec below = max(lightest_gray(limits) - pixel.luma, 0)
  track_is_exact(walk.blue, pixel.blue, step, steps)
  track_is_exact(walk.red, pixel.red, step, steps)
  track_is_exact(walk.floor, above, step, steps)
  track_is_exact(walk.ceiling, below, step, steps)
  scaled_is_between(pixel.blue, step, steps)
  scaled_is_between(pixel.red, step, steps)
}

proof fn misfit_steps_back(walk: Walk, step: Int, pixel: Pixel, limits: Limits, method: Method) {
  require walk.has_reached(step, pixel, limits, method), not walk.fits(pixel, limits, method)
  claim step > 0 and walk.stepped_back().has_reached(step - 1, pixel, limits, method)

  walk_is_exact(walk, step, pixel, limits, method)
  gray_fits(pixel, limits, method)
}

proof fn fit_is_plain(walk: Walk, step: Int, pixel: Pixel, limits: Limits, method: Method) {
  require walk.has_reached(step, pixel, limits, method), walk.fits(pixel, limits, method)
  claim walk.stop(pixel, walk.lumas(pixel, limits, method), method)
    == plain.fit(pixel, limits, method)

  walk_is_exact(walk, step, pixel, limits, method)
  prove is_pixel_at(plain.fit(pixel, limits, method), step, pixel, limits, method)
}

spec fn Walk.fits(self, pixel: Pixel, limits: Limits, method: Method) -> Bool {
  @lumas(pixel, limits, method).0 <= @lumas(pixel, limits, method).1
}

proof fn nearest_is_settled(now: Pixel, luma: Level, limits: Limits) {
  require plain.is_nearest(now, luma, limits)
  claim settled(Pixel { ..now, luma }, limits) == now

  spec found = settled(Pixel { ..now, luma }, limits)
  prove plain.is_within(now, limits)
  prove plain.is_within(found, limits)
}

// The pixel of a pair whose chroma it takes, as that would be alone.
spec fn chroma_giver(pair: Pair, limits: Limits, method: Method) -> Pixel {
  (left, right) = (plain.fit(pair.left(), limits, method), plain.fit(pair.right(), limits, method))
  if precedence_of(pair.right(), right) < precedence_of(pair.left(), left) { right } else { left }
}

proof fn pair_is_plain(pair: Pair, k: Lane32, limits: Limits, method: Method) {
  spec luma = if k % 2 == 0 { pair.left_luma } else { pair.right_luma }
  claim settled(Pixel { ..chroma_giver(pair, limits, method), luma }, limits)
    == plain.fit_in_pair(pair, k, limits, method)

  spec (fitted, color) = (plain.fit_pair(pair, limits, method), chroma_giver(pair, limits, method))
  prove fitted.blue == color.blue and fitted.red == color.red
  nearest_is_settled(fitted.left(), pair.left_luma, limits)
  nearest_is_settled(fitted.right(), pair.right_luma, limits)
}
