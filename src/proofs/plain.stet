// Why the plain version stops where the model says.
part of plain

spec fn method_allows(luma: Int, step: Int, pixel: Pixel, limits: Limits, method: Method) -> Bool {
  (darkest, lightest) = (darkest_gray(limits), lightest_gray(limits))
  match method {
    :toward_gray => luma == nearest_gray(pixel, limits)
    :brightness => darkest + scaled(pixel.luma - darkest, step, step_count(pixel)) <= luma
      and luma <= lightest - scaled(lightest - pixel.luma, step, step_count(pixel))
  }
}

proof fn lumas_at_step(step: Int, pixel: Pixel, limits: Limits, method: Method) {
  require 0 <= step <= step_count(pixel)
  claim every luma: Int {
    (low_at(step, pixel, limits, method) <= luma <= high_at(step, pixel, limits, method))
      == (method_allows(luma, step, pixel, limits, method)
        and meets(limits, luma, blue_at(step, pixel), red_at(step, pixel)))
  }

  scaled_is_between(0, step, step_count(pixel))
}

// Says what it means for `fit` to have tried a step, and found that luma or none.
proof fn try_step(step: Int, found: Level?, pixel: Pixel, limits: Limits, method: Method) {
  require 0 <= step <= step_count(pixel)
  require if found is some(luma) {
    method_allows(luma, step, pixel, limits, method)
      and meets(limits, luma, blue_at(step, pixel), red_at(step, pixel))
  }

  require every other: Int {
    if method_allows(other, step, pixel, limits, method)
        and meets(limits, other, blue_at(step, pixel), red_at(step, pixel)) {
      found is some(luma) and (luma - pixel.luma).abs() <= (other - pixel.luma).abs()
    }
  }

  claim fits_at(step, pixel, limits, method) == (found is not none)
  claim if found is not none and none_fits_after(step, pixel, limits, method) {
    every other: Int {
      if is_last_fit(other, pixel, limits, method) { other == step }
    }
  }

  claim if found is some(luma) { luma == luma_at(step, pixel, limits, method) }

  lumas_at_step(step, pixel, limits, method)
  spec nearest = luma_at(step, pixel, limits, method)
  prove if fits_at(step, pixel, limits, method) {
    0 <= nearest <= 1023
      and method_allows(nearest, step, pixel, limits, method)
      and meets(limits, nearest, blue_at(step, pixel), red_at(step, pixel))
  }
}
