// The steps from a pixel toward gray, in exact terms that only proofs use. The plain version and
// the vector code are each proved to stop at the last step that fits, so they give the same answer.
import ./signal { Limits, Method, Pixel }

// BT.709's factors are whole numbers of these parts of a level.
const parts = 10_000 * 224 * 7152

spec fn rounded(value: Int) -> Int { (value + parts / 2).floor_div(parts) }

// How far R', G' and B' are above the luma, in whole levels.
pub spec fn r_offset(red: Int) -> Int { rounded(7152 * 15_748 * 219 * red) }

pub spec fn g_offset(blue: Int, red: Int) -> Int {
  rounded(-2126 * 15_748 * 219 * red - 722 * 18_556 * 219 * blue)
}

pub spec fn b_offset(blue: Int) -> Int { rounded(7152 * 18_556 * 219 * blue) }

pub spec fn least_offset(blue: Int, red: Int) -> Int {
  min(r_offset(red), min(g_offset(blue, red), b_offset(blue)))
}

pub spec fn most_offset(blue: Int, red: Int) -> Int {
  max(r_offset(red), max(g_offset(blue, red), b_offset(blue)))
}

pub spec fn step_count(pixel: Pixel) -> Int { max(max(pixel.blue.abs(), pixel.red.abs()), 1) }

// `step / steps` of a distance. Halves round away from zero.
pub spec fn scaled(distance: Int, step: Int, steps: Int) -> Int {
  require steps > 0

  size = (2 * distance.abs() * step + steps) / (2 * steps)
  if distance < 0 { -size } else { size }
}

pub spec fn blue_at(step: Int, pixel: Pixel) -> Int { scaled(pixel.blue, step, step_count(pixel)) }

pub spec fn red_at(step: Int, pixel: Pixel) -> Int { scaled(pixel.red, step, step_count(pixel)) }

pub spec fn darkest_gray(limits: Limits) -> Int { max(limits.luma.low, limits.rgb.low) }

pub spec fn lightest_gray(limits: Limits) -> Int { min(limits.luma.high, limits.rgb.high) }

pub spec fn nearest_gray(pixel: Pixel, limits: Limits) -> Int {
  min(max(pixel.luma, darkest_gray(limits)), lightest_gray(limits))
}

// The lowest and the highest luma that the method and the limits allow at a step.
pub spec fn low_at(step: Int, pixel: Pixel, limits: Limits, method: Method) -> Int {
  darkest = darkest_gray(limits)
  lowest = match method {
    :toward_gray => nearest_gray(pixel, limits)
    :brightness => darkest + scaled(max(pixel.luma - darkest, 0), step, step_count(pixel))
  }

  max(lowest, limits.rgb.low - least_offset(blue_at(step, pixel), red_at(step, pixel)))
}

pub spec fn high_at(step: Int, pixel: Pixel, limits: Limits, method: Method) -> Int {
  lightest = lightest_gray(limits)
  highest = match method {
    :toward_gray => nearest_gray(pixel, limits)
    :brightness => lightest - scaled(max(lightest - pixel.luma, 0), step, step_count(pixel))
  }

  min(highest, limits.rgb.high - most_offset(blue_at(step, pixel), red_at(step, pixel)))
}

pub spec fn fits_at(step: Int, pixel: Pixel, limits: Limits, method: Method) -> Bool {
  low_at(step, pixel, limits, method) <= high_at(step, pixel, limits, method)
}

pub spec fn none_fits_after(step: Int, pixel: Pixel, limits: Limits, method: Method) -> Bool {
  every later in step + 1..step_count(pixel) + 1 { not fits_at(later, pixel, limits, method) }
}

// The allowed luma that's nearest to the pixel's own.
pub spec fn luma_at(step: Int, pixel: Pixel, limits: Limits, method: Method) -> Int {
  min(max(pixel.luma, low_at(step, pixel, limits, method)), high_at(step, pixel, limits, method))
}

pub spec fn is_pixel_at(
  fitted: Pixel,
  step: Int,
  pixel: Pixel,
  limits: Limits,
  method: Method,
) -> Bool {
  fitted.luma == luma_at(step, pixel, limits, method)
    and fitted.blue == blue_at(step, pixel)
    and fitted.red == red_at(step, pixel)
}

pub spec fn is_last_fit(step: Int, pixel: Pixel, limits: Limits, method: Method) -> Bool {
  0 <= step <= step_count(pixel)
    and fits_at(step, pixel, limits, method)
    and none_fits_after(step, pixel, limits, method)
}

// Step 0 is gray, which always fits. That's why a search ends.
pub proof fn gray_fits(pixel: Pixel, limits: Limits, method: Method) {
  claim fits_at(0, pixel, limits, method)
  claim is_pixel_at(
    Pixel { luma: i32(nearest_gray(pixel, limits)), blue: 0, red: 0 },
    0,
    pixel,
    limits,
    method,
  )
}

pub proof fn scaled_is_between(distance: Int, step: Int, steps: Int) {
  require 0 <= step <= steps, steps > 0
  claim min(distance, 0) <= scaled(distance, step, steps) <= max(distance, 0)
  claim if step == 0 { scaled(distance, step, steps) == 0 }
  claim if step == steps { scaled(distance, step, steps) == distance }
  claim 2 * (scaled(distance, step, steps) * steps - distance * step).abs() <= steps
  claim if distance.abs() == steps { scaled(distance, step, steps) * steps == distance * step }
}
