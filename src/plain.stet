// The plain version, which says what the right answer is: one pixel at a time, in exact arithmetic.
// Only tests and proofs use it. Apart from appearance.stet, it shares no arithmetic with the vector
// code, so that one slip can't change both.
part proofs/plain

import ./appearance
import ./frames { Extent, Planes, Sampling }
import ./model {
  blue_at, darkest_gray, fits_at, high_at, is_last_fit, is_pixel_at, lightest_gray, low_at, luma_at,
  nearest_gray, none_fits_after, red_at, scaled, scaled_is_between, step_count,
}
import ./shots { Product }
import ./signal { Chroma, Depth, Level, Limits, Method, Pair, Pixel }
import ./tallies { Tally }

// BT.709 gives luma as 0.2126 R' + 0.7152 G' + 0.0722 B', with 219 levels of luma to 224 of chroma.
// Counted in these parts of a level, R', G' and B' are whole numbers.
const parts = 10_000 * 224 * 7152

// Whether a number of parts rounds to a level that R', G' and B' may have.
spec fn rounds_within(value: Int, limits: Limits) -> Bool {
  Int(limits.rgb.low) * parts - parts / 2 <= value < Int(limits.rgb.high) * parts + parts / 2
}

// What it means to be within the limits.
pub spec fn meets(limits: Limits, luma: Int, blue: Int, red: Int) -> Bool {
  r = luma * parts + 2 * (10_000 - 2126) * 219 * 7152 * red
  b = luma * parts + 2 * (10_000 - 722) * 219 * 7152 * blue
  g = (10_000 * luma * parts - 2126 * r - 722 * b) / 7152
  limits.luma.low <= luma <= limits.luma.high
    and rounds_within(r, limits)
    and rounds_within(g, limits)
    and rounds_within(b, limits)
}

// Returns R', G' and B', each rounded to a whole level. They can be outside the range of a sample.
pub fn to_rgb(pixel: Pixel) -> (Int, Int, Int) {
  red = Int(pixel.red) * 15_748 * 219
  blue = Int(pixel.blue) * 18_556 * 219
  level = Int(pixel.luma)
  (
    level + to_levels(7152 * red),
    level + to_levels(-2126 * red - 722 * blue),
    level + to_levels(7152 * blue),
  )
}

fn to_levels(value: Int) -> Int { (value + parts / 2).floor_div(parts) }

pub fn is_within(pixel: Pixel, limits: Limits) -> Bool {
  claim result == meets(limits, pixel.luma, pixel.blue, pixel.red)

  (r, g, b) = to_rgb(pixel)
  limits.luma.low <= pixel.luma <= limits.luma.high
    and limits.rgb.low <= min(r, min(g, b))
    and max(r, max(g, b)) <= limits.rgb.high
}

// Returns the luma nearest to the pixel's, from `lowest` to `highest`, at which its chroma is
// within the limits, if there is one.
fn nearest_luma(pixel: Pixel, lowest: Int, highest: Int, limits: Limits) -> Level? {
  claim if result is some(luma) {
    lowest <= luma <= highest and meets(limits, luma, pixel.blue, pixel.red)
  }

  claim every other: Int {
    if lowest <= other <= highest and meets(limits, other, pixel.blue, pixel.red) {
      result is some(luma) and (luma - pixel.luma).abs() <= (other - pixel.luma).abs()
    }
  }

  (r, g, b) = to_rgb(Pixel { ..pixel, luma: 0 })
  low = max(max(lowest, limits.luma.low), limits.rgb.low - min(r, min(g, b)))
  high = min(min(highest, limits.luma.high), limits.rgb.high - max(r, max(g, b)))
  if low > high { return none }
  Level(Int(pixel.luma).clamp(low, high))
}

type Distance = Int where -1023 <= it <= 1023

// Returns `step / steps` of a distance. Halves round away from zero.
fn scale(distance: Distance, step: Int, steps: Int) -> Distance {
  require 0 < step <= steps <= 512
  claim result == scaled(distance, step, steps)
  claim if step == steps { result == distance }
  claim if distance.abs() == steps { result.abs() == step }
  claim 2 * (result * steps - distance * step).abs() <= steps
  claim min(distance, 0) <= result <= max(distance, 0)

  size = (2 * distance.abs() * step + steps) / (2 * steps)
  if distance < 0 { -size } else { size }
}

// Whether the pixel is within the limits at that step toward gray, at any luma that the method
// allows.
spec fn could_stop_at(step: Int, pixel: Pixel, limits: Limits, method: Method) -> Bool {
  steps = Int(max(pixel.blue.abs(), pixel.red.abs()))
  if not 0 < step <= steps { return false }
  darkest = max(limits.luma.low, limits.rgb.low)
  lightest = min(limits.luma.high, limits.rgb.high)
  (blue, red) = (scale(pixel.blue, step, steps), scale(pixel.red, step, steps))
  if method is :toward_gray {
    return meets(limits, pixel.luma.clamp(darkest, lightest), blue, red)
  }

  any luma: Int {
    darkest + scale(pixel.luma - darkest, step, steps) <= luma
      and luma <= lightest - scale(lightest - pixel.luma, step, steps)
      and meets(limits, luma, blue, red)
  }
}

// Whether `now` is within the limits, at as near that luma as its chroma allows.
pub spec fn is_nearest(now: Pixel, luma: Int, limits: Limits) -> Bool {
  meets(limits, now.luma, now.blue, now.red) and every other: Int {
    if meets(limits, other, now.blue, now.red) { (now.luma - luma).abs() <= (other - luma).abs() }
  }
}

// Takes away one level of the larger chroma at a time, and stops at the first color that fits.
// `toward_gray` holds the luma meanwhile. `brightness` lets it go as large a share of the way to
// the darkest or lightest gray as the chroma has gone to neutral, which dims or lifts the whole
// color. Moving the luma any faster would make a fabric's highlights darker than its folds.
pub fn fit(pixel: Pixel, limits: Limits, method: Method) -> Pixel {
  claim meets(limits, result.luma, result.blue, result.red)
  claim if meets(limits, pixel.luma, pixel.blue, pixel.red) { result == pixel }

  // The hue stays: the chroma is on the line to gray, to within half a level, and doesn't pass it.
  claim 2 * (result.blue * pixel.red - result.red * pixel.blue).abs()
    <= max(pixel.blue.abs(), pixel.red.abs())
  claim min(pixel.blue, 0) <= result.blue <= max(pixel.blue, 0)
  claim min(pixel.red, 0) <= result.red <= max(pixel.red, 0)

  claim if method is :toward_gray and meets(limits, pixel.luma, 0, 0) { result.luma == pixel.luma }
  claim is_nearest(result, pixel.luma, limits)

  // It gives up no more chroma than it has to.
  claim every step: Int {
    if step > max(result.blue.abs(), result.red.abs()) {
      not could_stop_at(step, pixel, limits, method)
    }
  }

  // This settles the whole answer, and so is what ties the vector code to it.
  claim every step: Int {
    if is_last_fit(step, pixel, limits, method) { is_pixel_at(result, step, pixel, limits, method) }
  }

  darkest = max(limits.luma.low, limits.rgb.low)
  lightest = min(limits.luma.high, limits.rgb.high)
  gray = Pixel { luma: pixel.luma.clamp(darkest, lightest), blue: 0, red: 0 }
  steps = Int(max(pixel.blue.abs(), pixel.red.abs()))
  for step in reverse 1..steps + 1 {
    // The first step tries the pixel itself, so it ends the walk if that fits.
    invariant step == steps + 1 or not meets(limits, pixel.luma, pixel.blue, pixel.red)
    invariant every tried: Int {
      if tried >= step { not could_stop_at(tried, pixel, limits, method) }
    }

    invariant every tried in step..steps + 1 { not fits_at(tried, pixel, limits, method) }

    blue = Chroma(scale(pixel.blue, step, steps))
    red = Chroma(scale(pixel.red, step, steps))
    match method {
      :toward_gray => {
        paler = Pixel { luma: gray.luma, blue, red }
        proof try_step(
          step,
          if is_within(paler, limits) { paler.luma } else { none },
          pixel,
          limits,
          method,
        )
        if is_within(paler, limits) { return paler }
      }
      :brightness => {
        dimmed = darkest + scale(pixel.luma - darkest, step, steps)
        lifted = lightest - scale(lightest - pixel.luma, step, steps)
        found = nearest_luma(Pixel { ..pixel, blue, red }, dimmed, lifted, limits)
        proof try_step(step, found, pixel, limits, method)
        if found is some(luma) { return Pixel { luma, blue, red } }
      }
    }
  }

  gray
}

// The square of how far a pixel's chroma is from gray.
fn colorfulness(pixel: Pixel) -> Int { Int(pixel.blue) * pixel.blue + Int(pixel.red) * pixel.red }

// The chroma stays if either pixel is within the limits. Otherwise it's the grayer of those that
// they'd get alone. Then each luma moves as little as it can.
pub fn fit_pair(pair: Pair, limits: Limits, method: Method) -> Pair {
  claim meets(limits, result.left_luma, result.blue, result.red)
  claim meets(limits, result.right_luma, result.blue, result.red)

  // A pixel that's within the limits stays as it is, whatever its partner needs.
  claim if meets(limits, pair.left_luma, pair.blue, pair.red) { result.left() == pair.left() }
  claim if meets(limits, pair.right_luma, pair.blue, pair.red) { result.right() == pair.right() }

  // The hue stays, just as a pixel's does.
  claim 2 * (result.blue * pair.red - result.red * pair.blue).abs()
    <= max(pair.blue.abs(), pair.red.abs())
  claim min(pair.blue, 0) <= result.blue <= max(pair.blue, 0)
  claim min(pair.red, 0) <= result.red <= max(pair.red, 0)

  // It keeps as much chroma as one of its pixels would alone, and no luma moves without need.
  claim [fit(pair.left(), limits, method), fit(pair.right(), limits, method)].any(
    alone => (result.blue, result.red) == (alone.blue, alone.red)
  )
  claim if not is_within(pair.left(), limits) and not is_within(pair.right(), limits) {
    every pixel in [pair.left(), pair.right()] {
      colorfulness(result.left()) <= colorfulness(fit(pixel, limits, method))
    }
  }

  claim is_nearest(result.left(), pair.left_luma, limits)
  claim is_nearest(result.right(), pair.right_luma, limits)

  // Equal lumas come out as they do in 4:4:4.
  claim if pair.left_luma == pair.right_luma {
    result.left() == fit(pair.left(), limits, method) and result.right() == result.left()
  }

  (left, right) = (fit(pair.left(), limits, method), fit(pair.right(), limits, method))
  color = if is_within(pair.left(), limits) or is_within(pair.right(), limits) {
    pair.left()
  } else if colorfulness(right) < colorfulness(left) {
    right
  } else {
    left
  }

  Pair {
    left_luma: settled_luma(Pixel { ..color, luma: pair.left_luma }, limits),
    right_luma: settled_luma(Pixel { ..color, luma: pair.right_luma }, limits),
    blue: color.blue,
    red: color.red,
  }
}

fn settled_luma(pixel: Pixel, limits: Limits) -> Level {
  nearest_luma(pixel, 0, 1023, limits) else panic("one of the pair's pixels fits with this chroma")
}

// Returns what becomes of the pixel at that position, which says whether it's the pair's left one.
pub fn fit_in_pair(pair: Pair, at: Int, limits: Limits, method: Method) -> Pixel {
  fitted = fit_pair(pair, limits, method)
  if at % 2 == 0 { fitted.left() } else { fitted.right() }
}

// What becomes of one of a picture's pixels.
pub spec fn fit_at(
  picture: [Pixel],
  at: Int,
  sampling: Sampling,
  limits: Limits,
  method: Method,
) -> Pixel {
  require 0 <= at < picture.size, sampling is :full or picture.size % 2 == 0

  match sampling {
    :full => fit(picture[at], limits, method)
    :paired =>
      fit_in_pair(Pair.of(picture[at / 2 * 2], picture[at / 2 * 2 + 1]), at % 2, limits, method)
  }
}

// Corrects each of a picture's pixels, or each of its pairs.
pub fn fit_picture(
  picture: [Pixel],
  sampling: Sampling,
  limits: Limits,
  method: Method,
) -> List<Pixel> {
  match sampling {
    :full => picture.map(pixel => fit(pixel, limits, method))
    :paired => pixels_in(pairs_in(picture).map(pair => fit_pair(pair, limits, method)))
  }
}

pub fn to_planes(picture: [Pixel], sampling: Sampling, depth: Depth) -> Planes {
  match sampling {
    :full => to_frame(picture, depth)
    :paired => to_paired_frame(pairs_in(picture), depth)
  }
}

pub fn to_frame(pixels: [Pixel], depth: Depth) -> Planes {
  Planes {
    luma: to_plane(pixels.map(pixel => pixel.luma), depth),
    blue: to_plane(pixels.map(pixel => pixel.blue + depth.neutral), depth),
    red: to_plane(pixels.map(pixel => pixel.red + depth.neutral), depth),
    sampling: :full,
  }
}

pub fn pixels_in(pairs: [Pair]) -> List<Pixel> {
  pairs.flat_map(pair => [pair.left(), pair.right()])
}

fn pairs_in(picture: [Pixel]) -> List<Pair> {
  List.filled_by(picture.size / 2, i => Pair.of(picture[2 * i], picture[2 * i + 1]))
}

pub fn to_paired_frame(pairs: [Pair], depth: Depth) -> Planes {
  Planes {
    luma: to_plane(pixels_in(pairs).map(pixel => pixel.luma), depth),
    blue: to_plane(pairs.map(pair => pair.blue + depth.neutral), depth),
    red: to_plane(pairs.map(pair => pair.red + depth.neutral), depth),
    sampling: :paired,
  }
}

fn to_plane(samples: [i32], depth: Depth) -> List<u8> {
  var plane = List<u8>()
  for sample in samples {
    match depth {
      :eight => plane.push(u8(sample))
      :ten => plane.put_le16(u16(sample))
    }
  }

  plane
}

// Returns the positions in a plane of the pixels that are in any of the product's boxes.
pub fn pixels_of(product: Product, frame_number: Int, extent: Extent) -> List<Int> {
  var positions = List<Int>()
  for y in 0..extent.height {
    for x in 0..extent.width {
      is_inside = product.boxes.any(box => {
        box.frames.first <= frame_number <= box.frames.last
          and box.left <= x < box.left + box.extent.width
          and box.top <= y < box.top + box.extent.height
      })

      if is_inside { positions.push(y * extent.width + x) }
    }
  }

  positions
}

pub fn tally(pixels: [Pixel], limits: Limits, method: Method) -> Tally {
  tally_changes(pixels.map(pixel => (pixel, fit(pixel, limits, method))), limits.depth)
}

// Tallies just the pixels at those positions, each as it goes out in its pair.
pub fn tally_in_pairs(pairs: [Pair], positions: [Int], limits: Limits, method: Method) -> Tally {
  pixels = pixels_in(pairs)
  changes = positions.map(at => (pixels[at], fit_in_pair(pairs[at / 2], at, limits, method)))
  tally_changes(changes, limits.depth)
}

// Tallies the picture's pixels at those positions.
pub fn tally_at(
  picture: [Pixel],
  positions: [Int],
  sampling: Sampling,
  limits: Limits,
  method: Method,
) -> Tally {
  match sampling {
    :full => tally(positions.map(at => picture[at]), limits, method)
    :paired => tally_in_pairs(pairs_in(picture), positions, limits, method)
  }
}

fn tally_changes(changes: [(Pixel, Pixel)], depth: Depth) -> Tally {
  var total = Tally {}
  for (before, after) in changes {
    (was, now) = (look_of(before, depth), look_of(after, depth))
    change = appearance.difference(was, now)
    total.change += change
    if change < appearance.visible_difference { continue }

    total.visible_change += change
    total.visible += 1
    (in_lightness, in_color) = appearance.main_changes(was, now)
    if in_lightness and now.lightness < was.lightness { total.darker += 1 }
    if in_lightness and now.lightness > was.lightness { total.lighter += 1 }
    if in_color and appearance.is_paler(was, now) { total.paler += 1 }
    if in_color and not appearance.is_paler(was, now) { total.shifted += 1 }
  }

  total
}

fn look_of(pixel: Pixel, depth: Depth) -> appearance.Look {
  (r, g, b) = to_rgb(pixel)
  appearance.look_of(i32(r), i32(g), i32(b), depth)
}
