import ./samples { any_limits, any_pair, any_pixel, red_coat, strict }

test "BT.709's 75% color bars decode to 75% primaries" {
  expect to_rgb(Pixel { luma: 204, blue: 435 - 512, red: 848 - 512 }) == (721, 64, 64)
  expect to_rgb(Pixel { luma: 534, blue: 253 - 512, red: 207 - 512 }) == (64, 721, 64)
  expect to_rgb(Pixel { luma: 111, blue: 848 - 512, red: 481 - 512 }) == (63, 64, 721)
}

test "the red coat fits by getting paler, or by getting darker" {
  expect to_rgb(red_coat) == (1031, 234, 182)
  expect fit(red_coat, strict, :toward_gray) == Pixel { luma: 400, blue: -103, red: 351 }

  // Above black, R', G' and B' all go down by about a tenth.
  expect to_rgb(fit(red_coat, strict, :brightness)) == (940, 219, 171)
}

test "more light on a fabric never makes it darker, beyond rounding" {
  (method, hue) = (each(Method.all), each((-120, 410), (-300, -200), (280, -90)))
  var brightest = 0
  for percent in 60..=120 {
    lit = Pixel {
      luma: i32(64 + 450 * percent / 100),
      blue: i32(hue.0 * percent / 100),
      red: i32(hue.1 * percent / 100),
    }

    luma = Int(fit(lit, strict, method).luma)
    expect luma >= brightest - 3
    brightest = max(brightest, luma)
  }
}

test "brightness lifts a color that goes below black" {
  deep_red = Pixel { luma: 188, blue: -20, red: 375 }
  expect to_rgb(deep_red) == (765, 20, 152)
  expect to_rgb(fit(deep_red, strict, :brightness)) == (774, 64, 190)
}

test "a highlight that no gray can match is darkened by either method" {
  glare = Pixel { luma: 1000, blue: 0, red: 0 }
  expect fit(glare, strict, each(Method.all)) == Pixel { luma: 940, blue: 0, red: 0 }
}

test "a color that's both too high and too low gives up just enough chroma" {
  fitted = fit(Pixel { luma: 250, blue: 0, red: 500 }, strict, :brightness)
  expect to_rgb(fitted) == (938, 64, 264)

  // One more level of Cr would put R' and G' 877 levels apart, where the limits allow 876.
  expect to_rgb(Pixel { ..fitted, red: fitted.red + 1 }) == (940, 63, 264)
}

test "limits that allow a single level turn everything to that gray" (
  pixel: Pixel,
  method: Method,
) {
  only = signal.Range { low: 500, high: 500 }
  limits = Limits { depth: :ten, luma: only, rgb: only }
  expect fit(pixel, limits, method) == Pixel { luma: 500, blue: 0, red: 0 }
}

// The coat's chroma is within the limits at lumas from 282 to 309.
fn coat_pair(left_luma: Level, right_luma: Level) -> Pair {
  Pair { left_luma, right_luma, blue: red_coat.blue, red: red_coat.red }
}

test "a pair keeps its chroma if either pixel is within the limits" {
  method = each(Method.all)
  expect fit_pair(coat_pair(282, 309), strict, method) == coat_pair(282, 309)
  expect fit_pair(coat_pair(300, 400), strict, method) == coat_pair(300, 309)
  expect fit_pair(coat_pair(0, 300), strict, method) == coat_pair(282, 300)
}

test "a pair with neither pixel within the limits gets the grayer of their chromas" {
  expect fit_pair(coat_pair(320, 400), strict, :toward_gray)
    == Pair { left_luma: 320, right_luma: 400, blue: -103, red: 351 }
  expect fit_pair(coat_pair(400, 320), strict, :toward_gray)
    == Pair { left_luma: 400, right_luma: 320, blue: -103, red: 351 }

  // The darker pixel would have been dimmed alone, but has no need to be with this chroma.
  dimmed = fit_pair(coat_pair(320, 400), strict, :brightness)
  expect dimmed.right() == fit(red_coat, strict, :brightness)
  expect dimmed.left_luma == 320
}

test "a pair with equal lumas comes out as its pixels do alone" (depth: Depth, method: Method) {
  (pixel, limits) = (any_pixel(depth), any_limits(depth))
  pair = Pair { left_luma: pixel.luma, right_luma: pixel.luma, blue: pixel.blue, red: pixel.red }
  (fitted, alone) = (fit_pair(pair, limits, method), fit(pixel, limits, method))
  expect (fitted.left(), fitted.right()) == (alone, alone)
}

test "it doesn't matter which pixel of a pair is on the left" (depth: Depth, method: Method) {
  (pair, limits) = (any_pair(depth), any_limits(depth))
  mirrored = Pair { ..pair, left_luma: pair.right_luma, right_luma: pair.left_luma }
  (fitted, other) = (fit_pair(pair, limits, method), fit_pair(mirrored, limits, method))
  expect (fitted.left(), fitted.right()) == (other.right(), other.left())
}
