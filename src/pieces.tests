import ./frames { Sampling }
import ./samples { red_coat, strict }
import ./signal { Pair, Pixel }

const wall = Pixel { luma: 500, blue: 0, red: 0 }

test "a patch is refused if any one sample has changed, corrected or not, but not for what follows" {
  (sampling, plane) = (each(Sampling.all), each(Plane.all))
  colors = List.filled_by(35, at => if at % 2 == 0 { red_coat } else { wall })
  pixels = match sampling {
    :full => colors
    :paired => plain.pixels_in(colors.map(left => Pair.of(left, wall)))
  }

  (planes, key) = (plain.to_planes(pixels, sampling, :ten), Key.random(2 * pixels.size))
  var piece = PiecePatch(), suspects = Suspects()
  piece.remake(planes, pixels.size, strict, :toward_gray, key, edit suspects)

  // What follows the piece is left over from some other one.
  size = planes.samples(plane).size
  intact = planes.samples(plane) + Random.bytes(58)
  for at in 0..size {
    var samples = copy intact
    samples[at] ^= 1
    expect piece.apply(plane, :ten, key, edit samples) fails Changed {}
  }

  var samples = copy intact
  piece.apply(plane, :ten, key, edit samples)
  fitted = plain.fit_picture(pixels, sampling, strict, :toward_gray)
  expect samples[..size] == plain.to_planes(fitted, sampling, :ten).samples(plane)
}
