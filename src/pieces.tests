import ./samples { red_coat, strict }
import ./signal { Pair, Pixel }

const wall = Pixel { luma: 500, blue: 0, red: 0 }

test "a patch is refused if any one sample has changed, whether or not it needed correcting" {
  pixels = List.filled_by(35, at => if at % 2 == 0 { red_coat } else { wall })
  (planes, key, plane) = (plain.to_frame(pixels, :ten), Key.random(70), each(Plane.all))
  var piece = PiecePatch(), suspects = Suspects()
  piece.remake(planes, 35, strict, :toward_gray, key, edit suspects)

  // What follows the piece is left over from some other one.
  intact = planes.samples(plane) + Random.bytes(58)
  for at in 0..70 {
    var samples = copy intact
    samples[at] ^= 1
    expect piece.apply(plane, :ten, key, edit samples) fails Changed {}
  }

  var samples = copy intact
  piece.apply(plane, :ten, key, edit samples)
  fitted = plain.to_frame(pixels.map(pixel => plain.fit(pixel, strict, :toward_gray)), :ten)
  expect samples[..70] == fitted.samples(plane)
}

test "a patch for pairs is refused if any one sample has changed, and not for what follows" {
  pairs = List.filled_by(35, at => Pair.of(if at % 2 == 0 { red_coat } else { wall }, wall))
  (planes, key, plane) = (plain.to_paired_frame(pairs, :ten), Key.random(140), each(Plane.all))
  var piece = PiecePatch(), suspects = Suspects()
  piece.remake(planes, 70, strict, :toward_gray, key, edit suspects)

  size = planes.samples(plane).size
  intact = planes.samples(plane) + Random.bytes(58)
  for at in 0..size {
    var samples = copy intact
    samples[at] ^= 1
    expect piece.apply(plane, :ten, key, edit samples) fails Changed {}
  }

  var samples = copy intact
  piece.apply(plane, :ten, key, edit samples)
  fitted = pairs.map(pair => plain.fit_pair(pair, strict, :toward_gray))
  expect samples[..size] == plain.to_paired_frame(fitted, :ten).samples(plane)
}
