import ./plain
import ./samples { any_limits, any_pair, any_pixel }
import ./signal { Depth }

fn block_of(pixels: [Pixel]) -> Block { Block.unpacked(pixels.map(pack)) }

test "a block is fitted as the plain version fits its pixels" (depth: Depth, method: Method) {
  limits = any_limits(depth)
  pixels = List.filled_by(lanes, _ => any_pixel(depth))
  fitted = block_of(pixels).fitted(limits, method)
  expect fitted == block_of(pixels.map(pixel => plain.fit(pixel, limits, method)))
  expect fitted.fitted(limits, method) == fitted
}

fn block_of_pairs(pairs: [Pair]) -> Block { block_of(plain.pixels_in(pairs)) }

test "a block of pairs is fitted as the plain version fits them" (depth: Depth, method: Method) {
  limits = any_limits(depth)
  pairs = List.filled_by(lanes / 2, _ => any_pair(depth))
  fitted = block_of_pairs(pairs).fitted_in_pairs(limits, method)
  expect fitted == block_of_pairs(pairs.map(pair => plain.fit_pair(pair, limits, method)))
  expect fitted.fitted_in_pairs(limits, method) == fitted
}
