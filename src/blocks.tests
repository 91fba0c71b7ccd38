import ./plain
import ./samples { any_limits, any_pixel }
import ./signal { Depth }

fn block_of(pixels: [Pixel]) -> Block { Block.unpacked(pixels.map(pack)) }

test "a block is fitted as the plain version fits its pixels" (depth: Depth, method: Method) {
  limits = any_limits(depth)
  pixels = List.filled_by(lanes, _ => any_pixel(depth))
  fitted = block_of(pixels).fitted(limits, method)
  expect fitted == block_of(pixels.map(pixel => plain.fit(pixel, limits, method)))
  expect fitted.fitted(limits, method) == fitted
}
