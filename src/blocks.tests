import sim
import ./plain
import ./samples { any_limits, any_pixel, red_coat, strict }
import ./signal { Depth, Pixel }

fn block_of(pixels: [Pixel]) -> Block {
  var block = Block { luma: zeros, blue: zeros, red: zeros }
  for k, pixel in pixels {
    (block.luma[k], block.blue[k], block.red[k]) = (pixel.luma, pixel.blue, pixel.red)
  }

  block
}

test "R', G' and B' round as exact arithmetic does, for every chroma" {
  set_time_limit(120s)
  for blue in -512..512 {
    for red in -512..512 {
      (r, g, b) = rgb_offsets(i32(blue), i32(red))
      expect (Int(r), Int(g), Int(b))
        == plain.to_rgb(Pixel { luma: 0, blue: i32(blue), red: i32(red) })
    }
  }
}

type Steps = Int where 1 <= it <= 512

test "each step toward gray rounds as exact arithmetic does" (steps: Steps) {
  for _ in 0..200 {
    (size, step) = (Sim.below(1024), Sim.below(steps + 1))
    exact = (2 * size * step + steps) / (2 * steps)
    expect distance_at(F32(size) * (1.0 / F32(steps)), i32(step)) == exact
    expect distance_at(F32(-size) * (1.0 / F32(steps)), i32(step)) == -exact
  }
}

test "a block is fitted as the plain version fits its pixels" (depth: Depth, method: Method) {
  limits = any_limits(depth)
  pixels = List.filled_by(lanes, _ => any_pixel(depth))
  fitted = block_of(pixels).fitted(limits, method)
  expect fitted == block_of(pixels.map(pixel => plain.fit(pixel, limits, method)))
  expect fitted.is_within(limits)
}

test "one pixel outside the limits is noticed in any lane" {
  var pixels = List.filled(lanes, Pixel { luma: 500, blue: 0, red: 0 })
  expect block_of(pixels).is_within(strict)

  pixels[each(0..lanes)] = each(
    red_coat,
    Pixel { luma: 63, blue: 0, red: 0 },
    Pixel { luma: 941, blue: 0, red: 0 },
    Pixel { luma: 100, blue: -21, red: 0 },
  )
  expect not block_of(pixels).is_within(strict)
}
