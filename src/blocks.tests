import sim
import ./plain
import ./samples { any_limits, any_pixel }
import ./signal { Pixel }

fn block_of(pixels: [Pixel]) -> Block {
  var block = Block { luma: zeros, blue: zeros, red: zeros }
  for k, pixel in pixels {
    (block.luma[k], block.blue[k], block.red[k]) =
      (F32(pixel.luma), F32(pixel.blue), F32(pixel.red))
  }

  block
}

fn exact_offsets(blue: Int, red: Int) -> (Int, Int, Int) {
  plain.to_rgb(Pixel { luma: 0, blue: i32(blue), red: i32(red) })
}

test "R', G' and B' round as exact arithmetic does, for every chroma" {
  set_time_limit(120s)
  for blue in -512..512 {
    for red in -512..512 {
      (r, g, b) = exact_offsets(blue, red)
      expect rgb_offsets(F32(blue), F32(red)) == (F32(r), F32(g), F32(b))

      // G' is never at a half, so it rounds alike when the chroma is turned over.
      expect g_beyond(F32(g) + 0.5, F32(blue), F32(red)) < 0.0
      expect g_beyond(F32(g) - 0.5, F32(blue), F32(red)) > 0.0
    }
  }
}

test "the most chroma that fits R' or B' into some room is exact, for every room" {
  for room in 0..1024 {
    for size in 1..=512 {
      (r, _, b) = exact_offsets(-size, -size)
      expect (F32(size) < last_step_within(F32(room) + 0.5, r_per_red, 1.0)) == (-r <= room)
      expect (F32(size) < last_step_within(F32(room) + 0.5, b_per_blue, 1.0)) == (-b <= room)
    }
  }
}

type Steps = Int where 1 <= it <= 512

test "each step toward gray rounds as exact arithmetic does" (steps: Steps) {
  share = steps_of(F32(steps), 0.0).1
  for _ in 0..200 {
    (size, step) = (Sim.below(1024), Sim.below(steps + 1))
    exact = F32((2 * size * step + steps) / (2 * steps))
    expect rounded_product(F32(size) * share, F32(step)) == exact
    expect rounded_product(F32(-size) * share, F32(step)) == -exact
  }
}

test "a block is fitted as the plain version fits its pixels" (depth: Depth, method: Method) {
  limits = any_limits(depth)
  pixels = List.filled_by(lanes, _ => any_pixel(depth))
  fitted = block_of(pixels).fitted(limits, method)
  expect fitted == block_of(pixels.map(pixel => plain.fit(pixel, limits, method)))
  expect fitted.fitted(limits, method) == fitted
}
