import ./frames { SampleTooLarge }
import ./samples { any_limits, any_pair, any_pixel, red_coat, strict }

const old_picture = plain.to_frame(List.filled(1000, red_coat), :ten)

fn patch_of(planes: Planes, limits: Limits, method: Method) -> Patch {
  // Nothing may be left of the patch that it was before.
  var patch = Patch(), suspects = Suspects()
  patch.remake(old_picture, 1000, strict, :brightness, edit suspects)
  patch.remake(planes, planes.luma.size / limits.depth.sample_bytes, limits, method, edit suspects)
  patch
}

// What follows the samples has to be left as it is.
const spare = List.filled(2 * group_pixels, u8(0xa5))

fn expect_plain_result(pixels: [Pixel], limits: Limits, method: Method) {
  before = plain.to_frame(pixels, limits.depth)
  after = plain.to_frame(pixels.map(pixel => plain.fit(pixel, limits, method)), limits.depth)
  expect_patched(before, after, limits, method)
}

fn expect_plain_pairs(pairs: [Pair], limits: Limits, method: Method) {
  before = plain.to_paired_frame(pairs, limits.depth)
  fitted = pairs.map(pair => plain.fit_pair(pair, limits, method))
  expect_patched(before, plain.to_paired_frame(fitted, limits.depth), limits, method)
}

fn expect_patched(before: Planes, after: Planes, limits: Limits, method: Method) {
  patch = patch_of(before, limits, method)
  for plane in Plane.all {
    var samples = before.samples(plane) + spare
    patch.apply(plane, limits.depth, edit samples)
    expect samples == after.samples(plane) + spare
  }
}

test "any number of pixels is corrected as the plain version does it" (
  size: u8,
  depth: Depth,
  method: Method,
) {
  expect_plain_result(List.filled_by(size, _ => any_pixel(depth)), any_limits(depth), method)
}

test "each pixel gets its own correction, whichever of its neighbors need one" {
  pixels = List.filled_by(8 * 256, at => {
    is_outside = (at / 8) >> (at % 8) & 1 == 1
    Pixel { luma: i32(400 + at % 61), blue: i32(-(at % 53)), red: if is_outside { 410 } else { 9 } }
  })

  expect_plain_result(pixels, strict, each(Method.all))
}

test "a 10-bit sample over 1023 is refused, in any plane and in a short last group" {
  var frame = plain.to_frame(List.filled(35, red_coat), :ten)
  at = 2 * each(0, 15, 31, 34)
  match each(0..3) {
    0 => frame.luma.store_le16(at, 1024)
    1 => frame.blue.store_le16(at, 1024)
    else => frame.red.store_le16(at, 65_535)
  }

  expect patch_of(frame, strict, :brightness) fails SampleTooLarge {}
}

test "any number of pairs is corrected as the plain version does it" (
  size: u8,
  depth: Depth,
  method: Method,
) {
  expect_plain_pairs(List.filled_by(size, _ => any_pair(depth)), any_limits(depth), method)
}

test "each pair gets its own correction, whichever pixels around it need one" {
  luma_at = List.filled_by(8 * 256, at => {
    is_outside = (at / 8) >> (at % 8) & 1 == 1
    i32(if is_outside { 600 + at % 61 } else { 300 + at % 61 })
  })

  pairs = List.filled_by(4 * 256, at => Pair {
    left_luma: luma_at[2 * at],
    right_luma: luma_at[2 * at + 1],
    blue: i32(-(at % 53)),
    red: i32(300 + at % 47),
  })

  expect_plain_pairs(pairs, strict, each(Method.all))
}
