import ./plain
import ./samples { any_limits, any_pixel, red_coat, strict }
import ./signal { Pixel }

fn expect_plain_result(pixels: [Pixel], limits: Limits, method: Method) {
  var frame = plain.to_frame(pixels, limits.depth)
  frame.correct(limits, method)
  expect frame
    == plain.to_frame(pixels.map(pixel => plain.fit(pixel, limits, method)), limits.depth)
}

test "a frame of any size is corrected as the plain version does it" (
  size: u8,
  depth: Depth,
  method: Method,
) {
  expect_plain_result(List.filled_by(size, _ => any_pixel(depth)), any_limits(depth), method)
}

test "no pixel is missed where one core's band meets the next" {
  var pixels = List.filled(band_bytes + 5, Pixel { luma: 500, blue: 3, red: -4 })
  for edge in [band_bytes / 2, band_bytes] { pixels[edge - 1..edge + 1].fill(red_coat) }
  pixels[pixels.size - 1] = red_coat
  expect_plain_result(pixels, strict, each(Method.all))
}

test "a 10-bit sample over 1023 is refused, in any plane and in a short last block" {
  var frame = plain.to_frame(List.filled(19, red_coat), :ten)
  at = 2 * each(0, 15, 18)
  match each(0..3) {
    0 => frame.luma.store_le16(at, 1024)
    1 => frame.blue.store_le16(at, 1024)
    else => frame.red.store_le16(at, 65_535)
  }

  expect frame.correct(strict, :brightness) fails SampleTooLarge {}
}
