import sim
import ./samples { any_limits, any_pair, any_pixel, red_coat, strict }
import ./signal { Level, Range }

fn suspects_under(low: Int, high: Int, pixel: Pixel) -> Bool {
  limits = Limits {
    depth: :ten,
    luma: Range { low: 0, high: 1023 },
    rgb: Range { low: Level(low), high: Level(high) },
  }

  is_suspect(pixel, limits)
}

// The luma is only added on, so one luma at each end stands for all.
test "a pixel that's one level outside is suspected, for every chroma" {
  set_time_limit(120s)
  for blue in -512..512 {
    for red in -512..512 {
      (r, g, b) = plain.to_rgb(Pixel { luma: 0, blue: i32(blue), red: i32(red) })
      (lowest, highest) = (min(r, min(g, b)), max(r, max(g, b)))
      if highest - lowest > 1021 { continue }  // No limits let it through.

      pixel = Pixel { luma: Level(1 - lowest), blue: i32(blue), red: i32(red) }
      expect suspects_under(2, 1023, pixel)
      expect suspects_under(0, highest - lowest, pixel)
      expect not suspects_under(0, 1023, pixel)
    }
  }
}

fn positions_of(suspects: Suspects) -> List<Int> {
  var positions = List<Int>()
  for group in suspects.groups {
    for k in 0..group_pixels {
      if group.mask >> k & 1 == 1 { positions.push(Int(group.start) + k) }
    }
  }

  positions
}

// How many pixels are taken together.
table step_of(sampling: Sampling) -> Size {
  :full   => 1
  :paired => 2
}

test "the suspects include a span's pixels that are outside the limits, and any partners, in order" (
  size: u8,
  depth: Depth,
) {
  sampling = each(Sampling.all)
  limits = any_limits(depth)
  pixels = match sampling {
    :full => List.filled_by(size, _ => any_pixel(depth))
    :paired => plain.pixels_in(List.filled_by(size, _ => any_pair(depth)))
  }

  cuts = List.filled_by(2, _ => step_of(sampling) * Sim.below(Int(size) + 1)).sorted()
  var suspects = Suspects()
  suspects.add(
    plain.to_planes(pixels, sampling, depth),
    Span { start: cuts[0], end: cuts[1] },
    limits,
  )

  positions = positions_of(suspects)
  expect positions.all(at => cuts[0] <= at < cuts[1])
  if sampling is :paired { expect positions.all(at => positions.has(at ^ 1)) }
  for at in cuts[0]..cuts[1] {
    expect positions.has(at) or plain.is_within(pixels[at], limits)
  }

  expect suspects.room[..suspects.count] == positions.map(at => pack(pixels[at]))
}

test "one pixel outside the limits is noticed in any lane, and brings just its partner" {
  (sampling, at) = (each(Sampling.all), each(0..40))
  outside = each(
    red_coat,
    Pixel { luma: 63, blue: 0, red: 0 },
    Pixel { luma: 941, blue: 0, red: 0 },
    Pixel { luma: 100, blue: -21, red: 0 },
  )

  var pixels = List.filled(40, Pixel { luma: 500, blue: 0, red: 0 })
  var mask = u32(1) << (at % group_pixels)
  pixels[at] = outside
  if sampling is :paired {
    pixels[at ^ 1] = Pixel { ..outside, luma: 500 }
    mask |= u32(1) << ((at ^ 1) % group_pixels)
  }

  var suspects = Suspects()
  suspects.add(plain.to_planes(pixels, sampling, :ten), Span { start: 0, end: 40 }, strict)
  expect suspects.groups == [Group { start: u32(at - at % group_pixels), mask }]
}

test "a sample over 1023 is refused only if its pixel or its pair is in the span" {
  (sampling, size) = (each(Sampling.all), each(70, 80))
  step = step_of(sampling)
  var frame = plain.to_planes(List.filled(size, red_coat), sampling, :ten), suspects = Suspects()
  frame.bytes_of(each(Plane.all), 40, 40 + step, :ten).store_le16(0, each(1024, 65_535))
  suspects.add(frame, Span { start: step, end: 40 }, strict)
  suspects.add(frame, Span { start: 40 + step, end: size }, strict)
  expect suspects.count == size - 2 * step

  span = Span { start: each(0, 8 + step, 40), end: 40 + step }
  expect suspects.add(frame, span, strict) fails SampleTooLarge {}
}
