import sim
import ./samples { any_limits, any_pair, any_pixel, red_coat, strict }
import ./signal { Level, Pair, Range }

fn suspects_under(low: Int, high: Int, pixel: Pixel) -> Bool {
  limits = Limits {
    depth: :ten,
    luma: Range { low: 0, high: 1023 },
    rgb: Range { low: Level(low), high: Level(high) },
  }

  is_suspect(pixel, limits)
}

// The luma is only added on, so one luma at each end stands for all.
test "a pixel that's one level outside is suspected, for every chroma" {
  set_time_limit(120s)
  for blue in -512..512 {
    for red in -512..512 {
      (r, g, b) = plain.to_rgb(Pixel { luma: 0, blue: i32(blue), red: i32(red) })
      (lowest, highest) = (min(r, min(g, b)), max(r, max(g, b)))
      if highest - lowest > 1021 { continue }  // No limits let it through.

      pixel = Pixel { luma: Level(1 - lowest), blue: i32(blue), red: i32(red) }
      expect suspects_under(2, 1023, pixel)
      expect suspects_under(0, highest - lowest, pixel)
      expect not suspects_under(0, 1023, pixel)
    }
  }
}

fn positions_of(suspects: Suspects) -> List<Int> {
  var positions = List<Int>()
  for group in suspects.groups {
    for k in 0..group_pixels {
      if group.mask >> k & 1 == 1 { positions.push(Int(group.start) + k) }
    }
  }

  positions
}

test "the suspects include every pixel of a span that's outside the limits, in order" (
  size: u8,
  depth: Depth,
) {
  limits = any_limits(depth)
  pixels = List.filled_by(size, _ => any_pixel(depth))
  cuts = List.filled_by(2, _ => Sim.below(pixels.size + 1)).sorted()
  var suspects = Suspects()
  suspects.add(plain.to_frame(pixels, depth), Span { start: cuts[0], end: cuts[1] }, limits)

  positions = positions_of(suspects)
  expect positions.all(at => cuts[0] <= at < cuts[1])
  for at in cuts[0]..cuts[1] {
    expect positions.has(at) or plain.is_within(pixels[at], limits)
  }

  expect suspects.room[..suspects.count] == positions.map(at => pack(pixels[at]))
}

test "one pixel outside the limits is noticed in any lane" {
  var pixels = List.filled(group_pixels, Pixel { luma: 500, blue: 0, red: 0 })
  lane = each(0..group_pixels)
  pixels[lane] = each(
    red_coat,
    Pixel { luma: 63, blue: 0, red: 0 },
    Pixel { luma: 941, blue: 0, red: 0 },
    Pixel { luma: 100, blue: -21, red: 0 },
  )

  var suspects = Suspects()
  suspects.add(plain.to_frame(pixels, :ten), Span { start: 0, end: group_pixels }, strict)
  expect suspects.groups == [Group { start: 0, mask: u32(1) << lane }]
}

test "a sample over 1023 is refused only if it's in the span" {
  var frame = plain.to_frame(List.filled(70, red_coat), :ten), suspects = Suspects()
  frame.blue.store_le16(2 * 40, each(1024, 65_535))
  suspects.add(frame, Span { start: 1, end: 40 }, strict)
  suspects.add(frame, Span { start: 41, end: 70 }, strict)
  expect suspects.count == 68
  expect suspects.add(
    frame,
    Span { start: each(0, 9, 40), end: 41 },
    strict,
  ) fails SampleTooLarge {}
}

test "the suspects include both pixels of each pair that has one outside the limits" (
  size: u8,
  depth: Depth,
) {
  limits = any_limits(depth)
  pairs = List.filled_by(size, _ => any_pair(depth))
  pixels = plain.pixels_in(pairs)
  cuts = List.filled_by(2, _ => 2 * Sim.below(pairs.size + 1)).sorted()
  var suspects = Suspects()
  suspects.add(plain.to_paired_frame(pairs, depth), Span { start: cuts[0], end: cuts[1] }, limits)

  positions = positions_of(suspects)
  expect positions.all(at => cuts[0] <= at < cuts[1] and positions.has(at ^ 1))
  for at in cuts[0]..cuts[1] {
    expect positions.has(at) or plain.is_within(pixels[at], limits)
  }

  expect suspects.room[..suspects.count] == positions.map(at => pack(pixels[at]))
}

test "one pixel outside the limits brings its partner, and no other" {
  var frame = plain.to_paired_frame(
    List.filled(20, Pair { left_luma: 500, right_luma: 500, blue: 0, red: 0 }),
    :ten,
  )
  at = each(0..40)
  frame.luma.store_le16(2 * at, 941)
  var suspects = Suspects()
  suspects.add(frame, Span { start: 0, end: 40 }, strict)
  expect positions_of(suspects) == [at, at ^ 1].sorted()
}

test "a pair's sample over 1023 is refused only if the pair is in the span" {
  var frame = plain.to_paired_frame(List.filled(40, Pair.of(red_coat, red_coat)), :ten)
  frame.bytes_of(each(Plane.all), 40, 42, :ten).store_le16(0, 1024)
  var suspects = Suspects()
  suspects.add(frame, Span { start: 2, end: 40 }, strict)
  suspects.add(frame, Span { start: 42, end: 80 }, strict)
  expect suspects.add(
    frame,
    Span { start: each(0, 10, 40), end: 42 },
    strict,
  ) fails SampleTooLarge {}
}
