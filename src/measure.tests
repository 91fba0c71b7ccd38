import sim
import ./plain
import ./samples { any_limits, any_pair, any_pixel, red_coat, strict }
import ./signal { Method, Pair, Pixel }

fn compared(planes: Planes, spans: [Span], limits: Limits) -> Comparison {
  var suspects = Suspects()
  compare(planes, spans, limits, edit suspects)
}

test "both methods are tallied as the plain version does it" (size: u8, depth: Depth) {
  limits = any_limits(depth)
  pixels = List.filled_by(size, _ => any_pixel(depth))
  cuts = List.filled_by(4, _ => Sim.below(pixels.size + 1)).sorted()
  spans = [Span { start: cuts[0], end: cuts[1] }, Span { start: cuts[2], end: cuts[3] }]
  chosen = copy pixels[cuts[0]..cuts[1]] + copy pixels[cuts[2]..cuts[3]]

  found = compared(plain.to_frame(pixels, depth), spans, limits)
  for method in Method.all {
    expect found.by(method) == plain.tally(chosen, limits, method)
  }
}

test "only the span's own pixels count, even in a frame's last block" {
  frame = plain.to_frame(List.filled(100, red_coat), :ten)
  start = each(0, 70, 97)
  found = compared(frame, [Span { start, end: start + 3 }], strict)
  expect (found.toward_gray.visible, found.brightness.visible) == (3, 3)
}

test "a visible change is counted by its kind" {
  sky = Pixel { luma: 860, blue: 160, red: -60 }
  shadow = Pixel { luma: 80, blue: -40, red: 0 }
  frame = plain.to_frame([red_coat, sky, shadow], :ten)
  found = List.filled_by(3, at => compared(frame, [Span { start: at, end: at + 1 }], strict))
  expect found[0].brightness is Tally { darker: 1, lighter: 0, paler: 0, .. }
  expect found[1].toward_gray is Tally { darker: 0, lighter: 0, paler: 1, .. }
  expect found[2].brightness is Tally { darker: 0, lighter: 1, .. }
}

fn seen(pixel: Pixel, depth: Depth) -> Look {
  (r, g, b) = plain.to_rgb(pixel)
  appearance.look_of(i32(r), i32(g), i32(b), depth)
}

test "a visible change has a kind, and much of the change is that way" (
  depth: Depth,
  method: Method,
) {
  limits = any_limits(depth)
  for _ in 0..100 {
    pixel = any_pixel(depth)
    found = compared(plain.to_frame([pixel], depth), [Span { start: 0, end: 1 }], limits).by(method)
    (was, now) = (seen(pixel, depth), seen(plain.fit(pixel, limits, method), depth))
    much = 0.4 * F32(found.change) / F32(100 * appearance.hundredths)
    if found.darker > 0 { expect was.lightness - now.lightness >= much }
    if found.lighter > 0 { expect now.lightness - was.lightness >= much }
    if found.paler > 0 { expect was.a.hypot(was.b) - now.a.hypot(now.b) >= much }
    if found.shifted > 0 { expect (was.a - now.a).hypot(was.b - now.b) >= much }
    expect found.darker + found.lighter + found.paler + found.shifted >= found.visible
  }
}

test "pixels within the limits add nothing" {
  frame = plain.to_frame(List.filled(20, Pixel { luma: 500, blue: 30, red: -40 }), :ten)
  expect compared(frame, [Span { start: 0, end: 20 }], strict) == Comparison {}
}

test "pairs are tallied as the plain version does it, wherever spans split them" (
  size: u8,
  depth: Depth,
) {
  limits = any_limits(depth)
  pairs = List.filled_by(size, _ => any_pair(depth))
  cuts = List.filled_by(6, _ => Sim.below(2 * pairs.size + 1)).sorted()
  spans = List.filled_by(3, i => Span { start: cuts[2 * i], end: cuts[2 * i + 1] })
  positions = spans.flat_map(span => List.filled_by(span.size(), i => span.start + i))

  found = compared(plain.to_paired_frame(pairs, depth), spans, limits)
  for method in Method.all {
    expect found.by(method) == plain.tally_in_pairs(pairs, positions, limits, method)
  }
}

// The left pixel is within the limits, so the right one's luma has to fall a long way.
test "only the pixel in the span counts, though its change depends on its partner" {
  pair = Pair.of(Pixel { ..red_coat, luma: 300 }, red_coat)
  (frame, at) = (plain.to_paired_frame(List.filled(40, pair), :ten), each(0, 30, 32, 78))
  expect compared(frame, [Span { start: at, end: at + 1 }], strict) == Comparison {}

  found = compared(frame, [Span { start: at + 1, end: at + 2 }], strict)
  expect found.toward_gray is Tally { visible: 1, darker: 1, .. }
  expect found.toward_gray.change > plain.tally([red_coat], strict, :toward_gray).change
  expect found.brightness == found.toward_gray
}

test "a pixel at a span's end counts if the pair that the span splits needs nothing" {
  wall = Pixel { luma: 500, blue: 0, red: 0 }
  pairs = [wall, red_coat, wall].map(pixel => Pair.of(pixel, pixel))
  found = compared(plain.to_paired_frame(pairs, :ten), [Span { start: 1, end: 5 }], strict)
  expect (found.toward_gray.visible, found.brightness.visible) == (2, 2)
}
