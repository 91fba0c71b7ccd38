import sim
import ./plain
import ./samples { any_limits, any_pixel, red_coat, strict }
import ./signal { Method, Pixel }

fn compared(planes: Planes, spans: [Span], limits: Limits) -> Comparison {
  var suspects = Suspects()
  compare(planes, spans, limits, edit suspects)
}

test "both methods are tallied as the plain version does it" (size: u8, depth: Depth) {
  limits = any_limits(depth)
  pixels = List.filled_by(size, _ => any_pixel(depth))
  cuts = List.filled_by(4, _ => Sim.below(pixels.size + 1)).sorted()
  spans = [Span { start: cuts[0], end: cuts[1] }, Span { start: cuts[2], end: cuts[3] }]
  chosen = copy pixels[cuts[0]..cuts[1]] + copy pixels[cuts[2]..cuts[3]]

  found = compared(plain.to_frame(pixels, depth), spans, limits)
  for method in Method.all {
    expect found.by(method) == plain.tally(chosen, limits, method)
  }
}

test "only the span's own pixels count, even in a frame's last block" {
  frame = plain.to_frame(List.filled(100, red_coat), :ten)
  start = each(0, 70, 97)
  found = compared(frame, [Span { start, end: start + 3 }], strict)
  expect (found.toward_gray.visible, found.brightness.visible) == (3, 3)
}

test "a visible change is counted by its kind" {
  sky = Pixel { luma: 860, blue: 160, red: -60 }
  shadow = Pixel { luma: 80, blue: -40, red: 0 }
  frame = plain.to_frame([red_coat, sky, shadow], :ten)
  found = List.filled_by(3, at => compared(frame, [Span { start: at, end: at + 1 }], strict))
  expect found[0].brightness is Tally { darker: 1, lighter: 0, paler: 0, .. }
  expect found[1].toward_gray is Tally { darker: 0, lighter: 0, paler: 1, .. }
  expect found[2].brightness is Tally { darker: 0, lighter: 1, .. }
}

fn seen(pixel: Pixel, depth: Depth) -> Look {
  (r, g, b) = plain.to_rgb(pixel)
  appearance.look_of(i32(r), i32(g), i32(b), depth)
}

test "a visible change has a kind, and much of the change is that way" (
  depth: Depth,
  method: Method,
) {
  limits = any_limits(depth)
  for _ in 0..100 {
    pixel = any_pixel(depth)
    found = compared(plain.to_frame([pixel], depth), [Span { start: 0, end: 1 }], limits).by(method)
    (was, now) = (seen(pixel, depth), seen(plain.fit(pixel, limits, method), depth))
    much = 0.4 * F32(found.change) / F32(100 * appearance.hundredths)
    if found.darker > 0 { expect was.lightness - now.lightness >= much }
    if found.lighter > 0 { expect now.lightness - was.lightness >= much }
    if found.paler > 0 { expect was.a.hypot(was.b) - now.a.hypot(now.b) >= much }
    if found.shifted > 0 { expect (was.a - now.a).hypot(was.b - now.b) >= much }
    expect found.darker + found.lighter + found.paler + found.shifted >= found.visible
  }
}

test "pixels within the limits add nothing" {
  frame = plain.to_frame(List.filled(20, Pixel { luma: 500, blue: 30, red: -40 }), :ten)
  expect compared(frame, [Span { start: 0, end: 20 }], strict) == Comparison {}
}
