// Why sifting a span a group at a time, and its last few pixels apart, misses nothing.
part of suspects

// Whether the planes begin with the span of the picture.
spec fn hold_span(
  luma: [u8],
  blue: [u8],
  red: [u8],
  span: Span,
  picture: [Pixel],
  depth: Depth,
) -> Bool {
  0 <= span.start <= span.end <= picture.size and every at in 0..span.end - span.start {
    picture[span.start + at] == pixel_at(luma, blue, red, at, depth)
  }
}

// Whether that many bytes of a plane are just the span's groups, and those are whole or only one.
spec fn is_in_groups(span: Span, bytes: Int, depth: Depth) -> Bool {
  size = span.end - span.start
  if size % group_pixels == 0 { return bytes == size * depth.sample_bytes }
  size < group_pixels and bytes == group_pixels * depth.sample_bytes
}

spec fn begins_with_span(bytes: [u8], plane: [u8], span: Span, depth: Depth) -> Bool {
  (from, to) = (span.start * depth.sample_bytes, span.end * depth.sample_bytes)
  0 <= from <= to <= plane.size
    and to - from <= bytes.size
    and every i in 0..to - from { bytes[i] == plane[from + i] }
}

proof fn samples_move(planes: Planes, luma: [u8], blue: [u8], red: [u8], span: Span, depth: Depth) {
  require begins_with_span(luma, planes.luma, span, depth),
    begins_with_span(blue, planes.blue, span, depth),
    begins_with_span(red, planes.red, span, depth)
  claim hold_span(luma, blue, red, span, planes.pixels(depth), depth)
  claim every at in span.start..span.end {
    is_in_range(planes.luma, planes.blue, planes.red, at, depth)
      == is_in_range(luma, blue, red, at - span.start, depth)
  }
}
