// Why sifting a span a group at a time, and its last few pixels apart, misses nothing.
part of suspects

// Whether the planes begin with the span of the picture.
spec fn hold_span(
  luma: [u8],
  blue: [u8],
  red: [u8],
  span: Span,
  picture: [Pixel],
  depth: Depth,
  sampling: Sampling,
) -> Bool {
  0 <= span.start <= span.end <= picture.size
    and not sampling.splits(span.start)
    and not sampling.splits(span.end)
    and every at in 0..span.end - span.start {
      picture[span.start + at] == pixel_at(luma, blue, red, at, depth, sampling)
    }
}

// Whether that many bytes of a plane are just the span's groups, and those are whole or only one.
spec fn is_in_groups(span: Span, bytes: Int, depth: Depth) -> Bool {
  size = span.end - span.start
  if size % group_pixels == 0 { return bytes == size * depth.sample_bytes }
  size < group_pixels and bytes == group_pixels * depth.sample_bytes
}

spec fn begins_with_span(
  bytes: [u8],
  planes: Planes,
  plane: Plane,
  span: Span,
  depth: Depth,
) -> Bool {
  from = planes.sampling.bytes_for(plane, span.start, depth)
  to = planes.sampling.bytes_for(plane, span.end, depth)
  0 <= from <= to <= planes.samples(plane).size
    and to - from <= bytes.size
    and every i in 0..to - from { bytes[i] == planes.samples(plane)[from + i] }
}

proof fn samples_move(planes: Planes, luma: [u8], blue: [u8], red: [u8], span: Span, depth: Depth) {
  require begins_with_span(luma, planes, :luma, span, depth),
    begins_with_span(blue, planes, :blue, span, depth),
    begins_with_span(red, planes, :red, span, depth)
  require not planes.sampling.splits(span.start), not planes.sampling.splits(span.end)
  claim hold_span(luma, blue, red, span, planes.pixels(depth), depth, planes.sampling)
  claim every at in span.start..span.end {
    is_in_range(planes.luma, planes.blue, planes.red, at, depth, planes.sampling)
      == is_in_range(luma, blue, red, at - span.start, depth, planes.sampling)
  }
}
