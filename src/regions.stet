// The pixels that a product covers in one frame.
import ./frames { Sampling }
import ./shots { Area }

// Pixels that follow one another in a plane. `end` isn't included.
pub data Span { start: Int, end: Int }

pub fn Span.size(self) -> Size { @end - @start }

// Returns the span, and the partner of a pixel at either end whose pair it splits.
pub fn Span.with_partners(self, sampling: Sampling) -> Span {
  Span { start: @start - Int(sampling.splits(@start)), end: @end + Int(sampling.splits(@end)) }
}

// Returns the boxes' pixels in one part of a frame, counted from the start of that part. They're in
// order, and come once each however the boxes overlap.
pub fn spans_of(boxes: [Area], frame_width: Int, part: Span) -> List<Span> {
  require frame_width > 0

  (top, bottom) = (part.start / frame_width, part.end.ceil_div(frame_width))
  var rows = List<Span>()
  for box in boxes {
    for row in max(box.top, top)..min(box.top + box.extent.height, bottom) {
      left = row * frame_width + box.left
      (start, end) = (max(left, part.start), min(left + box.extent.width, part.end))
      if start < end {
        rows.push(Span { start: start - part.start, end: end - part.start })
      }
    }
  }

  if boxes.size > 1 { rows.sort_by_int(row => row.start) }

  var spans = List<Span>()
  for row in rows {
    if edit spans.last() is some(previous) and row.start <= previous.end {
      previous.end = max(previous.end, row.end)
    } else {
      spans.push(row)
    }
  }

  spans
}
