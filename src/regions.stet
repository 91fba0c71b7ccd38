// The pixels that a product covers in one frame.
import ./shots { Product }

// Pixels that follow one another in a plane, counted from its top left corner. `end` isn't
// included.
pub data Span { start: Int, end: Int }

// Returns the product's pixels in order, and once each however its boxes overlap. A span stays
// within one row, which keeps it a suitable amount of work for one core.
pub fn spans_of(product: Product, frame_number: Int, frame_width: Int) -> List<Span> {
  var pieces = List<Span>()
  for box in product.boxes {
    if not box.frames.first <= frame_number <= box.frames.last { continue }
    for row in box.top..box.top + box.extent.height {
      start = row * frame_width + box.left
      pieces.push(Span { start, end: start + box.extent.width })
    }
  }

  pieces.sort_by_int(piece => piece.start)

  var spans = List<Span>()
  for piece in pieces {
    if edit spans.last() is some(previous) and piece.start < previous.end {
      previous.end = max(previous.end, piece.end)
    } else {
      spans.push(piece)
    }
  }

  spans
}
