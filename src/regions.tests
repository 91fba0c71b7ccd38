import sim
import ./frames { Extent }
import ./plain
import ./samples { any_boxes }
import ./ranges { FrameRange }
import ./shots { Area, Product }

fn row_box(left: Size, width: frames.Side) -> Area {
  Area {
    left,
    top: 1,
    extent: Extent { width, height: 1 },
    frames: FrameRange { first: 3, last: 4 },
  }
}

test "boxes that overlap are merged, and only count in their own frames" {
  coat = Product("Coat", [row_box(4, 2), row_box(0, 5), row_box(1, 1), row_box(8, 2)])
  frame = Span { start: 0, end: 30 }
  expect spans_of(coat.boxes_in(each(3, 4)), 10, frame)
    == [Span { start: 10, end: 16 }, Span { start: 18, end: 20 }]
  expect spans_of(coat.boxes_in(each(2, 5)), 10, frame) == []
}

test "a frame gets each of its own boxes once, wherever they begin and end" (start: u32) {
  first = sim.one_of([0, 250, (1 << 32) - 9, Int(start)])
  shot = FrameRange { first, last: first + Sim.below(40) }
  var boxes = List<Area>()
  for _ in 0..5 {
    boxes.append(any_boxes(Extent { width: 9, height: 9 }, shot))
  }

  coat = Product("Coat", boxes)
  for number in shot.first..=shot.last {
    found = coat.boxes_in(number)
    own = boxes.filter(box => box.frames.first <= number <= box.frames.last)
    expect found.size == own.size
    for box in own {
      expect found.count(other => other == box) == own.count(other => other == box)
    }
  }
}

test "the spans hold just the pixels that the plain version finds, however the frame is cut" (
  width: u8,
  height: u8,
) {
  extent = Extent { width: 1 + Int(width) % 20, height: 1 + Int(height) % 8 }
  size = extent.width * extent.height
  coat = Product("Coat", any_boxes(extent, FrameRange { first: 0, last: 2 }))
  for frame_number in 0..3 {
    cuts = [0, Sim.below(size + 1), Sim.below(size + 1), size].sorted()
    var positions = List<Int>()
    for i in 0..3 {
      part = Span { start: cuts[i], end: cuts[i + 1] }
      for span in spans_of(coat.boxes_in(frame_number), extent.width, part) {
        for position in span.start..span.end { positions.push(part.start + position) }
      }
    }

    expect positions == plain.pixels_of(coat, frame_number, extent)
  }
}
