import ./ranges { FrameRange }

test "an excerpt's shots are just those with a frame in it" {
  ranges: List<(Size, Size)> = [(0, 0), (1, 3), (4, 4), (5, 6)]
  list = ranges.map(((first, last)) => Shot { name: "A", frames: FrameRange { first, last } })
  start = each(0..8)
  excerpt = Excerpt { start, end: each(start..8) }

  var expected = List<Shot>()
  for frame in excerpt.start..excerpt.end {
    expected.append(list.filter(shot => shot.frames.first <= frame <= shot.frames.last))
  }

  expected.dedup()
  expect excerpt.shots_in(list) == expected
}

expect Excerpt { start: 0, end: 0 }.shots_in([]).is_empty()

test "a request is two numbers in order, and is refused if it goes past the last frame" {
  (first, last, zeros) = (each(0..12), each(0..12), each("", "000"))
  text = each("{zeros}{first}-{last}", "{first}-{zeros}{last}")
  expect (WrittenRange.read(text) is not none) == (first <= last)
  request = WrittenRange.read(text) else return
  if last < 11 {
    expect Excerpt.of(request, 11) == Excerpt { start: first, end: last + 1 }
  } else {
    expect Excerpt.of(request, 11) fails PastEnd { frame_count: 11 }
  }
}
