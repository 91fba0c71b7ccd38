test "a request is two numbers in order, and is refused if it goes past the last frame" {
  (first, last, zeros) = (each(0..12), each(0..12), each("", "000"))
  request = WrittenRange.read(each("{zeros}{first}-{last}", "{first}-{zeros}{last}"))
  expect (request is not none) == (first <= last)
  if request is none { return }
  if last < 11 {
    expect to_send(request, 11) == FrameRange { first, last }
  } else {
    expect to_send(request, 11) fails PastEnd { frame_count: 11 }
  }
}

expect to_send(none, 11) == FrameRange { first: 0, last: 10 }
expect to_send(none, 0) is none
