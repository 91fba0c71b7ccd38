// A range of frames, as a shot, a box, a warning and --frames each have.
import ./numbers { parse_size }

// Frames are counted from 0, and both ends are included.
pub data FrameRange { first: Size, last: Size } where first <= last

pub spec fn FrameRange.has(self, frame: Int) -> Bool { @first <= frame <= @last }

// The frame that comes next after the range.
pub fn FrameRange.end(self) -> Int { @last + 1 }

// The frames that are in both ranges, which have to have one in common.
pub fn FrameRange.overlap(self, other: FrameRange) -> FrameRange {
  FrameRange { first: max(@first, other.first), last: min(@last, other.last) }
}

// Whether there's no gap or overlap between one shot's frames and the next's.
pub spec fn follow_one_another(shots: [FrameRange]) -> Bool {
  every i in 1..shots.size { shots[i].first == shots[i - 1].last + 1 }
}

// Returns the position of the shot that the frame is in, or the number of shots if it's past them.
pub fn shot_of(shots: [FrameRange], frame: Size) -> Size {
  claim result <= shots.size
  claim if follow_one_another(shots) and result < shots.size and frame >= shots[0].first {
    shots[result].has(frame)
  }

  shots.partition_point(shot => shot.last < frame)
}

// What FIRST-LAST was read as. A number that's too long to read is past the end of any recording.
pub type WrittenRange = frames(FrameRange) | too_far

// Returns none unless the text is two numbers in order.
pub fn WrittenRange.read(text: Str) -> WrittenRange? {
  (first, some(last)) = text.cut('-') else return none
  match (parse_size(first), parse_size(last)) {
    (some(a), some(b)) => if a <= b { :frames(FrameRange { first: a, last: b }) } else { none }
    else => if try sort_key(first) <= try sort_key(last) { :too_far } else { none }
  }
}

// Puts numbers of any length in order. Returns none for anything but a number.
fn sort_key(text: Str) -> (Size, Str)? {
  if text.is_empty() or not text.bytes.all(byte => byte.is_digit()) { return none }
  digits = text[text.skip(0, "0")..]
  (digits.size, digits)
}

pub data PastEnd { frame_count: Size }

PastEnd is Shown {
  fn text(self) -> Text {
    noun = if @frame_count == 1 { "frame" } else { "frames" }
    "--frames goes past the end: the file has {@frame_count} {noun}, counted from 0"
  }
}

// Returns the frames that were asked for, or every frame if none were. That's none just for a
// recording with no frames.
pub fn to_send(request: WrittenRange?, frame_count: Size) -> FrameRange? fails PastEnd {
  claim match request {
    none => succeeds and match result {
      none => frame_count == 0
      some(all) => all.first == 0 and all.last + 1 == frame_count
    }
    some(:frames(range)) if range.last < frame_count => succeeds and result == range
    else => fails
  }

  match request {
    none if frame_count == 0 => none
    none => FrameRange { first: 0, last: frame_count - 1 }
    some(:frames(range)) if range.last < frame_count => range
    else => fail PastEnd { frame_count }
  }
}
