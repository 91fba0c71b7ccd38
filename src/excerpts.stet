// The frames of a recording that go out, and the shots that they're in.
import ./ranges { WrittenRange }
import ./shots { Shot, covers, end_of }

// `end` isn't included, so that all of a recording with no frames is an excerpt too.
pub data Excerpt { start: Size, end: Size } where start <= end

pub fn Excerpt.has(self, frame: Int) -> Bool { @start <= frame < @end }

pub data PastEnd { frame_count: Size }

PastEnd is Shown {
  fn text(self) -> Text {
    noun = if @frame_count == 1 { "frame" } else { "frames" }
    "--frames goes past the end: the file has {@frame_count} {noun}, counted from 0"
  }
}

// Returns the frames that were asked for, or every frame if none were.
pub fn Excerpt.of(request: WrittenRange?, frame_count: Size) -> Excerpt fails PastEnd {
  claim match request {
    none => succeeds and result.start == 0 and result.end == frame_count
    some(written) => if written is :frames(range) and range.last < frame_count {
      succeeds and result.start == range.first and result.end == range.last + 1
    } else {
      fails
    }
  }

  written = request else return Excerpt { start: 0, end: frame_count }
  :frames(range) = written else fail PastEnd { frame_count }
  if range.last >= frame_count { fail PastEnd { frame_count } }
  Excerpt { start: range.first, end: range.last + 1 }
}

// Whether the shots follow one another, from the one with its first frame to the one with its last.
pub spec fn Excerpt.spans(self, shots: [Shot]) -> Bool {
  if shots.size == 0 { return @start == @end }
  @start < @end
    and shots[0].frames.has(@start)
    and shots[shots.size - 1].frames.has(@end - 1)
    and every i in 1..shots.size { shots[i].frames.first == shots[i - 1].frames.last + 1 }
}

// Returns the recording's shots that have a frame in the excerpt. They're left whole.
pub fn Excerpt.shots_in(self, shots: [Shot]) -> [Shot] {
  proved require covers(shots, end_of(shots)) and @end <= end_of(shots)
  claim @spans(result)
  claim every shot in result { shots.has(shot) }

  if @start == @end { return shots[..0] }
  shots[shot_of(@start, shots)..shot_of(@end - 1, shots) + 1]
}

fn shot_of(frame: Size, shots: [Shot]) -> Size {
  shots.find_where(shot => shot.frames.last >= frame) else panic("every frame is in a shot")
}
