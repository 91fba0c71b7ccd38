// A file of raw frames, which any core can read from.
import io
import ./frames { Plane }
import ./layout { Layout }

pub type BadClip = partial_frame(file_bytes: Size, frame_bytes: Int) | sample_too_large(frame: Int)

BadClip is Shown {
  fn text(self) -> Text {
    match self {
      :partial_frame(file_bytes, frame_bytes) =>
        "its {file_bytes} bytes aren't a whole number of {frame_bytes}-byte frames"
      :sample_too_large(frame) => "frame {frame} has a sample of more than 10 bits"
    }
  }
}

pub type Clip {
  file: io.File,
  opened_as: io.Stat,
  pub readonly layout: Layout,
  pub readonly frame_count: Size,
}

pub fn Clip.open(path: Path, layout: Layout) -> Clip {
  require not layout.sampling.splits(layout.extent.width)

  file = io.open(path)
  opened_as = file.stat()
  if opened_as.kind is not :file {
    fail file.error(if opened_as.kind is :folder { :is_folder } else { :not_file })
  }

  frame_bytes = layout.frame_bytes()
  if opened_as.size % frame_bytes != 0 { fail BadClip.partial_frame(opened_as.size, frame_bytes) }
  Clip { file, opened_as, layout, frame_count: opened_as.size / frame_bytes }
}

pub fn Clip.changed(self) -> io.Error { @file.error(:changed) }

// A file that's still being recorded may have been measured as one thing and corrected as another.
pub fn Clip.fail_if_changed(self) {
  if @file.stat() != @opened_as { fail @changed() }
}

// Fills `into` with the samples of one plane, from that pixel on. If it `is_checked`, it fails if
// the file's size or time had changed when they were read.
pub fn Clip.read(
  self,
  frame: Size,
  plane: Plane,
  pixel: Int,
  edit into: [u8],
  edit ahead: ReadAhead,
  is_checked: Bool = false,
) {
  at = @layout.position_of(frame, plane, pixel)
  if @has_tiny_frames() { return @read_through(edit ahead, frame, at, edit into) }
  @read_fully(at, edit into)
  if is_checked { @fail_if_changed() }
}

fn Clip.read_fully(self, at: Int, edit into: [u8]) {
  if @file.read_at(at, edit into) < into.size { fail @changed() }
}

// A tiny frame takes less time to correct than a system call or a hand-over to another core does.
// So one core does them all, and reads many at a time.
//
// A pixel has up to 6 bytes, so at under an eighth of a piece, each read ahead has room for at
// least two whole frames. With fewer, it would save little.
fn Clip.has_tiny_frames(self) -> Bool {
  claim if result { 2 * @layout.frame_bytes() <= @ahead_bytes() }

  8 * @layout.frame_pixels() < @layout.piece_pixels
}

// That's the size of a usual read, which is one plane of a piece at 2 bytes a sample.
fn Clip.ahead_bytes(self) -> Size { 2 * @layout.piece_pixels }

// How many of the cores it's worth sharing the frames among.
pub fn Clip.useful_cores(self, core_count: Int) -> Int {
  if @has_tiny_frames() { 1 } else { core_count }
}

// One core's copy of the file's bytes from `start` on. They were checked when they were read.
pub type ReadAhead { start: Int = 0, bytes: List<u8> = [] }

pub fn ReadAhead.new() -> ReadAhead { ReadAhead {} }

// Fills `into` from `ahead`. If that lacks the bytes, it's read again from the start of their
// frame.
fn Clip.read_through(self, edit ahead: ReadAhead, frame: Size, at: Int, edit into: [u8]) {
  if at < ahead.start or at + into.size > ahead.start + ahead.bytes.size {
    // It's taken out first, so that a read that fails leaves nothing behind.
    var bytes = replace(edit ahead.bytes, [])
    start = frame * @layout.frame_bytes()
    size = min(@opened_as.size - start, @ahead_bytes())
    bytes.truncate(size)
    bytes.grow_to(size, 0)
    @read_fully(start, edit bytes)
    @fail_if_changed()
    ahead = ReadAhead { start, bytes }
  }

  into.copy_from(ahead.bytes[at - ahead.start..at - ahead.start + into.size])
}
