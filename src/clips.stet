// A file of raw frames, and the two passes that are made over each of its shots.
import io
import ./choice { Trial }
import ./frames { Extent, Frame }
import ./measure
import ./regions { spans_of }
import ./shots { Shot }
import ./signal { Limits, Method }

pub type BadClip = partial_frame(file_bytes: Size, frame_bytes: Int) | sample_too_large(frame: Int)

BadClip is Shown {
  fn text(self) -> Text {
    match self {
      :partial_frame(file_bytes, frame_bytes) =>
        "its {file_bytes} bytes aren't a whole number of {frame_bytes}-byte frames"
      :sample_too_large(frame) => "frame {frame} has a sample of more than 10 bits"
    }
  }
}

// Only one frame is in memory at a time, however long a shot is.
pub type Clip {
  file: io.File,
  opened_as: io.Stat,
  extent: Extent,
  limits: Limits,
  frame: Frame,
  pub readonly frame_count: Size,
}

pub fn Clip.open(path: Path, extent: Extent, limits: Limits) -> Clip {
  file = io.open(path)
  opened_as = file.stat()
  if opened_as.kind is not :file {
    fail file.error(if opened_as.kind is :folder { :is_folder } else { :not_file })
  }

  plane_bytes = extent.width * extent.height * limits.depth.sample_bytes
  if opened_as.size % (3 * plane_bytes) != 0 {
    fail BadClip.partial_frame(opened_as.size, 3 * plane_bytes)
  }

  // An empty file has no frame to vouch for the size, so it gets no memory.
  frame_count = opened_as.size / (3 * plane_bytes)
  frame = Frame(if frame_count == 0 { 0 } else { plane_bytes })
  Clip { file, opened_as, extent, limits, frame, frame_count }
}

// Reads the pixels from `start` up to `end` of a frame into their places in `@frame`.
fn Clip.load(edit self, number: Size, start: Int, end: Int) {
  plane_bytes = @frame.luma.size
  (from, to) = (start * @limits.depth.sample_bytes, end * @limits.depth.sample_bytes)
  at = 3 * plane_bytes * number + from
  read_fully(@file, at, edit @frame.luma[from..to])
  read_fully(@file, at + plane_bytes, edit @frame.blue[from..to])
  read_fully(@file, at + 2 * plane_bytes, edit @frame.red[from..to])
}

fn read_fully(file: io.File, at: Int, edit into: [u8]) {
  if file.read_at(at, edit into) < into.size { fail file.error(:changed) }
}

// The first pass tries both methods on the shot's products. It reads only the rows that they're in.
pub fn Clip.try_methods(edit self, shot: Shot) -> List<Trial> {
  var trials = shot.products.map(product => Trial { product: product.name })
  for number in shot.frames.first..=shot.frames.last {
    regions = shot.products.map(product => spans_of(product, number, @extent.width))
    start = regions.filter_map(spans => spans.first()?.start).min() else continue
    end = regions.filter_map(spans => spans.last()?.end).max() else continue

    @load(number, start, end)

    for i, spans in regions {
      if spans.is_empty() { continue }
      found = measure.compare(@frame, spans, @limits) catch _ {
        fail BadClip.sample_too_large(number)
      }

      trials[i].add_frame(number, spans.sum(span => span.end - span.start), found)
    }
  }

  trials
}

// The second pass corrects all of the shot by one method.
pub fn Clip.correct(edit self, shot: Shot, method: Method, write: fn([u8]) fails io.Error) {
  for number in shot.frames.first..=shot.frames.last {
    @load(number, 0, @extent.width * @extent.height)
    @frame.correct(@limits, method) catch _ { fail BadClip.sample_too_large(number) }
    write(@frame.luma)
    write(@frame.blue)
    write(@frame.red)
  }
}

// A file that's still being recorded may have been measured as one thing and corrected as another.
pub fn Clip.fail_if_changed(self) {
  if @file.stat() != @opened_as { fail @file.error(:changed) }
}
