// A file of raw frames, and the three passes that are made over it.
import io
import ./fingerprints { Key }
import ./frames { Plane, Planes }
import ./layout { Band, Layout }
import ./measure
import ./pieces { PiecePatch }
import ./regions { Span, spans_of }
import ./shots { Product }
import ./signal { Limits, Method }
import ./suspects { Suspects }
import ./tallies { Comparison }

pub type BadClip = partial_frame(file_bytes: Size, frame_bytes: Int) | sample_too_large(frame: Int)

BadClip is Shown {
  fn text(self) -> Text {
    match self {
      :partial_frame(file_bytes, frame_bytes) =>
        "its {file_bytes} bytes aren't a whole number of {frame_bytes}-byte frames"
      :sample_too_large(frame) => "frame {frame} has a sample of more than 10 bits"
    }
  }
}

pub type Clip {
  file: io.File,
  opened_as: io.Stat,
  pub readonly layout: Layout,
  pub readonly limits: Limits,
  key: Key,
  pub readonly frame_count: Size,
} where layout.depth == limits.depth

pub fn Clip.open(path: Path, layout: Layout, limits: Limits) -> Clip {
  require not layout.sampling.splits(layout.extent.width), layout.depth == limits.depth

  file = io.open(path)
  opened_as = file.stat()
  if opened_as.kind is not :file {
    fail file.error(if opened_as.kind is :folder { :is_folder } else { :not_file })
  }

  frame_bytes = layout.frame_bytes()
  if opened_as.size % frame_bytes != 0 { fail BadClip.partial_frame(opened_as.size, frame_bytes) }
  key = Key.random(layout.bytes_for(:luma, min(layout.piece_pixels, layout.frame_pixels())))
  frame_count = opened_as.size / frame_bytes
  Clip { file, opened_as, layout, limits, key, frame_count }
}

// Tiny frames are read many at a time, and done sooner than they could be handed to another core.
pub fn Clip.has_tiny_frames(self) -> Bool { 8 * @layout.frame_pixels() < @layout.piece_pixels }

// The bytes of the file from `start` on.
data ReadAhead { start: Int = 0, bytes: List<u8> = [] }

// The room that one core needs to work in.
pub type Scratch { planes: Planes, suspects: Suspects, ahead: ReadAhead }

pub fn Clip.new_scratch(self) -> Scratch {
  Scratch {
    planes: Planes(@layout.buffer_bytes(@layout.piece_pixels), @layout.sampling),
    suspects: Suspects(),
    ahead: ReadAhead {},
  }
}

fn Clip.read_fully(self, at: Int, edit into: [u8]) {
  if @file.read_at(at, edit into) < into.size { fail @file.error(:changed) }
}

// Fills `into` with the samples of one plane, from that pixel on.
fn Clip.read(self, frame: Size, plane: Plane, pixel: Int, edit into: [u8], edit ahead: ReadAhead) {
  at = @layout.position_of(frame, plane, pixel)
  if not @has_tiny_frames() { return @read_fully(at, edit into) }

  if at < ahead.start or at + into.size > ahead.start + ahead.bytes.size {
    // It's taken out first, so that a read that fails leaves nothing behind.
    var bytes = replace(edit ahead.bytes, [])
    start = frame * @layout.frame_bytes()
    size = min(@opened_as.size - start, 2 * @layout.piece_pixels)
    bytes.truncate(size)
    bytes.grow_to(size, 0)
    @read_fully(start, edit bytes)
    @fail_if_changed()
    ahead = ReadAhead { start, bytes }
  }

  into.copy_from(ahead.bytes[at - ahead.start..at - ahead.start + into.size])
}

// Reads the pixels of a piece that are `wanted`, which is counted from its start, into their
// places.
fn Clip.load(self, frame: Size, piece: Span, wanted: Span, edit scratch: Scratch) {
  for plane in Plane.all {
    edit into = scratch.planes.bytes_of(plane, wanted.start, wanted.end, @limits.depth)
    @read(frame, plane, piece.start + wanted.start, edit into, edit scratch.ahead)
  }
}

// How many pixels a product has in a part of a frame, and what each method would do to them.
pub data Finding { pixels: Int = 0, comparison: Comparison = Comparison {} }

pub fn Finding.add(edit self, pixels: Int, comparison: Comparison) {
  @pixels += pixels
  @comparison = @comparison.plus(comparison)
}

// The first pass tries both methods on each product. It reads only the rows that they're in.
pub fn Clip.try_methods(
  self,
  band: Band,
  products: [Product],
  edit scratch: Scratch,
) -> List<Finding> {
  boxes = products.map(product => product.boxes_in(band.frame))
  var findings = products.map(_ => Finding {})
  for index in 0..@layout.piece_count(band) {
    piece = @layout.piece_of(band, index)
    regions = boxes.map(own => spans_of(own, @layout.extent.width, piece))
    start = regions.filter_map(spans => spans.first()?.start).min() else continue
    end = regions.filter_map(spans => spans.last()?.end).max() else continue
    @load(band.frame, piece, Span { start, end }.with_partners(@layout.sampling), edit scratch)

    for i, spans in regions {
      if spans.is_empty() { continue }
      found = measure.compare(scratch.planes, spans, @limits, edit scratch.suspects) catch _ {
        fail BadClip.sample_too_large(band.frame)
      }

      findings[i].add(spans.sum(span => span.end - span.start), found)
    }
  }

  findings
}

// The corrections to a band, which say where they belong and what they do.
pub type BandPatch {
  pub readonly band: Band,
  pub readonly limits: Limits,
  pub readonly method: Method,
  pieces: List<PiecePatch>,
}
  claim every piece in @pieces { piece.patch.fits(@limits, @method) }

// The second pass makes a patch for each piece, by the shot's method. It reuses the memory of any
// patch that it's given.
pub fn Clip.make_patch(
  self,
  band: Band,
  method: Method,
  take spent: BandPatch?,
  edit scratch: Scratch,
) -> BandPatch {
  require scratch.planes.sampling == @layout.sampling

  claim if succeeds {
    result.band == band and result.method == method and result.limits == @limits
  }

  // Every piece of the band is patched, from its own place in its own frame.
  claim before Clip.load(_, frame, piece, wanted, _) {
    frame == band.frame
      and piece == @layout.piece_of(band, Clip.load.calls.size)
      and wanted == Span { start: 0, end: piece.end - piece.start }
  }

  claim if succeeds { @is_covered_by(result) }

  var pieces: List<PiecePatch> = if take spent is some(patch) { take patch.pieces } else { [] }
  count = @layout.piece_count(band)
  pieces.truncate(count)
  pieces.grow_to(count, PiecePatch())
  for i in 0..count {
    invariant pieces.size == count and Clip.load.calls.size == i
    invariant scratch.planes.sampling == @layout.sampling
    invariant every done in 0..i {
      pieces[done].patch.fits(@limits, method) and @is_all_of(pieces[done], band, done)
    }

    piece = @layout.piece_of(band, i)
    @load(band.frame, piece, Span { start: 0, end: piece.size() }, edit scratch)
    pieces[i].remake(
      scratch.planes,
      piece.size(),
      @limits,
      method,
      @key,
      edit scratch.suspects,
    ) catch _ {
      fail BadClip.sample_too_large(band.frame)
    }
  }

  BandPatch { band, limits: @limits, method, pieces }
}

// Whether a patch has all the pixels of its band.
fn Clip.is_covered_by(self, patch: BandPatch) -> Bool {
  patch.pieces.size == @layout.piece_count(patch.band)
    and every i, piece in patch.pieces { @is_all_of(piece, patch.band, i) }
}

fn Clip.is_all_of(self, piece: PiecePatch, band: Band, index: Size) -> Bool {
  piece.size == @layout.piece_of(band, index).size() and piece.patch.sampling == @layout.sampling
}

pub fn Clip.new_write_buffer(self) -> List<u8> {
  List.filled(@layout.buffer_bytes(@layout.band_pixels()), u8(0))
}

// The third pass writes a frame, given each band's patch.
pub fn Clip.write_frame(
  self,
  frame: Size,
  method: Method,
  patches: [BandPatch],
  edit buffer: [u8],
  edit scratch: Scratch,
  write: fn([u8]) fails io.Error,
) {
  require patches.size == @layout.frame_bands()
  require every index, patch in patches {
    patch.band == Band { frame, index }
      and patch.method == method
      and patch.limits == @limits
      and @is_covered_by(patch)
  }

  for plane in Plane.all {
    for patch in patches {
      span = @layout.span_of(patch.band)
      end = @layout.bytes_for(plane, span.size())
      @read(frame, plane, span.start, edit buffer[..end], edit scratch.ahead)

      // Reading ahead checks this too.
      if not @has_tiny_frames() { @fail_if_changed() }
      @correct(patch, plane, edit buffer) catch _ { fail @file.error(:changed) }
      write(buffer[..end])
    }
  }
}

fn Clip.correct(self, patch: BandPatch, plane: Plane, edit buffer: [u8]) {
  // Each piece's samples are checked and corrected by its own patch.
  claim if succeeds {
    every i in 0..patch.pieces.size { @has_corrected(patch, i, plane, buffer, old buffer) }
  }

  for i, piece in patch.pieces {
    invariant every done in 0..i { @has_corrected(patch, done, plane, buffer, old buffer) }
    invariant every at in i * @layout.bytes_for(plane, @layout.piece_pixels)..buffer.size {
      buffer[at] == (old buffer)[at]
    }

    slot = @layout.slot_of(i, plane, buffer.size)
    piece.apply(plane, @limits.depth, @key, edit buffer[slot.start..slot.end])
  }
}

spec fn Clip.has_corrected(
  self,
  patch: BandPatch,
  i: Int,
  plane: Plane,
  now: [u8],
  was: [u8],
) -> Bool {
  piece_bytes = @layout.sampling.size_of(plane, @layout.piece_pixels, @limits.depth)
  (start, end) = (i * piece_bytes, min((i + 1) * piece_bytes, now.size))
  0 <= i < patch.pieces.size
    and 0 <= start <= end
    and now.size == was.size
    and patch.pieces[i].has_corrected(now[start..end], was[start..end], plane, @limits.depth, @key)
}

// A file that's still being recorded may have been measured as one thing and corrected as another.
pub fn Clip.fail_if_changed(self) {
  if @file.stat() != @opened_as { fail @file.error(:changed) }
}
