// A file of raw frames, and the three passes that are made over it.
import io
import ./fingerprints { Fingerprint, Key }
import ./frames { Extent, Plane, Planes }
import ./groups { group_pixels }
import ./measure
import ./patches { Patch }
import ./regions { Span, boxes_in, spans_of }
import ./shots { Product }
import ./signal { Limits, Method }
import ./suspects { Suspects }
import ./tallies { Comparison }

pub type BadClip = partial_frame(file_bytes: Size, frame_bytes: Int) | sample_too_large(frame: Int)

BadClip is Shown {
  fn text(self) -> Text {
    match self {
      :partial_frame(file_bytes, frame_bytes) =>
        "its {file_bytes} bytes aren't a whole number of {frame_bytes}-byte frames"
      :sample_too_large(frame) => "frame {frame} has a sample of more than 10 bits"
    }
  }
}

// A piece is as many of a frame's pixels as are read and worked on at a time, which is few enough
// to stay in a core's cache. Tests use smaller ones.
pub type PieceSize = Int where 0 < it <= 1 << 18, it % group_pixels == 0
pub const usual_piece_pixels = 32 * 1024

// A band is as many pieces as one core takes on, and as are written at a time.
pub const band_pieces = 4

pub data Band { frame: Size, index: Size }

pub type Clip {
  file: io.File,
  opened_as: io.Stat,
  extent: Extent,
  limits: Limits,
  piece_pixels: PieceSize,
  key: Key,
  pub readonly frame_count: Size,
}

pub fn Clip.open(path: Path, extent: Extent, limits: Limits, piece_pixels: PieceSize) -> Clip {
  file = io.open(path)
  opened_as = file.stat()
  if opened_as.kind is not :file {
    fail file.error(if opened_as.kind is :folder { :is_folder } else { :not_file })
  }

  frame_bytes = 3 * extent.width * extent.height * limits.depth.sample_bytes
  if opened_as.size % frame_bytes != 0 { fail BadClip.partial_frame(opened_as.size, frame_bytes) }
  key = Key.random(min(piece_pixels, extent.width * extent.height) * limits.depth.sample_bytes)
  frame_count = opened_as.size / frame_bytes
  Clip { file, opened_as, extent, limits, piece_pixels, key, frame_count }
}

pub fn Clip.frame_pixels(self) -> Size { @extent.width * @extent.height }

pub fn Clip.frame_bytes(self) -> Size { 3 * @frame_pixels() * @limits.depth.sample_bytes }

pub fn Clip.frame_bands(self) -> Size { @frame_pixels().ceil_div(@band_pixels()) }

fn Clip.band_pixels(self) -> Size { band_pieces * @piece_pixels }

// Tiny frames are read many at a time, and done sooner than they could be handed to another core.
pub fn Clip.has_tiny_frames(self) -> Bool { 8 * @frame_pixels() < @piece_pixels }

fn Clip.span_of(self, band: Band) -> Span {
  start = band.index * @band_pixels()
  Span { start, end: min(start + @band_pixels(), @frame_pixels()) }
}

fn Clip.pieces_of(self, band: Band) -> List<Span> {
  whole = @span_of(band)
  List.filled_by((whole.end - whole.start).ceil_div(@piece_pixels), i => {
    start = whole.start + i * @piece_pixels
    Span { start, end: min(start + @piece_pixels, whole.end) }
  })
}

// Returns the size of a buffer for one plane of up to that many of a frame's pixels.
fn Clip.buffer_bytes(self, pixels: Size) -> Size {
  min(pixels, @frame_pixels()).round_up(group_pixels) * @limits.depth.sample_bytes
}

// The bytes of the file from `start` on.
data ReadAhead { start: Int = 0, bytes: List<u8> = [] }

// The room that one core needs to work in.
pub type Scratch { planes: Planes, suspects: Suspects, ahead: ReadAhead }

pub fn Clip.new_scratch(self) -> Scratch {
  Scratch {
    planes: Planes(@buffer_bytes(@piece_pixels)),
    suspects: Suspects(),
    ahead: ReadAhead {},
  }
}

fn Clip.read_fully(self, at: Int, edit into: [u8]) {
  if @file.read_at(at, edit into) < into.size { fail @file.error(:changed) }
}

// Fills `into` with the samples of one plane, from that pixel on.
fn Clip.read(self, frame: Size, plane: Plane, pixel: Int, edit into: [u8], edit ahead: ReadAhead) {
  at = ((3 * frame + Int(plane)) * @frame_pixels() + pixel) * @limits.depth.sample_bytes
  if not @has_tiny_frames() { return @read_fully(at, edit into) }

  if at < ahead.start or at + into.size > ahead.start + ahead.bytes.size {
    // It's taken out first, so that a read that fails leaves nothing behind.
    var bytes = replace(edit ahead.bytes, [])
    start = frame * @frame_bytes()
    size = min(@opened_as.size - start, 2 * @piece_pixels)
    bytes.truncate(size)
    bytes.grow_to(size, 0)
    @read_fully(start, edit bytes)
    @fail_if_changed()
    ahead = ReadAhead { start, bytes }
  }

  into.copy_from(ahead.bytes[at - ahead.start..at - ahead.start + into.size])
}

// Reads the pixels of a piece that are `wanted`, which is counted from its start, into their
// places.
fn Clip.load(self, frame: Size, piece: Span, wanted: Span, edit scratch: Scratch) {
  size = @limits.depth.sample_bytes
  (first, from, to) = (piece.start + wanted.start, wanted.start * size, wanted.end * size)
  for plane in Plane.all {
    @read(frame, plane, first, edit scratch.planes.samples(plane)[from..to], edit scratch.ahead)
  }
}

// How many pixels a product has in a part of a frame, and what each method would do to them.
pub data Finding { pixels: Int = 0, comparison: Comparison = Comparison {} }

pub fn Finding.add(edit self, pixels: Int, comparison: Comparison) {
  @pixels += pixels
  @comparison = @comparison.plus(comparison)
}

// The first pass tries both methods on each product. It reads only the rows that they're in.
pub fn Clip.try_methods(
  self,
  band: Band,
  products: [Product],
  edit scratch: Scratch,
) -> List<Finding> {
  boxes = products.map(product => boxes_in(product, band.frame))
  var findings = products.map(_ => Finding {})
  for piece in @pieces_of(band) {
    regions = boxes.map(own => spans_of(own, @extent.width, piece))
    start = regions.filter_map(spans => spans.first()?.start).min() else continue
    end = regions.filter_map(spans => spans.last()?.end).max() else continue
    @load(band.frame, piece, Span { start, end }, edit scratch)

    for i, spans in regions {
      if spans.is_empty() { continue }
      found = measure.compare(scratch.planes, spans, @limits, edit scratch.suspects) catch _ {
        fail BadClip.sample_too_large(band.frame)
      }

      findings[i].add(spans.sum(span => span.end - span.start), found)
    }
  }

  findings
}

// A patch is only right for the pixels that it was made from, so it's kept with a fingerprint of
// each of their planes.
pub type PiecePatch { patch: Patch, made_from: [Fingerprint; 3] }

fn PiecePatch.new() -> PiecePatch {
  PiecePatch { patch: Patch(), made_from: [Fingerprint {}; 3] }
}

// The second pass makes a patch for each piece, by the shot's method. It reuses the memory of any
// patches that it's given.
pub fn Clip.make_patches(
  self,
  band: Band,
  method: Method,
  take patches: List<PiecePatch>,
  edit scratch: Scratch,
) -> List<PiecePatch> {
  pieces = @pieces_of(band)
  patches.truncate(pieces.size)
  patches.grow_to(pieces.size, PiecePatch())
  for i, piece in pieces {
    size = piece.end - piece.start
    @load(band.frame, piece, Span { start: 0, end: size }, edit scratch)
    edit own = patches[i]
    own.patch.remake(scratch.planes, size, @limits, method, edit scratch.suspects) catch _ {
      fail BadClip.sample_too_large(band.frame)
    }

    for plane in Plane.all {
      samples = scratch.planes.samples(plane)[..size * @limits.depth.sample_bytes]
      own.made_from[Int(plane)] = @key.fingerprint(samples)
    }
  }

  patches
}

pub fn Clip.new_write_buffer(self) -> List<u8> { List.filled(@buffer_bytes(@band_pixels()), u8(0)) }

// The third pass writes a frame, given each band's patches.
pub fn Clip.write_frame(
  self,
  frame: Size,
  patches: [List<PiecePatch>],
  edit buffer: [u8],
  edit scratch: Scratch,
  write: fn([u8]) fails io.Error,
) {
  depth = @limits.depth
  piece_bytes = @piece_pixels * depth.sample_bytes
  for plane in Plane.all {
    for index, own in patches {
      span = @span_of(Band { frame, index })
      end = (span.end - span.start) * depth.sample_bytes
      @read(frame, plane, span.start, edit buffer[..end], edit scratch.ahead)

      // Reading ahead checks this too.
      if not @has_tiny_frames() { @fail_if_changed() }
      for i, piece in own {
        // A change needn't show in the file's size or time, as when it's made through a memory map.
        samples = buffer[i * piece_bytes..min((i + 1) * piece_bytes, end)]
        if @key.fingerprint(samples) != piece.made_from[Int(plane)] { fail @file.error(:changed) }
        piece.patch.apply(plane, depth, edit buffer[i * piece_bytes..])
      }

      write(buffer[..end])
    }
  }
}

// A file that's still being recorded may have been measured as one thing and corrected as another.
pub fn Clip.fail_if_changed(self) {
  if @file.stat() != @opened_as { fail @file.error(:changed) }
}
