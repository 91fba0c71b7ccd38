// The three passes that are made over a clip, a band at a time: measuring, patching and writing.
// pipeline.stet runs them side by side.
import io
import ./clips { BadClip, Clip, ReadAhead }
import ./fingerprints { Key }
import ./frames { Plane, Planes }
import ./layout { Band }
import ./measure
import ./pieces { PiecePatch }
import ./regions { Span, spans_of }
import ./shots { Product }
import ./signal { Limits, Method }
import ./suspects { Suspects }
import ./tallies { Comparison }

pub type Passes { pub readonly clip: Clip, limits: Limits, key: Key }
  where clip.layout.depth == limits.depth

pub fn Passes.new(take clip: Clip, limits: Limits) -> Passes {
  require clip.layout.depth == limits.depth

  largest_piece = min(clip.layout.piece_pixels, clip.layout.frame_pixels())
  key = Key.random(clip.layout.bytes_for(:luma, largest_piece))
  Passes { clip, limits, key }
}

// The room that one core needs to work in.
pub type Scratch { planes: Planes, suspects: Suspects, ahead: ReadAhead }

pub fn Passes.new_scratch(self) -> Scratch {
  Scratch {
    planes: Planes(@clip.layout.buffer_bytes(@clip.layout.piece_pixels), @clip.layout.sampling),
    suspects: Suspects(),
    ahead: ReadAhead(),
  }
}

// Reads the pixels of a piece that are `wanted`, which is counted from its start, into their
// places.
fn Passes.load(self, frame: Size, piece: Span, wanted: Span, edit scratch: Scratch) {
  for plane in Plane.all {
    edit into = scratch.planes.bytes_of(plane, wanted.start, wanted.end, @limits.depth)
    @clip.read(frame, plane, piece.start + wanted.start, edit into, edit scratch.ahead)
  }
}

// How many pixels a product has in a part of a frame, and what each method would do to them.
pub data Finding { pixels: Int = 0, comparison: Comparison = Comparison {} }

pub fn Finding.add(edit self, pixels: Int, comparison: Comparison) {
  @pixels += pixels
  @comparison = @comparison.plus(comparison)
}

// The first pass tries both methods on each product. It reads only the rows that they're in.
pub fn Passes.try_methods(
  self,
  band: Band,
  products: [Product],
  edit scratch: Scratch,
) -> List<Finding> {
  boxes = products.map(product => product.boxes_in(band.frame))
  var findings = products.map(_ => Finding {})
  for index in 0..@clip.layout.piece_count(band) {
    piece = @clip.layout.piece_of(band, index)
    regions = boxes.map(own => spans_of(own, @clip.layout.extent.width, piece))
    start = regions.filter_map(spans => spans.first()?.start).min() else continue
    end = regions.filter_map(spans => spans.last()?.end).max() else continue
    @load(band.frame, piece, Span { start, end }.with_partners(@clip.layout.sampling), edit scratch)

    for i, spans in regions {
      if spans.is_empty() { continue }
      found = measure.compare(scratch.planes, spans, @limits, edit scratch.suspects) catch _ {
        fail BadClip.sample_too_large(band.frame)
      }

      findings[i].add(spans.sum(span => span.end - span.start), found)
    }
  }

  findings
}

// The corrections to a band, which say where they belong and what they do.
pub type BandPatch {
  pub readonly band: Band,
  pub readonly limits: Limits,
  pub readonly method: Method,
  pieces: List<PiecePatch>,
}
  claim every piece in @pieces { piece.patch.fits(@limits, @method) }

// The second pass makes a patch for each piece, by the shot's method. It reuses the memory of any
// patch that it's given.
pub fn Passes.make_patch(
  self,
  band: Band,
  method: Method,
  take spent: BandPatch?,
  edit scratch: Scratch,
) -> BandPatch {
  require scratch.planes.sampling == @clip.layout.sampling

  claim if succeeds {
    result.band == band and result.method == method and result.limits == @limits
  }

  // Every piece of the band is patched, from its own place in its own frame.
  claim before Passes.load(_, frame, piece, wanted, _) {
    frame == band.frame
      and piece == @clip.layout.piece_of(band, Passes.load.calls.size)
      and wanted == Span { start: 0, end: piece.end - piece.start }
  }

  claim if succeeds { @is_covered_by(result) }

  var pieces: List<PiecePatch> = if take spent is some(patch) { take patch.pieces } else { [] }
  count = @clip.layout.piece_count(band)
  pieces.truncate(count)
  pieces.grow_to(count, PiecePatch())
  for i in 0..count {
    invariant pieces.size == count and Passes.load.calls.size == i
    invariant scratch.planes.sampling == @clip.layout.sampling
    invariant every done in 0..i {
      pieces[done].patch.fits(@limits, method) and @is_all_of(pieces[done], band, done)
    }

    piece = @clip.layout.piece_of(band, i)
    @load(band.frame, piece, Span { start: 0, end: piece.size() }, edit scratch)
    pieces[i].remake(
      scratch.planes,
      piece.size(),
      @limits,
      method,
      @key,
      edit scratch.suspects,
    ) catch _ {
      fail BadClip.sample_too_large(band.frame)
    }
  }

  BandPatch { band, limits: @limits, method, pieces }
}

// Whether a patch has all the pixels of its band.
fn Passes.is_covered_by(self, patch: BandPatch) -> Bool {
  patch.pieces.size == @clip.layout.piece_count(patch.band)
    and every i, piece in patch.pieces { @is_all_of(piece, patch.band, i) }
}

fn Passes.is_all_of(self, piece: PiecePatch, band: Band, index: Size) -> Bool {
  piece.size == @clip.layout.piece_of(band, index).size()
    and piece.patch.sampling == @clip.layout.sampling
}

pub fn Passes.new_write_buffer(self) -> List<u8> {
  List.filled(@clip.layout.buffer_bytes(@clip.layout.band_pixels()), u8(0))
}

// The third pass writes a frame, given each band's patch.
pub fn Passes.write_frame(
  self,
  frame: Size,
  method: Method,
  patches: [BandPatch],
  edit buffer: [u8],
  edit scratch: Scratch,
  write: fn([u8]) fails io.Error,
) {
  require patches.size == @clip.layout.frame_bands()
  require every index, patch in patches {
    patch.band == Band { frame, index }
      and patch.method == method
      and patch.limits == @limits
      and @is_covered_by(patch)
  }

  for plane in Plane.all {
    for patch in patches {
      span = @clip.layout.span_of(patch.band)
      end = @clip.layout.bytes_for(plane, span.size())
      @clip.read(frame, plane, span.start, edit buffer[..end], edit scratch.ahead, is_checked: true)
      @correct(patch, plane, edit buffer) catch _ { fail @clip.changed() }
      write(buffer[..end])
    }
  }
}

fn Passes.correct(self, patch: BandPatch, plane: Plane, edit buffer: [u8]) {
  // Each piece's samples are checked and corrected by its own patch.
  claim if succeeds {
    every i in 0..patch.pieces.size { @has_corrected(patch, i, plane, buffer, old buffer) }
  }

  for i, piece in patch.pieces {
    invariant every done in 0..i { @has_corrected(patch, done, plane, buffer, old buffer) }
    invariant every at in i * @clip.layout.bytes_for(plane, @clip.layout.piece_pixels)
        ..buffer.size {
      buffer[at] == (old buffer)[at]
    }

    slot = @clip.layout.slot_of(i, plane, buffer.size)
    piece.apply(plane, @limits.depth, @key, edit buffer[slot.start..slot.end])
  }
}

spec fn Passes.has_corrected(
  self,
  patch: BandPatch,
  i: Int,
  plane: Plane,
  now: [u8],
  was: [u8],
) -> Bool {
  piece_bytes = @clip.layout.sampling.size_of(plane, @clip.layout.piece_pixels, @limits.depth)
  (start, end) = (i * piece_bytes, min((i + 1) * piece_bytes, now.size))
  0 <= i < patch.pieces.size
    and 0 <= start <= end
    and now.size == was.size
    and patch.pieces[i].has_corrected(now[start..end], was[start..end], plane, @limits.depth, @key)
}
