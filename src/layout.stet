// Where a frame's samples are in the file, and how it's cut up to be worked on.
//
// A frame is cut by position, with its rows laid end to end. From the largest part to the smallest:
// - A *band* is 4 pieces. It's one job for one core, and each plane is written a band at a time.
// - A *piece* is 32,768 pixels, which are read together and fit in a core's cache. Each has its own
//   patch and fingerprints (pieces.stet).
// - A *group* is 32 pixels in a row, with a mask of those that may be outside the limits
//   (groups.stet). Those are the *suspects* (suspects.stet).
//
// A piece's suspects are then packed together, whichever groups they came from:
// - A *block* is 32 suspects, one for each lane of the vector code that fits them (blocks.stet).
// - A *sheet* is 4 KB of a piece's *patch*. It holds some groups, and their suspects once they're
//   fitted, until they're put back in their places as the piece is written (patches.stet).
import ./frames { Extent, Plane, Sampling }
import ./groups { group_pixels }
import ./regions { Span }
import ./signal { Depth }

// Tests use smaller pieces than usual.
pub type PieceSize = Int where 0 < it <= 1 << 18, it % group_pixels == 0
pub const usual_piece_pixels = 32 * 1024

pub const band_pieces = 4

pub data Band { frame: Size, index: Size }

pub data Layout { extent: Extent, sampling: Sampling, depth: Depth, piece_pixels: PieceSize }

pub fn Layout.frame_pixels(self) -> Size { @extent.width * @extent.height }

// How many bytes of that plane a number of pixels take.
pub fn Layout.bytes_for(self, plane: Plane, pixels: Int) -> Int {
  @sampling.bytes_for(plane, pixels, @depth)
}

pub fn Layout.frame_bytes(self) -> Size {
  @bytes_for(:luma, @frame_pixels()) + 2 * @bytes_for(:blue, @frame_pixels())
}

// Where a plane begins in a frame's bytes.
fn Layout.start_of(self, plane: Plane) -> Int {
  match plane {
    :luma => 0
    :blue => @bytes_for(:luma, @frame_pixels())
    :red => @bytes_for(:luma, @frame_pixels()) + @bytes_for(:blue, @frame_pixels())
  }
}

// Where a pixel's sample is in the file.
pub fn Layout.position_of(self, frame: Size, plane: Plane, pixel: Int) -> Int {
  frame * @frame_bytes() + @start_of(plane) + @bytes_for(plane, pixel)
}

pub fn Layout.band_pixels(self) -> Size { band_pieces * @piece_pixels }

pub fn Layout.frame_bands(self) -> Size { @frame_pixels().ceil_div(@band_pixels()) }

pub fn Layout.span_of(self, band: Band) -> Span {
  start = band.index * @band_pixels()
  Span { start, end: min(start + @band_pixels(), @frame_pixels()) }
}

pub fn Layout.piece_count(self, band: Band) -> Size {
  @span_of(band).size().ceil_div(@piece_pixels)
}

pub fn Layout.piece_of(self, band: Band, index: Size) -> Span {
  whole = @span_of(band)
  start = whole.start + index * @piece_pixels
  Span { start, end: min(start + @piece_pixels, whole.end) }
}

// Every pixel of a frame is in a piece of one of its bands, so patching them all misses none.
claim every layout: Layout, frame: Size, pixel: Size {
  if pixel < layout.frame_pixels() {
    band = Band { frame, index: pixel / layout.band_pixels() }
    index = pixel % layout.band_pixels() / layout.piece_pixels
    band.index < layout.frame_bands()
      and index < layout.piece_count(band)
      and layout.piece_of(band, index).start <= pixel < layout.piece_of(band, index).end
  }
}

// Returns the size of a buffer for one plane of up to that many of a frame's pixels.
pub fn Layout.buffer_bytes(self, pixels: Size) -> Size {
  min(pixels, @frame_pixels()).round_up(group_pixels) * @depth.sample_bytes
}

// Where a piece is in a buffer for one plane of a band.
pub fn Layout.slot_of(self, piece: Size, plane: Plane, buffer_bytes: Size) -> Span {
  piece_bytes = @bytes_for(plane, @piece_pixels)
  Span { start: piece * piece_bytes, end: min((piece + 1) * piece_bytes, buffer_bytes) }
}
