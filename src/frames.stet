// Raw planar frames, and correcting one on all cores.
import parallel
import cpu/simd512
import ./blocks { Block, Row, lanes }
import ./numbers { parse_pair }
import ./signal { Depth, Limits, Method }

// Far beyond any picture, and small enough that a frame's size in bytes can't overflow.
pub type Side = Int where 1 <= it <= 1 << 24

pub data Extent { width: Side, height: Side }

pub Extent is Shown {
  fn text(self) -> Text { "{@width}x{@height}" }
}

pub Extent is FromText {
  misfit = "has to be a size such as 1920x1080"

  fn read(text: Str) -> Extent? {
    (width, height) = try parse_pair(text, 'x')
    Extent { width: try Side.of(width), height: try Side.of(height) }
  }
}

// The planes of Y', Cb and Cr, as they are in the file. A 10-bit sample is two bytes, low first.
pub data Frame { luma: List<u8>, blue: List<u8>, red: List<u8> }

pub fn Frame.new(plane_bytes: Size) -> Frame {
  plane = List.filled(plane_bytes, u8(0))
  Frame { luma: plane, blue: plane, red: plane }
}

// A sample has more bits than its depth allows, so the frames aren't what they were said to be.
pub data SampleTooLarge {}

// How much of each plane one core takes at a time. It's a whole number of blocks at either depth.
const band_bytes = 64 * 1024

pub const max_block_bytes = 2 * lanes

inline fn load_row(plane: [u8], at: Size, depth: Depth) -> Row {
  var row = [i32(0); lanes]
  if depth is :eight {
    bytes = plane[at..at + lanes]
    for k in 0..lanes { row[k] = i32(bytes[k]) }
  } else {
    bytes = plane[at..at + 2 * lanes]
    for k in 0..lanes { row[k] = i32(bytes.load_le16(2 * k)) }
  }

  row
}

// A fitted luma is within the limits, and a chroma has only moved toward gray, so no bit is lost.
inline fn store_row(edit plane: [u8], at: Size, depth: Depth, row: Row, plus: i32) {
  if depth is :eight {
    edit bytes = plane[at..at + lanes]
    for k in 0..lanes { bytes[k] = u8.wrap(row[k] +% plus) }
  } else {
    edit bytes = plane[at..at + 2 * lanes]
    for k in 0..lanes { bytes.store_le16(2 * k, u16.wrap(row[k] +% plus)) }
  }
}

// Loads the block that begins at byte `at` of each plane.
pub inline fn load_block(luma: [u8], blue: [u8], red: [u8], at: Size, depth: Depth) -> Block {
  var block = Block {
    luma: load_row(luma, at, depth),
    blue: load_row(blue, at, depth),
    red: load_row(red, at, depth),
  }

  var bits = i32(0)
  for k in 0..lanes { bits |= block.luma[k] | block.blue[k] | block.red[k] }
  if bits > depth.max_level { fail SampleTooLarge {} }

  for k in 0..lanes { block.blue[k] = block.blue[k] -% depth.neutral }
  for k in 0..lanes { block.red[k] = block.red[k] -% depth.neutral }
  block
}

// Corrects planes that hold a whole number of blocks. A block that's within the limits is only
// read.
simd fn correct_blocks(
  edit luma: [u8],
  edit blue: [u8],
  edit red: [u8],
  limits: Limits,
  method: Method,
) {
  simd512.enable()

  depth = limits.depth
  var at: Size = 0
  while at < luma.size {
    block = load_block(luma, blue, red, at, depth)
    if not block.is_within(limits) {
      // Each arm gets its own copy of the code. With a variable method, part of it stays scalar.
      fitted = match method {
        :toward_gray => block.fitted(limits, :toward_gray)
        :brightness => block.fitted(limits, :brightness)
      }

      store_row(edit luma, at, depth, fitted.luma, 0)
      store_row(edit blue, at, depth, fitted.blue, depth.neutral)
      store_row(edit red, at, depth, fitted.red, depth.neutral)
    }

    at += lanes * depth.sample_bytes
  }
}

// Returns up to a block's worth of a plane, followed by zeros.
fn padded(tail: [u8]) -> [u8; max_block_bytes] {
  var bytes = [u8(0); max_block_bytes]
  bytes[..tail.size].copy_from(tail)
  bytes
}

fn correct_band(edit luma: [u8], edit blue: [u8], edit red: [u8], limits: Limits, method: Method) {
  left_over = luma.size % max_block_bytes
  end = luma.size - left_over
  correct_blocks(edit luma[..end], edit blue[..end], edit red[..end], limits, method)
  if left_over == 0 { return }

  var last_luma = padded(luma[end..])
  var last_blue = padded(blue[end..])
  var last_red = padded(red[end..])
  correct_blocks(edit last_luma, edit last_blue, edit last_red, limits, method)
  luma[end..].copy_from(last_luma[..left_over])
  blue[end..].copy_from(last_blue[..left_over])
  red[end..].copy_from(last_red[..left_over])
}

// Brings every pixel inside the limits. If it fails, some pixels may have been corrected.
pub fn Frame.correct(edit self, limits: Limits, method: Method) {
  require @blue.size == @luma.size, @red.size == @luma.size

  edit luma = @luma[..]
  edit blue = @blue[..]
  edit red = @red[..]
  parallel.each_index(luma.size.ceil_div(band_bytes), band => {
    correct_band(
      edit luma.chunk_up_to(band, band_bytes),
      edit blue.chunk_up_to(band, band_bytes),
      edit red.chunk_up_to(band, band_bytes),
      limits,
      method,
    )
  })
}
