// Raw planar frames, and how their samples are laid out.
import ./numbers { parse_pair }
import ./signal { Depth, Pixel }

// Far beyond any picture, and small enough that a frame's size in bytes can't overflow.
pub type Side = Int where 1 <= it <= 1 << 24

pub data Extent { width: Side, height: Side }

pub Extent is Shown {
  fn text(self) -> Text { "{@width}x{@height}" }
}

pub Extent is FromText {
  misfit = "has to be a size such as 1920x1080"

  fn read(text: Str) -> Extent? {
    (width, height) = try parse_pair(text, 'x')
    Extent { width: try Side.of(width), height: try Side.of(height) }
  }
}

// A frame's planes, in the order that they have in the file.
pub type Plane = luma | blue | red

// Whether each pixel has its own chroma, as in 4:4:4, or each pair does, as in 4:2:2. A frame of
// pairs has an even width, so each pixel at an even position in it is paired with the next.
pub table Sampling | title: Str {
  full             | "444"
  paired           | "422"
}

pub Sampling is Shown {
  fn text(self) -> Text { @title }
}

pub Sampling is FromText {
  misfit = "has to be 444 or 422"

  fn read(text: Str) -> Sampling? { Sampling.all.first_where(sampling => sampling.title == text) }
}

pub inline fn Sampling.halves(self, plane: Plane) -> Bool { self is :paired and plane is not :luma }

// Turns a pixel's position into its sample's in that plane, or an amount of luma into one of that
// plane.
pub inline fn Sampling.in_plane(self, plane: Plane, at: Int) -> Int {
  if @halves(plane) { at / 2 } else { at }
}

// How many bytes of that plane a number of pixels take.
pub inline fn Sampling.bytes_for(self, plane: Plane, pixels: Int, depth: Depth) -> Int {
  @in_plane(plane, pixels) * depth.sample_bytes
}

// Whether a run of pixels that began or ended there would split a pair.
pub inline fn Sampling.splits(self, at: Int) -> Bool { self is :paired and at % 2 != 0 }

// The Y', Cb and Cr of a frame, or of a run of its pixels, as they are in the file. A 10-bit sample
// is two bytes, low first.
pub data Planes { luma: List<u8>, blue: List<u8>, red: List<u8>, sampling: Sampling }

pub fn Planes.new(luma_bytes: Size, sampling: Sampling) -> Planes {
  chroma = List.filled(sampling.in_plane(:blue, luma_bytes), u8(0))
  Planes { luma: List.filled(luma_bytes, u8(0)), blue: chroma, red: chroma, sampling }
}

pub fn Planes.samples(self, plane: Plane) -> edit List<u8> {
  match plane {
    :luma => @luma
    :blue => @blue
    :red => @red
  }
}

// Returns one plane of the pixels from `start` up to `end`.
pub fn Planes.bytes_of(self, plane: Plane, start: Int, end: Int, depth: Depth) -> edit [u8] {
  @samples(plane)[@sampling.bytes_for(plane, start, depth)..@sampling.bytes_for(plane, end, depth)]
}

// These say what a plane's bytes mean, for claims.
pub spec fn sample_at(bytes: [u8], at: Int, depth: Depth) -> Int {
  match depth {
    :eight => Int(bytes.get(at) else 0)
    :ten => Int(bytes.get(2 * at) else 0) + 256 * Int(bytes.get(2 * at + 1) else 0)
  }
}

// Which of a plane's samples the pixel at that position has.
pub spec fn Sampling.sample_for(self, plane: Plane, at: Int) -> Int {
  if self is :full or plane is :luma { at } else { at / 2 }
}

// How many bytes hold all of that plane's samples for a number of pixels.
pub spec fn Sampling.size_of(self, plane: Plane, pixels: Int, depth: Depth) -> Int {
  @sample_for(plane, pixels) * depth.sample_bytes
}

// The first pixel that has that sample.
pub spec fn Sampling.pixel_with(self, plane: Plane, sample: Int) -> Int {
  if self is :full or plane is :luma { sample } else { 2 * sample }
}

pub spec fn sample_of(pixel: Pixel, plane: Plane, depth: Depth) -> Int {
  match plane {
    :luma => pixel.luma
    :blue => pixel.blue + depth.neutral
    :red => pixel.red + depth.neutral
  }
}

pub spec fn is_of_depth(pixel: Pixel, depth: Depth) -> Bool {
  pixel.luma <= depth.max_level
    and -depth.neutral <= pixel.blue < depth.neutral
    and -depth.neutral <= pixel.red < depth.neutral
}

// Whether a frame could hold the pixels, so that in 4:2:2 they're whole pairs that share a chroma.
pub spec fn Sampling.can_hold(self, pixels: [Pixel]) -> Bool {
  if self is :full { return true }
  pixels.size % 2 == 0 and every at in 0..pixels.size {
    pixels[at].blue == pixels[at / 2 * 2].blue and pixels[at].red == pixels[at / 2 * 2].red
  }
}

// Whether the bytes begin with that plane of the pixels.
pub spec fn is_plane_of(
  bytes: [u8],
  pixels: [Pixel],
  plane: Plane,
  depth: Depth,
  sampling: Sampling,
) -> Bool {
  sampling.size_of(plane, pixels.size, depth) <= bytes.size and every at in 0..pixels.size {
    sample_at(bytes, sampling.sample_for(plane, at), depth) == sample_of(pixels[at], plane, depth)
  }
}

pub spec fn pixel_at(
  luma: [u8],
  blue: [u8],
  red: [u8],
  at: Int,
  depth: Depth,
  sampling: Sampling,
) -> Pixel {
  pixel_of(
    u16(sample_at(luma, at, depth)),
    u16(sample_at(blue, sampling.sample_for(:blue, at), depth)),
    u16(sample_at(red, sampling.sample_for(:red, at), depth)),
    depth,
  )
}

pub spec fn Planes.pixels(self, depth: Depth) -> [Pixel] {
  range_list(0, @luma.size / depth.sample_bytes)
    .map(at => pixel_at(@luma, @blue, @red, at, depth, @sampling))
}

// Whether none of a pixel's samples is over 1023.
pub spec fn is_in_range(
  luma: [u8],
  blue: [u8],
  red: [u8],
  at: Int,
  depth: Depth,
  sampling: Sampling,
) -> Bool {
  sample_at(luma, at, depth) <= 1023
    and sample_at(blue, sampling.sample_for(:blue, at), depth) <= 1023
    and sample_at(red, sampling.sample_for(:red, at), depth) <= 1023
}

// A sample has more bits than its depth allows, so the frames aren't what they were said to be.
pub data SampleTooLarge {}

// Any bits beyond the depth are ignored.
pub inline fn pixel_of(luma: u16, blue: u16, red: u16, depth: Depth) -> Pixel {
  match depth {
    :eight => Pixel {
      luma: i32(luma & 255),
      blue: i32(blue & 255) - 128,
      red: i32(red & 255) - 128,
    }
    :ten => Pixel {
      luma: i32(luma & 1023),
      blue: i32(blue & 1023) - 512,
      red: i32(red & 1023) - 512,
    }
  }
}

// Calls `work` with constants, so that each form of frame gets its own copy of the code.
pub inline fn specialize<T, E>(
  depth: Depth,
  sampling: Sampling,
  work: fn(Depth, Sampling) -> T fails E,
) -> T {
  match (depth, sampling) {
    (:eight, :full) => work(:eight, :full)
    (:ten, :full) => work(:ten, :full)
    (:eight, :paired) => work(:eight, :paired)
    (:ten, :paired) => work(:ten, :paired)
  }
}

pub inline fn load_samples<n>(bytes: [u8], depth: Depth) -> [u16; n] {
  require bytes.size == n * depth.sample_bytes
  claim every k in 0..n { result[k] == sample_at(bytes, k, depth) }

  var row = [u16(0); n]
  if depth is :eight {
    for k in 0..n { row[k] = u16(bytes[k]) }
  } else {
    for k in 0..n { row[k] = bytes.load_le16(2 * k) }
  }

  row
}

// A fitted luma is within the limits, and a chroma has only moved toward gray, so no bit is lost.
pub inline fn store_samples<n>(edit bytes: [u8], depth: Depth, row: [u16; n]) {
  require bytes.size == n * depth.sample_bytes
  claim every k in 0..n {
    sample_at(bytes, k, depth) == Int(row[k]) % (1 << (8 * depth.sample_bytes))
  }

  if depth is :eight {
    for k in 0..n { bytes[k] = u8.wrap(row[k]) }
  } else {
    for k in 0..n { bytes.store_le16(2 * k, row[k]) }
  }
}

// Says what it does to a plane's samples to change just the bytes of those from `start` to `end`.
pub proof fn samples_change_within(now: [u8], before: [u8], start: Int, end: Int, depth: Depth) {
  spec (from, to) = (start * depth.sample_bytes, end * depth.sample_bytes)

  require 0 <= start <= end, to <= now.size, now.size == before.size
  require every i in 0..now.size { from <= i < to or now[i] == before[i] }

  claim every at: Int {
    start <= at < end or sample_at(now, at, depth) == sample_at(before, at, depth)
  }

  claim every at in start..end {
    sample_at(now, at, depth) == sample_at(now[from..to], at - start, depth)
  }

  claim every at in start..end {
    sample_at(before, at, depth) == sample_at(before[from..to], at - start, depth)
  }
}
