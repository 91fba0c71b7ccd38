// Sifts out the pixels that may be outside the limits, and packs them together, so that the costly
// vector code has work for every lane.
//
// The test is in 16-bit lanes, and so isn't exact. It never misses a pixel, and one that it
// suspects wrongly does no harm, since fitting leaves that as it is.
import masks
import cpu/simd512
import ./blocks { Packed, lanes, pack }
import ./frames { Planes, SampleTooLarge, load_samples, pixel_of }
import ./primaries { b_per_blue, g_per_blue, g_per_red, r_per_red }
import ./regions { Span }
import ./signal { Depth, Limits, Pixel }

// How many pixels are tested at a time.
pub const group_pixels = 32

// `mask` has a bit for each suspect among the 32 pixels from `start` on.
pub data Group { start: u32, mask: u32 }

// The suspects that have been found so far, in order.
pub type Suspects {
  pub readonly groups: List<Group> = [],
  pub readonly count: Size = 0,
  room: List<Packed> = [],  // Only the first `count` mean anything.
}

pub fn Suspects.new() -> Suspects { Suspects {} }

pub fn Suspects.pixels(self) -> [Packed] { @room[..@count] }

// Returns the suspects, and then enough of a gray that's within the limits to fill the last block.
pub fn Suspects.in_blocks(edit self, limits: Limits) -> edit [Packed] {
  end = @count.round_up(lanes)
  @room.grow_to(end, 0)
  @room[@count..end].fill(pack(Pixel {
    luma: max(limits.luma.low, limits.rgb.low),
    blue: 0,
    red: 0,
  }))

  @room[..end]
}

pub fn Suspects.clear(edit self) {
  @groups.clear()
  @count = 0
}

type Sample = i16 where 0 <= it <= 1023

// Returns about `chroma * factor`, in sixteenths of a level. It's low by under 1.25, and high by
// under 0.25.
inline fn sixteenths(chroma: i16, factor: i16) -> i16 {
  require -512 <= chroma <= 511

  i16((i32(chroma * 64) * i32(factor)) >> 16)
}

fn to_factor(value: F64) -> i16 {
  i16((value * 16_384.0).round().to_int_clamped(-32_768, 32_767))
}

const r_red = to_factor(r_per_red)
const b_blue = to_factor(b_per_blue)
const g_red = to_factor(g_per_red)
const g_blue = to_factor(g_per_blue)

// A value rounds to a limit if it's within 8 sixteenths of it. G' has two errors to allow for.
const sure_below = 7
const sure_above = 5

inline fn is_suspect(
  luma: Sample,
  blue: Sample,
  red: Sample,
  limits: Limits,
  depth: Depth,
) -> Bool {
  (cb, cr) = (blue - i16(depth.neutral), red - i16(depth.neutral))
  (r, b) = (sixteenths(cr, r_red), sixteenths(cb, b_blue))
  g = sixteenths(cr, g_red) + sixteenths(cb, g_blue)
  (luma * 16 + min(r, min(g, b)) < i16(limits.rgb.low) * 16 - sure_below)
    | (luma * 16 + max(r, max(g, b)) > i16(limits.rgb.high) * 16 + sure_above)
    | (luma < i16(limits.luma.low))
    | (luma > i16(limits.luma.high))
}

pub type Lane8 = u32 where it < 8

// For each mask of 8 lanes, the lanes that are set, in order.
const set_lanes: List<[Lane8; 8]> = List.filled_by(256, mask => {
  var found = [Lane8(0); 8], count = 0
  for lane in 0..8 {
    if mask >> lane & 1 == 0 { continue }
    found[count] = Lane8(lane)
    count += 1
  }

  found
})

// Moves the pixels in the mask to the start of `out`, and returns how many they are.
inline fn squeeze(pixels: [Packed; group_pixels], mask: u32, edit out: [Packed]) -> Size {
  require out.size == group_pixels

  var count: Size = 0
  for part in 0..4 {
    var eight = [Packed(0); 8], kept = [Packed(0); 8]
    for k in 0..8 { eight[k] = pixels[8 * part + k] }
    bits = u8((mask >> (8 * part)) & 255)
    order = set_lanes[Int(bits)]
    for k in 0..8 { kept[k] = eight[Int(order[k])] }
    out[count..count + 8].copy_from(kept)
    count += bits.count_ones()
  }

  count
}

// Looks at planes that hold a whole number of groups, but only at the lanes in `wanted`, and
// returns how many suspects it put in `room`. That has to have space for every pixel. Only a
// sample's low 10 bits are used, as it fails at the end if any had more.
inline fn sift_groups(
  luma: [u8],
  blue: [u8],
  red: [u8],
  start: Size,
  wanted: u32,
  limits: Limits,
  depth: Depth,
  edit groups: List<Group>,
  edit room: [Packed],
) -> Size {
  require blue.size == luma.size, red.size == luma.size

  group_bytes = group_pixels * depth.sample_bytes
  var count: Size = 0, bits = [u16(0); group_pixels]
  for index in 0..luma.size / group_bytes {
    ys = load_samples<group_pixels>(luma.chunk(index, group_bytes), depth)
    cbs = load_samples<group_pixels>(blue.chunk(index, group_bytes), depth)
    crs = load_samples<group_pixels>(red.chunk(index, group_bytes), depth)
    for k in 0..group_pixels { bits[k] |= ys[k] | cbs[k] | crs[k] }

    mask = wanted & masks.bitmask_x32(k => {
      is_suspect(i16(ys[k] & 1023), i16(cbs[k] & 1023), i16(crs[k] & 1023), limits, depth)
    })

    if mask == 0 { continue }
    groups.push(Group { start: u32(start + index * group_pixels), mask })

    var packed = [Packed(0); group_pixels]
    for k in 0..group_pixels { packed[k] = pack(pixel_of(ys[k], cbs[k], crs[k], depth)) }

    count += squeeze(packed, mask, edit room[count..count + group_pixels])
  }

  var all_bits = u16(0)
  for k in 0..group_pixels { all_bits |= bits[k] }
  if all_bits > 1023 { fail SampleTooLarge {} }
  count
}

simd fn Suspects.sift(
  edit self,
  luma: [u8],
  blue: [u8],
  red: [u8],
  start: Size,
  wanted: u32,
  limits: Limits,
) {
  simd512.enable()

  // Each arm gets its own copy of the code.
  edit room = @room[@count..]
  @count += match limits.depth {
    :eight => sift_groups(luma, blue, red, start, wanted, limits, :eight, edit @groups, edit room)
    :ten => sift_groups(luma, blue, red, start, wanted, limits, :ten, edit @groups, edit room)
  }
}

// Returns less than a group's worth of a plane, followed by zeros.
fn padded(tail: [u8]) -> [u8; 2 * group_pixels] {
  var bytes = [u8(0); 2 * group_pixels]
  bytes[..tail.size].copy_from(tail)
  bytes
}

// Adds the suspects among the span's pixels. If it fails, it may have added some.
pub fn Suspects.add(edit self, planes: Planes, span: Span, limits: Limits) {
  @room.grow_to(@count + (span.end - span.start).round_up(group_pixels), 0)

  left_over = (span.end - span.start) % group_pixels
  size = limits.depth.sample_bytes
  (from, last, to) = (span.start * size, (span.end - left_over) * size, span.end * size)
  @sift(
    planes.luma[from..last],
    planes.blue[from..last],
    planes.red[from..last],
    span.start,
    u32.max_value(),
    limits,
  )
  if left_over == 0 { return }

  (luma, blue, red) =
    (padded(planes.luma[last..to]), padded(planes.blue[last..to]), padded(planes.red[last..to]))
  end = group_pixels * size
  @sift(
    luma[..end],
    blue[..end],
    red[..end],
    span.end - left_over,
    (u32(1) << left_over) - 1,
    limits,
  )
}
