// Sifts out the pixels that may be outside the limits, and packs them together, so that the costly
// vector code has work for every lane.
//
// The test is in 16-bit lanes, and so isn't exact. It never misses a pixel, and one that it
// suspects wrongly does no harm, since fitting leaves that as it is. In 4:2:2 a suspect's
// partner is taken with it, since they're fitted together.
part proofs/suspects

import masks
import cpu/simd512
import ./blocks { Packed, lanes, pack, unpack }
import ./frames {
  Plane, Planes, SampleTooLarge, Sampling, is_in_range, load_samples, pixel_at, pixel_of, sample_at,
  specialize,
}
import ./groups {
  Group, are_aligned, are_pairs, pairs_are_added, are_picked, group_pixels, places_of, squeeze,
  with_partners,
}
import ./plain
import ./primaries { b_per_blue, g_per_blue, g_per_red, r_per_red }
import ./regions { Span }
import ./signal { Depth, Limits, Pixel }

// The suspects that have been found so far, in order.
pub type Suspects {
  pub readonly groups: List<Group> = [],
  pub readonly count: Size = 0,
  room: List<Packed> = [],  // Only the first `count` mean anything.
}

pub fn Suspects.new() -> Suspects { Suspects {} }

// Whether the suspects are pixels of the picture, from the places that their groups say.
pub spec fn Suspects.are_from(self, picture: [Pixel], sampling: Sampling) -> Bool {
  @count <= @room.size
    and are_picked(@room[..@count], places_of(@groups), picture)
    and are_whole(@groups, sampling)
}

// Whether no pixel has been picked without its partner.
spec fn are_whole(groups: [Group], sampling: Sampling) -> Bool {
  are_aligned(groups, sampling) and (sampling is :full or are_pairs(places_of(groups)))
}

pub fn Suspects.pixels(self) -> [Packed] { @room[..@count] }

// Returns the suspects, and then enough of a gray that's within the limits to fill the last block.
pub fn Suspects.in_blocks(edit self, limits: Limits) -> edit [Packed] {
  end = @count.round_up(lanes)
  @room.grow_to(end, 0)
  @room[@count..end].fill(pack(Pixel {
    luma: max(limits.luma.low, limits.rgb.low),
    blue: 0,
    red: 0,
  }))

  @room[..end]
}

pub fn Suspects.clear(edit self) {
  @groups.clear()
  @count = 0
}

// Returns about `chroma * factor`, in sixteenths of a level. It's low by under 1.25, and high by
// under 0.25.
inline fn sixteenths(chroma: i16, factor: i16) -> i16 {
  require -512 <= chroma <= 511

  i16((i32(chroma * 64) * i32(factor)) >> 16)
}

fn to_factor(value: F64) -> i16 {
  i16((value * 16_384.0).round().to_int_clamped(-32_768, 32_767))
}

const r_red = to_factor(r_per_red)
const b_blue = to_factor(b_per_blue)
const g_red = to_factor(g_per_red)
const g_blue = to_factor(g_per_blue)

// A value rounds to a limit if it's within 8 sixteenths of it. G' has two errors to allow for.
const sure_below = 7
const sure_above = 5

inline fn is_suspect(pixel: Pixel, limits: Limits) -> Bool {
  claim result or plain.is_within(pixel, limits)

  (luma, cb, cr) = (i16(pixel.luma), i16(pixel.blue), i16(pixel.red))
  (r, b) = (sixteenths(cr, r_red), sixteenths(cb, b_blue))
  g = sixteenths(cr, g_red) + sixteenths(cb, g_blue)
  under = i16(limits.rgb.low) * 16 - sure_below - luma * 16 - min(r, min(g, b))
  over = luma * 16 - (i16(limits.rgb.high) * 16 + sure_above) + max(r, max(g, b))
  max(max(under, over), max(i16(limits.luma.low) - luma, luma - i16(limits.luma.high))) > 0
}

type Row = [u16; group_pixels]

// Whether the places that have been added since `before` are all in the span, and include each of
// its pixels that's outside the limits.
pub spec fn is_sifted(
  now: [Group],
  before: [Group],
  start: Int,
  end: Int,
  picture: [Pixel],
  limits: Limits,
) -> Bool {
  opaque
  (every at in places_of(before) { places_of(now).has(at) })
    and (every at in places_of(now) { places_of(before).has(at) or start <= at < end })
    and every at in start..end {
      0 <= at < picture.size and (places_of(now).has(at) or plain.is_within(picture[at], limits))
    }
}

// The lanes of a group that count.
type Width = Int where 0 <= it <= group_pixels

inline fn low_bits(width: Width) -> u32 {
  claim every k in 0..32 { has_bit(result, k) == (k < width) } by bits

  u32((1 << width) - 1)
}

inline fn suspects_in(ys: Row, cbs: Row, crs: Row, limits: Limits, depth: Depth) -> u32 {
  claim every k in 0..group_pixels {
    if not has_bit(result, k) {
      plain.is_within(pixel_of(ys[k], cbs[k], crs[k], depth), limits)
    }
  }

  masks.bitmask_x32(k => is_suspect(pixel_of(ys[k], cbs[k], crs[k], depth), limits))
}

// This is quicker than making the pixel and packing that.
inline fn pack_samples(luma: u16, blue: u16, red: u16, depth: Depth) -> Packed {
  claim unpack(result) == pixel_of(luma, blue, red, depth)

  (bits, offset) = if depth is :eight { (u16(255), u16(512 - 128)) } else { (u16(1023), u16(0)) }
  u32(luma & bits) | u32((blue & bits) + offset) << 10 | u32((red & bits) + offset) << 20
}

inline fn packed_row(ys: Row, cbs: Row, crs: Row, depth: Depth) -> [Packed; group_pixels] {
  claim every k in 0..group_pixels { unpack(result[k]) == pixel_of(ys[k], cbs[k], crs[k], depth) }

  var packed = [Packed(0); group_pixels]
  for k in 0..group_pixels { packed[k] = pack_samples(ys[k], cbs[k], crs[k], depth) }
  packed
}

// Adds a group's suspects, whose pixels go in `room` after the first `count`, and returns the new
// count.
inline fn sift_group(
  ys: Row,
  cbs: Row,
  crs: Row,
  start: Int,
  width: Width,
  limits: Limits,
  depth: Depth,
  sampling: Sampling,
  edit groups: List<Group>,
  edit room: [Packed],
  count: Size,
  picture: ProofOnly<List<Pixel>>,
) -> Size {
  proved require count <= room.size and are_picked(room[..count], places_of(groups), picture)
  proved require 0 <= start and start + width <= picture.size
  proved require are_whole(groups, sampling)
    and not sampling.splits(start)
    and not sampling.splits(width)
  proved require every k in 0..width {
    picture[start + k] == pixel_of(ys[k], cbs[k], crs[k], depth)
  }

  claim result <= room.size and are_picked(room[..result], places_of(groups), picture)
  claim is_sifted(groups, old groups, start, start + width, picture, limits)
  claim are_whole(groups, sampling)

  found = suspects_in(ys, cbs, crs, limits, depth)
  wanted = low_bits(width)
  mask = wanted & if sampling is :paired { with_partners(found) } else { found }

  prove every at in start..start + width {
    has_bit(mask, at - start) or plain.is_within(picture[at], limits)
  }

  if mask == 0 { return count }

  group = Group { start: u32(start), mask }
  groups.push(group)
  end = count
    + squeeze(packed_row(ys, cbs, crs, depth), mask, edit room[count..count + group_pixels])
  prove places_of(groups) == places_of(old groups) + group.places()
  prove if sampling is :paired { are_pairs(places_of(groups)) } by {
    pairs_are_added(places_of(old groups), group)
  }

  end
}

// Looks at planes that hold the span, and returns the new count. `room` has to have space for every
// pixel. Only a sample's low 10 bits are used, as it fails at the end if any had more.
inline fn sift_groups(
  luma: [u8],
  blue: [u8],
  red: [u8],
  span: Span,
  limits: Limits,
  depth: Depth,
  sampling: Sampling,
  edit groups: List<Group>,
  edit room: [Packed],
  old_count: Size,
  picture: ProofOnly<List<Pixel>>,
) -> Size {
  require blue.size == sampling.in_plane(:blue, luma.size), red.size == blue.size
  proved require old_count <= room.size
    and are_picked(room[..old_count], places_of(groups), picture)
    and are_whole(groups, sampling)
  proved require hold_span(luma, blue, red, span, picture, depth, sampling)
    and is_in_groups(span, luma.size, depth)
  claim are_whole(groups, sampling)
  claim if succeeds {
    result <= room.size and are_picked(room[..result], places_of(groups), picture)
  }

  claim is_sifted(groups, old groups, span.start, span.end, picture, limits)
  claim if succeeds {
    every at in 0..span.end - span.start { is_in_range(luma, blue, red, at, depth, sampling) }
  }

  width = Width(min(span.end - span.start, group_pixels))
  var count = old_count, bits = [u16(0); group_pixels]
  for index in 0..luma.size / (group_pixels * depth.sample_bytes) {
    invariant is_sifted(
      groups,
      old groups,
      span.start,
      min(span.start + index * group_pixels, span.end),
      picture,
      limits,
    )
    invariant every at in 0..index * group_pixels {
      bits[at % group_pixels] > 1023 or is_in_range(luma, blue, red, at, depth, sampling)
    }

    (ys, cbs, crs) = (
      load_group(luma, index, :luma, depth, sampling),
      load_group(blue, index, :blue, depth, sampling),
      load_group(red, index, :red, depth, sampling),
    )
    gather_bits(edit bits, ys, cbs, crs)
    start = span.start + index * group_pixels
    prove start + width == min(start + group_pixels, span.end)
    count = sift_group(
      ys,
      cbs,
      crs,
      start,
      width,
      limits,
      depth,
      sampling,
      edit groups,
      edit room,
      count,
      picture,
    )
  }

  if has_too_many_bits(bits) { fail SampleTooLarge {} }
  count
}

const group_pairs = group_pixels / 2

// Returns a sample for each of a group's pixels.
inline fn load_group(
  bytes: [u8],
  index: Size,
  plane: Plane,
  depth: Depth,
  sampling: Sampling,
) -> Row {
  claim every k in 0..group_pixels {
    result[k] == sample_at(bytes, sampling.in_plane(plane, index * group_pixels + k), depth)
  }

  if not sampling.halves(plane) {
    return load_samples<group_pixels>(bytes.chunk(index, group_pixels * depth.sample_bytes), depth)
  }

  shared = load_samples<group_pairs>(bytes.chunk(index, group_pairs * depth.sample_bytes), depth)
  var row = [u16(0); group_pixels]
  for k in 0..group_pixels { row[k] = shared[k / 2] }
  row
}

inline fn gather_bits(edit bits: Row, ys: Row, cbs: Row, crs: Row) {
  claim every k in 0..group_pixels {
    bits[k] >= max(max((old bits)[k], ys[k]), max(cbs[k], crs[k]))
  }

  for k in 0..group_pixels { bits[k] |= ys[k] | cbs[k] | crs[k] }
}

inline fn has_too_many_bits(bits: Row) -> Bool {
  claim result == any k in 0..group_pixels { bits[k] > 1023 }

  masks.bitmask_x32(k => bits[k] > 1023) != 0
}

simd fn Suspects.sift(
  edit self,
  luma: [u8],
  blue: [u8],
  red: [u8],
  span: Span,
  limits: Limits,
  sampling: Sampling,
  picture: ProofOnly<List<Pixel>>,
) {
  proved require @are_from(picture, sampling)
  proved require hold_span(luma, blue, red, span, picture, limits.depth, sampling)
    and is_in_groups(span, luma.size, limits.depth)
  claim if succeeds { @are_from(picture, sampling) }
  claim is_sifted(@groups, old @groups, span.start, span.end, picture, limits)
  claim if succeeds {
    every at in 0..span.end - span.start {
      is_in_range(luma, blue, red, at, limits.depth, sampling)
    }
  }

  simd512.enable()

  @count = specialize(limits.depth, sampling, (depth, form) => {
    sift_groups(
      luma,
      blue,
      red,
      span,
      limits,
      depth,
      form,
      edit @groups,
      edit @room,
      @count,
      picture,
    )
  })
}

// Returns less than a group's worth of a plane, followed by zeros.
fn padded(tail: [u8]) -> [u8; 2 * group_pixels] {
  claim tail.size <= 2 * group_pixels and every i in 0..tail.size { result[i] == tail[i] }

  var bytes = [u8(0); 2 * group_pixels]
  bytes[..tail.size].copy_from(tail)
  bytes
}

// Adds the suspects among the span's pixels. If it fails, it may have added some.
pub fn Suspects.add(edit self, planes: Planes, span: Span, limits: Limits) {
  require 0 <= span.start <= span.end, span.end * limits.depth.sample_bytes <= planes.luma.size
  require not planes.sampling.splits(span.start), not planes.sampling.splits(span.end)
  require planes.blue.size == planes.sampling.in_plane(:blue, planes.luma.size),
    planes.red.size == planes.blue.size
  spec picture = planes.pixels(limits.depth)
  proved require @are_from(picture, planes.sampling)
  claim if succeeds { @are_from(picture, planes.sampling) }

  // No pixel that's outside the limits is missed.
  claim if succeeds {
    is_sifted(@groups, old @groups, span.start, span.end, picture, limits)
  }

  claim if succeeds {
    every at in span.start..span.end {
      is_in_range(planes.luma, planes.blue, planes.red, at, limits.depth, planes.sampling)
    }
  }

  @room.grow_to(@count + (span.end - span.start).round_up(group_pixels), 0)

  whole = Span { start: span.start, end: span.end - (span.end - span.start) % group_pixels }
  (depth, sampling) = (limits.depth, planes.sampling)
  @sift(
    planes.bytes_of(:luma, whole.start, whole.end, depth),
    planes.bytes_of(:blue, whole.start, whole.end, depth),
    planes.bytes_of(:red, whole.start, whole.end, depth),
    whole,
    limits,
    sampling,
    proof_only(picture),
  )
  if whole.end == span.end { return }

  rest = Span { start: whole.end, end: span.end }
  luma = padded(planes.bytes_of(:luma, rest.start, rest.end, depth))
  blue = padded(planes.bytes_of(:blue, rest.start, rest.end, depth))
  red = padded(planes.bytes_of(:red, rest.start, rest.end, depth))
  (end, chroma_end) =
    (sampling.bytes_for(:luma, group_pixels, depth), sampling.bytes_for(:blue, group_pixels, depth))
  proof samples_move(planes, luma[..end], blue[..chroma_end], red[..chroma_end], rest, depth)
  @sift(
    luma[..end],
    blue[..chroma_end],
    red[..chroma_end],
    rest,
    limits,
    sampling,
    proof_only(picture),
  )
}
