// Picks some of 32 pixels by a mask: to pack them together, and to put them back in their places.
part proofs/groups

import ./blocks { Packed, unpack }
import ./frames {
  Plane, Sampling, load_samples, sample_at, sample_of, samples_change_within, store_samples,
}
import ./signal { Depth, Pixel }

pub const group_pixels = 32

// `mask` has a bit for each picked pixel among the 32 from `start` on.
pub data Group { start: u32, mask: u32 }

// Where the first and the last of the picked pixels are.
pub fn Group.first(self) -> Int { Int(@start) + @mask.trailing_zeros() }

pub fn Group.last(self) -> Int { Int(@start) + @mask.bit_width() - 1 }

// How many of the lanes below `lane` are picked. That's where its own pixel is, once they're
// packed.
pub spec fn rank(mask: u32, lane: Int) -> Int {
  claim 0 <= result <= max(lane, 0)

  if lane <= 0 { return 0 }
  rank(mask, lane - 1) + if has_bit(mask, lane - 1) { 1 } else { 0 }
}

// The picked lanes below `end`, in order.
pub spec fn lanes_below(mask: u32, end: Int) -> [Int] {
  claim result.size == rank(mask, end)
  claim every i, lane in result {
    0 <= lane < end and has_bit(mask, lane) and rank(mask, lane) == i
  }

  claim every lane in 0..end {
    if has_bit(mask, lane) {
      rank(mask, lane) < result.size and result[rank(mask, lane)] == lane
    }
  }

  if end <= 0 { return [] }
  if has_bit(mask, end - 1) {
    lanes_below(mask, end - 1) + [end - 1]
  } else {
    lanes_below(mask, end - 1)
  }
}

// Where the picked pixels are, in order.
pub spec fn Group.places(self) -> [Int] {
  lanes_below(@mask, group_pixels).map(lane => @start + lane)
}

pub spec fn places_of(groups: [Group]) -> [Int] { groups.flat_map(group => group.places()) }

// Whether `packed` has the picture's pixel from each of the places.
pub spec fn are_picked(packed: [Packed], places: [Int], picture: [Pixel]) -> Bool {
  packed.size == places.size and every i in 0..places.size {
    0 <= places[i] < picture.size and unpack(packed[i]) == picture[places[i]]
  }
}

// Whether the places are whole pairs, each with its left pixel first.
pub spec fn are_pairs(places: [Int]) -> Bool {
  places.size % 2 == 0 and every i in 0..places.size {
    if i % 2 == 0 { places[i] % 2 == 0 } else { places[i] == places[i - 1] + 1 }
  }
}

// Whether no group begins in the middle of a pair.
pub spec fn are_aligned(groups: [Group], sampling: Sampling) -> Bool {
  sampling is :full or every group in groups { group.start % 2 == 0 }
}

// Picks both pixels of each pair that has either picked.
pub inline fn with_partners(mask: u32) -> u32 {
  claim every k in 0..group_pixels {
    has_bit(result, k) == (has_bit(mask, k / 2 * 2) or has_bit(mask, k / 2 * 2 + 1))
  } by bits

  lefts = (mask | mask >> 1) & 0x5555_5555
  lefts | lefts << 1
}

type Lane8 = u32 where it < 8

// A mask is handled in four parts of 8 lanes, by tables.
type Part = Int where 0 <= it < 4

inline fn part_of(mask: u32, part: Part) -> u8 { u8((mask >> (8 * part)) & 255) }

fn is_set(bits: u8, lane: Lane8) -> Bool { bits >> lane & 1 == 1 }

fn ones_below(bits: u8, lane: Int) -> Int {
  require 0 <= lane <= 8

  (u32(bits) & ((u32(1) << lane) - 1)).count_ones()
}

fn are_set_lanes(order: [Lane8; 8], bits: u8) -> Bool {
  every lane in 0..8 {
    not is_set(bits, u32(lane)) or order.get(ones_below(bits, lane)) == u32(lane)
  }
}

// For each mask of 8 lanes, the lanes that are set, in order.
type SetLanes = List<[Lane8; 8]>
  where it.size == 256, every bits in 0..256 { are_set_lanes(it[bits], u8(bits)) }

const set_lanes = SetLanes(List.filled_by(256, mask => {
  var found = [Lane8(0); 8], count = 0
  for lane in 0..8 {
    if mask >> lane & 1 == 0 { continue }
    found[count] = Lane8(lane)
    count += 1
  }

  found
}))

inline fn squeezed_part(pixels: [Packed; group_pixels], mask: u32, part: Part) -> [Packed; 8] {
  claim every k in 8 * part..8 * part + 8 {
    if has_bit(mask, k) {
      0 <= rank(mask, k) - rank(mask, 8 * part) < 8
        and result[rank(mask, k) - rank(mask, 8 * part)] == pixels[k]
    }
  }

  var eight = [Packed(0); 8], kept = [Packed(0); 8]
  for k in 0..8 { eight[k] = pixels[8 * part + k] }
  order = set_lanes[Int(part_of(mask, part))]
  for k in 0..8 { kept[k] = eight[Int(order[k])] }
  prove every k in 8 * part..8 * part + 8 {
    if has_bit(mask, k) {
      0 <= rank(mask, k) - rank(mask, 8 * part) < 8
        and order[rank(mask, k) - rank(mask, 8 * part)] == k - 8 * part
    }
  } by {
    set_lane_is_listed(mask, part, k - 8 * part)
  }

  kept
}

// Moves the pixels in the mask to the start of `out`, and returns how many they are.
pub inline fn squeeze(pixels: [Packed; group_pixels], mask: u32, edit out: [Packed]) -> Size {
  require out.size == group_pixels
  claim result == rank(mask, group_pixels)
  claim every k in 0..group_pixels {
    if has_bit(mask, k) { rank(mask, k) < result and out[rank(mask, k)] == pixels[k] }
  }

  var count: Size = 0
  for part in 0..4 {
    invariant count == rank(mask, 8 * part) and count <= 8 * part
    invariant every k in 0..8 * part {
      if has_bit(mask, k) { rank(mask, k) < count and out[rank(mask, k)] == pixels[k] }
    }

    out[count..count + 8].copy_from(squeezed_part(pixels, mask, part))
    count += part_of(mask, part).count_ones()
    proof ones_of_part(mask, part)
  }

  count
}

// How to spread pixels over 8 lanes. Each lane takes the pixel `from`, if it's `taken` at all.
data Spread { from: [Lane8; 8], taken: [u16; 8] }

fn is_spread_of(spread: Spread, bits: u8) -> Bool {
  every lane in 0..8 {
    spread.from[lane] == ones_below(bits, lane)
      and spread.taken[lane] == if is_set(bits, u32(lane)) { 0xffff } else { 0 }
  }
}

type Spreads = List<Spread>
  where it.size == 256, every bits in 0..256 { is_spread_of(it[bits], u8(bits)) }

const spreads = Spreads(List.filled_by(256, mask => {
  var spread = Spread { from: [0; 8], taken: [0; 8] }
  for lane in 0..8 {
    spread.from[lane] = Lane8((mask & ((1 << lane) - 1)).count_ones())
    spread.taken[lane] = if mask >> lane & 1 == 1 { 0xffff } else { 0 }
  }

  spread
}))

// What a sample of that depth keeps of one plane of a pixel. That's all of it, if it's of that
// depth.
pub spec fn kept_of(pixel: Pixel, plane: Plane, depth: Depth) -> Int {
  sample_of(pixel, plane, depth).floor_mod(depth.max_level + 1)
}

inline fn to_sample(packed: Packed, plane: Plane, depth: Depth) -> u16 {
  claim Int(result) % (1 << (8 * depth.sample_bytes)) == kept_of(unpack(packed), plane, depth)

  offset = if plane is :luma or depth is :ten { u16(0) } else { 512 - 128 }
  u16(packed >> (10 * Int(plane)) & 1023) -% offset
}

inline fn blend(taken: u16, new: u16, kept: u16) -> u16 {
  claim if taken == 0xffff { result == new } by bits
  claim if taken == 0 { result == kept } by bits

  (new & taken) | (kept & ~taken)
}

// `eight` begins with the part's first picked pixel, and `out` is the part's samples.
inline fn spread_part(eight: [Packed; 8], bits: u8, plane: Plane, depth: Depth, edit out: [u8]) {
  require out.size == 8 * depth.sample_bytes
  claim every k in 0..8 {
    sample_at(out, k, depth)
      == if is_set(bits, u32(k)) {
        kept_of(unpack(eight[ones_below(bits, k)]), plane, depth)
      } else {
        sample_at(old out, k, depth)
      }
  }

  how = spreads[Int(bits)]
  var row = load_samples<8>(out, depth)
  for k in 0..8 {
    row[k] = blend(how.taken[k], to_sample(eight[Int(how.from[k])], plane, depth), row[k])
  }

  store_samples(edit out, depth, row)
}

// The same for a plane that has a sample for each pair, which is taken from its left pixel. It's a
// copy for speed, since its rows are half as wide, and a vector's width has to be a constant.
inline fn spread_pairs(eight: [Packed; 8], bits: u8, plane: Plane, depth: Depth, edit out: [u8]) {
  require out.size == 4 * depth.sample_bytes
  claim every k in 0..4 {
    sample_at(out, k, depth)
      == if is_set(bits, u32(2 * k)) {
        kept_of(unpack(eight[ones_below(bits, 2 * k)]), plane, depth)
      } else {
        sample_at(old out, k, depth)
      }
  }

  how = spreads[Int(bits)]
  var new = [u16(0); 8], row = load_samples<4>(out, depth)
  for k in 0..8 { new[k] = to_sample(eight[Int(how.from[k])], plane, depth) }
  for k in 0..4 { row[k] = blend(how.taken[2 * k], new[2 * k], row[k]) }
  store_samples(edit out, depth, row)
}

// Undoes `squeeze` for one plane. The lanes in the mask take the first of the pixels in turn, and
// the others are left alone. Returns how many it used.
pub inline fn spread(
  pixels: [Packed],
  mask: u32,
  plane: Plane,
  depth: Depth,
  sampling: Sampling,
  edit out: [u8],
) -> Size {
  require pixels.size == group_pixels, out.size == sampling.bytes_for(plane, group_pixels, depth)
  claim result == rank(mask, group_pixels)
  claim every k in 0..sampling.in_plane(plane, group_pixels) {
    lane = sampling.pixel_with(plane, k)
    sample_at(out, k, depth)
      == if has_bit(mask, lane) {
        kept_of(unpack(pixels[rank(mask, lane)]), plane, depth)
      } else {
        sample_at(old out, k, depth)
      }
  }

  var count: Size = 0
  for part in 0..4 {
    invariant count == rank(mask, 8 * part) and count <= 8 * part
    invariant every k in 0..sampling.in_plane(plane, group_pixels) {
      lane = sampling.pixel_with(plane, k)
      sample_at(out, k, depth)
        == if lane < 8 * part and has_bit(mask, lane) {
          kept_of(unpack(pixels[rank(mask, lane)]), plane, depth)
        } else {
          sample_at(old out, k, depth)
        }
    }

    bits = part_of(mask, part)
    var eight = [Packed(0); 8]
    eight[..].copy_from(pixels[count..count + 8])
    spec before = out
    if sampling.halves(plane) {
      spread_pairs(eight, bits, plane, depth, edit out.chunk(part, 4 * depth.sample_bytes))
      proof samples_change_within(out, before, 4 * part, 4 * part + 4, depth)
    } else {
      spread_part(eight, bits, plane, depth, edit out.chunk(part, 8 * depth.sample_bytes))
      proof samples_change_within(out, before, 8 * part, 8 * part + 8, depth)
    }

    prove every k in 8 * part..8 * part + 8 {
      has_bit(mask, k) == is_set(bits, u32(k - 8 * part))
        and rank(mask, k) == count + ones_below(bits, k - 8 * part)
    } by {
      rank_in_part(mask, part, k - 8 * part)
    }

    count += bits.count_ones()
  }

  count
}
