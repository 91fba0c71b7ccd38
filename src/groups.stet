// Picks some of 32 pixels by a mask: to pack them together, and to put them back in their places.
part proofs/groups

import ./blocks { Packed, unpack }
import ./signal { Pixel }

pub const group_pixels = 32

// `mask` has a bit for each picked pixel among the 32 from `start` on.
pub data Group { start: u32, mask: u32 }

// How many of the lanes below `lane` are picked. That's where its own pixel is, once they're
// packed.
pub spec fn rank(mask: u32, lane: Int) -> Int {
  claim 0 <= result <= max(lane, 0)

  if lane <= 0 { return 0 }
  rank(mask, lane - 1) + if has_bit(mask, lane - 1) { 1 } else { 0 }
}

// The picked lanes below `end`, in order.
pub spec fn lanes_below(mask: u32, end: Int) -> [Int] {
  claim result.size == rank(mask, end)
  claim every i, lane in result {
    0 <= lane < end and has_bit(mask, lane) and rank(mask, lane) == i
  }

  claim every lane in 0..end {
    if has_bit(mask, lane) {
      rank(mask, lane) < result.size and result[rank(mask, lane)] == lane
    }
  }

  if end <= 0 { return [] }
  if has_bit(mask, end - 1) {
    lanes_below(mask, end - 1) + [end - 1]
  } else {
    lanes_below(mask, end - 1)
  }
}

// Where the picked pixels are, in order.
pub spec fn Group.places(self) -> [Int] {
  lanes_below(@mask, group_pixels).map(lane => @start + lane)
}

pub spec fn places_of(groups: [Group]) -> [Int] { groups.flat_map(group => group.places()) }

// Whether `packed` has the picture's pixel from each of the places.
pub spec fn are_picked(packed: [Packed], places: [Int], picture: [Pixel]) -> Bool {
  packed.size == places.size and every i in 0..places.size {
    0 <= places[i] < picture.size and unpack(packed[i]) == picture[places[i]]
  }
}

pub type Lane8 = u32 where it < 8

// A mask is handled in four parts of 8 lanes, by tables.
pub type Part = Int where 0 <= it < 4

inline fn part_of(mask: u32, part: Part) -> u8 { u8((mask >> (8 * part)) & 255) }

fn is_set(bits: u8, lane: Lane8) -> Bool { bits >> lane & 1 == 1 }

fn ones_below(bits: u8, lane: Int) -> Int {
  require 0 <= lane <= 8

  (u32(bits) & ((u32(1) << lane) - 1)).count_ones()
}

fn are_set_lanes(order: [Lane8; 8], bits: u8) -> Bool {
  every lane in 0..8 {
    not is_set(bits, u32(lane)) or order.get(ones_below(bits, lane)) == u32(lane)
  }
}

// For each mask of 8 lanes, the lanes that are set, in order.
type SetLanes = List<[Lane8; 8]>
  where it.size == 256, every bits in 0..256 { are_set_lanes(it[bits], u8(bits)) }

const set_lanes = SetLanes(List.filled_by(256, mask => {
  var found = [Lane8(0); 8], count = 0
  for lane in 0..8 {
    if mask >> lane & 1 == 0 { continue }
    found[count] = Lane8(lane)
    count += 1
  }

  found
}))

inline fn squeezed_part(pixels: [Packed; group_pixels], mask: u32, part: Part) -> [Packed; 8] {
  claim every k in 8 * part..8 * part + 8 {
    if has_bit(mask, k) {
      0 <= rank(mask, k) - rank(mask, 8 * part) < 8
        and result[rank(mask, k) - rank(mask, 8 * part)] == pixels[k]
    }
  }

  var eight = [Packed(0); 8], kept = [Packed(0); 8]
  for k in 0..8 { eight[k] = pixels[8 * part + k] }
  order = set_lanes[Int(part_of(mask, part))]
  for k in 0..8 { kept[k] = eight[Int(order[k])] }
  prove every k in 8 * part..8 * part + 8 {
    if has_bit(mask, k) {
      0 <= rank(mask, k) - rank(mask, 8 * part) < 8
        and order[rank(mask, k) - rank(mask, 8 * part)] == k - 8 * part
    }
  } by {
    set_lane_is_listed(mask, part, k - 8 * part)
  }

  kept
}

// Moves the pixels in the mask to the start of `out`, and returns how many they are.
pub inline fn squeeze(pixels: [Packed; group_pixels], mask: u32, edit out: [Packed]) -> Size {
  require out.size == group_pixels
  claim result == rank(mask, group_pixels)
  claim every k in 0..group_pixels {
    if has_bit(mask, k) { rank(mask, k) < result and out[rank(mask, k)] == pixels[k] }
  }

  var count: Size = 0
  for part in 0..4 {
    invariant count == rank(mask, 8 * part) and count <= 8 * part
    invariant every k in 0..8 * part {
      if has_bit(mask, k) { rank(mask, k) < count and out[rank(mask, k)] == pixels[k] }
    }

    out[count..count + 8].copy_from(squeezed_part(pixels, mask, part))
    count += part_of(mask, part).count_ones()
    proof ones_of_part(mask, part)
    proof ranks_rise(mask, 8 * part + 8)
  }

  count
}
