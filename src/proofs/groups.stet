// Why counting a mask's bits, eight at a time, finds each picked pixel.
part of groups

proof fn one_more_bit(bits: u8, lane: Lane8) {
  claim ones_below(bits, Int(lane) + 1)
    == ones_below(bits, lane) + if is_set(bits, lane) { 1 } else { 0 } by bits
}

proof fn bit_of_part(mask: u32, part: Part, lane: Lane8) {
  claim is_set(part_of(mask, part), lane) == has_bit(mask, 8 * part + lane) by bits
}

proof fn rank_in_part(mask: u32, part: Part, lane: Int) {
  require 0 <= lane <= 8
  decreases lane
  claim rank(mask, 8 * part + lane) == rank(mask, 8 * part) + ones_below(part_of(mask, part), lane)

  if lane > 0 {
    rank_in_part(mask, part, lane - 1)
    one_more_bit(part_of(mask, part), Lane8(lane - 1))
    bit_of_part(mask, part, Lane8(lane - 1))
  }
}

proof fn ones_of_part(mask: u32, part: Part) {
  claim rank(mask, 8 * part + 8) == rank(mask, 8 * part) + part_of(mask, part).count_ones()

  rank_in_part(mask, part, 8)
}

proof fn set_lane_is_listed(mask: u32, part: Part, lane: Int) {
  require 0 <= lane < 8, has_bit(mask, 8 * part + lane)

  spec place = rank(mask, 8 * part + lane) - rank(mask, 8 * part)
  claim 0 <= place < 8 and set_lanes[Int(part_of(mask, part))][place] == lane

  rank_in_part(mask, part, lane)
}

pub proof fn places_are_bits(group: Group) {
  claim every k in 0..group_pixels {
    group.places().has(group.start + k) == has_bit(group.mask, k)
  }

  claim every at in group.places() { group.start <= at < group.start + group_pixels }
}

pub proof fn ones_of_mask(mask: u32) { claim mask.count_ones() == rank(mask, group_pixels) }

pub spec fn picks_pairs(mask: u32) -> Bool {
  every k in 0..group_pixels { has_bit(mask, k) == has_bit(mask, k / 2 * 2) }
}

proof fn lanes_are_pairs(mask: u32, pairs: Int) {
  require picks_pairs(mask), 0 <= pairs <= group_pixels / 2
  decreases pairs
  claim are_pairs(lanes_below(mask, 2 * pairs))

  if pairs > 0 { lanes_are_pairs(mask, pairs - 1) }
}

pub proof fn pairs_are_added(places: [Int], group: Group) {
  require are_pairs(places), picks_pairs(group.mask), group.start % 2 == 0
  claim are_pairs(places + group.places())

  lanes_are_pairs(group.mask, group_pixels / 2)
}
