// Why a patch's sheets have every pixel that needs correcting.
part of patches

proof fn places_split(groups: [Group], at: Int) {
  require 0 <= at <= groups.size
  claim places_of(groups) == places_of(groups[..at]) + places_of(groups[at..])
}

// Whether the samples at those places are the picture's, and the others are as they were.
spec fn is_applied(
  now: [u8],
  before: [u8],
  places: [Int],
  picture: [Pixel],
  plane: Plane,
  depth: Depth,
  sampling: Sampling,
) -> Bool {
  opaque
  now.size == before.size and every at in 0..now.size {
    place = sampling.pixel_with(plane, at)
    if places.has(place) {
      place < picture.size and sample_at(now, at, depth) == kept_of(picture[place], plane, depth)
    } else {
      sample_at(now, at, depth) == sample_at(before, at, depth)
    }
  }
}

proof fn group_is_picked(packed: [Packed], groups: [Group], at: Int, picture: [Pixel]) {
  require 0 <= at < groups.size, are_picked(packed, places_of(groups), picture)

  spec (group, used) = (groups[at], places_of(groups[..at]).size)
  claim places_of(groups[..at + 1]) == places_of(groups[..at]) + group.places()
  claim every k in 0..group_pixels {
    if has_bit(group.mask, k) {
      used + rank(group.mask, k) < packed.size
        and group.start + k < picture.size
        and unpack(packed[used + rank(group.mask, k)]) == picture[group.start + k]
    }
  }
}
