// The corrections to a run of pixels, kept apart from it.
//
// A frame's planes go out one after another, but each pixel's correction needs all three. A patch
// is much smaller than its pixels, so it's what gets kept, and each plane is read again as it goes
// out. That also leaves the plane in the cache of the core that writes it.
part proofs/patches

import cpu/simd512
import ./blocks { Block, Packed, lanes, unpack }
import ./frames {
  Plane, Planes, Sampling, is_of_depth, is_plane_of, sample_at, samples_change_within, specialize,
}
import ./groups {
  Group, are_aligned, are_picked, group_pixels, kept_of, ones_of_mask, places_are_bits, places_of,
  rank, spread,
}
import ./plain
import ./regions { Span }
import ./signal { Depth, Limits, Method, Pair, Pixel }
import ./suspects { Suspects }

// A patch is kept on sheets of one size, so that it can grow and shrink without leaving gaps in
// memory.
const sheet_words = 1024

// `words` has the start and the mask of each group, then a fitted pixel for each bit of those
// masks, and then a group's worth to spare.
data Sheet { group_count: Size, words: List<u32> }

spec fn Sheet.groups(self) -> [Group] {
  range_list(0, @group_count)
    .map(i => Group { start: @words.get(2 * i) else 0, mask: @words.get(2 * i + 1) else 0 })
}

spec fn Sheet.places(self) -> [Int] { places_of(@groups()) }

// Whether the sheet has the picture's pixel for each of its places.
spec fn Sheet.is_from(self, picture: [Pixel], sampling: Sampling) -> Bool {
  2 * @group_count + group_pixels <= @words.size
    and are_picked(@words[2 * @group_count..@words.size - group_pixels], @places(), picture)
    and are_aligned(@groups(), sampling)
}

spec fn places_on(sheets: [Sheet]) -> [Int] { sheets.flat_map(sheet => sheet.places()) }

fn Sheet.new() -> Sheet {
  var words = List<u32>()
  words.reserve(sheet_words)
  Sheet { group_count: 0, words }
}

// Holds as many of the groups as there's space for, and returns how many pixels they have.
fn Sheet.fill(edit self, groups: [Group], pixels: [Packed]) -> Size {
  claim min(groups.size, 1) <= @group_count <= groups.size and @groups() == groups[..@group_count]
  claim result == @places().size and result <= pixels.size
  claim @words.size == 2 * @group_count + result + group_pixels
  claim @words[2 * @group_count..@words.size - group_pixels] == pixels[..result]

  @words.clear()
  var count: Size = 0
  for at, group in groups {
    invariant @words.size == 2 * at and count == places_of(groups[..at]).size

    if @words.size + 2 + count + 2 * group_pixels > sheet_words { break }
    @words.push(group.start)
    @words.push(group.mask)
    count += group.mask.count_ones()
    proof ones_of_mask(group.mask)
  }

  @group_count = @words.size / 2
  @words.extend(pixels[..count])
  @words.grow_by(group_pixels, 0)
  count
}

// It turns the pixels `before` into those `after`.
pub type Patch {
  sheets: List<Sheet>,
  pub readonly sampling: Sampling,
  pub readonly before: ProofOnly<List<Pixel>>,
  pub readonly after: ProofOnly<List<Pixel>>,
}
  claim @before.size == @after.size and @sampling.can_hold(@before) and @sampling.can_hold(@after)
  claim every sheet in @sheets { sheet.is_from(@after, @sampling) }
  claim every at in 0..@before.size { @after[at] == @before[at] or places_on(@sheets).has(at) }

// Returns a patch that changes nothing.
pub fn Patch.new() -> Patch {
  Patch { sheets: [], sampling: :full, before: proof_only([]), after: proof_only([]) }
}

// Whether the patch turns each of its pixels into the plain version's correction of it.
pub spec fn Patch.fits(self, limits: Limits, method: Method) -> Bool {
  every at in 0..@before.size {
    @after[at] == plain.fit_at(@before, at, @sampling, limits, method)
      and is_of_depth(@after[at], limits.depth)
  }
}

// Makes this the patch that fits the first `size` pixels to the limits, in the memory that it has
// already. `suspects` is only room to work in.
pub fn Patch.remake(
  edit self,
  planes: Planes,
  size: Size,
  limits: Limits,
  method: Method,
  edit suspects: Suspects,
) {
  claim terminates
  claim if succeeds {
    @before.size == size and @sampling == planes.sampling and @fits(limits, method)
  }

  claim if succeeds {
    every plane: Plane {
      is_plane_of(planes.samples(plane), @before, plane, limits.depth, planes.sampling)
    }
  }

  claim if fails { identical(self, old self) }

  suspects.clear()
  suspects.add(planes, Span { start: 0, end: size }, limits)
  spec before = planes.pixels(limits.depth)[..size]
  spec after =
    range_list(0, size).map(at => plain.fit_at(before, at, planes.sampling, limits, method))

  prove every plane: Plane {
    is_plane_of(planes.samples(plane), before, plane, limits.depth, planes.sampling)
  }

  fit_blocks(edit suspects.in_blocks(limits), planes.sampling, limits, method)
  fill_sheets(
    edit @sheets,
    suspects.groups,
    suspects.pixels(),
    proof_only(after),
    proof_only(planes.sampling),
  )
  @sampling = planes.sampling
  (@before, @after) = (proof_only(before), proof_only(after))
}

fn fill_sheets(
  edit sheets: List<Sheet>,
  groups: [Group],
  pixels: [Packed],
  picture: ProofOnly<List<Pixel>>,
  sampling: ProofOnly<Sampling>,
) {
  proved require are_picked(pixels, places_of(groups), picture) and are_aligned(groups, sampling)
  claim places_on(sheets) == places_of(groups)
  claim every sheet in sheets { sheet.is_from(picture, sampling) }

  var sheets_done: Size = 0, groups_done: Size = 0, pixels_done: Size = 0
  while groups_done < groups.size {
    invariant sheets_done <= sheets.size and groups_done <= groups.size
    invariant pixels_done <= pixels.size
      and are_picked(pixels[pixels_done..], places_of(groups[groups_done..]), picture)
    decreases groups.size - groups_done

    spec done = sheets[..sheets_done]
    if sheets_done == sheets.size { sheets.push(Sheet()) }
    edit sheet = sheets[sheets_done]
    count = sheet.fill(groups[groups_done..], pixels[pixels_done..])
    spec filled = sheet
    proof places_split(groups[groups_done..], sheet.group_count)
    pixels_done += count
    groups_done += sheet.group_count
    sheets_done += 1
    prove sheets[..sheets_done] == done + [filled]
  }

  sheets.truncate(sheets_done)
}

simd fn fit_blocks(edit pixels: [Packed], sampling: Sampling, limits: Limits, method: Method) {
  claim every i in 0..pixels.size / lanes * lanes {
    is_fitted(pixels, old pixels, i, sampling, limits, method)
  }

  simd512.enable()

  // Each arm gets its own copy of the code.
  match sampling {
    :full => fit_blocks_as(edit pixels, :full, limits, method)
    :paired => fit_blocks_as(edit pixels, :paired, limits, method)
  }
}

inline fn fit_blocks_as(edit pixels: [Packed], sampling: Sampling, limits: Limits, method: Method) {
  claim every i in 0..pixels.size / lanes * lanes {
    is_fitted(pixels, old pixels, i, sampling, limits, method)
  }

  for index in 0..pixels.size / lanes {
    invariant every i in 0..index * lanes {
      is_fitted(pixels, old pixels, i, sampling, limits, method)
    }

    invariant every i in index * lanes..pixels.size { pixels[i] == (old pixels)[i] }

    edit own = pixels.chunk(index, lanes)
    own.copy_from(Block.unpacked(own).fitted_as(sampling, limits, method).packed())
  }
}

// Whether the pixel at `i` is what the plain version makes of it. In 4:2:2, that's given that it
// was in a pair.
spec fn is_fitted(
  now: [Packed],
  was: [Packed],
  i: Int,
  sampling: Sampling,
  limits: Limits,
  method: Method,
) -> Bool {
  if not 0 <= i < min(now.size, was.size) { return false }
  if sampling is :full {
    return unpack(now[i]) == plain.fit(unpack(was[i]), limits, method)
  }

  if i / 2 * 2 + 1 >= was.size { return false }
  (left, right) = (unpack(was[i / 2 * 2]), unpack(was[i / 2 * 2 + 1]))
  pair = Pair.of(left, right)
  right != pair.right() or unpack(now[i]) == plain.fit_in_pair(pair, i, limits, method)
}

inline fn Sheet.apply(
  self,
  plane: Plane,
  depth: Depth,
  sampling: Sampling,
  edit samples: [u8],
  picture: ProofOnly<List<Pixel>>,
) {
  proved require @is_from(picture, sampling)
  claim is_applied(samples, old samples, @places(), picture, plane, depth, sampling)

  (size, width) = (depth.sample_bytes, sampling.in_plane(plane, group_pixels))
  var used = 2 * @group_count
  for i in 0..@group_count {
    invariant used == 2 * @group_count + places_of(@groups()[..i]).size
    invariant is_applied(
      samples,
      old samples,
      places_of(@groups()[..i]),
      picture,
      plane,
      depth,
      sampling,
    )

    (start, mask) = (Int(@words[2 * i]), @words[2 * i + 1])
    first = sampling.in_plane(plane, start)
    spec (group, before) = (@groups()[i], samples)
    proof group_is_picked(
      @words[2 * @group_count..@words.size - group_pixels],
      @groups(),
      i,
      picture,
    )
    used += spread(
      @words[used..used + group_pixels],
      mask,
      plane,
      depth,
      sampling,
      edit samples[first * size..(first + width) * size],
    )
    proof samples_change_within(samples, before, first, first + width, depth)
    proof places_are_bits(group)
    prove every at in start..start + group_pixels {
      group.places().has(at) == has_bit(mask, at - start)
    }

    prove is_applied(samples, before, group.places(), picture, plane, depth, sampling)
  }
}

// Corrects one plane of the pixels that the patch was made from. `samples` has to go on to the end
// of a group.
pub simd fn Patch.apply(self, plane: Plane, depth: Depth, edit samples: [u8]) {
  claim if is_plane_of(old samples, @before, plane, depth, @sampling)
      and every pixel in @after { is_of_depth(pixel, depth) } {
    is_plane_of(samples, @after, plane, depth, @sampling)
  }

  claim every at in @sampling.sample_for(plane, @after.size)..samples.size {
    sample_at(samples, at, depth) == sample_at(old samples, at, depth)
  }

  simd512.enable()

  for i, sheet in @sheets {
    invariant is_applied(
      samples,
      old samples,
      places_on(@sheets[..i]),
      @after,
      plane,
      depth,
      @sampling,
    )

    // Another core wrote them, so they're slow to arrive.
    if @sheets.get(i + 1) is some(next) {
      for at in 0..next.words.size by 16 { next.words.prefetch(at) }
    }

    specialize(
      depth,
      @sampling,
      (bits, sampling) => sheet.apply(plane, bits, sampling, edit samples, @after),
    )
  }
}
