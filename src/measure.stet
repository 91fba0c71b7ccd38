// Tries both methods on a product's pixels, in vector code, without changing them.
import masks
import cpu/simd
import ./appearance { Look, level_count, light_at, visible_difference }
import ./blocks { Block, Packed, lanes }
import ./frames { Planes, Sampling }
import ./primaries { rgb_offsets }
import ./regions { Span }
import ./signal { Depth, Limits, Method }
import ./suspects { Suspects }
import ./tallies { Comparison, Tally }

type Row = [F32; lanes]

const zeros: Row = [0.0; lanes]

// One Look in each lane.
data Looks { lightness: Row, a: Row, b: Row }

inline fn Looks.lane(self, k: Int) -> Look { Look { lightness: @lightness[k], a: @a[k], b: @b[k] } }

// A row for R', one for G' and one for B', or for the three kinds of cone.
const triple = 3 * lanes

type Index = i32 where 0 <= it < level_count

inline fn looks_of(block: Block, depth: Depth) -> Looks {
  scale = i32(appearance.ten_bit_levels_per_level(depth))
  var levels = [Index(0); triple]
  for k in 0..lanes {
    (r, g, b) = rgb_offsets(block.blue[k], block.red[k])
    levels[k] = Index(((block.luma[k] + r) * scale).clamp(0, level_count - 1))
    levels[lanes + k] = Index(((block.luma[k] + g) * scale).clamp(0, level_count - 1))
    levels[2 * lanes + k] = Index(((block.luma[k] + b) * scale).clamp(0, level_count - 1))
  }

  var light = [F32(0); triple], cones = [F32(0); triple]
  for k in 0..triple { light[k] = light_at[levels[k]] }
  for k in 0..lanes {
    (cones[k], cones[lanes + k], cones[2 * lanes + k]) =
      appearance.cones_of(light[k], light[lanes + k], light[2 * lanes + k])
  }

  roots = appearance.cube_roots(cones)
  var lightness = zeros, a = zeros, b = zeros
  for k in 0..lanes {
    look = appearance.look_of_roots(roots[k], roots[lanes + k], roots[2 * lanes + k])
    (lightness[k], a[k], b[k]) = (look.lightness, look.a, look.b)
  }

  Looks { lightness, a, b }
}

// Leaves out the lanes in the mask. The sum of a block's differences is far too small to wrap.
inline fn tally(before: Looks, after: Looks, left_out: u32) -> Tally {
  var differences = [i32(0); lanes], change = i32(0), visible_change = i32(0)
  for k in 0..lanes {
    difference = appearance.difference(before.lane(k), after.lane(k))
    differences[k] = if left_out & (u32(1) << k) == 0 { difference } else { 0 }
  }

  for k in 0..lanes {
    change = change +% differences[k]
    visible_change = visible_change
      +% if differences[k] >= visible_difference { differences[k] } else { 0 }
  }

  visible = masks.bitmask_x32(k => differences[k] >= visible_difference)
  in_lightness = masks.bitmask_x32(k => appearance.main_changes(before.lane(k), after.lane(k)).0)
  in_color = masks.bitmask_x32(k => appearance.main_changes(before.lane(k), after.lane(k)).1)
  darker = masks.bitmask_x32(k => after.lightness[k] < before.lightness[k])
  lighter = masks.bitmask_x32(k => after.lightness[k] > before.lightness[k])
  paler = masks.bitmask_x32(k => appearance.is_paler(before.lane(k), after.lane(k)))
  Tally {
    change,
    visible_change,
    visible: visible.count_ones(),
    darker: (visible & in_lightness & darker).count_ones(),
    lighter: (visible & in_lightness & lighter).count_ones(),
    paler: (visible & in_color & paler).count_ones(),
    shifted: (visible & in_color & ~paler).count_ones(),
  }
}

// The suspects that don't count, as a mask for each block up to the last that has any.
data LeftOut { masks: List<u32> = [] }

fn LeftOut.add(edit self, suspect: Size) {
  @masks.grow_to(suspect / lanes + 1, 0)
  @masks[suspect / lanes] |= u32(1) << (suspect % lanes)
}

// Compares the methods on a whole number of blocks.
simd fn compare_blocks(
  pixels: [Packed],
  left_out: LeftOut,
  sampling: Sampling,
  limits: Limits,
) -> Comparison {
  simd.enable_gathers()

  // Each arm gets its own copy of the code.
  match sampling {
    :full => compare_as(pixels, [], :full, limits)
    :paired => compare_as(pixels, left_out.masks, :paired, limits)
  }
}

inline fn compare_as(
  pixels: [Packed],
  left_out: [u32],
  sampling: Sampling,
  limits: Limits,
) -> Comparison {
  depth = limits.depth
  var total = Comparison {}
  for index in 0..pixels.size / lanes {
    mask = left_out.get(index) else 0
    block = Block.unpacked(pixels.chunk(index, lanes))
    paler = block.fitted_as(sampling, limits, :toward_gray)
    dimmer = block.fitted_as(sampling, limits, :brightness)
    before = looks_of(block, depth)
    total = total.plus(Comparison {
      toward_gray: tally(before, looks_of(paler, depth), mask),
      brightness: tally(before, looks_of(dimmer, depth), mask),
    })
  }

  total
}

// Where a span splits a pair, the pixel outside has a say in the correction, but isn't counted.
// `suspects` is only room to work in.
pub fn compare(
  planes: Planes,
  spans: [Span],
  limits: Limits,
  edit suspects: Suspects,
) -> Comparison {
  claim terminates

  suspects.clear()
  var left_out = LeftOut {}
  for span in spans {
    (old_groups, old_count) = (suspects.groups.size, suspects.count)
    suspects.add(planes, span.with_partners(planes.sampling), limits)
    added = suspects.groups[old_groups..]
    if added.first() is some(group) and group.first() < span.start { left_out.add(old_count) }
    if added.last() is some(group) and group.last() >= span.end { left_out.add(suspects.count - 1) }
  }

  compare_blocks(suspects.in_blocks(limits), left_out, planes.sampling, limits)
}
