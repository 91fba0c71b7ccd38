// Tries both methods on a product's pixels, in vector code, without changing them.
import cpu/simd
import ./appearance { Look, visible_difference }
import ./blocks { Block, Packed, lanes }
import ./frames { Planes }
import ./regions { Span }
import ./signal { Depth, Limits }
import ./suspects { Suspects }
import ./tallies { Comparison, Tally }

// One Look in each lane.
data Looks { lightness: [F32; lanes], a: [F32; lanes], b: [F32; lanes] }

inline fn to_level(whole: F32) -> i32 { i32(whole.to_int_clamped(0, 2047)) }

inline fn looks_of(block: Block, depth: Depth) -> Looks {
  var lightness = [F32(0); lanes], a = [F32(0); lanes], b = [F32(0); lanes]
  for k in 0..lanes {
    (red, green, blue) = blocks.rgb_offsets(block.blue[k], block.red[k])
    luma = block.luma[k]
    look =
      appearance.look_of(to_level(luma + red), to_level(luma + green), to_level(luma + blue), depth)
    (lightness[k], a[k], b[k]) = (look.lightness, look.a, look.b)
  }

  Looks { lightness, a, b }
}

inline fn Looks.lane(self, k: Int) -> Look { Look { lightness: @lightness[k], a: @a[k], b: @b[k] } }

// The sum of a block's differences is far too small to wrap.
inline fn tally(before: Looks, fitted: Block, depth: Depth) -> Tally {
  after = looks_of(fitted, depth)
  var change = i32(0), visible_change = i32(0), visible = i32(0)
  var darker = i32(0), lighter = i32(0), paler = i32(0)
  for k in 0..lanes {
    (was, now) = (before.lane(k), after.lane(k))
    difference = appearance.difference(was, now)
    is_visible: i32 = if difference >= visible_difference { 1 } else { 0 }
    (in_lightness, in_color) = appearance.main_changes(was, now)
    by_lightness = if in_lightness { is_visible } else { 0 }
    change = change +% difference
    visible_change = visible_change +% difference *% is_visible
    visible = visible +% is_visible
    darker = darker +% if now.lightness < was.lightness { by_lightness } else { 0 }
    lighter = lighter +% if now.lightness > was.lightness { by_lightness } else { 0 }
    paler = paler +% if in_color { is_visible } else { 0 }
  }

  Tally { change, visible_change, visible, darker, lighter, paler }
}

// Compares the methods on a whole number of blocks.
simd fn compare_blocks(pixels: [Packed], limits: Limits) -> Comparison {
  simd.enable_gathers()

  depth = limits.depth
  var total = Comparison {}
  for index in 0..pixels.size / lanes {
    block = Block.unpacked(pixels.chunk(index, lanes), depth)
    before = looks_of(block, depth)
    total = total.plus(Comparison {
      toward_gray: tally(before, block.fitted(limits, :toward_gray), depth),
      brightness: tally(before, block.fitted(limits, :brightness), depth),
    })
  }

  total
}

// `suspects` is only room to work in.
pub fn compare(
  planes: Planes,
  spans: [Span],
  limits: Limits,
  edit suspects: Suspects,
) -> Comparison {
  suspects.clear()
  for span in spans { suspects.add(planes, span, limits) }
  compare_blocks(suspects.in_blocks(limits), limits)
}
