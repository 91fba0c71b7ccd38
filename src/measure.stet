// Tries both methods on a product's pixels, in vector code and on all cores, without changing them.
import parallel
import cpu/simd
import ./appearance { Look, visible_difference }
import ./blocks { Block, lanes }
import ./frames { Frame, load_block, max_block_bytes }
import ./regions { Span }
import ./signal { Depth, Limits }
import ./tallies { Comparison, Tally }

// One Look in each lane.
data Looks { lightness: [F32; lanes], a: [F32; lanes], b: [F32; lanes] }

inline fn looks_of(block: Block, depth: Depth) -> Looks {
  var lightness = [F32(0); lanes], a = [F32(0); lanes], b = [F32(0); lanes]
  for k in 0..lanes {
    (red, green, blue) = blocks.rgb_offsets(block.blue[k], block.red[k])
    luma = block.luma[k]
    look = appearance.look_of(luma +% red, luma +% green, luma +% blue, depth)
    (lightness[k], a[k], b[k]) = (look.lightness, look.a, look.b)
  }

  Looks { lightness, a, b }
}

inline fn Looks.lane(self, k: Int) -> Look { Look { lightness: @lightness[k], a: @a[k], b: @b[k] } }

// Tallies the first `count` lanes. The sum of 16 differences is far too small to wrap.
inline fn tally(before: Looks, fitted: Block, count: i32, depth: Depth) -> Tally {
  after = looks_of(fitted, depth)
  var change = i32(0), visible_change = i32(0), visible = i32(0)
  var darker = i32(0), lighter = i32(0), paler = i32(0)
  for k in 0..lanes {
    (was, now) = (before.lane(k), after.lane(k))
    measured = appearance.difference(was, now)
    difference: i32 = if i32(k) < count { measured } else { 0 }
    is_visible: i32 = if difference >= visible_difference { 1 } else { 0 }
    (in_lightness, in_color) = appearance.main_changes(was, now)
    by_lightness = if in_lightness { is_visible } else { 0 }
    change = change +% difference
    visible_change = visible_change +% difference *% is_visible
    visible = visible +% is_visible
    darker = darker +% if now.lightness < was.lightness { by_lightness } else { 0 }
    lighter = lighter +% if now.lightness > was.lightness { by_lightness } else { 0 }
    paler = paler +% if in_color { is_visible } else { 0 }
  }

  Tally { change, visible_change, visible, darker, lighter, paler }
}

// Compares the methods on the first `pixels` pixels. The planes have to go on to the end of a
// block.
simd fn compare_blocks(
  luma: [u8],
  blue: [u8],
  red: [u8],
  pixels: Size,
  limits: Limits,
) -> Comparison {
  simd.enable_gathers()

  depth = limits.depth
  var total = Comparison {}
  for first in 0..pixels by lanes {
    block = load_block(luma, blue, red, first * depth.sample_bytes, depth)
    if block.is_within(limits) { continue }

    count = i32(min(pixels - first, lanes))
    before = looks_of(block, depth)
    total = total.plus(Comparison {
      toward_gray: tally(before, block.fitted(limits, :toward_gray), count, depth),
      brightness: tally(before, block.fitted(limits, :brightness), count, depth),
    })
  }

  total
}

fn compare_span(frame: Frame, span: Span, limits: Limits) -> Comparison {
  (start, end) = (span.start * limits.depth.sample_bytes, span.end * limits.depth.sample_bytes)
  pixels = span.end - span.start

  // The last block may read past the span, except where that would be past the frame.
  if end + max_block_bytes <= frame.luma.size {
    return compare_blocks(
      frame.luma[start..],
      frame.blue[start..],
      frame.red[start..],
      pixels,
      limits,
    )
  }

  padding = [u8(0); max_block_bytes]
  compare_blocks(
    concat([frame.luma[start..end], padding]),
    concat([frame.blue[start..end], padding]),
    concat([frame.red[start..end], padding]),
    pixels,
    limits,
  )
}

pub fn compare(frame: Frame, spans: [Span], limits: Limits) -> Comparison {
  parallel.fold(
    spans.size,
    32,
    Comparison {},
    (edit total, i) => { total = total.plus(compare_span(frame, spans[i], limits)) },
    (edit total, take part) => { total = total.plus(part) },
  )
}
