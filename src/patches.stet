// The corrections to a run of pixels, kept apart from it.
//
// A frame's planes go out one after another, but each pixel's correction needs all three. A patch
// is much smaller than its pixels, so it's what gets kept, and each plane is read again as it goes
// out. That also leaves the plane in the cache of the core that writes it.
import cpu/simd512
import ./blocks { Block, Packed, lanes }
import ./frames { Plane, Planes, load_samples, store_samples }
import ./regions { Span }
import ./signal { Depth, Limits, Method }
import ./suspects { Group, Lane8, Suspects, group_pixels }

// `pixels` has a fitted pixel for each bit of the groups' masks, and then a group's worth to spare.
pub type Patch { groups: List<Group>, pixels: List<Packed> }

// Fits the first `size` pixels to the limits. `suspects` is only room to work in.
pub fn Patch.new(
  planes: Planes,
  size: Size,
  limits: Limits,
  method: Method,
  edit suspects: Suspects,
) -> Patch {
  suspects.clear()
  suspects.add(planes, Span { start: 0, end: size }, limits)
  var pixels = List<Packed>.filled(suspects.count + group_pixels, 0)
  fit_blocks(suspects.in_blocks(limits), limits, method, edit pixels)
  Patch { groups: suspects.groups, pixels }
}

simd fn fit_blocks(pixels: [Packed], limits: Limits, method: Method, edit out: [Packed]) {
  require pixels.size <= out.size

  simd512.enable()

  for index in 0..pixels.size / lanes {
    block = Block.unpacked(pixels.chunk(index, lanes), limits.depth)
    fitted = block.fitted(limits, method)
    out.chunk(index, lanes).copy_from(fitted.packed(limits.depth))
  }
}

// How to spread pixels over 8 lanes. Each lane takes the pixel `from`, if it's `taken` at all.
data Spread { from: [Lane8; 8], taken: [u16; 8] }

const spreads: List<Spread> = List.filled_by(256, mask => {
  var spread = Spread { from: [0; 8], taken: [0; 8] }
  for lane in 0..8 {
    spread.from[lane] = Lane8((mask & ((1 << lane) - 1)).count_ones())
    spread.taken[lane] = if mask >> lane & 1 == 1 { 0xffff } else { 0 }
  }

  spread
})

inline fn Patch.apply_at(self, shift: Int, depth: Depth, edit samples: [u8]) {
  require 0 <= shift <= 20

  size = depth.sample_bytes
  var used: Size = 0
  for group in @groups {
    edit out = samples[Int(group.start) * size..(Int(group.start) + group_pixels) * size]
    pixels = @pixels[used..used + group_pixels]
    var before: Size = 0
    for part in 0..4 {
      bits = u8((group.mask >> (8 * part)) & 255)
      spread = spreads[Int(bits)]
      var eight = [Packed(0); 8]
      eight[..].copy_from(pixels[before..before + 8])
      var row = load_samples<8>(out.chunk(part, 8 * size), depth)
      for k in 0..8 {
        fitted = u16(eight[Int(spread.from[k])] >> shift & 1023)
        row[k] = (fitted & spread.taken[k]) | (row[k] & ~spread.taken[k])
      }

      store_samples(edit out.chunk(part, 8 * size), depth, row)
      before += bits.count_ones()
    }

    used += before
  }
}

// Corrects one plane of the pixels that the patch was made from. `samples` has to go on to the end
// of a group.
pub simd fn Patch.apply(self, plane: Plane, depth: Depth, edit samples: [u8]) {
  simd512.enable()

  shift = 10 * Int(plane)
  match depth {
    :eight => @apply_at(shift, :eight, edit samples)
    :ten => @apply_at(shift, :ten, edit samples)
  }
}
