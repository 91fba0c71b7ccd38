// The corrections to a run of pixels, kept apart from it.
//
// A frame's planes go out one after another, but each pixel's correction needs all three. A patch
// is much smaller than its pixels, so it's what gets kept, and each plane is read again as it goes
// out. That also leaves the plane in the cache of the core that writes it.
import cpu/simd512
import ./blocks { Block, Packed, lanes }
import ./frames { Plane, Planes, load_samples, store_samples }
import ./groups { Group, Lane8, group_pixels }
import ./regions { Span }
import ./signal { Depth, Limits, Method }
import ./suspects { Suspects }

// A patch is kept on sheets of one size, so that it can grow and shrink without leaving gaps in
// memory.
const sheet_words = 1024

// `words` has the start and the mask of each group, then a fitted pixel for each bit of those
// masks, and then a group's worth to spare.
data Sheet { group_count: Size, words: List<u32> }

fn Sheet.new() -> Sheet {
  var words = List<u32>()
  words.reserve(sheet_words)
  Sheet { group_count: 0, words }
}

// Holds as many of the groups as there's space for, and returns how many pixels they have.
fn Sheet.fill(edit self, groups: [Group], pixels: [Packed]) -> Size {
  @words.clear()
  var count: Size = 0
  for group in groups {
    if @words.size + 2 + count + 2 * group_pixels > sheet_words { break }
    @words.push(group.start)
    @words.push(group.mask)
    count += group.mask.count_ones()
  }

  @group_count = @words.size / 2
  @words.extend(pixels[..count])
  @words.grow_by(group_pixels, 0)
  count
}

pub type Patch { sheets: List<Sheet> }

// Returns a patch that changes nothing.
pub fn Patch.new() -> Patch { Patch { sheets: [] } }

// Makes this the patch that fits the first `size` pixels to the limits, in the memory that it has
// already. `suspects` is only room to work in.
pub fn Patch.remake(
  edit self,
  planes: Planes,
  size: Size,
  limits: Limits,
  method: Method,
  edit suspects: Suspects,
) {
  suspects.clear()
  suspects.add(planes, Span { start: 0, end: size }, limits)
  fit_blocks(edit suspects.in_blocks(limits), limits, method)

  var sheets_done = 0, groups_done = 0, pixels_done = 0
  while groups_done < suspects.groups.size {
    if sheets_done == @sheets.size { @sheets.push(Sheet()) }
    edit sheet = @sheets[sheets_done]
    pixels_done += sheet.fill(suspects.groups[groups_done..], suspects.pixels()[pixels_done..])
    groups_done += sheet.group_count
    sheets_done += 1
  }

  @sheets.truncate(sheets_done)
}

simd fn fit_blocks(edit pixels: [Packed], limits: Limits, method: Method) {
  simd512.enable()

  for index in 0..pixels.size / lanes {
    edit own = pixels.chunk(index, lanes)
    fitted = Block.unpacked(own).fitted(limits, method)
    own.copy_from(fitted.packed())
  }
}

// How to spread pixels over 8 lanes. Each lane takes the pixel `from`, if it's `taken` at all.
data Spread { from: [Lane8; 8], taken: [u16; 8] }

const spreads: List<Spread> = List.filled_by(256, mask => {
  var spread = Spread { from: [0; 8], taken: [0; 8] }
  for lane in 0..8 {
    spread.from[lane] = Lane8((mask & ((1 << lane) - 1)).count_ones())
    spread.taken[lane] = if mask >> lane & 1 == 1 { 0xffff } else { 0 }
  }

  spread
})

inline fn sample_of(pixel: Packed, plane: Plane, depth: Depth) -> u16 {
  offset = if plane is :luma or depth is :ten { u16(0) } else { 512 - 128 }
  u16(pixel >> (10 * Int(plane)) & 1023) -% offset
}

inline fn Sheet.apply(self, plane: Plane, depth: Depth, edit samples: [u8]) {
  size = depth.sample_bytes
  var used = 2 * @group_count
  for i in 0..@group_count {
    (start, mask) = (Int(@words[2 * i]), @words[2 * i + 1])
    edit out = samples[start * size..(start + group_pixels) * size]
    pixels = @words[used..used + group_pixels]
    var before: Size = 0
    for part in 0..4 {
      bits = u8((mask >> (8 * part)) & 255)
      spread = spreads[Int(bits)]
      var eight = [Packed(0); 8]
      eight[..].copy_from(pixels[before..before + 8])
      var row = load_samples<8>(out.chunk(part, 8 * size), depth)
      for k in 0..8 {
        fitted = sample_of(eight[Int(spread.from[k])], plane, depth)
        row[k] = (fitted & spread.taken[k]) | (row[k] & ~spread.taken[k])
      }

      store_samples(edit out.chunk(part, 8 * size), depth, row)
      before += bits.count_ones()
    }

    used += before
  }
}

// Corrects one plane of the pixels that the patch was made from. `samples` has to go on to the end
// of a group.
pub simd fn Patch.apply(self, plane: Plane, depth: Depth, edit samples: [u8]) {
  simd512.enable()

  for i, sheet in @sheets {
    // Another core wrote them, so they're slow to arrive.
    if @sheets.get(i + 1) is some(next) {
      for at in 0..next.words.size by 16 { next.words.prefetch(at) }
    }

    match depth {
      :eight => sheet.apply(plane, :eight, edit samples)
      :ten => sheet.apply(plane, :ten, edit samples)
    }
  }
}
