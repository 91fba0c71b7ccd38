// The vector code that fits pixels to the limits, a block at a time. Each `for` over the lanes
// becomes vector instructions, so these functions are meant to be inlined into a `simd fn`.
import masks { Lane32 }
import ./bounds { Steps, first_step, grays_of, steps_of }
import ./primaries { rgb_offsets }
import ./signal { Chroma, Level, Limits, Method, Pixel }
import ./tracks { Track, Tracks }

// That's several vectors, so that the processor has other work while it waits for a result.
pub const lanes = 32

// One pixel in each lane.
pub data Block { luma: [Level; lanes], blue: [Chroma; lanes], red: [Chroma; lanes] }

pub inline fn Block.pixel(self, k: Lane32) -> Pixel {
  Pixel { luma: @luma[k], blue: @blue[k], red: @red[k] }
}

// A pixel's luma and then its chroma, in 10 bits each from the lowest. At either depth, a neutral
// chroma is 512.
pub type Packed = u32

pub inline fn pack(pixel: Pixel) -> Packed {
  u32(pixel.luma) | u32(pixel.blue + 512) << 10 | u32(pixel.red + 512) << 20
}

pub inline fn unpack(packed: Packed) -> Pixel {
  Pixel {
    luma: i32(packed & 1023),
    blue: i32(packed >> 10 & 1023) - 512,
    red: i32(packed >> 20 & 1023) - 512,
  }
}

pub inline fn Block.unpacked(pixels: [Packed]) -> Block {
  require pixels.size == lanes

  var luma = [Level(0); lanes], blue = [Chroma(0); lanes], red = [Chroma(0); lanes]
  for k in 0..lanes {
    pixel = unpack(pixels[k])
    (luma[k], blue[k], red[k]) = (pixel.luma, pixel.blue, pixel.red)
  }

  Block { luma, blue, red }
}

pub inline fn Block.packed(self) -> [Packed; lanes] {
  var pixels = [Packed(0); lanes]
  for k in 0..lanes { pixels[k] = pack(@pixel(k)) }
  pixels
}

// Each lane steps toward gray until there's a luma, from `low` to `high`, at which its chroma fits.
inline fn Block.searched(self, limits: Limits, method: Method) -> Block {
  (darkest, lightest) = grays_of(limits)
  var start = [Level(0); lanes], steps = [Steps(1); lanes], gray = [Level(0); lanes]
  for k in 0..lanes { start[k] = first_step(@pixel(k), limits, method) }
  for k in 0..lanes {
    steps[k] = steps_of(@pixel(k))
    gray[k] = min(max(@luma[k], darkest), lightest)
  }

  var blue = Tracks(k => Track(@blue[k], start[k], steps[k]))
  var red = Tracks(k => Track(@red[k], start[k], steps[k]))
  var floor = Tracks(k => Track(max(@luma[k] - darkest, 0), start[k], steps[k]))
  var ceiling = Tracks(k => Track(max(lightest - @luma[k], 0), start[k], steps[k]))
  var low = [i32(0); lanes], high = [i32(0); lanes]
  loop {
    for k in 0..lanes {
      (r, g, b) = rgb_offsets(blue.lane(k).left(), red.lane(k).left())
      lowest = if method is :toward_gray { gray[k] } else { darkest + floor.lane(k).left() }
      highest = if method is :toward_gray { gray[k] } else { lightest - ceiling.lane(k).left() }
      low[k] = max(lowest, limits.rgb.low - min(r, min(g, b)))
      high[k] = min(highest, limits.rgb.high - max(r, max(g, b)))
    }

    if masks.bitmask_x32(k => low[k] > high[k]) == 0 { break }
    blue.step_back(k => low[k] > high[k])
    red.step_back(k => low[k] > high[k])
    floor.step_back(k => low[k] > high[k])
    ceiling.step_back(k => low[k] > high[k])
  }

  // These are in range already, but in a vector a clamp is quicker than a guard.
  var lumas = gray, blues = [Chroma(0); lanes], reds = [Chroma(0); lanes]
  for k in 0..lanes {
    if method is :brightness {
      lumas[k] = min(max(@luma[k], low[k]), high[k]).clamp(0, 1023)
    }

    blues[k] = blue.lane(k).left().clamp(-512, 511)
    reds[k] = red.lane(k).left().clamp(-512, 511)
  }

  Block { luma: lumas, blue: blues, red: reds }
}

// Returns each pixel as `plain.fit` would. That tries every step toward gray. This skips to the
// first that could fit, and so usually tries one or two.
pub inline fn Block.fitted(self, limits: Limits, method: Method) -> Block {
  // Each arm gets its own copy of the code.
  match method {
    :toward_gray => @searched(limits, :toward_gray)
    :brightness => @searched(limits, :brightness)
  }
}
