// The vector code that fits pixels to the limits, a block at a time. Each `for` over the lanes
// becomes vector instructions, so these functions are meant to be inlined into a `simd fn`.
part proofs/blocks

import masks { Lane32 }
import ./bounds { Steps, first_step, grays_of, steps_of }
import ./frames { Sampling }
import ./model {
  blue_at, darkest_gray, gray_fits, high_at, is_pixel_at, lightest_gray, low_at, none_fits_after,
  red_at, scaled_is_between, step_count,
}
import ./plain
import ./primaries { rgb_offsets }
import ./signal { Chroma, Level, Limits, Method, Pair, Pixel }
import ./tracks { Track, Tracks, track_is_exact }

// That's several vectors, so that the processor has other work while it waits for a result.
pub const lanes = 32

// One pixel in each lane.
pub data Block { luma: [Level; lanes], blue: [Chroma; lanes], red: [Chroma; lanes] }

pub inline fn Block.pixel(self, k: Lane32) -> Pixel {
  Pixel { luma: @luma[k], blue: @blue[k], red: @red[k] }
}

// A pixel's luma and then its chroma, in 10 bits each from the lowest. At either depth, a neutral
// chroma is 512.
pub type Packed = u32

pub inline fn pack(pixel: Pixel) -> Packed {
  claim unpack(result) == pixel

  u32(pixel.luma) | u32(pixel.blue + 512) << 10 | u32(pixel.red + 512) << 20
}

pub inline fn unpack(packed: Packed) -> Pixel {
  Pixel {
    luma: i32(packed & 1023),
    blue: i32(packed >> 10 & 1023) - 512,
    red: i32(packed >> 20 & 1023) - 512,
  }
}

inline fn Block.of(pixel_of: fn(Lane32) -> Pixel) -> Block {
  claim every k in 0..lanes { result.pixel(k) == pixel_of(k) }

  var luma = [Level(0); lanes], blue = [Chroma(0); lanes], red = [Chroma(0); lanes]
  for k in 0..lanes {
    pixel = pixel_of(k)
    (luma[k], blue[k], red[k]) = (pixel.luma, pixel.blue, pixel.red)
  }

  Block { luma, blue, red }
}

pub inline fn Block.unpacked(pixels: [Packed]) -> Block {
  require pixels.size == lanes
  claim every k in 0..lanes { result.pixel(k) == unpack(pixels[k]) }

  Block.of(k => unpack(pixels[k]))
}

pub inline fn Block.packed(self) -> [Packed; lanes] {
  claim every k in 0..lanes { unpack(result[k]) == @pixel(k) }

  var pixels = [Packed(0); lanes]
  for k in 0..lanes { pixels[k] = pack(@pixel(k)) }
  pixels
}

// One pixel on its way to gray. `floor` and `ceiling` are how far the luma has to stay from the
// darkest gray and from the lightest, when the method is brightness.
data Walk { blue: Track, red: Track, floor: Track, ceiling: Track }

// Returns the lowest and the highest luma at which the chroma fits. If it doesn't, they're crossed.
inline fn Walk.lumas(self, pixel: Pixel, limits: Limits, method: Method) -> (i32, i32) {
  (darkest, lightest) = grays_of(limits)
  gray = min(max(pixel.luma, darkest), lightest)
  lowest = if method is :toward_gray { gray } else { darkest + @floor.left() }
  highest = if method is :toward_gray { gray } else { lightest - @ceiling.left() }
  (r, g, b) = rgb_offsets(@blue.left(), @red.left())
  (
    max(lowest, limits.rgb.low - min(r, min(g, b))),
    min(highest, limits.rgb.high - max(r, max(g, b))),
  )
}

// Where the chroma fits, these are in range already. In a vector, a clamp is quicker than a guard.
inline fn Walk.stop(self, pixel: Pixel, lumas: (i32, i32), method: Method) -> Pixel {
  luma = if method is :toward_gray { lumas.0 } else { min(max(pixel.luma, lumas.0), lumas.1) }
  Pixel {
    luma: luma.clamp(0, 1023),
    blue: @blue.left().clamp(-512, 511),
    red: @red.left().clamp(-512, 511),
  }
}

data Walks { blue: Tracks, red: Tracks, floor: Tracks, ceiling: Tracks }

inline fn Walks.lane(self, k: Lane32) -> Walk {
  Walk { blue: @blue.lane(k), red: @red.lane(k), floor: @floor.lane(k), ceiling: @ceiling.lane(k) }
}

inline fn Walks.new(block: Block, start: [Level; lanes], limits: Limits) -> Walks {
  claim every k in 0..lanes {
    if start[k] <= step_count(block.pixel(k)) {
      result.lane(k).is_at(start[k], block.pixel(k), limits)
    }
  }

  (darkest, lightest) = grays_of(limits)
  var steps = [Steps(1); lanes]
  for k in 0..lanes { steps[k] = steps_of(block.pixel(k)) }
  Walks {
    blue: Tracks(k => Track(block.blue[k], start[k], steps[k])),
    red: Tracks(k => Track(block.red[k], start[k], steps[k])),
    floor: Tracks(k => Track(max(block.luma[k] - darkest, 0), start[k], steps[k])),
    ceiling: Tracks(k => Track(max(lightest - block.luma[k], 0), start[k], steps[k])),
  }
}

// The range of lumas that fits in each lane.
data Lumas { low: [i32; lanes], high: [i32; lanes] }

inline fn Lumas.is_crossed(self, k: Lane32) -> Bool { @low[k] > @high[k] }

inline fn Walks.lumas(self, block: Block, limits: Limits, method: Method) -> Lumas {
  claim every k in 0..lanes {
    (result.low[k], result.high[k]) == @lane(k).lumas(block.pixel(k), limits, method)
  }

  var low = [i32(0); lanes], high = [i32(0); lanes]
  for k in 0..lanes {
    (low[k], high[k]) = @lane(k).lumas(block.pixel(k), limits, method)
  }

  Lumas { low, high }
}

inline fn Walks.step_back(edit self, lumas: Lumas) {
  claim every k in 0..lanes {
    @lane(k)
      == if lumas.is_crossed(k) { (old self).lane(k).stepped_back() } else { (old self).lane(k) }
  }

  @blue.step_back(k => lumas.is_crossed(k))
  @red.step_back(k => lumas.is_crossed(k))
  @floor.step_back(k => lumas.is_crossed(k))
  @ceiling.step_back(k => lumas.is_crossed(k))
}

inline fn Block.searched(self, limits: Limits, method: Method) -> Block {
  claim every k in 0..lanes { result.pixel(k) == plain.fit(@pixel(k), limits, method) }

  var start = [Level(0); lanes]
  for k in 0..lanes { start[k] = first_step(@pixel(k), limits, method) }

  var walks = Walks(self, start, limits)
  spec var step = range_list(0, lanes).map(k => Int(start[k]))
  spec var most_steps = 512
  loop {
    invariant step.size == lanes and most_steps >= 0
    invariant every k in 0..lanes {
      walks.lane(k).has_reached(step[k], @pixel(k), limits, method)
    }

    invariant every k in 0..lanes {
      step[k] <= most_steps or walks.lane(k).fits(@pixel(k), limits, method)
    }

    decreases most_steps

    lumas = walks.lumas(self, limits, method)
    if masks.bitmask_x32(k => lumas.is_crossed(k)) == 0 {
      prove every k in 0..lanes {
        walks.lane(k).stop(@pixel(k), (lumas.low[k], lumas.high[k]), method)
          == plain.fit(@pixel(k), limits, method)
      } by {
        fit_is_plain(walks.lane(k), step[k], @pixel(k), limits, method)
      }

      return Block.of(k => walks.lane(k).stop(@pixel(k), (lumas.low[k], lumas.high[k]), method))
    }

    prove every k in 0..lanes {
      if lumas.is_crossed(k) {
        step[k] > 0
          and walks.lane(k).stepped_back().has_reached(step[k] - 1, @pixel(k), limits, method)
      }
    } by {
      misfit_steps_back(walks.lane(k), step[k], @pixel(k), limits, method)
    }

    walks.step_back(lumas)
    spec step =
      range_list(0, lanes).map(k => if lumas.is_crossed(k) { step[k] - 1 } else { step[k] })
    spec most_steps -= 1
  }
}

// Returns each pixel as `plain.fit` would. That tries every step toward gray. This skips to the
// first that could fit, and so usually tries one or two.
pub inline fn Block.fitted(self, limits: Limits, method: Method) -> Block {
  claim terminates
  claim every k in 0..lanes { result.pixel(k) == plain.fit(@pixel(k), limits, method) }

  // Each arm gets its own copy of the code.
  match method {
    :toward_gray => @searched(limits, :toward_gray)
    :brightness => @searched(limits, :brightness)
  }
}

// In 4:2:2, each even lane and the next are a pair.
inline fn left_of(k: Lane32) -> Lane32 { k / 2 * 2 }

inline fn right_of(k: Lane32) -> Lane32 { k / 2 * 2 + 1 }

pub spec fn Block.pair(self, k: Lane32) -> Pair { Pair.of(@pixel(left_of(k)), @pixel(right_of(k))) }

// A pair takes its chroma from the pixel that comes first by this. One that was within the limits
// does, and is known by being left as it was. Then comes the one that's nearer gray.
inline fn precedence_of(pixel: Pixel, alone: Pixel) -> i32 {
  is_within = (alone.luma == pixel.luma) & (alone.blue == pixel.blue) & (alone.red == pixel.red)
  if is_within { -1 } else { alone.blue * alone.blue + alone.red * alone.red }
}

// Moves the luma to the nearest level that's within the limits. The chroma has to allow one.
inline fn settled(pixel: Pixel, limits: Limits) -> Pixel {
  (r, g, b) = rgb_offsets(pixel.blue, pixel.red)
  low = max(limits.luma.low, limits.rgb.low - min(r, min(g, b)))
  high = min(limits.luma.high, limits.rgb.high - max(r, max(g, b)))
  Pixel { ..pixel, luma: min(max(pixel.luma, low), high).clamp(0, 1023) }
}

// Returns each pair as `plain.fit_pair` would.
pub inline fn Block.fitted_in_pairs(self, limits: Limits, method: Method) -> Block {
  claim terminates
  claim every k in 0..lanes {
    if @pixel(right_of(k)) == @pair(k).right() {
      result.pixel(k) == plain.fit_in_pair(@pair(k), k, limits, method)
    }
  }

  alone = @fitted(limits, method)
  var precedences = [i32(0); lanes]
  for k in 0..lanes { precedences[k] = precedence_of(@pixel(k), alone.pixel(k)) }
  shared = Block.of(k => {
    (left, right) = (left_of(k), right_of(k))
    is_right = precedences[right] < precedences[left]
    Pixel {
      luma: @luma[k],
      blue: if is_right { alone.blue[right] } else { alone.blue[left] },
      red: if is_right { alone.red[right] } else { alone.red[left] },
    }
  })

  prove every k in 0..lanes {
    if @pixel(right_of(k)) == @pair(k).right() {
      settled(shared.pixel(k), limits) == plain.fit_in_pair(@pair(k), k, limits, method)
    }
  } by {
    prove precedences[left_of(k)] == precedence_of(@pixel(left_of(k)), alone.pixel(left_of(k)))
    prove precedences[right_of(k)] == precedence_of(@pixel(right_of(k)), alone.pixel(right_of(k)))
    prove shared.pixel(k) == Pixel { ..chroma_giver(@pair(k), limits, method), luma: @luma[k] }
    pair_is_plain(@pair(k), k, limits, method)
  }

  Block.of(k => settled(shared.pixel(k), limits))
}

// Callers give the sampling as a constant, so that each form gets its own copy of their loop.
pub inline fn Block.fitted_as(self, sampling: Sampling, limits: Limits, method: Method) -> Block {
  match sampling {
    :full => @fitted(limits, method)
    :paired => @fitted_in_pairs(limits, method)
  }
}
