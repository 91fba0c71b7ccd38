// Compares the optimized vector code with the plain version, on whole slices of the color space.
import parallel
import /src/frames { Plane, Planes }
import /src/measure
import /src/patches { Patch }
import /src/plain
import /src/regions { Span }
import /src/signal { Depth, Level, Limits, Method, Pair, Pixel, Range }
import /src/suspects { Suspects }

pub fn limits_of(depth: Depth, luma: (Level, Level), rgb: (Level, Level)) -> Limits {
  Limits {
    depth,
    luma: Range { low: luma.0, high: luma.1 },
    rgb: Range { low: rgb.0, high: rgb.1 },
  }
}

// Tries every chroma by both methods, at every `luma_step`th luma. It panics at a difference.
pub fn compare(limits: Limits, luma_step: Level) {
  require luma_step > 0

  depth = limits.depth
  levels = Int(depth.max_level) + 1
  for luma in 0..levels by Int(luma_step) {
    pixels = List.filled_by(levels * levels, i => Pixel {
      luma: Level(luma),
      blue: i32(i / levels) - depth.neutral,
      red: i32(i % levels) - depth.neutral,
    })

    if not is_corrected_plainly(pixels, limits) or not is_measured_plainly(pixels, levels, limits) {
      Log.line("they differ at luma {luma}, with {limits}")
      panic("the vector code and the plain version differ")
    }
  }
}

fn patched(take frame: Planes, limits: Limits, method: Method) -> Planes {
  var patch = Patch(), suspects = Suspects()
  patch.remake(frame, frame.luma.size / limits.depth.sample_bytes, limits, method, edit suspects)
  for plane in Plane.all { patch.apply(plane, limits.depth, edit frame.samples(plane)) }
  frame
}

fn is_corrected_plainly(pixels: [Pixel], limits: Limits) -> Bool {
  Method.all.all(method => {
    patched(plain.to_frame(pixels, limits.depth), limits, method) == plain.to_frame(
      parallel.map(pixels, pixel => plain.fit(pixel, limits, method)),
      limits.depth,
    )
  })
}

fn is_measured_plainly(pixels: [Pixel], width: Size, limits: Limits) -> Bool {
  frame = plain.to_frame(pixels, limits.depth)
  parallel
    .filled_by(pixels.size / width, row => {
      span = Span { start: row * width, end: (row + 1) * width }
      var suspects = Suspects()
      found = measure.compare(frame, [span], limits, edit suspects)
      Method.all.all(
        method => found.by(method) == plain.tally(pixels[span.start..span.end], limits, method)
      )
    })
    .all(is_same => is_same)
}

// Does the same in 4:2:2. The left pixels have every `luma_step`th luma, and the right ones have
// lumas near that or anywhere, in turn.
pub fn compare_pairs(limits: Limits, luma_step: Level) {
  require luma_step > 0

  depth = limits.depth
  levels = Int(depth.max_level) + 1
  for luma in 0..levels by Int(luma_step) {
    pairs = List.filled_by(levels * levels, i => Pair {
      left_luma: Level(luma),
      right_luma: Level((luma + if i % 3 == 0 { i % 7 - 3 } else { i / 3 }).floor_mod(levels)),
      blue: i32(i / levels) - depth.neutral,
      red: i32(i % levels) - depth.neutral,
    })

    if not are_corrected_plainly(pairs, limits) or not are_measured_plainly(pairs, levels, limits) {
      Log.line("they differ for pairs at luma {luma}, with {limits}")
      panic("the vector code and the plain version differ")
    }
  }
}

fn are_corrected_plainly(pairs: [Pair], limits: Limits) -> Bool {
  Method.all.all(method => {
    fitted = parallel.map(pairs, pair => plain.fit_pair(pair, limits, method))
    patched(plain.to_paired_frame(pairs, limits.depth), limits, method)
      == plain.to_paired_frame(fitted, limits.depth)
  })
}

// A row's span splits neither of its end pairs, or one, or both.
fn are_measured_plainly(pairs: [Pair], row_pairs: Size, limits: Limits) -> Bool {
  parallel
    .filled_by(pairs.size / row_pairs, row => {
      own = pairs[row * row_pairs..(row + 1) * row_pairs]
      span = Span { start: row % 2, end: 2 * row_pairs - row / 2 % 2 }
      positions = List.filled_by(span.size(), i => span.start + i)
      var suspects = Suspects()
      found =
        measure.compare(plain.to_paired_frame(own, limits.depth), [span], limits, edit suspects)
      Method.all.all(
        method => found.by(method) == plain.tally_in_pairs(own, positions, limits, method)
      )
    })
    .all(is_same => is_same)
}
