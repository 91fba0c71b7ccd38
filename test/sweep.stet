// Compares the optimized vector code with the plain version, on whole slices of the color space.
import parallel
import /src/frames { Plane }
import /src/measure
import /src/patches { Patch }
import /src/plain
import /src/regions { Span }
import /src/signal { Depth, Level, Limits, Method, Pixel, Range }
import /src/suspects { Suspects }

pub fn limits_of(depth: Depth, luma: (Level, Level), rgb: (Level, Level)) -> Limits {
  Limits {
    depth,
    luma: Range { low: luma.0, high: luma.1 },
    rgb: Range { low: rgb.0, high: rgb.1 },
  }
}

// Tries every chroma by both methods, at every `luma_step`th luma. It panics at a difference.
pub fn compare(limits: Limits, luma_step: Level) {
  require luma_step > 0

  depth = limits.depth
  levels = Int(depth.max_level) + 1
  for luma in 0..levels by Int(luma_step) {
    pixels = List.filled_by(levels * levels, i => Pixel {
      luma: Level(luma),
      blue: i32(i / levels) - depth.neutral,
      red: i32(i % levels) - depth.neutral,
    })

    if not is_corrected_plainly(pixels, limits) or not is_measured_plainly(pixels, levels, limits) {
      Log.line("they differ at luma {luma}, with {limits}")
      panic("the vector code and the plain version differ")
    }
  }
}

fn is_corrected_plainly(pixels: [Pixel], limits: Limits) -> Bool {
  Method.all.all(method => {
    var frame = plain.to_frame(pixels, limits.depth), suspects = Suspects()
    var patch = Patch()
    patch.remake(frame, pixels.size, limits, method, edit suspects)
    for plane in Plane.all { patch.apply(plane, limits.depth, edit frame.samples(plane)) }
    frame == plain.to_frame(
      parallel.map(pixels, pixel => plain.fit(pixel, limits, method)),
      limits.depth,
    )
  })
}

fn is_measured_plainly(pixels: [Pixel], width: Size, limits: Limits) -> Bool {
  frame = plain.to_frame(pixels, limits.depth)
  parallel
    .filled_by(pixels.size / width, row => {
      span = Span { start: row * width, end: (row + 1) * width }
      var suspects = Suspects()
      found = measure.compare(frame, [span], limits, edit suspects)
      Method.all.all(
        method => found.by(method) == plain.tally(pixels[span.start..span.end], limits, method)
      )
    })
    .all(is_same => is_same)
}
