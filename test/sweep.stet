// Compares the optimized vector code with the plain version, on whole slices of the color space.
import parallel
import /src/plain
import /src/signal { Depth, Level, Limits, Method, Pixel, Range }

pub fn limits_of(depth: Depth, luma: (Level, Level), rgb: (Level, Level)) -> Limits {
  Limits {
    depth,
    luma: Range { low: luma.0, high: luma.1 },
    rgb: Range { low: rgb.0, high: rgb.1 },
  }
}

// Tries every chroma by both methods, at every `luma_step`th luma. It panics at a difference.
pub fn compare(limits: Limits, luma_step: Level) {
  require luma_step > 0

  depth = limits.depth
  levels = Int(depth.max_level) + 1
  for luma in 0..levels by Int(luma_step) {
    pixels = List.filled_by(levels * levels, i => Pixel {
      luma: Level(luma),
      blue: i32(i / levels) - depth.neutral,
      red: i32(i % levels) - depth.neutral,
    })

    for method in Method.all {
      var frame = plain.to_frame(pixels, depth)
      frame.correct(limits, method) catch _ { panic("a valid sample was refused") }
      expected = parallel.map(pixels, pixel => plain.fit(pixel, limits, method))
      if frame != plain.to_frame(expected, depth) {
        Log.line("they differ at luma {luma} by {method}, with {limits}")
        panic("the vector code and the plain version differ")
      }
    }
  }
}
