// Compares the optimized vector code with the plain version, on whole slices of the color space.
import parallel
import /src/frames { Plane, Planes, Sampling }
import /src/measure
import /src/patches { Patch }
import /src/plain
import /src/regions { Span }
import /src/signal { Depth, Level, Limits, Method, Pixel, Range }
import /src/suspects { Suspects }

pub fn limits_of(depth: Depth, luma: (Level, Level), rgb: (Level, Level)) -> Limits {
  Limits {
    depth,
    luma: Range { low: luma.0, high: luma.1 },
    rgb: Range { low: rgb.0, high: rgb.1 },
  }
}

// Tries every chroma by both methods, at every `luma_step`th luma. It panics at a difference.
pub fn compare(sampling: Sampling, limits: Limits, luma_step: Level) {
  require luma_step > 0

  levels = Int(limits.depth.max_level) + 1
  for luma in 0..levels by Int(luma_step) {
    rows = List.filled_by(levels, blue => row_of(luma, blue, sampling, limits.depth))
    frame = plain.to_planes(rows.join([]), sampling, limits.depth)
    if not is_corrected_plainly(frame, rows, limits)
        or not is_measured_plainly(frame, rows, limits) {
      Log.line("they differ in {sampling} at luma {luma}, with {limits}")
      panic("the vector code and the plain version differ")
    }
  }
}

// Returns a pixel for each level of Cr. In 4:2:2 each has a partner, whose lumas are near its own
// or anywhere, in turn.
fn row_of(luma: Int, blue: Int, sampling: Sampling, depth: Depth) -> List<Pixel> {
  levels = Int(depth.max_level) + 1
  var row = List<Pixel>()
  for red in 0..levels {
    pixel = Pixel {
      luma: Level(luma),
      blue: i32(blue) - depth.neutral,
      red: i32(red) - depth.neutral,
    }

    row.push(pixel)
    if sampling is :full { continue }

    i = blue * levels + red
    distance = if i % 3 == 0 { i % 7 - 3 } else { i / 3 }
    row.push(Pixel { ..pixel, luma: Level((luma + distance).floor_mod(levels)) })
  }

  row
}

fn patched(take frame: Planes, limits: Limits, method: Method) -> Planes {
  var patch = Patch(), suspects = Suspects()
  patch.remake(frame, frame.luma.size / limits.depth.sample_bytes, limits, method, edit suspects)
  for plane in Plane.all { patch.apply(plane, limits.depth, edit frame.samples(plane)) }
  frame
}

fn is_corrected_plainly(frame: Planes, rows: [List<Pixel>], limits: Limits) -> Bool {
  Method.all.all(method => {
    fitted = parallel.map(rows, row => plain.fit_picture(row, frame.sampling, limits, method))
    patched(copy frame, limits, method)
      == plain.to_planes(fitted.join([]), frame.sampling, limits.depth)
  })
}

// Each row is measured apart. In 4:2:2, its span splits neither of its end pairs, or one, or both.
fn is_measured_plainly(frame: Planes, rows: [List<Pixel>], limits: Limits) -> Bool {
  parallel
    .filled_by(rows.size, number => {
      row = rows[number]
      (left, right) = if frame.sampling is :paired { (number % 2, number / 2 % 2) } else { (0, 0) }
      span = Span { start: number * row.size + left, end: (number + 1) * row.size - right }
      positions = List.filled_by(span.size(), i => left + i)
      var suspects = Suspects()
      found = measure.compare(frame, [span], limits, edit suspects)
      Method.all.all(
        method => found.by(method) == plain.tally_at(row, positions, frame.sampling, limits, method)
      )
    })
    .all(is_same => is_same)
}
