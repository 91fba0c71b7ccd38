// Frames and shot lists for the whole runs to work on.
import ../plain
import ../samples { red_coat }
import ../signal { Depth, Pair, Pixel }

pub fn to_bytes(frames: [List<Pixel>], depth: Depth) -> List<u8> {
  var bytes = List<u8>()
  for pixels in frames {
    frame = plain.to_frame(pixels, depth)
    bytes.extend(concat([frame.luma, frame.blue, frame.red]))
  }

  bytes
}

pub fn to_paired_bytes(frames: [List<Pair>], depth: Depth) -> List<u8> {
  frames.flat_map(pairs => {
    frame = plain.to_paired_frame(pairs, depth)
    concat([frame.luma, frame.blue, frame.red])
  })
}

pub fn ten_bit(samples: [u16]) -> List<u8> {
  samples.flat_map(sample => copy sample.le_bytes()[..])
}

// Its G' is about 110% of white.
pub const green_scarf = Pixel { luma: 828, blue: -276, red: -326 }

// The coat and the scarf are in every frame, but each shot sells just one.
pub const studio_frames = to_bytes(List.filled(3, [red_coat, green_scarf]), :ten)
pub const studio_shots = """
  shot 0-1 Coat
    product Red coat
      box 0,0 1x1
  shot 2-2 Scarf
    product Green scarf
      box 1,0 1x1
  """

pub const two_shots = "shot 0-1 Wide\nshot 2-2 Presenter\n"

pub const three_frames: List<u8> = concat([
  ten_bit([329, 304, 341, 574, 566, 373]),
  ten_bit([381, 306, 326, 569, 881, 605]),
  ten_bit([296, 328, 636, 827, 327, 584]),
])

pub const three_corrected: List<u8> = concat([
  ten_bit([329, 304, 366, 574, 558, 373]),
  ten_bit([381, 306, 337, 569, 860, 605]),
  ten_bit([296, 328, 613, 827, 361, 584]),
])
