// Frames and shot lists for the whole runs to work on.
import ../frames { Sampling }
import ../plain
import ../samples { red_coat }
import ../signal { Depth, Pixel }

pub fn to_bytes(pictures: [List<Pixel>], depth: Depth, sampling: Sampling = :full) -> List<u8> {
  pictures.flat_map(picture => {
    frame = plain.to_planes(picture, sampling, depth)
    concat([frame.luma, frame.blue, frame.red])
  })
}

pub fn ten_bit(samples: [u16]) -> List<u8> {
  samples.flat_map(sample => copy sample.le_bytes()[..])
}

// Its G' is about 110% of white.
pub const green_scarf = Pixel { luma: 828, blue: -276, red: -326 }

// The coat and the scarf are in every frame, but each shot sells just one.
pub const studio_frames = to_bytes(List.filled(3, [red_coat, green_scarf]), :ten)
pub const studio_shots = """
  shot 0-1 Coat
    product Red coat
      box 0,0 1x1
  shot 2-2 Scarf
    product Green scarf
      box 1,0 1x1
  """

pub const two_shots = "shot 0-1 Wide\nshot 2-2 Presenter\n"

pub const three_frames: List<u8> = concat([
  ten_bit([329, 304, 341, 574, 566, 373]),
  ten_bit([381, 306, 326, 569, 881, 605]),
  ten_bit([296, 328, 636, 827, 327, 584]),
])

pub const three_corrected: List<u8> = concat([
  ten_bit([329, 304, 366, 574, 558, 373]),
  ten_bit([381, 306, 337, 569, 860, 605]),
  ten_bit([296, 328, 613, 827, 361, 584]),
])

pub const three_shots = """
  shot 0-0 Opening
    product Bag
      box 0,0 1x1 0-0
  shot 1-2 Rail
    product Scarf
      box 0,0 1x1 1-2
  shot 3-3 Close-up
    product Coat
      box 0,0 1x1 3-3
  """

pub const four_frames: List<u8> = concat([
  ten_bit([370, 844, 877, 564, 571, 558]),
  ten_bit([845, 844, 301, 564, 306, 558]),
  ten_bit([848, 370, 317, 877, 292, 571]),
  ten_bit([866, 845, 595, 301, 607, 306]),
])

pub const corrected_1_to_3: List<u8> = concat([
  ten_bit([813, 844, 310, 564, 315, 558]),
  ten_bit([810, 341, 327, 842, 303, 565]),
  ten_bit([866, 845, 553, 361, 559, 365]),
])
