// Frames and shot lists for the whole runs to work on.
import ../plain
import ../signal { Depth, Pair, Pixel }

pub fn to_bytes(frames: [List<Pixel>], depth: Depth) -> List<u8> {
  var bytes = List<u8>()
  for pixels in frames {
    frame = plain.to_frame(pixels, depth)
    bytes.extend(concat([frame.luma, frame.blue, frame.red]))
  }

  bytes
}

pub fn to_paired_bytes(frames: [List<Pair>], depth: Depth) -> List<u8> {
  frames.flat_map(pairs => {
    frame = plain.to_paired_frame(pairs, depth)
    concat([frame.luma, frame.blue, frame.red])
  })
}

pub fn ten_bit(samples: [u16]) -> List<u8> {
  samples.flat_map(sample => copy sample.le_bytes()[..])
}
