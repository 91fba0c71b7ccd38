// The corrections to one piece of a frame, which can only be applied to the samples that they were
// made from.
//
// Each plane is read again as it goes out, and the file may have changed by then without that
// showing in its size or time, as it does through a memory map. So a patch is kept with a
// fingerprint of each plane.
import ./fingerprints { Fingerprint, Key }
import ./frames { Plane, Planes, is_of_depth, is_plane_of }
import ./patches { Patch }
import ./plain
import ./signal { Depth, Limits, Method }
import ./suspects { Suspects }

pub type PiecePatch {
  pub readonly patch: Patch,
  pub readonly size: Size,
  pub readonly made_from: [Fingerprint; 3],
}
  claim @patch.before.size == @size

// Returns the patch for no pixels.
pub fn PiecePatch.new() -> PiecePatch {
  PiecePatch { patch: Patch(), size: 0, made_from: [Fingerprint {}; 3] }
}

// Makes this the patch for the first `size` pixels, in the memory that it has already.
pub fn PiecePatch.remake(
  edit self,
  planes: Planes,
  size: Size,
  limits: Limits,
  method: Method,
  key: Key,
  edit suspects: Suspects,
) {
  claim if succeeds {
    @size == size and @patch.sampling == planes.sampling and @patch.fits(limits, method)
  }

  // It's made from these very samples, and its fingerprints are theirs.
  claim if succeeds {
    every plane: Plane {
      is_plane_of(planes.samples(plane), @patch.before, plane, limits.depth, planes.sampling)
        and @made_from[Int(plane)] == key.fingerprint(
          planes.samples(plane)[..planes.sampling.size_of(plane, size, limits.depth)]
        )
    }
  }

  // Every pixel that it gives meets the limits, and one that met them already is left as it was.
  claim if succeeds {
    every at, pixel in @patch.after {
      was = @patch.before[at]
      plain.meets(limits, pixel.luma, pixel.blue, pixel.red)
        and if plain.meets(limits, was.luma, was.blue, was.red) { pixel == was }
    }
  }

  @patch.remake(planes, size, limits, method, edit suspects)
  @size = size
  @made_from = [
    key.fingerprint(planes.bytes_of(:luma, 0, size, limits.depth)),
    key.fingerprint(planes.bytes_of(:blue, 0, size, limits.depth)),
    key.fingerprint(planes.bytes_of(:red, 0, size, limits.depth)),
  ]
}

// The samples aren't the ones that the patch was made from.
pub data Changed {}

// Whether `now` is what `apply` makes of `was`, when it succeeds. Those samples have the
// fingerprint of the ones that the patch was made from, and if they are those, they're now the
// corrected plane.
pub spec fn PiecePatch.has_corrected(
  self,
  now: [u8],
  was: [u8],
  plane: Plane,
  depth: Depth,
  key: Key,
) -> Bool {
  opaque
  end = @patch.sampling.size_of(plane, @size, depth)
  end <= was.size
    and (if key.fingerprint(was[..end]) returns found { found == @made_from[Int(plane)] })
    and if is_plane_of(was, @patch.before, plane, depth, @patch.sampling)
        and every pixel in @patch.after { is_of_depth(pixel, depth) } {
          is_plane_of(now, @patch.after, plane, depth, @patch.sampling)
        }
}

// Corrects one plane of the piece. `samples` has to go on to the end of a group.
pub fn PiecePatch.apply(self, plane: Plane, depth: Depth, key: Key, edit samples: [u8]) {
  claim if succeeds { @has_corrected(samples, old samples, plane, depth, key) }
  claim fails
    == (key.fingerprint((old samples)[..@patch.sampling.size_of(plane, @size, depth)])
      != @made_from[Int(plane)])

  found = key.fingerprint(samples[..@patch.sampling.bytes_for(plane, @size, depth)])
  if found != @made_from[Int(plane)] { fail Changed {} }
  @patch.apply(plane, depth, edit samples)
}
