// Limits and pixels that several modules' tests use.
import sim
import ./frames { Extent }
import ./ranges { FrameRange }
import ./shots { Area }
import ./signal { Depth, Level, Limits, Pair, Pixel, Range }

// Nothing may go below black or above white.
pub const strict = Limits {
  depth: :ten,
  luma: Range { low: 64, high: 940 },
  rgb: Range { low: 64, high: 940 },
}

// Its R' is about 110% of white.
pub const red_coat = Pixel { luma: 400, blue: -120, red: 410 }

// These make values for a test that has parameters. They favor the ends of a range, which generated
// numbers of this size seldom reach.
pub fn any_level(depth: Depth) -> Level {
  top = Int(depth.max_level)
  Level(sim.one_of([0, top, Sim.below(top + 1), Sim.below(top + 1), Sim.below(top + 1)]))
}

pub fn any_pixel(depth: Depth) -> Pixel {
  Pixel {
    luma: any_level(depth),
    blue: any_level(depth) - depth.neutral,
    red: any_level(depth) - depth.neutral,
  }
}

// Its lumas are often close, as they are in a picture.
pub fn any_pair(depth: Depth) -> Pair {
  left = any_pixel(depth)
  near = Level((left.luma + Sim.below(9) - 4).clamp(0, depth.max_level))
  paleness = sim.one_of([i32(1), 1, 2, 8])
  Pair {
    left_luma: left.luma,
    right_luma: sim.one_of([near, any_level(depth)]),
    blue: left.blue / paleness,
    red: left.red / paleness,
  }
}

pub fn any_limits(depth: Depth) -> Limits {
  gray = any_level(depth)
  Limits { depth, luma: any_range_with(gray, depth), rgb: any_range_with(gray, depth) }
}

fn any_range_with(level: Level, depth: Depth) -> Range {
  (a, b) = (any_level(depth), any_level(depth))
  Range { low: min(level, min(a, b)), high: max(level, max(a, b)) }
}

// Returns one to three boxes, each for some of the shot's frames.
pub fn any_boxes(extent: Extent, shot: FrameRange) -> List<Area> {
  List.filled_by(1 + Sim.below(3), _ => {
    (left, right) = any_part_of(0, extent.width - 1)
    (top, bottom) = any_part_of(0, extent.height - 1)
    (first, last) = any_part_of(shot.first, shot.last)
    Area {
      left,
      top,
      extent: Extent { width: right - left + 1, height: bottom - top + 1 },
      frames: FrameRange { first, last },
    }
  })
}

fn any_part_of(first: Int, last: Int) -> (Int, Int) {
  (a, b) = (first + Sim.below(last - first + 1), first + Sim.below(last - first + 1))
  (sim.one_of([first, min(a, b), min(a, b)]), sim.one_of([last, max(a, b), max(a, b)]))
}
