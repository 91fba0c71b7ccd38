// Limits and pixels that several modules' tests use.
import sim
import ./signal { Depth, Level, Limits, Pixel, Range }

// Nothing may go below black or above white.
pub const strict = Limits {
  depth: :ten,
  luma: Range { low: 64, high: 940 },
  rgb: Range { low: 64, high: 940 },
}

// Its R' is about 110% of white.
pub const red_coat = Pixel { luma: 400, blue: -120, red: 410 }

// These make values for a test that has parameters. They favor the ends of a range, which generated
// numbers of this size seldom reach.
pub fn any_level(depth: Depth) -> Level {
  top = Int(depth.max_level)
  Level(sim.one_of([0, top, Sim.below(top + 1), Sim.below(top + 1), Sim.below(top + 1)]))
}

pub fn any_pixel(depth: Depth) -> Pixel {
  Pixel {
    luma: any_level(depth),
    blue: any_level(depth) - depth.neutral,
    red: any_level(depth) - depth.neutral,
  }
}

pub fn any_limits(depth: Depth) -> Limits {
  gray = any_level(depth)
  Limits { depth, luma: any_range_with(gray, depth), rgb: any_range_with(gray, depth) }
}

fn any_range_with(level: Level, depth: Depth) -> Range {
  (a, b) = (any_level(depth), any_level(depth))
  Range { low: min(level, min(a, b)), high: max(level, max(a, b)) }
}
