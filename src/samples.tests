// Limits and pixels that several modules' tests use.
import ./signal { Limits, Pixel, Range }

// Nothing may go below black or above white.
pub const strict = Limits {
  depth: :ten,
  luma: Range { low: 64, high: 940 },
  rgb: Range { low: 64, high: 940 },
}

// Its R' is about 110% of white.
pub const red_coat = Pixel { luma: 400, blue: -120, red: 410 }
