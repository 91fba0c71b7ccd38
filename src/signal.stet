// The words that the rest of the program uses: BT.709 Y'CbCr pixels, and a station's limits.
import ./numbers { parse_pair }

// A whole level of luma, R', G' or B'. It's 32 bits wide because the vector code's lanes are.
pub type Level = i32 where 0 <= it <= 1023

// A level of Cb or Cr, counted from neutral, so that gray is 0.
pub type Chroma = i32 where -512 <= it <= 511

pub data Pixel { luma: Level, blue: Chroma, red: Chroma }

// Two pixels side by side in a 4:2:2 frame, which share their chroma.
pub data Pair { left_luma: Level, right_luma: Level, blue: Chroma, red: Chroma }

// The pixels are taken to have the same chroma.
pub fn Pair.of(left: Pixel, right: Pixel) -> Pair {
  Pair { left_luma: left.luma, right_luma: right.luma, blue: left.blue, red: left.red }
}

pub fn Pair.left(self) -> Pixel { Pixel { luma: @left_luma, blue: @blue, red: @red } }

pub fn Pair.right(self) -> Pixel { Pixel { luma: @right_luma, blue: @blue, red: @red } }

pub table Depth | sample_bytes: Size | neutral: Level | max_level: Level {
  eight         | 1                  | 128            | 255
  ten           | 2                  | 512            | 1023
}

// Both ends are allowed.
pub data Range { low: Level, high: Level } where low <= high

pub Range is Shown {
  fn text(self) -> Text { "{@low}-{@high}" }
}

pub Range is FromText {
  misfit = "has to be a range of levels such as 64-940"

  fn read(text: Str) -> Range? {
    (low, high) = try parse_pair(text, '-')
    if low <= high { Range { low: try Level.of(low), high: try Level.of(high) } } else { none }
  }
}

// `rgb` limits each of R', G' and B'. Correction ends at gray, so the limits have to allow one.
pub data Limits { depth: Depth, luma: Range, rgb: Range }
  where luma.low <= rgb.high, rgb.low <= luma.high, max(luma.high, rgb.high) <= depth.max_level

// The two ways to bring a pixel inside the limits. `toward_gray` takes away chroma and holds the
// luma. `brightness` dims the whole color toward black, or lifts it toward white.
pub table Method | title: Str {
  toward_gray    | "toward gray"
  brightness     | "brightness"
}
