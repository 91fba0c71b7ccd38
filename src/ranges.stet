// A range of frames, as a shot, a box, a warning and --frames each have.
import ./numbers { parse_size }

// Frames are counted from 0, and both ends are included.
pub data FrameRange { first: Size, last: Size } where first <= last

pub spec fn FrameRange.has(self, frame: Int) -> Bool { @first <= frame <= @last }

// What FIRST-LAST was read as. A number that's too long to read is past the end of any recording.
pub type WrittenRange = frames(FrameRange) | too_far

// Returns none unless the text is two numbers in order.
pub fn WrittenRange.read(text: Str) -> WrittenRange? {
  (first, some(last)) = text.cut('-') else return none
  if try sort_key(first) > try sort_key(last) { return none }
  (some(low), some(high)) = (parse_size(first), parse_size(last)) else return :too_far
  :frames(FrameRange { first: low, last: high })
}

// Puts numbers of any length in order. Returns none for anything but a number.
fn sort_key(text: Str) -> (Size, Str)? {
  if text.is_empty() or not text.bytes.all(byte => byte.is_digit()) { return none }
  digits = text[text.skip(0, "0")..]
  (digits.size, digits)
}
