// Reads two whole numbers with a separator between them, as in 64-940, 600,200 or 1920x1080.
pub fn parse_pair(text: Str, separator: u8) -> (Size, Size)? {
  require separator < 128

  (first, second) = text.cut(separator)
  (try parse_size(first), try parse_size(try second))
}

pub fn parse_size(digits: Str) -> Size? { Size.of(try digits.parse_digits(10)) }

expect parse_pair("64-940", '-') == (64, 940)
expect parse_pair(each("64", "64-", "-940", "1-2-3", "+1-2", "1-99999999999999999999"), '-') is none
