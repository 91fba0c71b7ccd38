// The shot list, which says where the cuts are and where the merchandise is:
//
//   shot 0-249 Coat on the rail
//     product Red wool coat
//       box 600,200 700x800
//       box 1300,400 200x100 120-249
import ./frames { Extent }
import ./numbers { parse_pair }
import ./ranges { FrameRange, WrittenRange, follow_one_another, shot_of }

pub data Area { left: Size, top: Size, extent: Extent, frames: FrameRange }
pub data Shot { name: Text, frames: FrameRange, products: List<Product> = [] }

// The 2^bits frames whose numbers are `prefix`, once that many low bits are dropped.
data Stretch { bits: Int, prefix: Int }

// A tracked product has boxes by the thousand, so each is filed under the shortest stretch that
// holds its frames. A stretch's boxes all cross its middle, so it has no more than one frame does.
pub type Product {
  pub readonly name: Text,
  pub readonly boxes: List<Area> = [],
  filed: Map<Stretch, List<Size>> = Map(),
  bits_in_use: List<Int> = [],
}

pub fn Product.new(take name: Text, boxes: [Area] = []) -> Product {
  var product = Product { name }
  for box in boxes { product.add_box(box) }
  product
}

fn Product.add_box(edit self, box: Area) {
  bits = (u64(box.frames.first) ^ u64(box.frames.last)).bit_width()
  @filed.get_or_insert(Stretch { bits, prefix: box.frames.first >> bits }, []).push(@boxes.size)
  _ = @bits_in_use.push_unique(bits)
  @boxes.push(box)
}

pub fn Product.boxes_in(self, frame: Size) -> List<Area> {
  var found = List<Area>()
  for bits in @bits_in_use {
    positions = @filed.get(Stretch { bits, prefix: frame >> bits }) else continue
    for at in positions {
      box = @boxes[at]
      if box.frames.first <= frame <= box.frames.last { found.push(box) }
    }
  }

  found
}

pub table Problem   | message: Str {
  unknown_line      | "expected a line that begins with shot, product or box"
  bad_shot          | "expected shot FIRST-LAST NAME"
  bad_product       | "expected product NAME"
  bad_box           | "expected box LEFT,TOP WIDTHxHEIGHT, and then FIRST-LAST if it's not the whole shot"
  shot_out_of_order | "the first shot has to begin at frame 0, and each other just after the one before"
  shot_past_end     | "the shot goes past the last frame"
  no_shot           | "a product needs a shot above it"
  no_product        | "a box needs a product above it"
  repeated_product  | "the shot already has this product"
  box_outside_frame | "the box goes outside the frame"
  box_outside_shot  | "the box's frames go outside its shot"
}

pub type BadList =
  | not_utf8
  | bad_line(line_number: Int, Problem)
  | no_box(shot: Text, product: Text)
  | frames_left_over(first: Int)

BadList is Shown {
  fn text(self) -> Text {
    match self {
      :not_utf8 => "it isn't UTF-8 text"
      :bad_line(line_number, problem) => "line {line_number}: {problem.message}"
      :no_box(shot, product) => "the product \"{product}\" has no box in the shot \"{shot}\""
      :frames_left_over(first) => "the frames from {first} on aren't in any shot"
    }
  }
}

spec fn frames_of(shots: [Shot]) -> [FrameRange] { shots.map(shot => shot.frames) }

// Whether the shots follow one another from frame 0 up to `end`.
pub spec fn covers(shots: [Shot], end: Int) -> Bool {
  if shots.size == 0 { return end == 0 }
  shots[0].frames.first == 0
    and shots[shots.size - 1].frames.last + 1 == end
    and follow_one_another(frames_of(shots))
}

// Whether they do so from the shot with the range's first frame to the one with its last.
pub spec fn spans(shots: [Shot], range: FrameRange) -> Bool {
  shots.size > 0
    and shots[0].frames.has(range.first)
    and shots[shots.size - 1].frames.has(range.last)
    and follow_one_another(frames_of(shots))
}

pub fn end_of(shots: [Shot]) -> Int { shots.last()?.frames.end() else 0 }

// Returns the recording's shots that have a frame in the range. They're left whole.
pub fn with_frames_in(shots: [Shot], range: FrameRange) -> [Shot] {
  proved require covers(shots, end_of(shots)) and range.last < end_of(shots)
  claim spans(result, range)
  claim every shot in result { shots.has(shot) }

  all = shots.map(shot => shot.frames)
  shots[shot_of(all, range.first)..shot_of(all, range.last) + 1]
}

// Reads the list for a file of `frame_count` frames of that extent.
pub fn parse(text: Str, extent: Extent, frame_count: Size) -> List<Shot> fails BadList {
  // Every frame is in exactly one shot.
  claim if succeeds { covers(result, frame_count) }

  plain_text = with_plain_breaks(text.trim_prefix("\u{feff}"))
  var shots = List<Shot>()
  for index, line in plain_text.lines() {
    invariant covers(shots, end_of(shots))

    add_line(edit shots, line.words().list(), extent, frame_count) catch problem {
      fail BadList.bad_line(index + 1, problem)
    }
  }

  if end_of(shots) != frame_count { fail BadList.frames_left_over(end_of(shots)) }
  for shot in shots {
    if shot.products.first_where(product => product.boxes.is_empty()) is some(product) {
      fail BadList.no_box(shot.name, product.name)
    }
  }

  shots
}

// A name or a comment runs to the end of its line, so a missed break would hide the lines after it.
fn with_plain_breaks(text: Str) -> Text {
  var plain = text.replace("\r\n", "\n")
  for other in ["\r", "\u{b}", "\u{c}", "\u{85}", "\u{2028}", "\u{2029}"] {
    plain = plain.replace(other, "\n")
  }

  plain
}

fn add_line(edit shots: List<Shot>, words: [Str], extent: Extent, frame_count: Size) {
  claim if covers(old shots, end_of(old shots)) { covers(shots, end_of(shots)) }

  keyword = words.first() else return
  match keyword {
    "shot" => {
      shot = parse_shot(words[1..]) else fail Problem.bad_shot
      if shot.frames.first != end_of(shots) { fail Problem.shot_out_of_order }
      if shot.frames.last >= frame_count { fail Problem.shot_past_end }
      shots.push(shot)
    }
    "product" => {
      edit shot = shots.last() else fail Problem.no_shot
      add_product(edit shot.products, words[1..].join(" "))
    }
    "box" => {
      edit shot = shots.last() else fail Problem.no_product
      box = parse_box(words[1..], shot.frames) else fail Problem.bad_box
      check_box(box, extent, shot.frames)
      edit product = shot.products.last() else fail Problem.no_product
      product.add_box(box)
    }
    else => if not keyword.starts_with("#") { fail Problem.unknown_line }
  }
}

fn add_product(edit products: List<Product>, take name: Text) {
  if name.is_empty() { fail Problem.bad_product }
  if products.any(product => product.name == name) { fail Problem.repeated_product }
  products.push(Product(name))
}

fn check_box(box: Area, extent: Extent, shot_frames: FrameRange) {
  if box.left + box.extent.width > extent.width or box.top + box.extent.height > extent.height {
    fail Problem.box_outside_frame
  }

  if box.frames.first < shot_frames.first or box.frames.last > shot_frames.last {
    fail Problem.box_outside_shot
  }
}

fn parse_shot(words: [Str]) -> Shot? {
  if words.size < 2 { return none }
  Shot { name: words[1..].join(" "), frames: try parse_frames(words[0]) }
}

fn parse_box(words: [Str], shot_frames: FrameRange) -> Area? {
  frames = match words {
    [_, _] => shot_frames
    [_, _, range] => try parse_frames(range)
    else => return none
  }

  (left, top) = try parse_pair(words[0], ',')
  Area { left, top, extent: try Extent.read(words[1]), frames }
}

fn parse_frames(text: Str) -> FrameRange? {
  :frames(range) = try WrittenRange.read(text) else return none
  range
}
