const extent = Extent { width: 100, height: 50 }

const example = """
  # The evening show
  shot 0-5 Coat on the rail
    product Red wool coat
      box 10,20 90x30
      box 0,0 1x1 2-3

  shot 6-9 Presenter #2
  """

test "a list is read with its shots, products and boxes" {
  whole_shot = FrameRange { first: 0, last: 5 }
  briefly = FrameRange { first: 2, last: 3 }
  coat = Product("Red wool coat", [
    Area { left: 10, top: 20, extent: Extent { width: 90, height: 30 }, frames: whole_shot },
    Area { left: 0, top: 0, extent: Extent { width: 1, height: 1 }, frames: briefly },
  ])

  from_windows = "\u{feff}" + example.replace("\n", "\r\n")
  expect parse(each(example, from_windows), extent, 10) == [
    Shot { name: "Coat on the rail", frames: whole_shot, products: [coat] },
    Shot { name: "Presenter #2", frames: FrameRange { first: 6, last: 9 } },
  ]
}

test "a product isn't lost in a list whose lines end in CR" {
  list = parse("shot 0-9 A\rproduct Coat\rbox 0,0 1x1\r", extent, 10)
  expect (list[0].name, list[0].products.size) == ("A", 1)
}

// These are all that Unicode counts as ending a line.
const breaks: List<Text> = ["\n", "\r\n", "\r", "\u{b}", "\u{c}", "\u{85}", "\u{2028}", "\u{2029}"]

test "a list means the same whatever ends its lines" {
  end = each(breaks)
  text = example.replace("\n", end)
  expect parse(text, extent, 10) == parse(example, extent, 10)
  expect parse("{text}{end}?", extent, 10) fails BadList.bad_line(8, :unknown_line)
}

// Expects the last of the lines, which are separated by semicolons, to be refused.
fn expect_problem(lines: Str, problem: Problem) {
  expect parse(lines.replace("; ", "\n"), extent, 10) fails BadList.bad_line(
    lines.count(";") + 1,
    problem,
  )
}

test "a mistake is reported with its line" {
  expect_problem("scene 0-9 A", :unknown_line)
  for shot in ["shot", "shot 0-9", "shot 9-0 A", "shot 0 A"] { expect_problem(shot, :bad_shot) }
  expect_problem("product Coat", :no_shot)
  expect_problem("shot 0-9 A; product", :bad_product)
  expect_problem("shot 0-9 A; product Coat; box 0,0 1x1; product Coat", :repeated_product)
  expect_problem("box 0,0 1x1", :no_product)
  expect_problem("shot 0-4 A; product Coat; box 0,0 1x1; shot 5-9 B; box 0,0 1x1", :no_product)
  for box in ["0,0", "0,0 0x1", "-1,0 1x1", "0,0 1x1 3", "0,0 1x1 0-1 more"] {
    expect_problem("shot 0-9 A; product Coat; box {box}", :bad_box)
  }
}

test "a frame's number that's too long to read is a mistake in its line" {
  expect_problem("shot 0-99999999999999999999 A", :bad_shot)
  expect_problem("shot 0-9 A; product Coat; box 0,0 1x1 0-99999999999999999999", :bad_box)
}

test "every frame has to be in exactly one shot" {
  expect_problem("shot 1-9 A", :shot_out_of_order)
  expect_problem("shot 0-4 A; shot 4-9 B", :shot_out_of_order)
  expect_problem("shot 0-4 A; shot 6-9 B", :shot_out_of_order)
  expect_problem("shot 0-10 A", :shot_past_end)
  expect parse("shot 0-8 A", extent, 10) fails BadList.frames_left_over(9)
  expect parse("", extent, 10) fails BadList.frames_left_over(0)
  expect parse("", extent, 0) == []
}

test "a product needs a box, which has to be inside the frame and the shot" {
  expect parse("shot 0-9 A\nproduct Coat", extent, 10) fails BadList.no_box("A", "Coat")
  expect_problem("shot 0-9 A; product Coat; box 1,0 100x1", :box_outside_frame)
  expect_problem("shot 0-9 A; product Coat; box 0,50 1x1", :box_outside_frame)
  expect_problem("shot 0-4 A; product Coat; box 0,0 1x1 0-5", :box_outside_shot)
  expect_problem("shot 0-4 A; shot 5-9 B; product Coat; box 0,0 1x1 4-9", :box_outside_shot)
}

test "a damaged list is read or refused, and never panics" (position: u16, inserted: Text) {
  at = Int(position) % example.size
  _ = parse("{example[..at]}{inserted}{example[at + 1..]}", extent, 10) catch _ { return }
}

test "a range's shots are just those with a frame in it" {
  ends: List<(Size, Size)> = [(0, 0), (1, 3), (4, 4), (5, 6)]
  list = ends.map(((first, last)) => Shot { name: "A", frames: FrameRange { first, last } })
  start = each(0..7)
  range = FrameRange { first: start, last: each(start..7) }

  var expected = List<Shot>()
  for frame in range.first..=range.last {
    expected.append(list.filter(shot => shot.frames.first <= frame <= shot.frames.last))
  }

  expected.dedup()
  expect with_frames_in(list, range) == expected
}
