// Runs on generated shots, whose frames, warnings and summaries have to be the model's.
import sim
import server/scenarios { CommandResult, read_file, read_file_bytes }
import ../frames { Extent, Sampling }
import ../main { Command, Program, with_inputs }
import ../plain
import ../samples { any_boxes, any_limits, any_pair, any_pixel }
import ../ranges { FrameRange }
import ../shots { Product, Shot }
import ../signal { Depth, Limits, Pair, Pixel, Range }
import ./job_model { Model }
import ./recordings { to_bytes }

fn any_shots(extent: Extent) -> List<Shot> {
  var list = List<Shot>(), first: Size = 0
  for number in 0..1 + Sim.below(3) {
    range = FrameRange { first, last: first + Sim.below(3) }
    products = List.filled_by(Sim.below(3), i => Product("P{i}", any_boxes(extent, range)))
    list.push(Shot { name: "S{number}", frames: range, products })
    first = range.last + 1
  }

  list
}

fn list_text(list: [Shot]) -> Text {
  var text = ""
  for shot in list {
    text.add("shot {shot.frames.first}-{shot.frames.last} {shot.name}\n")
    for product in shot.products {
      text.add("product {product.name}\n")
      for box in product.boxes {
        text.add("box {box.left},{box.top} {box.extent} {box.frames.first}-{box.frames.last}\n")
      }
    }
  }

  text
}

// Some pictures are all noise. Others are mostly a gray that's within the limits, so that a
// product's share of changed pixels can be anything down to none.
fn any_picture(size: Size, sampling: Sampling, limits: Limits) -> List<Pixel> {
  gray = Pixel { luma: max(limits.luma.low, limits.rgb.low), blue: 0, red: 0 }
  one_in = sim.one_of([1, 1, 1, 3, 100])
  match sampling {
    :full =>
      List.filled_by(size, _ => if Sim.below(one_in) == 0 { any_pixel(limits.depth) } else { gray })
    :paired => plain.pixels_in(List.filled_by(size / 2, _ => {
      if Sim.below(one_in) == 0 { any_pair(limits.depth) } else { Pair.of(gray, gray) }
    }))
  }
}

// At 10 bits, the command refuses an upper limit below 256.
fn any_accepted_limits(depth: Depth) -> Limits {
  drawn = any_limits(depth)
  if depth is :eight { return drawn }
  Limits {
    depth,
    luma: Range { ..drawn.luma, high: max(drawn.luma.high, 256) },
    rgb: Range { ..drawn.rgb, high: max(drawn.rgb.high, 256) },
  }
}

fn expect_plain_run(
  program: Program,
  extent: Extent,
  depth: Depth,
  sampling: Sampling,
  has_range: Bool = false,
) {
  limits = any_accepted_limits(depth)
  list = any_shots(extent)
  pictures = List.filled_by(
    list[list.size - 1].frames.last + 1,
    _ => any_picture(extent.width * extent.height, sampling, limits),
  )

  first = if has_range { Sim.below(pictures.size) } else { 0 }
  last = pictures.size - 1 - if has_range { Sim.below(pictures.size - first) } else { 0 }
  command = Command {
    size: "{extent}",
    bits: if depth is :eight { "8" } else { "10" },
    chroma: "{sampling}",
    luma: "{limits.luma}",
    rgb: "{limits.rgb}",
    frames: if has_range { "{first}-{last}" } else { none },
  }

  model = Model { pictures, extent, sampling, limits }
  answer = model.answer(list, first, last)
  with_inputs(to_bytes(pictures, depth, sampling), list_text(list), program, () => {
    expect simulate(only: [], () => command.run()) == CommandResult { stderr: answer.summaries }
    expect read_file_bytes("out") == answer.frames
    expect read_file("warnings") == answer.warnings
  })
}

test "a 4:4:4 run matches the plain version" (depth: Depth) with scenarios {
  extent = Extent { width: 1 + Sim.below(20), height: 1 + Sim.below(4) }
  expect_plain_run(:as_built, extent, depth, :full)
}

test "a 4:2:2 run matches the plain version" (depth: Depth) with scenarios {
  extent = Extent { width: 2 + 2 * Sim.below(10), height: 1 + Sim.below(4) }
  expect_plain_run(:as_built, extent, depth, :paired)
}

test "a 4:4:4 run matches the plain version, in whatever order four cores work" (depth: Depth)
    with scenarios {
  set_time_limit(120s)
  extent = Extent { width: 20 + Sim.below(30), height: 1 + Sim.below(8) }
  expect_plain_run(:four_cores, extent, depth, :full)
}

test "a 4:2:2 run matches the plain version, in whatever order four cores work" (depth: Depth)
    with scenarios {
  set_time_limit(120s)
  extent = Extent { width: 20 + 2 * Sim.below(15), height: 1 + Sim.below(8) }
  expect_plain_run(:four_cores, extent, depth, :paired)
}

test "a range matches the plain version, in whatever order four cores work" (
  depth: Depth,
  sampling: Sampling,
) with scenarios {
  set_time_limit(120s)
  extent = Extent { width: 20 + 2 * Sim.below(15), height: 1 + Sim.below(8) }
  expect_plain_run(:four_cores, extent, depth, sampling, has_range: true)
}

// With the four cores' small pieces, only a few tiny frames are read at a time.
test "tiny 4:4:4 frames that are read ahead match the plain version" (depth: Depth) with scenarios {
  expect_plain_run(:four_cores, Extent { width: 1 + Sim.below(3), height: 1 }, depth, :full)
}

test "tiny 4:2:2 frames that are read ahead match the plain version" (depth: Depth) with scenarios {
  expect_plain_run(:four_cores, Extent { width: 2, height: 1 }, depth, :paired)
}

test "a range of tiny frames that are read ahead matches the plain version" (
  depth: Depth,
  sampling: Sampling,
) with scenarios {
  expect_plain_run(:four_cores, Extent { width: 2, height: 1 }, depth, sampling, has_range: true)
}
