// Which products presenters are warned of, and in what words.
import server/scenarios { read_file }
import ../main { Command, with_inputs }
import ../samples { red_coat }
import ../signal { Pixel }
import ./recordings { ten_bit, to_bytes }

const wall = Pixel { luma: 500, blue: 0, red: 0 }

// A box has to be this large for a pixel that visibly changes to be under 1% of it.
test "a product is warned of from the frame where 1% of it changes, and not below" with scenarios {
  pictures =
    [1, 2, 0, 5, 1].map(coats => List.filled(coats, red_coat) + List.filled(200 - coats, wall))
  list = "shot 0-3 A\nproduct B\nbox 0,0 200x1\nshot 4-4 C\nproduct D\nbox 0,0 101x1"
  with_inputs(to_bytes(pictures, :ten), list, () => {
    expect Command { size: "200x1" }.run().exit_code == 0
    expect read_file("warnings")
      == "A, frames 1-3: B looks darker on air than it really is (up to 2% of its box, by 5.30 ΔE).\n"
  })
}

// A glint on one pixel is darkened in every frame but the last, where the whole product is paler.
test "a warning describes the frames that it's for" with scenarios {
  (glint, sky) = (Pixel { luma: 1000, blue: 0, red: 0 }, Pixel { luma: 860, blue: 160, red: -60 })
  pictures = List.filled(250, List.filled(1, glint) + List.filled(100, wall))
  input = to_bytes(pictures + [List.filled(101, sky)], :ten)
  with_inputs(input, "shot 0-250 A\nproduct B\nbox 0,0 101x1", () => {
    expect Command { size: "101x1" }.run().exit_code == 0
    expect read_file("warnings")
      == "A, frame 250: B looks less vivid on air than it really is "
        + "(up to 100% of its box, by 9.23 ΔE).\n"
  })
}

// Each has a G' below black. Lifting that makes the wine more vivid, and turns the blue purple.
test "a color that mainly shifts isn't called less vivid" with scenarios {
  (wine, blue) = (Pixel { luma: 64, blue: 128, red: 288 }, Pixel { luma: 68, blue: 504, red: 188 })
  list = "shot 0-0 A\nproduct Wine\nbox 0,0 1x1\nproduct Blue\nbox 1,0 1x1"
  with_inputs(to_bytes([[wine, blue]], :ten), list, () => {
    expect Command {}.run().exit_code == 0
    expect read_file("warnings")
      == "A, frame 0: Wine looks lighter and a different shade on air than it really is "
        + "(up to 100% of its box, by 6.20 ΔE).\n"
        + "A, frame 0: Blue looks a different shade on air than it really is "
        + "(up to 100% of its box, by 5.08 ΔE).\n"
  })
}

test "a box that splits a pair is warned of for its own pixel alone" with scenarios {
  list = """
    shot 0-0 Rail
      product Belt
        box 0,0 1x1 0-0
      product Pink coat
        box 1,0 1x1 0-0
      product Scarf
        box 3,0 1x1 0-0
    """

  with_inputs(ten_bit([325, 514, 638, 621, 635, 580, 887, 839]), list, () => {
    result = Command { size: "4x1", chroma: "422" }.run()
    expect result.exit_code == 0
    expect result.stderr.contains("frame 0: toward gray")
    expect read_file("warnings")
      == "Rail, frame 0: Pink coat looks darker on air than it really is "
        + "(up to 100% of its box, by 11.50 ΔE).\n"
        + "Rail, frame 0: Scarf looks darker and less vivid on air than it really is "
        + "(up to 100% of its box, by 11.09 ΔE).\n"
  })
}

// These are outside the limits and within them.
const coat = Pixel { luma: 370, blue: 381, red: 333 }
const backdrop = Pixel { luma: 593, blue: 66, red: -132 }

// Runs the command with its warnings on standard output, and returns them.
fn printed_warnings(command: Command) -> Text {
  result = Command { ..command, warnings: "/dev/stdout" }.run()
  expect result.exit_code == 0
  result.stdout
}

test "a warning follows a product's boxes as they move, and keeps a # in a name" with scenarios {
  pictures = [
    List.filled(4, backdrop),
    List.filled(2, coat) + List.filled(2, backdrop),
    List.filled(3, backdrop) + [coat],
    List.filled(1, coat) + List.filled(3, backdrop),
  ]

  list = """
    # The evening show

    shot 0-3 Rail #2
      # shot 9-9 Not a shot
      product Red coat # lot 7
        box 0,0 2x1 0-1
        box 1,0 2x1 0-1
        box 2,0 2x1 2-3

    """

  with_inputs(to_bytes(pictures, :ten), list.replace("\n", "\r\n"), () => {
    expect printed_warnings(Command { size: "4x1" })
      == "Rail #2, frames 1-2: Red coat # lot 7 looks darker on air than it really is "
        + "(up to 66% of its box, by 7.22 ΔE).\n"
  })
}

test "one changed pixel gets a warning in a box of 100, and none in a box of 101" with scenarios {
  picture = List.filled(1, coat) + List.filled(100, backdrop)
  list = "shot 0-0 Wide\nproduct Rug\nbox 0,0 101x1 0-0\nproduct Throw\nbox 0,0 100x1 0-0\n"
  with_inputs(to_bytes([picture], :ten), list, () => {
    expect printed_warnings(Command { size: "101x1" })
      == "Wide, frame 0: Throw looks darker on air than it really is "
        + "(up to 1% of its box, by 7.22 ΔE).\n"
  })
}

test "products that share a pixel are each described by their own pixels" with scenarios {
  list = """
    shot 0-0 Shelf
      product Bag
        box 0,0 1x1 0-0
      product Quilt
        box 0,0 2x1 0-0
      product Vase
        box 2,0 1x1 0-0
    """

  with_inputs(ten_bit([301, 370, 297, 598, 885, 892, 617, 854, 623]), list, () => {
    expect printed_warnings(Command { size: "3x1", luma: "330-940", rgb: "200-940" })
      == "Shelf, frame 0: Bag looks lighter on air than it really is "
        + "(up to 100% of its box, by 2.69 ΔE).\n"
        + "Shelf, frame 0: Quilt looks partly darker, partly lighter on air than it really is "
        + "(up to 100% of its box, by 4.49 ΔE).\n"
        + "Shelf, frame 0: Vase looks less vivid on air than it really is "
        + "(up to 100% of its box, by 2.43 ΔE).\n"
  })
}
