// Which command lines are accepted. ranges.tests has --frames, and outputs.tests the outputs.
import server/scenarios { read_file, read_file_bytes }
import ../main { Command, eight_bit, with_inputs }
import ./recordings { three_corrected, three_frames, two_shots }

test "a wrong command line exits with 2" with scenarios {
  with_inputs(() => {
    Command { size: "2x0" }.expect_refusal(2, "a size such as 1920x1080")
    Command { luma: "940-64" }.expect_refusal(2, "a range of levels")
    Command { rgb: "64-1024" }.expect_refusal(2, "a range of levels")
    Command { luma: "941-1023" }.expect_refusal(2, "no pixel can meet both")
    Command { bits: "12" }.expect_refusal(2, "has to be 8 or 10")
    Command { bits: "8" }.expect_refusal(2, "8-bit levels only go up to 255")
  })
}

test "--chroma 444 is the default" with scenarios {
  with_inputs(() => {
    usual = (Command {}.run(), read_file_bytes("out"), read_file("warnings"))
    expect (Command { chroma: "444" }.run(), read_file_bytes("out"), read_file("warnings")) == usual
  })
}

test "a --chroma other than 444 or 422 exits with 2" with scenarios {
  with_inputs("xxxxxx", "shot 0-0 Studio", () => {
    for chroma in ["420", "4:2:2", "0422", "paired"] {
      Command { ..eight_bit, size: "2x2", chroma }.expect_refusal(2, "--chroma")
    }
  })
}

test "an odd width in 4:2:2 exits with 2" with scenarios {
  command = Command { ..eight_bit, size: "3x2", chroma: "422" }
  with_inputs("xxxxxxxxxxxx", "shot 0-0 Studio", () => {
    command.expect_refusal(2, "the width has to be even")
  })
}

test "limits that are meant for 8 bits are refused at 10, by the option's name" with scenarios {
  (command, named) = each(
    (Command { luma: "16-235", rgb: "16-235" }, "--luma and --rgb"),
    (Command { rgb: "64-255", bits: "10" }, "--rgb"),
    (Command { luma: "0-255" }, "--luma"),
    (Command { luma: "0-63" }, "--luma"),
  )

  message = "legalize: {named} must go above 255 for 10-bit frames. "
    + "Give 10-bit levels, such as 64-940, or --bits 8"
  with_inputs(three_frames, two_shots, () => {
    Command { ..command, out: each("out", "/dev/stdout") }.expect_refusal(2, message)
  })
}

test "an upper limit of 256 is accepted at 10 bits, with any lower limit" with scenarios {
  with_inputs(three_frames[..12], "shot 0-0 Close-up\nproduct Coat\nbox 0,0 1x1 0-0", () => {
    expect Command { luma: "0-256", rgb: "16-256" }.run().exit_code == 0
    expect Command { luma: "64-256", rgb: "64-256" }.run().exit_code == 0
    expect read_file("warnings")
      == "Close-up, frame 0: Coat looks darker and less vivid on air than it really is "
        + "(up to 100% of its box, by 13.69 ΔE).\n"
  })
}

test "any option but --frames may be repeated, and its last value is used" with scenarios {
  before = "--size 4x1 --bits 8 --chroma 422 --luma 1-2 --rgb 1-2 --shots a --out b --warnings c"
  with_inputs(three_frames, two_shots, () => {
    expect Command { before, bits: "10", chroma: "444", frames: "0-2" }.run().exit_code == 0
    expect read_file_bytes("out") == three_corrected
  })
}

test "limits that are replaced by later ones aren't checked against the depth" with scenarios {
  list = """
    shot 0-0 Coat
      product Green coat
        box 0,0 1x1 0-0
    shot 1-1 Scarf
      product Green scarf
        box 1,0 1x1 1-1
    """

  before = "--bits 10 --luma 100-101"
  with_inputs(`L>rO@VnG{L>rO@VnG{`, list, () => {
    result = Command { ..eight_bit, before, size: "3x1", rgb: "16-130", out: "/dev/stdout" }.run()
    expect (result.exit_code, result.stdout) == (0, `L>r_gVtj{WWrYYVr]{`)
    expect result.stderr.contains("Scarf, frame 1: brightness")
  })
}
