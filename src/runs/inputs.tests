// Frames and shot lists that are empty, missing or wrong, and where a bad sample stops a run.
import server/scenarios { CommandResult, read_file }
import ../main { Command, eight_bit, with_inputs }
import ../samples { red_coat }
import ../signal { Pixel }
import ./recordings { studio_frames, three_corrected, three_frames, to_bytes, two_shots }

test "a file with no frames gives empty outputs, whatever size they're said to be" with scenarios {
  with_inputs("", "", () => {
    expect Command { size: "16777216x16777216" }.run() == CommandResult {}
    expect (read_file("out"), read_file("warnings")) == ("", "")
  })
}

test "a file with no frames sends nothing down a pipe, and gets an empty list" with scenarios {
  with_inputs("", "", () => {
    expect Command { size: "1920x1080", out: "/dev/stdout" }.run() == CommandResult {}
    expect read_file("warnings") == ""
  })
}

test "an input that can't be read exits with 3" with scenarios {
  with_inputs(() => {
    Command { input: "gone" }.expect_refusal(3, "no such file or folder")
  })
}

test "frames or a shot list that don't suit the size exit with 1" with scenarios {
  (size, message) = each(
    ("5x1", "legalize: in: its 36 bytes aren't a whole number of 30-byte frames\n"),
    ("1x2", "legalize: shots: line 6: the box goes outside the frame\n"),
  )

  with_inputs(() => Command { size }.expect_refusal(1, message))
}

test "a part of a 4:2:2 frame exits with 1" with scenarios {
  with_inputs("xxxxxx", "shot 0-0 Studio", () => {
    Command { ..eight_bit, chroma: "422" }.expect_refusal(1, "a whole number of 4-byte frames")
  })
}

test "a shot list that isn't UTF-8 can be read, and so exits with 1" with scenarios {
  with_inputs(list: concat(["shot 0-2 Cr", [0xe8], "me"]), () => {
    Command {}.expect_refusal(1, "legalize: shots: it isn't UTF-8 text\n")
  })
}

// The first of these is in a box, so the first pass finds it.
test "a sample over 1023 exits with 1, whether or not it's in a box" with scenarios {
  var bytes = studio_frames
  bytes.store_le16(each(34, 24), 1024)
  with_inputs(bytes, () => {
    Command {}.expect_refusal(1, "legalize: in: frame 2 has a sample of more than 10 bits\n")
  })
}

// The first pass reads frame 0's bad sample without looking at it, and it's just past frame 1's
// box.
test "a bad sample is blamed on its own frame" with scenarios {
  var bytes = to_bytes(List.filled(2, List.filled(80, red_coat)), :ten)
  bytes.store_le16(2 * 25, 1024)
  list = "shot 0-1 A\nproduct B\nbox 0,0 1x1 0-0\nbox 79,0 1x1 0-0\nbox 20,0 1x1 1-1"
  with_inputs(bytes, list, () => Command { size: "80x1" }.expect_refusal(1, "frame 0 has a sample"))
}

// The cores measure frame 3, and patch frame 1, while the frames before are still being written.
test "a bad sample stops a run at the same place, whichever core finds one first" with scenarios {
  picture = List.filled(160, red_coat)
  var bytes = to_bytes(List.filled(4, picture), :ten)
  bytes.store_le16(3 * 960, 1024)
  (other_frame, blamed) = each((1, 1), (2, 3))
  bytes.store_le16(other_frame * 960 + 300, 1024)
  with_inputs(bytes, "shot 0-1 A\nshot 2-3 B\nproduct C\nbox 0,0 1x1", :four_cores, () => {
    result = simulate(only: [], () => Command { size: "160x1" }.run())
    summaries = if blamed == 3 { "A, frames 0-1: toward gray (no products)\n" } else { "" }
    expect (result.exit_code, read_file("out")) == (1, none)
    expect result.stderr
      == "{summaries}legalize: in: frame {blamed} has a sample of more than 10 bits\n"
  })
}

// Frame 0 of the shot goes out unless the first pass finds the sample in frame 1.
test "a sample over 1023 stops its whole shot if either pixel of its pair is in a box"
    with scenarios {
  wall = Pixel { luma: 300, blue: 0, red: 0 }
  (sample, left) = (each(0..12), each(2, 3))
  var bytes = to_bytes(List.filled(2, List.filled(6, wall)), :ten, :paired)
  bytes.store_le16(24 + 2 * sample, 1024)
  with_inputs(bytes, "shot 0-1 A\nproduct B\nbox {left},0 1x1", () => {
    result = Command { size: "6x1", chroma: "422", out: "/dev/stdout" }.run()
    expect result.stderr == "legalize: in: frame 1 has a sample of more than 10 bits\n"
    expect (result.exit_code, result.stdout.is_empty()) == (1, sample is 2 | 3 | 7 | 10)
  })
}

test "the frames before a bad sample go to standard output whole" with scenarios {
  with_inputs(concat([three_frames[..34], "AA"]), two_shots, () => {
    result = Command { out: "/dev/stdout" }.run()
    expect (result.exit_code, result.stdout.bytes) == (1, three_corrected[..24])
    expect result.stderr.contains("frame 2 has a sample")
  })
}
