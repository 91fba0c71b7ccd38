// Sending just some of the frames, with --frames.
import sim
import server/scenarios { CommandResult, read_file, read_file_bytes, write_file }
import ../main { Command, eight_bit, with_inputs }
import ../plain
import ../samples { red_coat, strict }
import ./recordings {
  corrected_1_to_3, four_frames, green_scarf, ten_bit, three_corrected, three_frames, three_shots,
  to_bytes, two_shots,
}

test "--frames sends just those frames, with their own shots' summaries" with scenarios {
  with_inputs(four_frames, three_shots, () => {
    summaries = Command {}.run().stderr
    lines = summaries.lines()
    expect Command { frames: "1-3" }.run() == CommandResult { stderr: "{lines[1]}\n{lines[2]}\n" }
    expect read_file_bytes("out") == corrected_1_to_3

    expect Command { frames: "1-2" }.run() == CommandResult { stderr: "{lines[1]}\n" }
    expect read_file("warnings")
      == "Rail, frames 1-2: Scarf looks darker on air than it really is "
        + "(up to 100% of its box, by 3.43 ΔE).\n"
  })
}

test "--frames can send one frame of 8-bit 4:2:2" with scenarios {
  with_inputs(`FKvlnvlXvzh\Zxpb`, "shot 0-3 Studio", () => {
    expect Command { ..eight_bit, chroma: "422", rgb: "16-130", frames: "2-2" }.run()
      == CommandResult { stderr: "Studio, frames 0-3: toward gray (no products)\n" }
    expect read_file("out") == "vzwr"
  })
}

// The coat's frames would go toward gray alone, but the scarf in the other one outweighs them.
test "frames that are sent again match the rest of their shot" with scenarios {
  (scarf_frame, range) = each((0, "1-2"), (2, "0-1"))
  var pictures = List.filled(3, List.filled(2, red_coat))
  pictures[scarf_frame] = [green_scarf, green_scarf]
  with_inputs(to_bytes(pictures, :ten), "shot 0-2 A\nproduct B\nbox 0,0 2x1", () => {
    whole = Command {}.run()
    expect whole.stderr.starts_with("A, frames 0-2: brightness")
    expect Command { frames: range }.run() == whole

    dimmed = plain.fit(red_coat, strict, :brightness)
    expect read_file_bytes("out") == to_bytes(List.filled(2, [dimmed, dimmed]), :ten)
    expect read_file("warnings")
      == "A, frames {range}: B looks darker on air than it really is "
        + "(up to 100% of its box, by 5.62 ΔE).\n"
  })
}

test "presenters are warned only about the frames that go out" with scenarios {
  input = concat([
    ten_bit([293, 321, 876, 891, 302, 312]),
    ten_bit([844, 844, 564, 564, 558, 558]),
    ten_bit([321, 844, 891, 564, 312, 558]),
    ten_bit([293, 848, 876, 317, 302, 292]),
  ])

  with_inputs(input, "shot 0-3 Rail\nproduct Scarf\nbox 0,0 2x1 0-3", () => {
    expect Command { frames: "1-2" }.run().exit_code == 0
    expect read_file("warnings")
      == "Rail, frame 2: Scarf looks less vivid on air than it really is "
        + "(up to 50% of its box, by 3.23 ΔE).\n"

    expect Command { frames: "1-1" }.run().exit_code == 0
    expect read_file("warnings") == ""
  })
}

test "a sample over 1023 in a shot that's passed over doesn't stop the run" with scenarios {
  var input = four_frames
  input.store_le16(0, 1089)
  with_inputs(input, three_shots, () => {
    expect Command { frames: "3-3" }.run().exit_code == 0
    expect read_file_bytes("out") == copy corrected_1_to_3[24..]
  })
}

test "a sample over 1023 stops a range just if it would go out, or is in a box of the range's shots"
    with scenarios {
  (frame, pixel) = (each(0..5), each(0, 1))
  var input = to_bytes(List.filled(5, [red_coat, red_coat]), :ten)
  input.store_le16(12 * frame + 2 * pixel, 1024)
  list = ["0-0", "1-3", "4-4"].map(range => "shot {range} A\nproduct B\nbox 0,0 1x1").join("\n")
  command = Command { frames: "2-2" }
  with_inputs(input, list, () => {
    if frame == 2 or (pixel == 0 and 1 <= frame <= 3) {
      command.expect_refusal(1, "in: frame {frame} has a sample")
    } else {
      expect command.run().exit_code == 0
    }
  })
}

test "the shot list is checked beyond the range" with scenarios {
  (list, message) = each(
    ("shot 0-0 Opening\nshot 1-2 Rail", "shots: the frames from 3 on aren't in any shot"),
    (
      three_shots.replace("0,0 1x1 0-0", "2,0 1x1 0-0"),
      "shots: line 3: the box goes outside the frame",
    ),
  )

  with_inputs(four_frames, list, () => Command { frames: "1-2" }.expect_refusal(1, message))
}

// This is more than 64 bits hold.
const huge = "99999999999999999999"

test "a --frames that isn't FIRST-LAST in order exits with 2" with scenarios {
  with_inputs(four_frames, three_shots, () => {
    for range in ["2-1", "10-9", "1", "1-", "-1", "1-2-3", "+1-2", "a-b", "1..2", "", "{huge}-1"] {
      Command { after: "--frames={range}" }.expect_refusal(2, "--frames")
    }
  })
}

test "a range that goes past the last frame exits with 1, and says how many there are"
    with scenarios {
  with_inputs(List.filled(17, four_frames[..12]).join([]), "shot 0-16 Studio", () => {
    for range in ["5-20", "0-17", "17-17", "0-{huge}", "{huge}-{huge}"] {
      Command { frames: range }.expect_refusal(1, "the file has 17 frames")
    }
  })
}

test "numbers that are too long to read still have to be in order" with scenarios {
  with_inputs(() => {
    Command { frames: "1{huge}-{huge}" }.expect_refusal(2, "--frames: has to be FIRST-LAST")
    Command { frames: "00{huge}-1{huge}" }.expect_refusal(1, "the file has 3 frames")
  })
}

test "any range goes past the end of a file with no frames" with scenarios {
  with_inputs("", "", () => Command { frames: "0-0" }.expect_refusal(1, "the file has 0 frames"))
}

test "a range that's refused replaces no output, and sends nothing down a pipe" with scenarios {
  (range, exit_code) = each(("3-4", 1), ("3-2", 2))
  with_inputs(four_frames, three_shots, () => {
    write_file("out", "yesterday's frames")
    write_file("warnings", "yesterday's warnings")
    result = Command { frames: range, out: each("out", "/dev/stdout") }.run()
    expect (result.exit_code, result.stdout) == (exit_code, "")
    expect (read_file("out"), read_file("warnings"))
      == ("yesterday's frames", "yesterday's warnings")
  })
}

test "a second --frames exits with 2, even if it's the same" with scenarios {
  (out, second) = (each("out", "/dev/stdout"), each("2-2", "0-0"))
  with_inputs(three_frames, two_shots, () => {
    Command { frames: "0-0", out, after: "--frames {second}" }.expect_refusal(2, "--frames")
  })
}

test "a file called --frames isn't taken for a second range" with scenarios {
  with_inputs(three_frames, two_shots, () => {
    write_file("--frames", three_frames)
    expect Command { input: "", frames: "0-2", after: "-- --frames" }.run().exit_code == 0
    expect Command { frames: "0-2", after: "--out=--frames" }.run().exit_code == 0
  })
}

type RangeCount = Int where 1 <= it <= 4

test "a run that succeeds has sent just the frames that its command line names" (count: RangeCount)
    with scenarios {
  var command = Command {}, named = [false; 3]
  for _ in 0..count {
    first = Sim.below(3)
    last = first + Sim.below(3 - first)
    option = " --frames{sim.one_of([" ", "="])}{first}-{last}"
    if Sim.below(2) == 0 { command.before.add(option) } else { command.after.add(option) }
    named[first..last + 1].fill(true)
  }

  expected = List
    .filled_by(3, frame => frame)
    .filter(frame => named[frame])
    .flat_map(frame => copy three_corrected[12 * frame..12 * frame + 12])
  with_inputs(three_frames, two_shots, () => {
    if command.run().exit_code == 0 {
      expect read_file_bytes("out") == expected
    } else {
      expect count > 1
      command.expect_refusal(2, "--frames")
    }
  })
}
