// The outputs that are refused, because they can't be written or would cost the run an input.
import server/scenarios { main_host, read_file, read_file_bytes, write_file }
import ../main { Command, with_inputs }
import ./recordings { ten_bit, three_corrected, three_frames, two_shots }

test "an output that's also an input or the other output exits with 2" with scenarios {
  with_inputs(() => {
    Command { out: "in" }.expect_refusal(2, "would overwrite an input")
    Command { warnings: "shots" }.expect_refusal(2, "would overwrite an input")
    Command { warnings: "./out" }.expect_refusal(2, "are the same file")
  })
}

test "an output that can't be written exits with 3" with scenarios {
  with_inputs(() => {
    Command { out: "gone/out" }.expect_refusal(3, "no such file or folder")
    Command { warnings: "gone/list" }.expect_refusal(3, "no such file or folder")
  })
}

test "if the warnings can't be saved, the old frames stay" with scenarios {
  with_inputs(() => {
    write_file("out", "yesterday's frames")
    expect Command { warnings: "gone/list" }.run().exit_code == 3
    expect read_file("out") == "yesterday's frames"
  })
}

test "a run that's refused sends no frame down a pipe, and writes or changes no file"
    with scenarios {
  (command, exit_code, message) = each(
    (Command { frames: "0-99999999999999999999" }, 1, "2 frames"),
    (Command { warnings: "./shots" }, 2, "overwrite"),
    (Command { warnings: "gone/list" }, 3, "gone"),
  )

  frame = ten_bit([370, 593, 893, 578, 845, 380])
  with_inputs(frame + frame, "shot 0-1 Wide\n", () => {
    Command { ..command, out: "/dev/stdout" }.expect_refusal(exit_code, message)
  })
}

test "no frame goes down a pipe if there's no folder for the warnings" with scenarios {
  with_inputs(() => {
    result = Command { out: "/dev/stdout", warnings: "gone/list" }.run()
    expect (result.exit_code, result.stdout.size) == (3, 0)
  })
}

test "an output that can't be saved is found before any shot is corrected" with scenarios {
  with_inputs(() => {
    write_file("folder/file", "")
    write_file("locked/file", "")
    main_host().edit_disk(disk => { disk.denied = ["locked", "locked/file"] })
    bad = each("gone/file", "folder", "folder/file/below", "locked/file")
    result = each(Command { out: bad }, Command { warnings: bad }).run()
    expect (result.exit_code, result.stderr.lines().size) == (3, 1)
    expect result.stderr.contains(bad)
  })
}

// A run with `--out legal.yuv` leaves this if it's killed.
const leftover = ".legal.yuv.f09a953aec1bcee8.saving~"

test "an input that saving an output would remove is refused" with scenarios {
  (input, shots) = each((leftover, "shots"), ("in", leftover))
  (out, warnings) = each(("legal.yuv", "warnings"), ("out", "legal.yuv"))
  with_inputs(three_frames, two_shots, () => {
    write_file(leftover, if input == leftover { three_frames[..] } else { two_shots.bytes })
    Command { input, shots, frames: "0-0", out, warnings }.expect_refusal(2, leftover)
    expect (read_file_bytes(input), read_file(shots)) == (three_frames, two_shots)
    expect read_file("legal.yuv") is none
  })
}

test "an input that a save would remove is refused in other letters, on a disk that ignores case"
    with scenarios {
  with_inputs(three_frames, two_shots, () => {
    main_host().edit_disk(disk => { disk.ignores_case = true })
    write_file(leftover, two_shots)
    Command { shots: leftover, out: "LEGAL.YUV" }.expect_refusal(2, leftover)
    expect read_file(leftover) == two_shots
  })
}

test "outputs that break two rules are refused for the plainer one" with scenarios {
  (warnings, message) = each(("shots", "would overwrite"), ("legal.yuv", "are the same file"))
  with_inputs(() => {
    write_file(leftover, three_frames)
    Command { input: leftover, out: "legal.yuv", warnings }.expect_refusal(2, message)
  })
}

test "with other outputs, a killed run's file is read like any other" with scenarios {
  with_inputs("", two_shots, () => {
    write_file(leftover, three_frames)
    result = Command { input: leftover, out: "/dev/stdout" }.run()
    expect (result.exit_code, read_file_bytes(leftover)) == (0, three_frames)
    expect result.stdout.bytes == three_corrected
  })
}
