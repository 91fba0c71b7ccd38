// These try a kill, a power loss and a failing disk at each of a run's file operations.
import server/scenarios { check_all_or_nothing, power_loss, read_file, read_file_bytes, write_file }
import ../main { Command, with_inputs }
import ../plain
import ../samples { red_coat }
import ../signal { Pair }
import ./recordings { four_frames, green_scarf, studio_shots, three_shots, to_bytes }

fn expect_old_or_new_frames(command: Command) {
  write_file("out", "yesterday's frames")
  check_all_or_nothing(command.line(), ignored_files: ["warnings"])
}

test "whatever fails, the corrected frames are the old ones or all the new ones" with scenarios {
  set_time_limit(120s)
  with_inputs(() => expect_old_or_new_frames(Command {}))
}

test "whatever fails on four cores, the corrected frames are the old ones or all the new ones"
    with scenarios {
  set_time_limit(120s)
  input = to_bytes(List.filled(3, [red_coat, green_scarf, red_coat, red_coat]), :ten)
  with_inputs(input, program: :four_cores, () => expect_old_or_new_frames(Command { size: "4x1" }))
}

test "whatever fails, corrected 4:2:2 frames are the old ones or all the new ones" with scenarios {
  set_time_limit(120s)
  pairs = [Pair.of(red_coat, red_coat), Pair.of(green_scarf, red_coat)]
  input = to_bytes(List.filled(3, plain.pixels_in(pairs)), :ten, :paired)
  with_inputs(input, () => expect_old_or_new_frames(Command { size: "4x1", chroma: "422" }))
}

test "whatever fails, a range's frames are the old ones or all the new ones" with scenarios {
  set_time_limit(120s)
  with_inputs(four_frames, three_shots, () => expect_old_or_new_frames(Command { frames: "2-3" }))
}

test "whatever fails, the warnings are the old ones or all the new ones" with scenarios {
  set_time_limit(120s)
  with_inputs(() => {
    write_file("warnings", "yesterday's warnings")
    check_all_or_nothing(Command {}.line(), ignored_files: ["out"])
  })
}

test "whatever fails, new frames are never left beside old warnings" with scenarios {
  set_time_limit(120s)
  with_inputs(() => {
    expect Command {}.run().exit_code == 0
    (input, new_frames, new_warnings) =
      (read_file_bytes("in"), read_file_bytes("out"), read_file("warnings"))
    write_file("out", "yesterday's frames")
    write_file("warnings", "yesterday's warnings")

    result = simulate(() => Command {}.run())
    if each(false, true) { power_loss() }
    if result.exit_code == 0 or read_file("out") != "yesterday's frames" {
      expect (read_file_bytes("out"), read_file("warnings")) == (new_frames, new_warnings)
    }

    expect (read_file_bytes("in"), read_file("shots")) == (input, studio_shots)
  })
}
