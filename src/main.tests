// These tests run the real main on a simulated machine.
import sim
import server/scenarios {
  CommandResult, check_all_or_nothing, main_host, power_loss, read_file, read_file_bytes,
  run_command, write_file,
}
import ./runs/recordings {
  four_frames, three_shots, three_corrected, three_frames, two_shots, green_scarf, studio_frames,
  studio_shots, ten_bit, to_bytes, to_paired_bytes,
}
import ./samples { red_coat, strict }
import ./signal { Method, Pair, Pixel }

// A command line. A test names just the options that it's about.
pub data Command {
  input: Text = "in",
  size: Text = "2x1",
  bits: Text? = none,
  chroma: Text? = none,
  luma: Text = "64-940",
  rgb: Text = "64-940",
  shots: Text = "shots",
  frames: Text? = none,
  out: Text = "out",
  warnings: Text = "warnings",
  before: Text = "",  // Words to put before all of those.
  after: Text = "",
}

pub fn Command.line(self) -> Text {
  var line = "{@before} {@input} --size {@size} --luma {@luma} --rgb {@rgb}"
  if @bits is some(bits) { line.add(" --bits {bits}") }
  if @chroma is some(chroma) { line.add(" --chroma {chroma}") }
  if @frames is some(range) { line.add(" --frames {range}") }
  "{line} --shots {@shots} --out {@out} --warnings {@warnings} {@after}"
}

pub fn Command.run(self) -> CommandResult { run_command(@line()) }

pub const eight_bit = Command { bits: "8", luma: "16-235", rgb: "16-235" }

// Expects the run to fail with that in its message, and to print, save and change nothing else.
pub fn Command.expect_refusal(self, exit_code: Int, message: Str) {
  before = (read_file_bytes("in"), read_file_bytes("shots"))
  result = @run()
  expect (result.exit_code, result.stdout) == (exit_code, "")
  expect result.stderr.contains(message)
  expect (read_file("out"), read_file("warnings")) == (none, none)
  expect (read_file_bytes("in"), read_file_bytes("shots")) == before
}

pub type Program = as_built | four_cores

// With pieces this small, a frame of a few hundred pixels has several bands.
fn main_on_four_cores() -> u8 { legalize(piece_pixels: 32, core_count: 4) }

// Runs the scene on a machine that has those frames in the file "in", and that list in "shots".
pub fn with_inputs(
  input: [u8] = studio_frames,
  list: [u8] = studio_shots,
  program: Program = :as_built,
  scene: fn(),
) {
  inputs = [("in", input), ("shots", list)]
  match program {
    :as_built => scenarios.run(main, autostart: false, files: inputs, scene)
    :four_cores => scenarios.run(main_on_four_cores, autostart: false, files: inputs, scene)
  }
}

const files = "in --shots shots --out out --warnings warnings"
const command = "{files} --size 2x1 --luma 64-940 --rgb 64-940"

fn with_studio(scene: fn()) {
  scenarios.run(main, autostart: false, files: [("shots", studio_shots)], () => {
    write_file("in", to_bytes(List.filled(3, [red_coat, green_scarf]), :ten))
    scene()
  })
}

fn expect_refusal(arguments: Str, exit_code: Int, message: Str) {
  before = read_file_bytes("in")
  result = run_command(arguments)
  expect (result.exit_code, result.stdout) == (exit_code, "")
  expect result.stderr.contains(message)
  expect (read_file("out"), read_file("warnings")) == (none, none)
  expect read_file_bytes("in") == before
}

test "whatever fails on four cores, the corrected frames are the old ones or all the new ones"
    with scenarios {
  set_time_limit(120s)
  frames = to_bytes(List.filled(3, [red_coat, green_scarf, red_coat, red_coat]), :ten)
  start = [("in", frames[..]), ("shots", studio_shots.bytes), ("out", "yesterday's frames".bytes)]
  scenarios.run(main_on_four_cores, autostart: false, files: start, () => {
    check_all_or_nothing(command.replace("2x1", "4x1"), ignored_files: ["warnings"])
  })
}

// The next two try a kill, a power loss and a failing disk at each file operation.
test "whatever fails, the corrected frames are the old ones or all the new ones" with scenarios {
  set_time_limit(120s)
  with_studio(() => {
    write_file("out", "yesterday's frames")
    check_all_or_nothing(command, ignored_files: ["warnings"])
  })
}

test "whatever fails, the warnings are the old ones or all the new ones" with scenarios {
  set_time_limit(120s)
  with_studio(() => {
    write_file("warnings", "yesterday's warnings")
    check_all_or_nothing(command, ignored_files: ["out"])
  })
}

// `simulate` kills the run, cuts its power or fails its disk at each file operation in turn.
test "whatever fails, new frames are never left beside old warnings" with scenarios {
  set_time_limit(120s)
  with_studio(() => {
    expect run_command(command).exit_code == 0
    (input, new_frames, new_warnings) =
      (read_file_bytes("in"), read_file_bytes("out"), read_file("warnings"))
    write_file("out", "yesterday's frames")
    write_file("warnings", "yesterday's warnings")

    result = simulate(() => run_command(command))
    if each(false, true) { power_loss() }
    if result.exit_code == 0 or read_file("out") != "yesterday's frames" {
      expect (read_file_bytes("out"), read_file("warnings")) == (new_frames, new_warnings)
    }

    expect (read_file_bytes("in"), read_file("shots")) == (input, studio_shots)
  })
}

test "if the warnings can't be saved, the old frames stay" with scenarios {
  with_studio(() => {
    write_file("out", "yesterday's frames")
    expect run_command(command.replace("gs warnings", "gs gone/list")).exit_code == 3
    expect read_file("out") == "yesterday's frames"
  })
}

test "no frame goes down a pipe if there's no folder for the warnings" with scenarios {
  with_studio(() => {
    result =
      run_command(command.replace("out --warnings warnings", "/dev/stdout --warnings gone/list"))
    expect (result.exit_code, result.stdout.size) == (3, 0)
  })
}

test "an output that can't be saved is found before any shot is corrected" with scenarios {
  with_studio(() => {
    write_file("folder/file", "")
    write_file("locked/file", "")
    main_host().edit_disk(disk => { disk.denied = ["locked", "locked/file"] })
    bad = each("gone/file", "folder", "folder/file/below", "locked/file")
    outputs = each("--out {bad} --warnings warnings", "--out out --warnings {bad}")
    result = run_command(command.replace("--out out --warnings warnings", outputs))
    expect (result.exit_code, result.stderr.lines().size) == (3, 1)
    expect result.stderr.contains(bad)
  })
}

const strict_options = "--luma 64-940 --rgb 64-940"

test "whatever fails, corrected 4:2:2 frames are the old ones or all the new ones" with scenarios {
  set_time_limit(120s)
  pairs = [Pair.of(red_coat, red_coat), Pair.of(green_scarf, red_coat)]
  with_studio(() => {
    write_file("in", to_paired_bytes(List.filled(3, pairs), :ten))
    write_file("out", "yesterday's frames")
    check_all_or_nothing(command.replace("2x1", "4x1 --chroma 422"), ignored_files: ["warnings"])
  })
}

fn with_recording(input: [u8], list: Str, scene: fn()) {
  scenarios.run(main, autostart: false, files: [("in", input), ("shots", list.bytes)], scene)
}

test "whatever fails, a range's frames are the old ones or all the new ones" with scenarios {
  set_time_limit(120s)
  with_recording(four_frames, three_shots, () => {
    write_file("out", "yesterday's frames")
    check_all_or_nothing("{command} --frames 2-3", ignored_files: ["warnings"])
  })
}

// A run with `--out legal.yuv` leaves this if it's killed.
const leftover = ".legal.yuv.f09a953aec1bcee8.saving~"

test "an input that saving an output would remove is refused" with scenarios {
  (input, list) = each((leftover, "shots"), ("in", leftover))
  outputs = each("--out legal.yuv --warnings warnings", "--out out --warnings legal.yuv")
  with_recording(three_frames, two_shots, () => {
    write_file(input, three_frames)
    write_file(list, two_shots)
    expect_refusal(
      "{input} --shots {list} --size 2x1 {strict_options} --frames 0-0 {outputs}",
      2,
      leftover,
    )

    expect (read_file_bytes(input), read_file(list)) == (three_frames, two_shots)
    expect read_file("legal.yuv") is none
  })
}

test "it's refused in another case of letters too, on a disk that ignores case" with scenarios {
  with_recording(three_frames, two_shots, () => {
    main_host().edit_disk(disk => { disk.ignores_case = true })
    write_file(leftover, two_shots)
    outputs = "--out LEGAL.YUV --warnings warnings"
    expect_refusal("in --shots {leftover} --size 2x1 {strict_options} {outputs}", 2, leftover)
    expect read_file(leftover) == two_shots
  })
}

test "with other outputs, a killed run's file is read like any other" with scenarios {
  with_recording([], two_shots, () => {
    write_file(leftover, three_frames)
    result = run_command(
      command.replace("in --shots shots --out out", "{leftover} --shots shots --out /dev/stdout")
    )
    expect (result.exit_code, read_file_bytes(leftover)) == (0, three_frames)
    expect result.stdout.bytes == three_corrected
  })
}
