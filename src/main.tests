// These tests run the real main on a simulated machine.
import sim
import server/scenarios {
  CommandResult, check_all_or_nothing, main_host, power_loss, read_file, read_file_bytes,
  run_command, write_file,
}
import ./plain
import ./runs/recordings {
  three_corrected, three_frames, two_shots, green_scarf, studio_frames, studio_shots, ten_bit,
  to_bytes, to_paired_bytes,
}
import ./samples { red_coat, strict }
import ./signal { Method, Pair, Pixel }

// A command line. A test names just the options that it's about.
pub data Command {
  input: Text = "in",
  size: Text = "2x1",
  bits: Text? = none,
  chroma: Text? = none,
  luma: Text = "64-940",
  rgb: Text = "64-940",
  shots: Text = "shots",
  frames: Text? = none,
  out: Text = "out",
  warnings: Text = "warnings",
  before: Text = "",  // Words to put before all of those.
  after: Text = "",
}

pub fn Command.line(self) -> Text {
  var line = "{@before} {@input} --size {@size} --luma {@luma} --rgb {@rgb}"
  if @bits is some(bits) { line.add(" --bits {bits}") }
  if @chroma is some(chroma) { line.add(" --chroma {chroma}") }
  if @frames is some(range) { line.add(" --frames {range}") }
  "{line} --shots {@shots} --out {@out} --warnings {@warnings} {@after}"
}

pub fn Command.run(self) -> CommandResult { run_command(@line()) }

pub const eight_bit = Command { bits: "8", luma: "16-235", rgb: "16-235" }

// Expects the run to fail with that in its message, and to print, save and change nothing else.
pub fn Command.expect_refusal(self, exit_code: Int, message: Str) {
  before = (read_file_bytes("in"), read_file_bytes("shots"))
  result = @run()
  expect (result.exit_code, result.stdout) == (exit_code, "")
  expect result.stderr.contains(message)
  expect (read_file("out"), read_file("warnings")) == (none, none)
  expect (read_file_bytes("in"), read_file_bytes("shots")) == before
}

pub type Program = as_built | four_cores

// With pieces this small, a frame of a few hundred pixels has several bands.
fn main_on_four_cores() -> u8 { legalize(piece_pixels: 32, core_count: 4) }

// Runs the scene on a machine that has those frames in the file "in", and that list in "shots".
pub fn with_inputs(
  input: [u8] = studio_frames,
  list: [u8] = studio_shots,
  program: Program = :as_built,
  scene: fn(),
) {
  inputs = [("in", input), ("shots", list)]
  match program {
    :as_built => scenarios.run(main, autostart: false, files: inputs, scene)
    :four_cores => scenarios.run(main_on_four_cores, autostart: false, files: inputs, scene)
  }
}

const files = "in --shots shots --out out --warnings warnings"
const command = "{files} --size 2x1 --luma 64-940 --rgb 64-940"

fn with_studio(scene: fn()) {
  scenarios.run(main, autostart: false, files: [("shots", studio_shots)], () => {
    write_file("in", to_bytes(List.filled(3, [red_coat, green_scarf]), :ten))
    scene()
  })
}

fn expect_refusal(arguments: Str, exit_code: Int, message: Str) {
  before = read_file_bytes("in")
  result = run_command(arguments)
  expect (result.exit_code, result.stdout) == (exit_code, "")
  expect result.stderr.contains(message)
  expect (read_file("out"), read_file("warnings")) == (none, none)
  expect read_file_bytes("in") == before
}

test "whatever fails on four cores, the corrected frames are the old ones or all the new ones"
    with scenarios {
  set_time_limit(120s)
  frames = to_bytes(List.filled(3, [red_coat, green_scarf, red_coat, red_coat]), :ten)
  start = [("in", frames[..]), ("shots", studio_shots.bytes), ("out", "yesterday's frames".bytes)]
  scenarios.run(main_on_four_cores, autostart: false, files: start, () => {
    check_all_or_nothing(command.replace("2x1", "4x1"), ignored_files: ["warnings"])
  })
}

// The next two try a kill, a power loss and a failing disk at each file operation.
test "whatever fails, the corrected frames are the old ones or all the new ones" with scenarios {
  set_time_limit(120s)
  with_studio(() => {
    write_file("out", "yesterday's frames")
    check_all_or_nothing(command, ignored_files: ["warnings"])
  })
}

test "whatever fails, the warnings are the old ones or all the new ones" with scenarios {
  set_time_limit(120s)
  with_studio(() => {
    write_file("warnings", "yesterday's warnings")
    check_all_or_nothing(command, ignored_files: ["out"])
  })
}

// `simulate` kills the run, cuts its power or fails its disk at each file operation in turn.
test "whatever fails, new frames are never left beside old warnings" with scenarios {
  set_time_limit(120s)
  with_studio(() => {
    expect run_command(command).exit_code == 0
    (input, new_frames, new_warnings) =
      (read_file_bytes("in"), read_file_bytes("out"), read_file("warnings"))
    write_file("out", "yesterday's frames")
    write_file("warnings", "yesterday's warnings")

    result = simulate(() => run_command(command))
    if each(false, true) { power_loss() }
    if result.exit_code == 0 or read_file("out") != "yesterday's frames" {
      expect (read_file_bytes("out"), read_file("warnings")) == (new_frames, new_warnings)
    }

    expect (read_file_bytes("in"), read_file("shots")) == (input, studio_shots)
  })
}

test "if the warnings can't be saved, the old frames stay" with scenarios {
  with_studio(() => {
    write_file("out", "yesterday's frames")
    expect run_command(command.replace("gs warnings", "gs gone/list")).exit_code == 3
    expect read_file("out") == "yesterday's frames"
  })
}

test "no frame goes down a pipe if there's no folder for the warnings" with scenarios {
  with_studio(() => {
    result =
      run_command(command.replace("out --warnings warnings", "/dev/stdout --warnings gone/list"))
    expect (result.exit_code, result.stdout.size) == (3, 0)
  })
}

test "an output that can't be saved is found before any shot is corrected" with scenarios {
  with_studio(() => {
    write_file("folder/file", "")
    write_file("locked/file", "")
    main_host().edit_disk(disk => { disk.denied = ["locked", "locked/file"] })
    bad = each("gone/file", "folder", "folder/file/below", "locked/file")
    outputs = each("--out {bad} --warnings warnings", "--out out --warnings {bad}")
    result = run_command(command.replace("--out out --warnings warnings", outputs))
    expect (result.exit_code, result.stderr.lines().size) == (3, 1)
    expect result.stderr.contains(bad)
  })
}

fn run_422(options: Str, input: [u8], list: Str) -> CommandResult {
  write_file("in", input)
  write_file("shots", list)
  run_command("{files} --chroma 422 {options}")
}

const strict_options = "--luma 64-940 --rgb 64-940"

test "whatever fails, corrected 4:2:2 frames are the old ones or all the new ones" with scenarios {
  set_time_limit(120s)
  pairs = [Pair.of(red_coat, red_coat), Pair.of(green_scarf, red_coat)]
  with_studio(() => {
    write_file("in", to_paired_bytes(List.filled(3, pairs), :ten))
    write_file("out", "yesterday's frames")
    check_all_or_nothing(command.replace("2x1", "4x1 --chroma 422"), ignored_files: ["warnings"])
  })
}

const three_shots = """
  shot 0-0 Opening
    product Bag
      box 0,0 1x1 0-0
  shot 1-2 Rail
    product Scarf
      box 0,0 1x1 1-2
  shot 3-3 Close-up
    product Coat
      box 0,0 1x1 3-3
  """

const recording: List<u8> = concat([
  ten_bit([370, 844, 877, 564, 571, 558]),
  ten_bit([845, 844, 301, 564, 306, 558]),
  ten_bit([848, 370, 317, 877, 292, 571]),
  ten_bit([866, 845, 595, 301, 607, 306]),
])

const corrected_1_to_3: List<u8> = concat([
  ten_bit([813, 844, 310, 564, 315, 558]),
  ten_bit([810, 341, 327, 842, 303, 565]),
  ten_bit([866, 845, 553, 361, 559, 365]),
])

fn with_recording(input: [u8], list: Str, scene: fn()) {
  scenarios.run(main, autostart: false, files: [("in", input), ("shots", list.bytes)], scene)
}

test "--frames sends just those frames, with their own shots' summaries" with scenarios {
  with_recording(recording, three_shots, () => {
    summaries = run_command(command).stderr
    lines = summaries.lines()
    expect run_command("{command} --frames 1-3")
      == CommandResult { stderr: "{lines[1]}\n{lines[2]}\n" }
    expect read_file_bytes("out") == corrected_1_to_3

    expect run_command("{command} --frames 1-2") == CommandResult { stderr: "{lines[1]}\n" }
    expect read_file("warnings")
      == "Rail, frames 1-2: Scarf looks darker on air than it really is "
        + "(up to 100% of its box, by 3.43 ΔE).\n"
  })
}

test "--frames can send one frame of 8-bit 4:2:2" with scenarios {
  with_studio(() => {
    options = "--size 2x1 --bits 8 --luma 16-235 --rgb 16-130 --frames 2-2"
    expect run_422(options, `FKvlnvlXvzh\Zxpb`, "shot 0-3 Studio")
      == CommandResult { stderr: "Studio, frames 0-3: toward gray (no products)\n" }
    expect read_file("out") == "vzwr"
  })
}

test "presenters are warned only about the frames that go out" with scenarios {
  input = concat([
    ten_bit([293, 321, 876, 891, 302, 312]),
    ten_bit([844, 844, 564, 564, 558, 558]),
    ten_bit([321, 844, 891, 564, 312, 558]),
    ten_bit([293, 848, 876, 317, 302, 292]),
  ])

  with_recording(input, "shot 0-3 Rail\nproduct Scarf\nbox 0,0 2x1 0-3", () => {
    expect run_command("{command} --frames 1-2").exit_code == 0
    expect read_file("warnings")
      == "Rail, frame 2: Scarf looks less vivid on air than it really is "
        + "(up to 50% of its box, by 3.23 ΔE).\n"

    expect run_command("{command} --frames 1-1").exit_code == 0
    expect read_file("warnings") == ""
  })
}

test "a sample over 1023 in a shot that's passed over doesn't stop the run" with scenarios {
  var input = recording
  input.store_le16(0, 1089)
  with_recording(input, three_shots, () => {
    expect run_command("{command} --frames 3-3").exit_code == 0
    expect read_file_bytes("out") == copy corrected_1_to_3[24..]
  })
}

test "a --frames that isn't FIRST-LAST in order exits with 2" with scenarios {
  with_recording(recording, three_shots, () => {
    for range in ["2-1", "10-9", "1", "1-", "-1", "1-2-3", "+1-2", "a-b", "1..2", "", "{huge}-1"] {
      expect_refusal("{command} --frames={range}", 2, "--frames")
    }
  })
}

// This is more than 64 bits hold.
const huge = "99999999999999999999"

test "a range that goes past the last frame exits with 1, and says how many there are"
    with scenarios {
  with_recording(List.filled(17, recording[..12]).join([]), "shot 0-16 Studio", () => {
    for range in ["5-20", "0-17", "17-17", "0-{huge}", "{huge}-{huge}"] {
      expect_refusal("{command} --frames {range}", 1, "the file has 17 frames")
    }

    write_file("in", "")
    write_file("shots", "")
    expect_refusal("{command} --frames 0-0", 1, "the file has 0 frames")
  })
}

test "the shot list is checked beyond the range" with scenarios {
  with_recording(recording, "shot 0-0 Opening\nshot 1-2 Rail", () => {
    expect_refusal("{command} --frames 1-2", 1, "shots: the frames from 3 on aren't in any shot")
    write_file("shots", three_shots.replace("0,0 1x1 0-0", "2,0 1x1 0-0"))
    expect_refusal("{command} --frames 1-2", 1, "shots: line 3: the box goes outside the frame")
  })
}

// The coat's frames would go toward gray alone, but the scarf in the other one outweighs them.
test "frames that are sent again match the rest of their shot" with scenarios {
  (scarf_frame, range) = each((0, "1-2"), (2, "0-1"))
  var pictures = List.filled(3, List.filled(2, red_coat))
  pictures[scarf_frame] = [green_scarf, green_scarf]
  with_recording(to_bytes(pictures, :ten), "shot 0-2 A\nproduct B\nbox 0,0 2x1", () => {
    whole = run_command(command)
    expect whole.stderr.starts_with("A, frames 0-2: brightness")
    expect run_command("{command} --frames {range}") == whole

    dimmed = plain.fit(red_coat, strict, :brightness)
    expect read_file_bytes("out") == to_bytes(List.filled(2, [dimmed, dimmed]), :ten)
    expect read_file("warnings")
      == "A, frames {range}: B looks darker on air than it really is "
        + "(up to 100% of its box, by 5.62 ΔE).\n"
  })
}

test "a sample over 1023 stops a range just if it would go out, or is in a box of the range's shots"
    with scenarios {
  (frame, pixel) = (each(0..5), each(0, 1))
  var input = to_bytes(List.filled(5, [red_coat, red_coat]), :ten)
  input.store_le16(12 * frame + 2 * pixel, 1024)
  list = ["0-0", "1-3", "4-4"].map(range => "shot {range} A\nproduct B\nbox 0,0 1x1").join("\n")
  with_recording(input, list, () => {
    if frame == 2 or (pixel == 0 and 1 <= frame <= 3) {
      expect_refusal("{command} --frames 2-2", 1, "in: frame {frame} has a sample")
    } else {
      expect run_command("{command} --frames 2-2").exit_code == 0
    }
  })
}

test "a range that's refused replaces no output, and sends nothing down a pipe" with scenarios {
  (range, exit_code) = each(("3-4", 1), ("3-2", 2))
  with_recording(recording, three_shots, () => {
    write_file("out", "yesterday's frames")
    write_file("warnings", "yesterday's warnings")
    to = each("--out out", "--out /dev/stdout")
    result = run_command(command.replace("--out out", "{to} --frames {range}"))
    expect (result.exit_code, result.stdout) == (exit_code, "")
    expect (read_file("out"), read_file("warnings"))
      == ("yesterday's frames", "yesterday's warnings")
  })
}

test "whatever fails, a range's frames are the old ones or all the new ones" with scenarios {
  set_time_limit(120s)
  with_recording(recording, three_shots, () => {
    write_file("out", "yesterday's frames")
    check_all_or_nothing("{command} --frames 2-3", ignored_files: ["warnings"])
  })
}

// A run with `--out legal.yuv` leaves this if it's killed.
const leftover = ".legal.yuv.f09a953aec1bcee8.saving~"

test "an input that saving an output would remove is refused" with scenarios {
  (input, list) = each((leftover, "shots"), ("in", leftover))
  outputs = each("--out legal.yuv --warnings warnings", "--out out --warnings legal.yuv")
  with_recording(three_frames, two_shots, () => {
    write_file(input, three_frames)
    write_file(list, two_shots)
    expect_refusal(
      "{input} --shots {list} --size 2x1 {strict_options} --frames 0-0 {outputs}",
      2,
      leftover,
    )

    expect (read_file_bytes(input), read_file(list)) == (three_frames, two_shots)
    expect read_file("legal.yuv") is none
  })
}

test "it's refused in another case of letters too, on a disk that ignores case" with scenarios {
  with_recording(three_frames, two_shots, () => {
    main_host().edit_disk(disk => { disk.ignores_case = true })
    write_file(leftover, two_shots)
    outputs = "--out LEGAL.YUV --warnings warnings"
    expect_refusal("in --shots {leftover} --size 2x1 {strict_options} {outputs}", 2, leftover)
    expect read_file(leftover) == two_shots
  })
}

test "with other outputs, a killed run's file is read like any other" with scenarios {
  with_recording([], two_shots, () => {
    write_file(leftover, three_frames)
    result = run_command(
      command.replace("in --shots shots --out out", "{leftover} --shots shots --out /dev/stdout")
    )
    expect (result.exit_code, read_file_bytes(leftover)) == (0, three_frames)
    expect result.stdout.bytes == three_corrected
  })
}

test "a second --frames exits with 2, even if it's the same" with scenarios {
  with_recording(three_frames, two_shots, () => {
    to = each("--out out", "--out /dev/stdout")
    ranges = "--frames 0-0 --frames {each("2-2", "0-0")}"
    expect_refusal(command.replace("--out out", "{ranges} {to}"), 2, "--frames")
  })
}

test "a file called --frames isn't taken for a second range" with scenarios {
  with_recording(three_frames, two_shots, () => {
    write_file("--frames", three_frames)
    options = command.replace("in --shots", "--frames 0-2 --shots")
    expect run_command("{options} -- --frames").exit_code == 0
    expect run_command("{command} --frames 0-2 --out=--frames").exit_code == 0
  })
}

test "a run that succeeds has sent just the frames that its command line names" (count: RangeCount)
    with scenarios {
  var words = command, named = [false; 3]
  for _ in 0..count {
    first = Sim.below(3)
    last = first + Sim.below(3 - first)
    option = "--frames{sim.one_of([" ", "="])}{first}-{last}"
    words = sim.one_of(["{option} {words}", "{words} {option}"])
    named[first..last + 1].fill(true)
  }

  expected = List
    .filled_by(3, frame => frame)
    .filter(frame => named[frame])
    .flat_map(frame => copy three_corrected[12 * frame..12 * frame + 12])
  with_recording(three_frames, two_shots, () => {
    if run_command(words).exit_code == 0 {
      expect read_file_bytes("out") == expected
    } else {
      expect count > 1
      expect_refusal(words, 2, "--frames")
    }
  })
}

type RangeCount = Int where 1 <= it <= 4
