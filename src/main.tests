// Runs the real main on a simulated machine, for the tests in runs/.
import server/scenarios { CommandResult, read_file, read_file_bytes, run_command }
import ./runs/recordings { studio_frames, studio_shots }

// A command line. A test names just the options that it's about.
pub data Command {
  input: Text = "in",
  size: Text = "2x1",
  bits: Text? = none,
  chroma: Text? = none,
  luma: Text = "64-940",
  rgb: Text = "64-940",
  shots: Text = "shots",
  frames: Text? = none,
  out: Text = "out",
  warnings: Text = "warnings",
  before: Text = "",  // Words to put before all of those.
  after: Text = "",
}

pub fn Command.line(self) -> Text {
  var line = "{@before} {@input} --size {@size} --luma {@luma} --rgb {@rgb}"
  if @bits is some(bits) { line.add(" --bits {bits}") }
  if @chroma is some(chroma) { line.add(" --chroma {chroma}") }
  if @frames is some(range) { line.add(" --frames {range}") }
  "{line} --shots {@shots} --out {@out} --warnings {@warnings} {@after}"
}

pub fn Command.run(self) -> CommandResult { run_command(@line()) }

pub const eight_bit = Command { bits: "8", luma: "16-235", rgb: "16-235" }

// Expects the run to fail with that in its message, and to print, save and change nothing else.
pub fn Command.expect_refusal(self, exit_code: Int, message: Str) {
  before = (read_file_bytes("in"), read_file_bytes("shots"))
  result = @run()
  expect (result.exit_code, result.stdout) == (exit_code, "")
  expect result.stderr.contains(message)
  expect (read_file("out"), read_file("warnings")) == (none, none)
  expect (read_file_bytes("in"), read_file_bytes("shots")) == before
}

pub type Program = as_built | four_cores

// With pieces this small, a frame of a few hundred pixels has several bands.
fn main_on_four_cores() -> u8 { legalize(piece_pixels: 32, core_count: 4) }

// Runs the scene on a machine that has those frames in the file "in", and that list in "shots".
pub fn with_inputs(
  input: [u8] = studio_frames,
  list: [u8] = studio_shots,
  program: Program = :as_built,
  scene: fn(),
) {
  inputs = [("in", input), ("shots", list)]
  match program {
    :as_built => scenarios.run(main, autostart: false, files: inputs, scene)
    :four_cores => scenarios.run(main_on_four_cores, autostart: false, files: inputs, scene)
  }
}
