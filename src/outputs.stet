// Writes to the places that the operator names, which may be files or streams.
import cores
import exec { Exec }
import file_details
import io
import net { Net }
import tasks
import unix { Stderr }
import ./drafts

// The run was canceled, as by Ctrl-C.
pub data Stopped {}

// Whether an output is a pipe or a device, which is written as it goes and not saved as a file.
pub fn is_stream(output: Path) -> Bool {
  io.stat(output)?.kind is some(:pipe | :socket | :char_device)
}

pub data Outputs { frames: Path, warnings: Path }

// Returns why these outputs can't be used with those inputs, if they can't. Each rule is tried on
// all the names before the next is, so that the plainest mistake is the one that's reported.
pub fn Outputs.refusal(self, inputs: [Path]) -> LogLine? {
  if inputs.any(input => @would_overwrite(input)) { return "an output would overwrite an input" }
  if collide(@frames, @warnings) or will_collide(@frames, @warnings) {
    return "--out and --warnings are the same file"
  }

  // The summaries go there.
  if collide(@frames, "/dev/stderr") { return "--out and standard error are the same file" }

  loss_by_saving(@frames, inputs) else loss_by_saving(@warnings, inputs)
}

fn Outputs.would_overwrite(self, input: Path) -> Bool {
  io.is_same_file(@frames, input) or io.is_same_file(@warnings, input)
}

// Whether what's written to one would be mixed with, or replace, what's written to the other.
fn collide(first: Path, second: Path) -> Bool {
  io.is_same_file(first, second) and not io.is_same_file(first, "/dev/null")
}

// Whether neither file is there yet, and saving either would create the same one.
fn will_collide(first: Path, second: Path) -> Bool {
  if io.stat(first) is not none or io.stat(second) is not none { return false }
  (a, b) = (file_details.resolve_link(first), file_details.resolve_link(second))
  io.is_within(a, b) and io.is_within(b, a)
}

fn loss_by_saving(output: Path, inputs: [Path]) -> LogLine? {
  if is_stream(output) { return none }
  lost = try inputs.first_where(input => drafts.would_remove(output, input))
  "saving {output} would remove {lost}, so rename that file first"
}

data Abandoned {}

// The warnings aren't saved until the last frame has gone out, so this begins a save and abandons
// it, to fail early. A stream isn't tried, since its reader would take that as its end.
pub fn Outputs.try_saving_warnings(self) {
  if is_stream(@warnings) { return }
  io.save_or_print(@warnings, _ => fail Abandoned {}) catch Abandoned(_) {}
}

// A file is saved whole or not at all. A stream gets all that `fill` wrote, even if it then fails.
pub fn send_frames<E>(output: Path, fill: fn(fn([u8]) fails io.Error) fails E) {
  if not is_stream(output) { return io.save_or_print(output, fill) }

  // `save_or_print` would drop what's in its buffer, so the failure waits until that has gone out.
  var failure: E? = none
  io.save_or_print(output, write => fill(write) catch e { failure = some(e) }) catch e {
    if failure is none { fail e }
  }

  if take failure is some(e) { fail e }
}

// Standard error, written so that a signal can end a wait for its reader. An ordinary print would
// hold the run until it's killed, with its unfinished frames still on the disk.
pub type Messages { stream: net.ConnId? }

// Frames that go to a stream leave nothing to remove, so ordinary prints will do.
pub fn Messages.open(frames: Path) -> Messages {
  if is_stream(frames) { return Messages { stream: none } }
  Messages { stream: if Exec.standard_stream(:error) is :ok(stream) { stream } else { none } }
}

// Keeps what `io.print_error` would print, with the characters that it escapes.
type Printed { bytes: List<u8> = [] }

Printed is Stderr {
  fn write(edit self, bytes: [u8]) -> Stderr.write {
    @bytes.extend(bytes)
    :done
  }
}

// A line that can't be written is lost, which is no reason to stop.
pub fn Messages.print(self, line: Str) {
  stream = @stream else return io.print_error(line)
  var printed = Printed {}
  with Stderr = edit printed { io.print_error(line) }
  :sent(size) = Net.write_some(stream, printed.bytes) else return
  if size == printed.bytes.size { return }

  // A TCP socket's reader would otherwise be given up on after 30 s.
  outcome = tasks.idle_write_timeout(forever, () => Net.write(stream, printed.bytes[size..]))
  if outcome is :canceled { fail Stopped {} }
}

// While the frames are an unfinished file, a signal can end a wait for the warnings' reader too.
pub fn send_warnings(output: Path, text: Str, frames: Path) {
  if is_stream(frames) or not is_stream(output) {
    return io.save_or_print(output, add => add(text))
  }

  // `save_or_print` prints to these, and `without_blocking` only covers calls on files.
  if output.display() is "/dev/stdout" | "/dev/fd/1" { return io.write_stdout(text) }
  cores.without_blocking(
    () => io.save_or_print(output, add => add(text))
  ) catch cores.Interrupted(_) {
    fail Stopped {}
  }
}
