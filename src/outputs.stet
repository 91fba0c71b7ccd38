// The two outputs: which names are refused, how they're written, and what a signal does to them.
//
// If the frames go to a stream, such as a pipe, what has gone can't be taken back, and there's
// nothing to clean up. So Ctrl-C, SIGTERM and SIGHUP end the program at once, as they usually do.
//
// If the frames go to a file, they're in a draft until the run succeeds, and a signal mustn't leave
// that on the disk. So the signal is caught, and cancels the run. The writer notices at its next
// wait and fails, which removes the draft, and then the program ends by that signal. An ordinary
// print would miss it while nobody reads, so the summaries and warnings are written in ways that
// can be canceled.
import cores
import exec { Exec }
import file_details
import io
import net { Net }
import sockets
import tasks
import unix { Stderr }
import ./drafts

pub data Outputs { frames: Path, warnings: Path }

// Whether an output is a pipe or a device, which is written as it goes and not saved as a file.
fn is_stream(output: Path) -> Bool {
  io.stat(output)?.kind is some(:pipe | :socket | :char_device)
}

// Returns why these outputs can't be used with those inputs, if they can't. Each rule is tried on
// all the names before the next is, so that the plainest mistake is the one that's reported.
pub fn Outputs.refusal(self, inputs: [Path]) -> LogLine? {
  if inputs.any(input => @would_overwrite(input)) { return "an output would overwrite an input" }
  if collide(@frames, @warnings) or will_collide(@frames, @warnings) {
    return "--out and --warnings are the same file"
  }

  // The summaries go there.
  if collide(@frames, "/dev/stderr") { return "--out and standard error are the same file" }

  loss_by_saving(@frames, inputs) else loss_by_saving(@warnings, inputs)
}

fn Outputs.would_overwrite(self, input: Path) -> Bool {
  io.is_same_file(@frames, input) or io.is_same_file(@warnings, input)
}

// Whether what's written to one would be mixed with, or replace, what's written to the other.
fn collide(first: Path, second: Path) -> Bool {
  io.is_same_file(first, second) and not io.is_same_file(first, "/dev/null")
}

// Whether neither file is there yet, and saving either would create the same one.
fn will_collide(first: Path, second: Path) -> Bool {
  if io.stat(first) is not none or io.stat(second) is not none { return false }
  (a, b) = (file_details.resolve_link(first), file_details.resolve_link(second))
  io.is_within(a, b) and io.is_within(b, a)
}

fn loss_by_saving(output: Path, inputs: [Path]) -> LogLine? {
  if is_stream(output) { return none }
  lost = try inputs.first_where(input => drafts.would_remove(output, input))
  "saving {output} would remove {lost}, so rename that file first"
}

data Abandoned {}

// The warnings aren't saved until the last frame has gone out, so this begins a save and abandons
// it, to fail early. That makes a draft, like any save. A stream isn't tried, since its reader
// would take that as its end.
fn Outputs.try_saving_warnings(self) {
  if is_stream(@warnings) { return }
  io.save_or_print(@warnings, _ => fail Abandoned {}) catch Abandoned(_) {}
}

// The outputs, once it's known which way the frames go.
pub type Delivery { to: Outputs, way: Way }

type Way = streamed | saved

// A signal canceled the run.
pub data Stopped {}

// A run that hasn't ended this long after a signal is killed.
const grace = 5s

// Calls `run`, which sends the outputs by the Delivery that it's given.
pub fn Outputs.deliver<E>(self, run: fn(Delivery) fails E) {
  if is_stream(@frames) {
    @try_saving_warnings()
    return run(Delivery { to: self, way: :streamed })
  }

  _ = sockets.until_signal([:int, :term, :hup], grace, () => {
    @try_saving_warnings()
    run(Delivery { to: self, way: :saved })
  })
}

// `correct` prints the summaries, writes the frames and returns the warnings. Those are sent before
// the frames are finished, so that new frames never have old warnings.
pub fn Delivery.send<E>(self, correct: fn(Messages, fn([u8]) fails io.Error) -> Text fails E) {
  match @way {
    :streamed => stream_all(@to.frames, write => {
      send_text(@to.warnings, correct(Messages.ordinary(), write))
    })
    :saved => {
      messages = Messages.cancelable()
      io.save_or_print(@to.frames, write => send_cancelably(@to.warnings, correct(messages, write)))
    }
  }
}

// The stream gets all that `fill` wrote, even if it then fails.
fn stream_all<E>(output: Path, fill: fn(fn([u8]) fails io.Error) fails E) {
  // `save_or_print` would drop what's in its buffer, so the failure waits until that has gone out.
  var failure: E? = none
  io.save_or_print(output, write => fill(write) catch e { failure = some(e) }) catch e {
    if failure is none { fail e }
  }

  if take failure is some(e) { fail e }
}

fn send_text(output: Path, text: Str) { io.save_or_print(output, add => add(text)) }

fn send_cancelably(output: Path, text: Str) {
  if not is_stream(output) { return send_text(output, text) }

  // `save_or_print` prints to these, and `without_blocking` only covers calls on files.
  if output.display() is "/dev/stdout" | "/dev/fd/1" { return io.write_stdout(text) }
  cores.without_blocking(() => send_text(output, text)) catch cores.Interrupted(_) {
    fail Stopped {}
  }
}

// Standard error. With a `stream`, a wait for its reader can be canceled.
pub type Messages { stream: net.ConnId? }

fn Messages.ordinary() -> Messages { Messages { stream: none } }

fn Messages.cancelable() -> Messages {
  Messages { stream: if Exec.standard_stream(:error) is :ok(stream) { stream } else { none } }
}

// Keeps what `io.print_error` would print, with the characters that it escapes.
type Printed { bytes: List<u8> = [] }

Printed is Stderr {
  fn write(edit self, bytes: [u8]) -> Stderr.write {
    @bytes.extend(bytes)
    :done
  }
}

// A line that can't be written is lost, which is no reason to stop.
pub fn Messages.print(self, line: Str) {
  stream = @stream else return io.print_error(line)
  var printed = Printed {}
  with Stderr = edit printed { io.print_error(line) }
  :sent(size) = Net.write_some(stream, printed.bytes) else return
  if size == printed.bytes.size { return }

  // A TCP socket's reader would otherwise be given up on after 30 s.
  outcome = tasks.idle_write_timeout(forever, () => Net.write(stream, printed.bytes[size..]))
  if outcome is :canceled { fail Stopped {} }
}
