// Writes to the places that the operator names, which may be files or streams.
import cores
import exec { Exec }
import io
import net { Net }
import tasks
import unix { Stderr }

// The run was canceled, as by Ctrl-C.
pub data Stopped {}

// Whether an output is a pipe or a device, which is written as it goes and not saved as a file.
pub fn is_stream(output: Path) -> Bool {
  io.stat(output)?.kind is some(:pipe | :socket | :char_device)
}

// A file is saved whole or not at all. A stream gets all that `fill` wrote, even if it then fails.
pub fn send_frames<E>(output: Path, fill: fn(fn([u8]) fails io.Error) fails E) {
  if not is_stream(output) { return io.save_or_print(output, fill) }

  // `save_or_print` would drop what's in its buffer, so the failure waits until that has gone out.
  var failure: E? = none
  io.save_or_print(output, write => fill(write) catch e { failure = some(e) }) catch e {
    if failure is none { fail e }
  }

  if take failure is some(e) { fail e }
}

// Standard error, written so that a signal can end a wait for its reader. An ordinary print would
// hold the run until it's killed, with its unfinished frames still on the disk.
pub type Messages { stream: net.ConnId? }

// Frames that go to a stream leave nothing to remove, so ordinary prints will do.
pub fn Messages.open(frames: Path) -> Messages {
  if is_stream(frames) { return Messages { stream: none } }
  Messages { stream: if Exec.standard_stream(:error) is :ok(stream) { stream } else { none } }
}

// Keeps what `io.print_error` would print, with the characters that it escapes.
type Printed { bytes: List<u8> = [] }

Printed is Stderr {
  fn write(edit self, bytes: [u8]) -> Stderr.write {
    @bytes.extend(bytes)
    :done
  }
}

// A line that can't be written is lost, which is no reason to stop.
pub fn Messages.print(self, line: Str) {
  stream = @stream else return io.print_error(line)
  var printed = Printed {}
  with Stderr = edit printed { io.print_error(line) }
  :sent(size) = Net.write_some(stream, printed.bytes) else return
  if size == printed.bytes.size { return }

  // A TCP socket's reader would otherwise be given up on after 30 s.
  outcome = tasks.idle_write_timeout(forever, () => Net.write(stream, printed.bytes[size..]))
  if outcome is :canceled { fail Stopped {} }
}

// While the frames are an unfinished file, a signal can end a wait for the warnings' reader too.
pub fn send_warnings(output: Path, text: Str, frames: Path) {
  if is_stream(frames) or not is_stream(output) {
    return io.save_or_print(output, add => add(text))
  }

  // `save_or_print` prints to these, and `without_blocking` only covers calls on files.
  if output.display() is "/dev/stdout" | "/dev/fd/1" { return io.write_stdout(text) }
  cores.without_blocking(
    () => io.save_or_print(output, add => add(text))
  ) catch cores.Interrupted(_) {
    fail Stopped {}
  }
}
