// Writes to the places that the operator names, which may be files or streams.
import io

// Whether an output is a pipe or a device, which is written as it goes and not saved as a file.
pub fn is_stream(output: Path) -> Bool {
  io.stat(output)?.kind is some(:pipe | :socket | :char_device)
}

// A file is saved whole or not at all. A stream gets all that `fill` wrote, even if it then fails.
pub fn send_frames<E>(output: Path, fill: fn(fn([u8]) fails io.Error) fails E) {
  if not is_stream(output) { return io.save_or_print(output, fill) }

  // `save_or_print` would drop what's in its buffer, so the failure waits until that has gone out.
  var failure: E? = none
  io.save_or_print(output, write => fill(write) catch e { failure = some(e) }) catch e {
    if failure is none { fail e }
  }

  if take failure is some(e) { fail e }
}
