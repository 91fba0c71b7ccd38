// A save writes a draft, which is a hidden file beside its output. A killed run leaves its draft
// behind, and a later save that needs the name removes it.
import file_details
import file_trees
import fnv
import io
import system
import unix { FileInfo }

// A file's name can have 255 bytes. A draft's dots, hash and ending take 26 of them, and the
// library keeps 7 more spare, which is room for its number. The output's name is cut to fit in the
// rest.
const most_stem_bytes = 255 - 26 - 7

// The cut moves back so as not to split a character, which has up to 3 bytes after its first. In a
// name that isn't UTF-8, it goes no further back than that.
const most_continuation_bytes = 3

// The library doesn't give these names out, so test/kept_inputs.py checks them against real saves.
fn draft_name(output: [u8], number: Int) -> List<u8> {
  var end = min(output.size, most_stem_bytes)
  shortest = most_stem_bytes - most_continuation_bytes
  while shortest < end < output.size and is_inside_character(output[end]) { end -= 1 }
  suffix = if number == 1 { "" } else { "-{number}" }
  concat([".", output[..end], ".{fnv.hash_64(output.lower_ascii()).hex(16)}{suffix}.saving~"])
}

fn is_inside_character(byte: u8) -> Bool { byte is 0x80..=0xbf }

// Returns the files that a save may clear away. It goes past a name only if that's taken.
fn drafts_of(output: Path) -> List<unix.Metadata> {
  // A save that's denied these makes no draft. It fails, or writes to a descriptor directly.
  target = file_details.resolve_link(output) catch io.Error { reason: :denied, .. } { return [] }
  name = target.name() else return []
  folder = match FileInfo.open_parent(target, :read) {
    :ok(opened) => opened
    :failed(:denied | :missing | :not_folder) => return []
    :failed(reason) => fail io.error(output, reason)
  }

  var drafts = List<unix.Metadata>()
  loop {
    match FileInfo.stat(folder.entry(draft_name(name.bytes, drafts.size + 1)), false) {
      :ok(draft) => drafts.push(draft)
      :failed(:missing) => return drafts
      :failed(reason) => fail io.error(output, reason)
    }
  }
}

// Whether saving `output` as a file would remove `input`.
pub fn would_remove(output: Path, input: Path) -> Bool {
  for draft in drafts_of(output) {
    file = file_details.metadata(input, follow: true) else return false
    if draft.is_same_file(file) { return file.links == 1 or is_named_as_draft(input) }
  }

  false
}

// A hard link with an ordinary name keeps its file when the draft's name goes.
fn is_named_as_draft(input: Path) -> Bool {
  (_, name) = io.real_path(input).cut_last('/')
  file_trees.is_unfinished(system.raw_name_bytes(name else panic("a real path has a slash")))
}
