// What `pack` may replace: never one of its own inputs, and no ordinary file unless it's empty or
// begins as a packed one does.
import file_details
import io
import ../packed
import ./common { bad_input }

// Here and among the inputs, no path means a standard stream.
pub type PackOutput { path: Path? }

// Saving over the training text would make the packed file impossible to unpack.
pub fn PackOutput.new(path: Path?, inputs: [Path?]) -> PackOutput {
  for input in inputs {
    // Standard input may have been redirected from a file.
    from: Path = input else "/dev/stdin"
    if path is some(to) and io.stat(to)?.kind == :file and io.is_same_file(from, to) {
      fail bad_input(input, "this is an input, so --out can't replace it")
    }
  }

  PackOutput { path }
}

pub fn PackOutput.save(self, file: [u8]) {
  // This isn't checked sooner, since a game may be saved there while the passage is being read.
  if @path is some(path) and not is_safe_output(path) {
    fail bad_input(path, "this isn't a packed file, so --out can't replace it")
  }

  io.save_or_print(@path, add => add(file))
}

// Returns whether writing there would destroy nothing but a packed file.
fn is_safe_output(path: Path) -> Bool {
  found = io.stat(path) else return true
  if found.kind != :file or found.size == 0 or is_standard_stream(path) { return true }
  io.open(path).read_exact(0, packed.magic.size) is some(start) and packed.is_packed(start)
}

const standard_streams: List<Text> = [
  "/dev/stdout", "/dev/fd/1", "/proc/self/fd/1", "/dev/stderr", "/dev/fd/2", "/proc/self/fd/2",
]

// This goes by name because a stream may be redirected to a file. Writing to the stream then adds
// to that file, but writing to the file's own name replaces it.
fn is_standard_stream(path: Path) -> Bool {
  if standard_streams.has(path.display()) { return true }
  file_details.metadata(path, follow: false)?.kind == :link
    and standard_streams.has(file_details.link_target(path).utf8_lossy())
}
