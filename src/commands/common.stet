// How the commands read their inputs, refuse one, and print.
import cli
import io
import ../packed
import ../progress { Game }
import ../saved_game { Lesson }

const built_in_training: [u8] = embed "../training.txt"

// An input was read, but isn't what the command needs.
pub data BadInput { message: Text }

pub fn bad_input(path: Path?, problem: Str) -> BadInput {
  name = if path is some(named) { named.display() } else { "standard input" }
  BadInput { message: "{name}: {problem}" }
}

// Reads standard input if there's no path.
pub fn read_bytes(path: Path?) -> List<u8> {
  var file = io.reader_or_stdin(path), bytes = List<u8>()

  // `read_all` would grow its list by copying, and leave the smaller ones in memory.
  bytes.reserve_exact(file.size() else 0)
  while file.next() is some(piece) { bytes.extend(piece) }
  bytes
}

pub fn read_text(path: Path?) -> Text { to_text(path, read_bytes(path)) }

fn to_text(path: Path?, take file: List<u8>) -> Text { file.into_text() else fail not_text(path) }

pub fn not_text(path: Path?) -> BadInput { bad_input(path, "this isn't text in UTF-8") }

pub fn unpack(training: Str, path: Path?, file: [u8]) -> Text {
  packed.unpack(training, file) catch refusal { fail bad_input(path, refusal.message) }
}

pub fn read_training(file: cli.File?) -> Text {
  if file is some(named) { return read_text(named.path()) }
  built_in_training.utf8() else panic("the built-in training text is UTF-8")
}

// The file may be a text or a packed one.
pub fn read_passage(training: Str, path: Path) -> Text {
  file = read_bytes(path)
  if packed.is_packed(file) { unpack(training, path, file) } else { to_text(path, file) }
}

pub fn decode_game(lesson: Lesson, path: Path, file: [u8]) -> Game {
  saved_game.decode(lesson, file) catch refusal { fail bad_input(path, refusal.message) }
}

pub fn print(text: Str) { io.with_stdout(add => add(text)) }
