// The option `--given`, which starts a game after some of the passage's words.
import ../contest
import ./common { bad_input }

// It's kept as text, since it may be too large for an Int.
pub type WholeNumber = Text
  where not it.is_empty() and it.bytes.all(byte => byte.is_digit()),
    "has to be a whole number from 0 up"

// Returns how many characters to give.
pub fn find_opening(path: Path, passage: Str, given: WholeNumber) -> Size {
  if given.to_int() is some(words)
      and contest.opening_size(passage.char_list(), words) is some(size) {
    return size
  }

  fail bad_input(path, "--given {given} leaves nothing to guess")
}
