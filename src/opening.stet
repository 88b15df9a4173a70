// The words at the start of a passage that a student is given for free.
part of contest

// Returns how many characters come before the word that follows this many. Returns none if giving
// them would take away all that there is to guess.
pub fn opening_size(passage: [Char], words: Int) -> Size? {
  require words >= 0

  if words == 0 { return 0 }
  size = try word_start(passage, words)
  rest = passage[size..]

  // A last word that's all signs would be revealed without a guess.
  if rest[..text_end_of(rest)].all(char => key_for(char, false) is none) { return none }
  size
}

// A word is a run of characters between whitespace, with something visible in it.
fn word_start(passage: [Char], words_before: Int) -> Size? {
  var words = 0, run_start: Size = 0, follows_space = true
  for at, char in passage {
    if char.is_space() {
      (run_start, follows_space) = (at + 1, true)
    } else if follows_space and is_text(char) {
      if words == words_before { return run_start }
      (words, follows_space) = (words + 1, false)
    }
  }

  none
}
