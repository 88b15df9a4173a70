// The words at the start of a passage that a student is given for free.
part of contest

// Returns how many characters come before the word that follows this many. Returns none if giving
// them would take away all that there is to guess.
pub fn opening_size(passage: [Char], words: Int) -> Size? {
  require words >= 0
  claim if words == 0 { result == 0 }

  // It has just that many words, stops where the next one starts, and leaves something to guess.
  claim if words > 0 and result is some(end) {
    words_before(passage, end) == words
      and starts_word(passage, end)
      and any at in end..passage.size { is_in_play(passage, at) }
  }

  // It's only refused if nothing is in play from the next word on.
  claim if result is none {
    every at in 0..passage.size {
      if is_in_play(passage, at) { words_before(passage, at + 1) <= words }
    }
  }

  if words == 0 { return 0 }
  proof words_only_add_up(passage, passage.size)
  size = try word_start(passage, words)
  proof words_only_add_up(passage, size)
  rest = passage[size..]

  // A last word that's all signs would be revealed without a guess.
  first = rest[..text_end_of(rest)].find_where(char => key_of(char) is not none) else return none
  proof a_word_lasts_until_whitespace(passage, size, size + first)
  prove is_in_play(passage, size + first)
  size
}

// Finds the word that follows this many. A word is a run of characters between whitespace, with
// something visible in it.
fn word_start(passage: [Char], words: Int) -> Size? {
  require words >= 0
  claim match result {
    some(start) => starts_word(passage, start) and words_before(passage, start) == words
    none => words_before(passage, passage.size) <= words
  }

  var passed = 0, run_start: Size = 0, follows_space = true
  for at, char in passage {
    invariant passed == words_before(passage, at), passed <= words
    invariant follows_space == is_after_space(passage, at)
    invariant run_start <= at, run_start == 0 or passage[run_start - 1].is_space()
    invariant every inside in run_start..at { not passage[inside].is_space() }
    invariant if follows_space { passed == words_before(passage, run_start) }

    if char.is_space() {
      run_start = at + 1
    } else if follows_space and is_visible(char) {
      if passed == words { return run_start }
      passed += 1
    }

    follows_space = follows_space_after(char, follows_space)
  }

  none
}
