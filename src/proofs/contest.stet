// The contest's rules, as its claims state them.
part of contest

// What a letter costs whichever side makes these guesses: one for each different key that it tries,
// up to the right one. It's none if no guess is right.
spec fn Contest.cost_of(self, guesses: [Char]) -> Int? {
  require not @is_over()

  cost_for(guesses, @answer(), @follows_space)
}

spec fn cost_for(guesses: [Char], answer: Char, follows_space: Bool) -> Int? {
  right = guesses.find_where(guess => is_right(guess, answer, follows_space)) else return none
  keys_among(guesses[..right], follows_space).size + 1
}

spec fn count_in(effort: Effort) -> Int? {
  if effort is :guessed(count) { count } else { none }
}

spec fn is_right(guess: Char, answer: Char, follows_space: Bool) -> Bool {
  key_for(guess, follows_space) is some(key) and key == key_for(answer, follows_space)
}

spec fn keys_among(guesses: [Char], follows_space: Bool) -> [Char] {
  claim result.size <= guesses.size
  claim every key in result {
    any guess in guesses { key_for(guess, follows_space) == key }
  }

  last = guesses.last() else return []
  earlier = keys_among(guesses[..guesses.size - 1], follows_space)
  if key_for(last, follows_space) is some(key) and not earlier.has(key) {
    earlier + [key]
  } else {
    earlier
  }
}

// All of the program's guesses at one position, in order.
spec fn guesses_of(guesser: Guesser) -> [Char] {
  opaque

  claim result.size == symbol_count,
    every at, guess in result { guess == guesser.guess(u32(at + 1)) }

  range_list(0, symbol_count).map(at => guesser.guess(u32(at + 1)))
}

// Each character that's been revealed from this position on is unscored, and is one that nobody has
// to guess: it has no key, or is whitespace that's after a space or at the passage's end.
spec fn Contest.only_skipped_from(self, from: Int) -> Bool {
  every at, letter in @shown.revealed {
    is_spare_space = letter.char.is_space() and (is_after_space(@passage, at) or at >= @text_end)
    at < from or (letter.score is none and (is_spare_space or key_for(letter.char, false) is none))
  }
}

// The letter that was due has been revealed, and nothing else that needs guessing. The program was
// counted as a student who made its guesses would be.
spec fn Contest.has_finished_letter(self, before: Contest, student: Int?) -> Bool {
  require not before.is_over()

  at = before.shown.revealed.size
  @shown.revealed.size > at
    and before.shown.revealed.is_prefix_of(@shown.revealed)
    and @shown.revealed[at].score is some(outcome)
    and count_in(outcome.student) == student
    and count_in(outcome.program) == before.cost_of(guesses_of(before.guesser))
    and @only_skipped_from(at + 1)
    and @is_at_a_new_letter()
}

// The game only waits after the opening, at a character that has a key, and while there's still
// something to see.
spec fn Contest.is_at_a_new_letter(self) -> Bool {
  at = @shown.revealed.size
  @typed.is_empty()
    and at >= @shown.opening
    and (@is_over() or (at < @text_end and key_for(@passage[at], @follows_space) is not none))
}

// Nothing visible has come since the last whitespace before this position, or since the start.
spec fn is_after_space(passage: [Char], at: Int) -> Bool {
  if at <= 0 { return true }
  last = passage.get(at - 1) else return true
  last.is_space() or (is_blank(last) and is_after_space(passage, at - 1))
}

spec fn is_blank(char: Char) -> Bool {
  char.is_space() or (key_for(char, false) is none and not is_sign(char))
}
