// The contest's rules, as its claims state them. None of this runs, and it's kept apart from the
// running code on purpose, so that one slip can't change both.
part of contest

// A character is in play if it has a key, unless it's spare whitespace: that which is after a
// space, or has nothing visible after it. Only characters that are in play are ever guessed.
spec fn is_in_play(passage: [Char], at: Int) -> Bool {
  opaque
  passage.get(at) is some(char)
    and key_in_play(char, is_after_space(passage, at)) is not none
    and any later in at..passage.size { not is_blank(passage[later]) }
}

// Nothing visible has come since the last whitespace before this position, or since the start.
spec fn is_after_space(passage: [Char], at: Int) -> Bool {
  if at <= 0 { return true }
  last = passage.get(at - 1) else return true
  last.is_space() or (is_blank(last) and is_after_space(passage, at - 1))
}

spec fn is_blank(char: Char) -> Bool {
  char.is_space() or (key_of(char) is none and not is_sign(char))
}

// A character has a score exactly when it's in play and wasn't given. The program's count is then
// what the model's guesses cost.
spec fn is_scored_by_rule(
  outcome: Score?,
  training: [Symbol],
  passage: [Char],
  opening: Size,
  at: Int,
) -> Bool {
  if at < opening or not is_in_play(passage, at) { return outcome is none }
  guesses = guesses_after(training + passage[..at].map(char => to_symbol(char)))
  outcome is some(scored)
    and count_in(scored.program) == cost_for(guesses, passage[at], is_after_space(passage, at))
}

// The game has scored just the letters that are in play after its opening, and has stopped where a
// contest can.
pub spec fn is_game_of(game: Game, passage: [Char]) -> Bool {
  end = game.efforts.size
  follows_space = is_after_space(passage, end)
  game.opening <= end <= passage.size
    and (every at, effort in game.efforts {
      (effort is not none) == (at >= game.opening and is_in_play(passage, at))
    })
    and if end == passage.size {
      game.wrong_keys.is_empty()
    } else {
      is_in_play(passage, end) and every key in game.wrong_keys {
        key_in_play(key, follows_space) == key and not is_right(key, passage[end], follows_space)
      }
    }
}

pub spec fn Contest.is_for(self, training: Str, passage: Str) -> Bool {
  @passage == passage.char_list() and @training == symbols_of(training)
}

// What a letter costs whichever side makes these guesses: one for each different key that it tries,
// up to the right one. It's none if no guess is right.
spec fn Contest.cost_of(self, guesses: [Char]) -> Int? {
  require not @is_over()

  cost_for(guesses, @answer(), @follows_space)
}

spec fn cost_for(guesses: [Char], answer: Char, follows_space: Bool) -> Int? {
  right = guesses.find_where(guess => is_right(guess, answer, follows_space)) else return none
  keys_among(guesses[..right], follows_space).size + 1
}

spec fn count_in(effort: Effort) -> Int? {
  if effort is :guessed(count) { count } else { none }
}

spec fn is_right(guess: Char, answer: Char, follows_space: Bool) -> Bool {
  key_in_play(guess, follows_space) is some(key) and key == key_in_play(answer, follows_space)
}

spec fn keys_among(guesses: [Char], follows_space: Bool) -> [Char] {
  claim result.size <= guesses.size
  claim every key in result {
    any guess in guesses { key_in_play(guess, follows_space) == key }
  }

  last = guesses.last() else return []
  earlier = keys_among(guesses[..guesses.size - 1], follows_space)
  if key_in_play(last, follows_space) is some(key) and not earlier.has(key) {
    earlier + [key]
  } else {
    earlier
  }
}

// All of the program's guesses at one position, in order.
spec fn guesses_of(guesser: Guesser) -> [Char] {
  opaque

  claim result.size == symbol_count,
    every at, guess in result { guess == guesser.guess(u32(at + 1)) }

  range_list(0, symbol_count).map(at => guesser.guess(u32(at + 1)))
}

// The model's guesses, in order.
spec fn guesses_after(seen: [Symbol]) -> [Char] {
  opaque
  range_list(0, symbol_count).map(at => to_char(symbol_with_rank(seen, at + 1, symbol_count - 1)))
}

spec fn symbol_with_rank(seen: [Symbol], rank: Int, last: Symbol) -> Symbol {
  claim every symbol: Symbol {
    if symbol <= last and model.rank_of(seen, symbol) == rank {
      model.rank_of(seen, result) == rank
    }
  }

  if last == 0 or model.rank_of(seen, last) == rank { return last }
  symbol_with_rank(seen, rank, last - 1)
}

proof fn guesses_follow_the_model(guesser: Guesser) {
  claim guesses_of(guesser) == guesses_after(guesser.seen)

  prove every at, guess in guesses_of(guesser) { guess == guesses_after(guesser.seen)[at] } by {
    symbol = symbol_with_rank(guesser.seen, at + 1, symbol_count - 1)
    model.ranks_differ(guesser.seen, to_symbol(guess), symbol)
  }
}

// Each character that's been revealed from this position on is unscored, and is one that nobody has
// to guess: it has no key, or is whitespace that's after a space or at the passage's end.
spec fn Contest.only_skipped_from(self, from: Int) -> Bool {
  every at, letter in @shown.revealed {
    is_spare_space = letter.char.is_space() and (is_after_space(@passage, at) or at >= @text_end)
    at < from or (letter.score is none and (is_spare_space or key_of(letter.char) is none))
  }
}

// The letter that was due has been revealed, and nothing else that needs guessing. The program was
// counted as a student who made its guesses would be.
spec fn Contest.has_finished_letter(self, before: Contest, student: Int?) -> Bool {
  require not before.is_over()

  at = before.shown.revealed.size
  @shown.revealed.size > at
    and before.shown.revealed.is_prefix_of(@shown.revealed)
    and @shown.revealed[at].score is some(outcome)
    and count_in(outcome.student) == student
    and count_in(outcome.program) == before.cost_of(guesses_of(before.guesser))
    and @only_skipped_from(at + 1)
    and @is_at_a_new_letter()
}

// The game only waits after the opening, at a character that has a key, and while there's still
// something to see.
spec fn Contest.is_at_a_new_letter(self) -> Bool {
  at = @shown.revealed.size
  @typed.is_empty()
    and at >= @shown.opening
    and (@is_over() or (at < @text_end and key_in_play(@passage[at], @follows_space) is not none))
}
