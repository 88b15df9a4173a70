// The proofs of the guesser's rules. They hold whatever its tables contain, because guessing in
// either direction is proved to follow one order, in which each symbol has one rank.
part of guesser

// The ranks restore the passage exactly.
pub proof fn ranks_restore_the_passage(training: Str, passage: Str) {
  claim rebuild(training, to_ranks(training, passage)) == passage

  chars_undo_ranks(Guesser.trained_on(training), passage.char_list())
  utf8_back(rebuild(training, to_ranks(training, passage)), passage)
}

// The program doesn't peek: how a passage goes on makes no difference to the ranks of its start.
pub proof fn later_letters_change_nothing(training: Str, start: Str, passage: Str) {
  require start.char_list().is_prefix_of(passage.char_list())
  claim to_ranks(training, start).is_prefix_of(to_ranks(training, passage))

  ranks_of_start(Guesser.trained_on(training), start.char_list(), passage.char_list())
}

// The program never guesses the same character twice at one position.
pub proof fn no_guess_is_repeated(guesser: Guesser, first: Rank, second: Rank) {
  claim if first != second { guesser.guess(first) != guesser.guess(second) }
}

// At any position, a character's rank leads back to that character.
pub proof fn a_rank_restores_its_character(guesser: Guesser, char: Char) {
  claim guesser.guess(guesser.rank_of(char)) == char

  packing = guesser.guess_until(:symbol(to_symbol(char)))
  unpacking = guesser.guess_until(:rank(packing.rank))
  ranks_match_symbols(guesser.all_listed(), packing, unpacking)
}

proof fn ranks_match_symbols(listed: [Symbol], one: Guess, other: Guess) {
  require is_distinct(listed), is_ranked(one, listed), is_ranked(other, listed)
  claim (one.symbol == other.symbol) == (one.rank == other.rank)

  shortlist.ranks_differ(listed, one.symbol, other.symbol)
}

// The whole shortlist, of which `guess_until` only makes as much as it needs.
spec fn Guesser.all_listed(self) -> [Symbol] {
  opaque

  claim is_distinct(result), result.size < shortlist.capacity

  with_rows([], @rows())
}

spec fn Guesser.rows(self) -> [[Entry]] {
  opaque

  claim result.size == level_count
  claim result.sum(entries => entries.size) < shortlist.capacity

  [
    @after_six.guesses(@hashes[6]),
    @after_four.guesses(@hashes[4]),
    @after_three.guesses(@hashes[3]),
    @after_two.guesses(@hashes[2]),
    @after_one.guesses(@hashes[1]),
    @anywhere.guesses(@hashes[0]),
  ]
}

spec fn with_rows(listed: [Symbol], rows: [[Entry]]) -> [Symbol] {
  opaque

  claim result.size <= listed.size + rows.sum(entries => entries.size)
  claim listed.is_prefix_of(result)
  claim if is_distinct(listed) { is_distinct(result) }

  if rows.is_empty() { return listed }
  with_rows(with_entries(listed, rows[0]), rows[1..])
}

spec fn with_entries(listed: [Symbol], entries: [Entry]) -> [Symbol] {
  claim result.size <= listed.size + entries.size
  claim listed.is_prefix_of(result)
  claim if is_distinct(listed) { is_distinct(result) }

  if entries.is_empty() { return listed }
  with_entries(with_symbol(listed, symbol_of(entries[0])), entries[1..])
}

spec fn ends_at(guessed: [Symbol], goal: Goal) -> Bool {
  match goal {
    :symbol(symbol) => guessed.size > 0 and guessed[guessed.size - 1] == symbol
    :rank(rank) => guessed.size == rank
  }
}

spec fn falls_short(guessed: [Symbol], goal: Goal) -> Bool {
  match goal {
    :symbol(symbol) => not guessed.has(symbol)
    :rank(rank) => guessed.size < rank
  }
}

spec fn meets(guess: Guess, goal: Goal) -> Bool {
  match goal {
    :symbol(symbol) => guess.symbol == symbol
    :rank(rank) => guess.rank == rank
  }
}

spec fn is_ranked(guess: Guess, listed: [Symbol]) -> Bool {
  opaque
  rank_behind(listed, guess.symbol) == guess.rank
}

proof fn chars_undo_ranks(guesser: Guesser, chars: [Char]) {
  claim chars_from(guesser, ranks_from(guesser, chars)) == chars

  if not chars.is_empty() {
    a_rank_restores_its_character(guesser, chars[0])
    chars_undo_ranks(guesser.after(chars[0]), chars[1..])
  }
}

proof fn ranks_of_start(guesser: Guesser, start: [Char], chars: [Char]) {
  require start.is_prefix_of(chars)
  claim ranks_from(guesser, start).is_prefix_of(ranks_from(guesser, chars))

  if not start.is_empty() {
    ranks_of_start(guesser.after(start[0]), start[1..], chars[1..])
  }
}

// Only the proofs call this. It can't be a spec function, because `reveal` edits its argument.
fn Guesser.after(self, char: Char) -> Guesser {
  claim never panics
  claim terminates

  var next = self
  next.reveal(char)
  next
}

spec fn ranks_from(guesser: Guesser, chars: [Char]) -> [Rank] {
  if chars.is_empty() { return [] }
  [guesser.rank_of(chars[0])] + ranks_from(guesser.after(chars[0]), chars[1..])
}

spec fn chars_from(guesser: Guesser, ranks: [Rank]) -> [Char] {
  if ranks.is_empty() { return [] }
  char = guesser.guess(ranks[0])
  [char] + chars_from(guesser.after(char), ranks[1..])
}
