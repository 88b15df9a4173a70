// Why the plain guesser follows model.stet, and so keeps the rules.
part of guesser

// The ranks restore the passage exactly.
pub proof fn ranks_restore_the_passage(training: Str, passage: Str) {
  claim rebuild(training, to_ranks(training, passage)) == passage

  model.ranks_decide_the_passage(training, rebuild(training, to_ranks(training, passage)), passage)
}

// The program doesn't peek: how a passage goes on makes no difference to the ranks of its start.
pub proof fn later_letters_change_nothing(training: Str, start: Str, passage: Str) {
  require start.char_list().is_prefix_of(passage.char_list())
  claim to_ranks(training, start).is_prefix_of(to_ranks(training, passage))

  model.ranks_of_a_start(symbols_of(training), symbols_of(start), symbols_of(passage))
}

// The program never guesses the same character twice at one position.
pub proof fn no_guess_is_repeated(guesser: Guesser, first: Rank, second: Rank) {
  claim if first != second { guesser.guess(first) != guesser.guess(second) }
}

// At any position, a character's rank leads back to that character.
pub proof fn a_rank_restores_its_character(guesser: Guesser, char: Char) {
  claim guesser.guess(guesser.rank_of(char)) == char

  model.ranks_differ(guesser.seen, to_symbol(guesser.guess(guesser.rank_of(char))), to_symbol(char))
}

spec fn level_of(bits: Int) -> Level {
  match bits {
    19 => 0
    17 => 1
    16 => 2
    14 => 3
    10 => 4
    else => 5
  }
}

spec fn Table.knows<bits, n>(self, seen: [Symbol]) -> Bool {
  opaque
  every hash: u64 {
    @rows[model.row_of(level_of(bits), hash)].habits(tag_of(hash))
      == model.habits(seen, level_of(bits), hash)
  }
}

// A table has nothing to learn from a symbol that a longer context guessed.
proof fn is_not_asked<bits, n>(table: Table<bits, n>, seen: [Symbol], symbol: Symbol) {
  require table.knows(seen)
  claim if model.listed(seen, level_of(bits)).has(symbol) { table.knows(seen + [symbol]) }
}

spec fn offered(entries: [Entry]) -> [Symbol] { entries.map(entry => symbol_of(entry)) }

spec fn ends_at(guessed: [Symbol], goal: Goal) -> Bool {
  match goal {
    :symbol(symbol) => guessed.size > 0 and guessed[guessed.size - 1] == symbol
    :rank(rank) => guessed.size == rank
  }
}

spec fn falls_short(guessed: [Symbol], goal: Goal) -> Bool {
  match goal {
    :symbol(symbol) => not guessed.has(symbol)
    :rank(rank) => guessed.size < rank
  }
}

spec fn meets(guess: Guess, goal: Goal) -> Bool {
  match goal {
    :symbol(symbol) => guess.symbol == symbol
    :rank(rank) => guess.rank == rank
  }
}
