// Guesses the next character from those that came before it.
//
// It keeps a row of guesses for the last 6, 4, 3, 2, 1 and 0 characters, and tries the longest
// context's first. Only `reveal` changes it, so a guess can't depend on what's still hidden.
//
// This is the plain version, which the rules are proved of and the contest uses. ranker.stet and
// rebuilder.stet make the same guesses faster, and have to change with it.
//
// Any change to the guesses changes what a packed file means, and needs a new format version.
part guesser_proofs

import ./alphabet { Rank, Symbol, to_char, to_symbol }
import ./row { Entry, Row, symbol_of }
import ./shortlist { Shortlist, is_distinct, rank_behind, with_symbol }

const longest_context = 6
const level_count = 6
pub const hash_multiplier: u64 = 0x9e37_79b9_7f4a_7c15

// The rows for the contexts of one length. There are 2^bits of them, of n guesses each.
type Table<bits, n> { rows: List<Row<n>> } where rows.size == 1 << bits

fn Table.new<bits, n>() -> Table<bits, n> { Table { rows: List.filled(1 << bits, Row.new()) } }

// A hash's top bits choose the row, and bits 24 to 39 are its tag.
fn row_number(hash: u64, bits: Int) -> Int { Int(hash >> 40) >> (24 - bits) }

fn tag_of(hash: u64) -> u16 { u16.wrap(hash >> 24) }

fn Table.guesses<bits, n>(self, hash: u64) -> [Entry] {
  claim never panics
  claim result.size <= n

  @rows[row_number(hash, bits)].guesses(tag_of(hash))
}

fn Table.prefetch<bits, n>(self, hash: u64) { @rows.prefetch(row_number(hash, bits)) }

fn Table.reward<bits, n>(edit self, hash: u64, symbol: Symbol) -> Bool {
  @rows[row_number(hash, bits)].reward(tag_of(hash), symbol)
}

pub type Guesser {
  // hashes[k] is the hash of the last k characters.
  hashes: [u64; longest_context + 1] = [0; longest_context + 1],
  // There are many long contexts, each with few likely characters, and short ones are the reverse.
  after_six: Table<19, 3> = Table.new(),
  after_four: Table<17, 7> = Table.new(),
  after_three: Table<16, 7> = Table.new(),
  after_two: Table<14, 15> = Table.new(),
  after_one: Table<10, 31> = Table.new(),
  anywhere: Table<0, 63> = Table.new(),
}

// Returns a guesser that has just read the text.
pub fn Guesser.trained_on(text: Str) -> Guesser {
  claim never panics
  claim terminates

  var guesser = Guesser {}
  for char in text.chars { guesser.reveal(char) }
  guesser
}

// Learns the character, and moves on to the next position.
pub fn Guesser.reveal(edit self, char: Char) {
  claim never panics
  claim terminates

  symbol = to_symbol(char)

  // A shorter context only learns what the longer ones missed, since that's when it's asked.
  _ = @after_six.reward(@hashes[6], symbol)
    or @after_four.reward(@hashes[4], symbol)
    or @after_three.reward(@hashes[3], symbol)
    or @after_two.reward(@hashes[2], symbol)
    or @after_one.reward(@hashes[1], symbol)
    or @anywhere.reward(@hashes[0], symbol)

  for length in reverse 0..longest_context {
    @hashes[length + 1] = (@hashes[length] +% (u64(symbol) + 1)) *% hash_multiplier
  }

  // Ask for the large tables' rows together, so that a miss in one doesn't wait for the next.
  @after_six.prefetch(@hashes[6])
  @after_four.prefetch(@hashes[4])
  @after_three.prefetch(@hashes[3])
}

// Returns how many guesses it would take to find this character at the current position.
pub fn Guesser.rank_of(self, char: Char) -> Rank { @guess_until(:symbol(to_symbol(char))).rank }

// Returns the guess with this rank at the current position.
pub fn Guesser.guess(self, rank: Rank) -> Char { to_char(@guess_until(:rank(rank)).symbol) }

// Packing guesses until it finds a symbol, and unpacking until it reaches a rank.
type Goal = symbol(Symbol) | rank(Rank)

data Guess { symbol: Symbol, rank: Rank }

inline fn Guesser.guess_until(self, goal: Goal) -> Guess {
  claim never panics
  claim terminates
  claim meets(result, goal), is_ranked(result, @all_listed())

  var guessed = Shortlist.new()
  for level in 0..level_count {
    invariant with_rows(guessed.symbols(), @rows()[level..]) == @all_listed()

    prove with_rows(with_entries(guessed.symbols(), @rows()[level]), @rows()[level + 1..])
      == @all_listed()
    if add_until(goal, @guesses_at(level), edit guessed) {
      symbol = guessed.symbols()[guessed.size - 1]
      proof shortlist.rank_of_last(guessed.symbols(), symbol, @all_listed())
      return Guess { symbol, rank: u32(guessed.size) }
    }
  }

  match goal {
    :symbol(symbol) => Guess { symbol, rank: guessed.rank_of_unlisted(symbol) }
    :rank(rank) => Guess { symbol: guessed.unlisted_guess(rank), rank }
  }
}

// Adds one row's guesses to the shortlist, and returns true as soon as one reaches the goal.
inline fn add_until(goal: Goal, entries: [Entry], edit guessed: Shortlist) -> Bool {
  proved require falls_short(guessed.symbols(), goal)
  proved require with_entries(guessed.symbols(), entries).size < shortlist.capacity
  claim never panics
  claim if result {
    ends_at(guessed.symbols(), goal)
      and guessed.symbols().is_prefix_of(with_entries((old guessed).symbols(), entries))
  } else {
    falls_short(guessed.symbols(), goal)
      and guessed.symbols() == with_entries((old guessed).symbols(), entries)
  }

  for at, entry in entries {
    invariant with_entries(guessed.symbols(), entries[at..])
      == with_entries((old guessed).symbols(), entries)
    invariant falls_short(guessed.symbols(), goal)

    guessed.add(symbol_of(entry))
    is_reached = match goal {
      :symbol(symbol) => symbol_of(entry) == symbol
      :rank(rank) => guessed.size == rank
    }

    if is_reached { return true }
  }

  false
}

// Level 0 is the longest context.
inline fn Guesser.guesses_at(self, level: Int) -> [Entry] {
  require 0 <= level < level_count
  claim result == @rows()[level]

  match level {
    0 => @after_six.guesses(@hashes[6])
    1 => @after_four.guesses(@hashes[4])
    2 => @after_three.guesses(@hashes[3])
    3 => @after_two.guesses(@hashes[2])
    4 => @after_one.guesses(@hashes[1])
    else => @anywhere.guesses(@hashes[0])
  }
}

// Returns the number of guesses that each character of the passage takes.
pub fn to_ranks(training: Str, passage: Str) -> List<Rank> {
  claim result == ranks_from(Guesser.trained_on(training), passage.char_list())

  var guesser = Guesser.trained_on(training), ranks = List<Rank>()
  spec whole = ranks_from(guesser, passage.char_list())
  for char in passage.chars {
    invariant ranks + ranks_from(guesser, _rest.chars.remaining()) == whole

    ranks.push(guesser.rank_of(char))
    guesser.reveal(char)
  }

  ranks
}

// Undoes `to_ranks`, by making the same guesses in the same order.
pub fn rebuild(training: Str, ranks: [Rank]) -> Text {
  claim result.char_list() == chars_from(Guesser.trained_on(training), ranks)

  var guesser = Guesser.trained_on(training), passage = ""
  spec whole = chars_from(guesser, ranks)
  for at, rank in ranks {
    invariant passage.char_list() + chars_from(guesser, ranks[at..]) == whole

    char = guesser.guess(rank)
    passage.push_char(char)
    guesser.reveal(char)
  }

  passage
}
