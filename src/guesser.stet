// Guesses the next character from those that came before it.
//
// It keeps a row of guesses for the last 6, 4, 3, 2, 1 and 0 characters, and tries the longest
// context's first. Only `reveal` changes it, so a guess can't depend on what's still hidden.
//
// This is the plain version, which the contest uses. ranker.stet and rebuilder.stet make the same
// guesses faster. All three have to change with model.stet.
//
// Any change to the guesses changes what a packed file means, and needs a new format version.
part proofs/guesser

import ./alphabet { Rank, Symbol, symbols_of, to_char, to_symbol }
import ./habit { symbols_in }
import ./model { Level, Seen, level_count }
import ./row { Entry, Row, symbol_of }
import ./shortlist { Shortlist, with_symbols }

const longest_context = 6
pub const hash_multiplier: u64 = 0x9e37_79b9_7f4a_7c15

// The rows for the contexts of one length. There are 2^bits of them, of n guesses each.
type Table<bits, n> { rows: List<Row<n>> } where rows.size == 1 << bits

fn Table.new<bits, n>() -> Table<bits, n> {
  claim result.knows([])

  Table { rows: List.filled(1 << bits, Row.new()) }
}

// A hash's top bits choose the row, and bits 24 to 39 are its tag.
fn row_number(hash: u64, bits: Int) -> Int { Int(hash >> 40) >> (24 - bits) }

fn tag_of(hash: u64) -> u16 { u16.wrap(hash >> 24) }

fn Table.guesses<bits, n>(self, hash: u64) -> [Entry] {
  claim never panics
  claim result.size <= n

  @rows[row_number(hash, bits)].guesses(tag_of(hash))
}

fn Table.prefetch<bits, n>(self, hash: u64) { @rows.prefetch(row_number(hash, bits)) }

fn Table.reward<bits, n>(edit self, hash: u64, symbol: Symbol, seen: Seen) -> Bool {
  spec level = level_of(bits)
  proved require @knows(seen), hash == model.context(seen, level)
  proved require not model.listed(seen, level).has(symbol)
  claim @knows(seen + [symbol]), result == model.listed(seen, level + 1).has(symbol)

  proof model.habits_after(seen, symbol, level)
  @rows[row_number(hash, bits)].reward(tag_of(hash), symbol)
}

pub type Guesser {
  // hashes[k] is the hash of the last k characters.
  hashes: [u64; longest_context + 1] = [0; longest_context + 1],
  // There are many long contexts, each with few likely characters, and short ones are the reverse.
  after_six: Table<19, 3> = Table.new(),
  after_four: Table<17, 7> = Table.new(),
  after_three: Table<16, 7> = Table.new(),
  after_two: Table<14, 15> = Table.new(),
  after_one: Table<10, 31> = Table.new(),
  anywhere: Table<0, 63> = Table.new(),
  pub readonly seen: Seen = proof_only([]),
}
  claim every length in 0..longest_context + 1 { @hashes[length] == model.hash_of(@seen, length) }
  claim @after_six.knows(@seen), @after_four.knows(@seen), @after_three.knows(@seen)
  claim @after_two.knows(@seen), @after_one.knows(@seen), @anywhere.knows(@seen)

// Returns a guesser that has just read the text.
pub fn Guesser.trained_on(text: Str) -> Guesser {
  claim never panics
  claim terminates
  claim result.seen == symbols_of(text)

  var guesser = Guesser {}
  for char in text.chars {
    invariant guesser.seen + symbols_of(_rest) == symbols_of(text)

    guesser.reveal(char)
  }

  guesser
}

// Learns the character, and moves on to the next position.
pub fn Guesser.reveal(edit self, char: Char) {
  claim never panics
  claim terminates
  claim @seen == old @seen + [to_symbol(char)]

  symbol = to_symbol(char)
  proof {
    model.listed_by_level(@seen, symbol)
    model.hashes_after(@seen, symbol)
    is_not_asked(@after_four, @seen, symbol)
    is_not_asked(@after_three, @seen, symbol)
    is_not_asked(@after_two, @seen, symbol)
    is_not_asked(@after_one, @seen, symbol)
    is_not_asked(@anywhere, @seen, symbol)
  }

  // A shorter context only learns what the longer ones missed, since that's when it's asked.
  _ = @after_six.reward(@hashes[6], symbol, @seen)
    or @after_four.reward(@hashes[4], symbol, @seen)
    or @after_three.reward(@hashes[3], symbol, @seen)
    or @after_two.reward(@hashes[2], symbol, @seen)
    or @after_one.reward(@hashes[1], symbol, @seen)
    or @anywhere.reward(@hashes[0], symbol, @seen)

  @seen = proof_only(@seen + [symbol])
  for length in reverse 0..longest_context {
    @hashes[length + 1] = (@hashes[length] +% (u64(symbol) + 1)) *% hash_multiplier
  }

  // Ask for the large tables' rows together, so that a miss in one doesn't wait for the next.
  @after_six.prefetch(@hashes[6])
  @after_four.prefetch(@hashes[4])
  @after_three.prefetch(@hashes[3])
}

// Returns how many guesses it would take to find this character at the current position.
pub fn Guesser.rank_of(self, char: Char) -> Rank {
  claim result == model.rank_of(@seen, to_symbol(char))

  @guess_until(:symbol(to_symbol(char))).rank
}

// Returns the guess with this rank at the current position.
pub fn Guesser.guess(self, rank: Rank) -> Char {
  claim never panics
  claim terminates
  claim model.rank_of(@seen, to_symbol(result)) == rank

  to_char(@guess_until(:rank(rank)).symbol)
}

// Packing guesses until it finds a symbol, and unpacking until it reaches a rank.
type Goal = symbol(Symbol) | rank(Rank)

data Guess { symbol: Symbol, rank: Rank }

inline fn Guesser.guess_until(self, goal: Goal) -> Guess {
  claim never panics
  claim terminates
  claim meets(result, goal), model.rank_of(@seen, result.symbol) == result.rank

  var guessed = Shortlist.new()
  for level in 0..level_count {
    invariant guessed.symbols() == model.listed(@seen, level)

    if add_until(goal, @guesses_at(level), edit guessed) {
      symbol = guessed.symbols()[guessed.size - 1]
      proof model.rank_of_listed(@seen, level + 1, guessed.size - 1)
      return Guess { symbol, rank: u32(guessed.size) }
    }
  }

  match goal {
    :symbol(symbol) => Guess { symbol, rank: guessed.rank_of_unlisted(symbol) }
    :rank(rank) => Guess { symbol: guessed.unlisted_guess(rank), rank }
  }
}

// Adds one row's guesses to the shortlist, and returns true as soon as one reaches the goal.
inline fn add_until(goal: Goal, entries: [Entry], edit guessed: Shortlist) -> Bool {
  spec whole = with_symbols((old guessed).symbols(), offered(entries))
  proved require falls_short(guessed.symbols(), goal), whole.size < shortlist.capacity
  claim never panics
  claim if result {
    ends_at(guessed.symbols(), goal) and guessed.symbols().is_prefix_of(whole)
  } else {
    falls_short(guessed.symbols(), goal) and guessed.symbols() == whole
  }

  for at, entry in entries {
    invariant guessed.symbols() == with_symbols((old guessed).symbols(), offered(entries)[..at])
    invariant falls_short(guessed.symbols(), goal)

    proof shortlist.offering_more_only_adds((old guessed).symbols(), offered(entries), at + 1)
    guessed.add(symbol_of(entry))
    is_reached = match goal {
      :symbol(symbol) => symbol_of(entry) == symbol
      :rank(rank) => guessed.size == rank
    }

    if is_reached { return true }
  }

  false
}

// Level 0 is the longest context.
inline fn Guesser.guesses_at(self, level: Int) -> [Entry] {
  require 0 <= level < level_count
  claim offered(result) == symbols_in(model.current_habits(@seen, level))

  match level {
    0 => @after_six.guesses(@hashes[6])
    1 => @after_four.guesses(@hashes[4])
    2 => @after_three.guesses(@hashes[3])
    3 => @after_two.guesses(@hashes[2])
    4 => @after_one.guesses(@hashes[1])
    else => @anywhere.guesses(@hashes[0])
  }
}

// Returns the number of guesses that each character of the passage takes.
pub fn to_ranks(training: Str, passage: Str) -> List<Rank> {
  claim result == model.ranks(training, passage)

  var guesser = Guesser.trained_on(training), ranks = List<Rank>()
  spec var done: List<Symbol> = []
  for char in passage.chars {
    invariant done + symbols_of(_rest) == symbols_of(passage)
    invariant guesser.seen == symbols_of(training) + done
    invariant ranks == model.ranks_after(symbols_of(training), done)

    spec done += [to_symbol(char)]
    ranks.push(guesser.rank_of(char))
    guesser.reveal(char)
  }

  ranks
}

// Undoes `to_ranks`, by making the same guesses in the same order.
pub fn rebuild(training: Str, ranks: [Rank]) -> Text {
  claim model.ranks(training, result) == ranks

  var guesser = Guesser.trained_on(training), passage = ""
  guesser.rebuild(ranks, edit passage, proof_only(symbols_of(training)))
  passage
}

// Adds the character that each rank stands for, to a passage that the guesser has read.
pub fn Guesser.rebuild(edit self, ranks: [Rank], edit passage: Text, training: Seen) {
  spec earlier = model.ranks_after(training, symbols_of(old passage))
  proved require @seen == training + symbols_of(passage)
  claim never panics
  claim terminates
  claim @seen == training + symbols_of(passage)
  claim model.ranks_after(training, symbols_of(passage)) == earlier + ranks

  for at, rank in ranks {
    invariant @seen == training + symbols_of(passage)
    invariant model.ranks_after(training, symbols_of(passage)) == earlier + ranks[..at]

    char = @guess(rank)
    spec before = symbols_of(passage)
    passage.push_char(char)
    prove symbols_of(passage) == before + [to_symbol(char)]
    @reveal(char)
  }
}
