// Guesses the next character from those that came before it.
//
// It keeps a row of guesses for the last 6, 4, 3, 2, 1 and 0 characters, and tries the longest
// context's first. Only `reveal` changes it, so a guess can't depend on what's still hidden.
//
// Any change to the guesses changes what a packed file means, and needs a new format version.
import ./alphabet { Rank, Symbol, to_char, to_symbol }
import ./row { Entry, Row, symbol_of }
import ./shortlist { Shortlist }

const longest_context = 6
const level_count = 6
const hash_multiplier: u64 = 0x9e37_79b9_7f4a_7c15

// The rows for the contexts of one length. There are 2^bits of them, of n guesses each.
type Table<bits, n> { rows: List<Row<n>> } where rows.size == 1 << bits

fn Table.new<bits, n>() -> Table<bits, n> { Table { rows: List.filled(1 << bits, Row.new()) } }

// A hash's top bits choose the row, and bits 24 to 39 are its tag.
fn row_number(hash: u64, bits: Int) -> Int { Int(hash >> 40) >> (24 - bits) }

fn tag_of(hash: u64) -> u16 { u16.wrap(hash >> 24) }

fn Table.guesses<bits, n>(self, hash: u64) -> [Entry] {
  @rows[row_number(hash, bits)].guesses(tag_of(hash))
}

fn Table.prefetch<bits, n>(self, hash: u64) { @rows.prefetch(row_number(hash, bits)) }

fn Table.reward<bits, n>(edit self, hash: u64, symbol: Symbol) -> Bool {
  @rows[row_number(hash, bits)].reward(tag_of(hash), symbol)
}

pub type Guesser {
  // hashes[k] is the hash of the last k characters.
  hashes: [u64; longest_context + 1] = [0; longest_context + 1],
  // There are many long contexts, each with few likely characters, and short ones are the reverse.
  after_six: Table<19, 3> = Table.new(),
  after_four: Table<17, 7> = Table.new(),
  after_three: Table<16, 7> = Table.new(),
  after_two: Table<14, 15> = Table.new(),
  after_one: Table<10, 31> = Table.new(),
  anywhere: Table<0, 63> = Table.new(),
}

// Returns a guesser that has just read the text.
pub fn Guesser.trained_on(text: Str) -> Guesser {
  var guesser = Guesser {}
  for char in text.chars { guesser.reveal(char) }
  guesser
}

// Learns the character, and moves on to the next position.
pub fn Guesser.reveal(edit self, char: Char) {
  symbol = to_symbol(char)

  // A shorter context only learns what the longer ones missed, since that's when it's asked.
  _ = @after_six.reward(@hashes[6], symbol)
    or @after_four.reward(@hashes[4], symbol)
    or @after_three.reward(@hashes[3], symbol)
    or @after_two.reward(@hashes[2], symbol)
    or @after_one.reward(@hashes[1], symbol)
    or @anywhere.reward(@hashes[0], symbol)

  for length in reverse 0..longest_context {
    @hashes[length + 1] = (@hashes[length] +% (u64(symbol) + 1)) *% hash_multiplier
  }

  // Ask for the large tables' rows together, so that a miss in one doesn't wait for the next.
  @after_six.prefetch(@hashes[6])
  @after_four.prefetch(@hashes[4])
  @after_three.prefetch(@hashes[3])
}

// Returns how many guesses it would take to find this character at the current position.
pub fn Guesser.rank_of(self, char: Char) -> Rank {
  tested claim @guess(result) == char

  symbol = to_symbol(char)
  var guessed = Shortlist.new()
  for level in 0..level_count {
    for entry in @guesses_at(level) {
      guessed.add(symbol_of(entry))
      if symbol_of(entry) == symbol { return u32(guessed.size) }
    }
  }

  guessed.rank_of_unlisted(symbol)
}

// Returns the guess with this rank at the current position.
pub fn Guesser.guess(self, rank: Rank) -> Char {
  var guessed = Shortlist.new()
  for level in 0..level_count {
    for entry in @guesses_at(level) {
      guessed.add(symbol_of(entry))
      if guessed.size == rank { return to_char(symbol_of(entry)) }
    }
  }

  to_char(guessed.unlisted_guess(rank))
}

inline fn Guesser.guesses_at(self, level: Int) -> [Entry] {
  match level {
    0 => @after_six.guesses(@hashes[6])
    1 => @after_four.guesses(@hashes[4])
    2 => @after_three.guesses(@hashes[3])
    3 => @after_two.guesses(@hashes[2])
    4 => @after_one.guesses(@hashes[1])
    else => @anywhere.guesses(@hashes[0])
  }
}

// Returns the number of guesses that each character of the passage takes.
pub fn to_ranks(training: Str, passage: Str) -> List<Rank> {
  var guesser = Guesser.trained_on(training), ranks = List<Rank>()
  for char in passage.chars {
    ranks.push(guesser.rank_of(char))
    guesser.reveal(char)
  }

  ranks
}

// Undoes `to_ranks`, by making the same guesses in the same order.
pub fn rebuild(training: Str, ranks: [Rank]) -> Text {
  var guesser = Guesser.trained_on(training), passage = ""
  for rank in ranks {
    char = guesser.guess(rank)
    passage.push_char(char)
    guesser.reveal(char)
  }

  passage
}
