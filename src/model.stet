// What the guesses are, as a function of the symbols that have been seen: the training text's, and
// then those that have been revealed. This is only for proofs, which show that guesser.stet,
// ranker.stet and rebuilder.stet all follow it.
import ./alphabet { Rank, Symbol, symbols_of }
import ./habit { Habit, is_tidy, rewarded, symbols_in }
import ./shortlist { is_distinct, rank_behind, with_symbols }

// Level 0 has the longest contexts, and is tried first.
pub const level_count = 6

pub type Level = Int where 0 <= it < level_count

// The symbols so far, which code passes along for its proofs and never works out.
pub type Seen = ProofOnly<List<Symbol>>

pub spec fn context_length(level: Level) -> Int { [6, 4, 3, 2, 1, 0][level] }

// How many guesses a context can have.
pub spec fn room(level: Level) -> Int { [3, 7, 7, 15, 31, 63][level] }

pub spec fn row_of(level: Level, hash: u64) -> Int {
  match level {
    0 => Int(hash >> 45)
    1 => Int(hash >> 47)
    2 => Int(hash >> 48)
    3 => Int(hash >> 50)
    4 => Int(hash >> 54)
    else => 0
  }
}

pub spec fn tag_of(hash: u64) -> u16 { u16.wrap(hash >> 24) }

// The hash of the last `length` symbols, or of all of them if there are fewer.
pub spec fn hash_of(seen: [Symbol], length: Int) -> u64 {
  opaque
  if length <= 0 or seen.is_empty() { return 0 }
  extended(hash_of(seen[..seen.size - 1], length - 1), seen[seen.size - 1])
}

pub spec fn extended(hash: u64, symbol: Symbol) -> u64 {
  opaque
  (hash +% (u64(symbol) + 1)) *% 0x9e37_79b9_7f4a_7c15
}

pub spec fn context(seen: [Symbol], level: Level) -> u64 { hash_of(seen, context_length(level)) }

// What a level has learned about the context with this hash.
pub spec fn habits(seen: [Symbol], level: Level, hash: u64) -> [Habit] {
  opaque

  decreases (seen.size, 0)
  claim is_tidy(result, room(level))

  if seen.is_empty() { return [] }
  (before, last) = (seen[..seen.size - 1], seen[seen.size - 1])
  (known, current) = (habits(before, level, hash), context(before, level))

  // A level only learns what the longer contexts missed, and only in the current context's row.
  if listed(before, level).has(last) or row_of(level, hash) != row_of(level, current) {
    return known
  }

  // A row forgets one context when another takes it.
  if tag_of(hash) != tag_of(current) { return [] }
  habit.stays_tidy(known, last, room(level))
  rewarded(known, last, room(level))
}

pub spec fn current_habits(seen: [Symbol], level: Level) -> [Habit] {
  habits(seen, level, context(seen, level))
}

// The guesses that the first `levels` levels make, in order.
pub spec fn listed(seen: [Symbol], levels: Int) -> [Symbol] {
  opaque

  require 0 <= levels <= level_count
  decreases (seen.size, levels)
  claim is_distinct(result), result.size <= [0, 3, 10, 17, 32, 63, 126][levels]

  if levels == 0 { return [] }
  level = levels - 1
  with_symbols(listed(seen, level), symbols_in(habits(seen, level, context(seen, level))))
}

// How many guesses it takes to find that this symbol comes next.
pub spec fn rank_of(seen: [Symbol], symbol: Symbol) -> Rank {
  opaque
  shortlist.rank_is_in_range(listed(seen, level_count), symbol)
  u32(rank_behind(listed(seen, level_count), symbol))
}

pub spec fn ranks_after(seen: [Symbol], symbols: [Symbol]) -> [Rank] {
  opaque

  claim result.size == symbols.size

  if symbols.is_empty() { return [] }
  (before, last) = (symbols[..symbols.size - 1], symbols[symbols.size - 1])
  ranks_after(seen, before) + [rank_of(seen + before, last)]
}

pub spec fn ranks(training: Str, passage: Str) -> [Rank] {
  ranks_after(symbols_of(training), symbols_of(passage))
}

// At one position, no two symbols have the same rank.
pub proof fn ranks_differ(seen: [Symbol], one: Symbol, other: Symbol) {
  claim if one != other { rank_of(seen, one) != rank_of(seen, other) }

  shortlist.ranks_differ(listed(seen, level_count), one, other)
}

// No two passages have the same ranks.
pub proof fn ranks_decide_the_passage(training: Str, one: Str, other: Str) {
  require ranks(training, one) == ranks(training, other)
  claim one == other

  ranks_decide_the_symbols(symbols_of(training), symbols_of(one), symbols_of(other))
  alphabet.symbols_decide_the_text(one, other)
}

pub proof fn ranks_decide_the_symbols(seen: [Symbol], one: [Symbol], other: [Symbol]) {
  require ranks_after(seen, one) == ranks_after(seen, other)
  claim one == other

  if not one.is_empty() {
    last = one.size - 1
    ranks_decide_the_symbols(seen, one[..last], other[..last])
    ranks_differ(seen + one[..last], one[last], other[last])
  }
}

pub proof fn ranks_of_a_start(seen: [Symbol], start: [Symbol], symbols: [Symbol]) {
  require start.is_prefix_of(symbols)
  decreases symbols.size
  claim ranks_after(seen, start).is_prefix_of(ranks_after(seen, symbols))

  if start.size < symbols.size { ranks_of_a_start(seen, start, symbols[..symbols.size - 1]) }
}

// A search can stop at the level that lists its symbol.
pub proof fn rank_of_listed(seen: [Symbol], levels: Int, at: Int) {
  require 0 <= levels <= level_count, 0 <= at < listed(seen, levels).size
  decreases level_count - levels
  claim rank_of(seen, listed(seen, levels)[at]) == at + 1

  if levels < level_count { rank_of_listed(seen, levels + 1, at) }
}

pub proof fn rank_of_unlisted(seen: [Symbol], symbol: Symbol) {
  all = listed(seen, level_count)
  claim all.has(symbol)
    or rank_of(seen, symbol) == all.size + 1 + symbol - shortlist.count_below(all, symbol)
}

// This is `habits`, read forward.
pub proof fn habits_after(seen: [Symbol], symbol: Symbol, level: Level) {
  claim every hash: u64 {
    habits(seen + [symbol], level, hash)
      == if listed(seen, level).has(symbol)
          or row_of(level, hash) != row_of(level, context(seen, level)) {
            habits(seen, level, hash)
          } else if tag_of(hash) != tag_of(context(seen, level)) {
            []
          } else {
            rewarded(current_habits(seen, level), symbol, room(level))
          }
  } by {
    alike_hashes_share_habits(seen, level, hash, context(seen, level))
  }
}

proof fn alike_hashes_share_habits(seen: [Symbol], level: Level, one: u64, other: u64) {
  claim if row_of(level, one) == row_of(level, other) and tag_of(one) == tag_of(other) {
    habits(seen, level, one) == habits(seen, level, other)
  }

  if not seen.is_empty() {
    alike_hashes_share_habits(seen[..seen.size - 1], level, one, other)
  }
}

pub proof fn one_more_rank(seen: [Symbol], symbols: [Symbol], symbol: Symbol) {
  claim ranks_after(seen, symbols + [symbol])
    == ranks_after(seen, symbols) + [rank_of(seen + symbols, symbol)]
}

pub proof fn hashes_after(seen: [Symbol], symbol: Symbol) {
  claim hash_of(seen, 0) == 0, hash_of(seen + [symbol], 0) == 0
  claim every length in 1..7 {
    hash_of(seen + [symbol], length) == extended(hash_of(seen, length - 1), symbol)
  }
}

// A level lists what the longer contexts did, and its own context's habits.
pub proof fn listed_by_level(seen: [Symbol], symbol: Symbol) {
  claim not listed(seen, 0).has(symbol)
  claim every level in 0..level_count {
    listed(seen, level + 1).has(symbol)
      == (listed(seen, level).has(symbol) or symbols_in(current_habits(seen, level)).has(symbol))
  }
}
