// The order of the guesses at one position. A shortlist of likely symbols comes first, and then the
// rest of the alphabet in its own order, so every symbol has exactly one rank.
import ./alphabet { Rank, Symbol, symbol_count }

// This is more than the rows for one position can hold together.
pub const capacity = 128

type Length = Int where 0 <= it <= capacity

const ascii_count = 128

pub type Shortlist {
  slots: [Symbol; capacity] = [0; capacity],
  pub readonly size: Length = 0,
  // This saves searching the slots for nearly every character of English.
  has_ascii: [Bool; ascii_count] = [false; ascii_count],
}
  claim is_distinct(@slots[..@size])
  claim marks_ascii(@has_ascii, @slots[..@size])

spec fn marks_ascii(marks: [Bool; ascii_count], symbols: [Symbol]) -> Bool {
  opaque
  every code in 0..ascii_count { marks[code] == symbols.has(u32(code)) }
}

pub spec fn is_distinct(symbols: [Symbol]) -> Bool {
  opaque
  every symbol in symbols { symbols.count(other => other == symbol) == 1 }
}

// The list after a symbol has been offered to it.
pub spec fn with_symbol(listed: [Symbol], symbol: Symbol) -> [Symbol] {
  if listed.has(symbol) { listed } else { listed + [symbol] }
}

pub spec fn with_symbols(listed: [Symbol], symbols: [Symbol]) -> [Symbol] {
  opaque

  claim result.size <= listed.size + symbols.size
  claim listed.is_prefix_of(result)
  claim if is_distinct(listed) { is_distinct(result) }
  claim every symbol: Symbol {
    result.has(symbol) == (listed.has(symbol) or symbols.has(symbol))
  }

  if symbols.is_empty() { return listed }
  with_symbol(with_symbols(listed, symbols[..symbols.size - 1]), symbols[symbols.size - 1])
}

// A symbol's rank, if the listed ones are guessed first and then the others in order.
pub spec fn rank_behind(listed: [Symbol], symbol: Symbol) -> Int {
  opaque
  if listed.find(symbol) is some(at) { return at + 1 }
  listed.size + 1 + Int(symbol) - count_below(listed, symbol)
}

pub spec fn count_below(listed: [Symbol], limit: Int) -> Int {
  listed.count(symbol => symbol < limit)
}

pub fn Shortlist.new() -> Shortlist {
  claim result.symbols() == []

  Shortlist {}
}

pub fn Shortlist.symbols(self) -> [Symbol] { @slots[..@size] }

// Adds the symbol as the next guess, unless it has been guessed already.
pub fn Shortlist.add(edit self, symbol: Symbol) {
  require @size < capacity
  claim @symbols() == with_symbol((old self).symbols(), symbol)

  is_new = if symbol < ascii_count {
    not replace(edit @has_ascii[symbol], true)
  } else {
    not @symbols().has(symbol)
  }

  // Whether a symbol is new is hard to predict, so this doesn't branch on it.
  @slots[@size] = symbol
  @size += Int(is_new)
}

pub fn Shortlist.rank_of_unlisted(self, symbol: Symbol) -> Rank {
  proved require not @symbols().has(symbol)
  claim never panics
  claim result == rank_behind(@symbols(), symbol)

  proof few_between(@symbols(), Int(symbol) + 1, symbol_count)
  u32(@size + 1 + Int(symbol) - @symbols().count(listed => listed < symbol))
}

pub fn Shortlist.unlisted_guess(self, rank: Rank) -> Symbol {
  require rank > @size
  claim terminates
  claim never panics
  claim rank_behind(@symbols(), result) == rank

  // Each listed symbol that's stepped over moves the answer up by one, which may step over more.
  unlisted_before = Int(rank) - @size - 1
  var symbol = unlisted_before
  loop {
    decreases unlisted_before + @size - symbol
    invariant 0 <= symbol <= unlisted_before + count_below(@symbols(), symbol)

    next = unlisted_before + @symbols().count(listed => listed <= symbol)
    if next == symbol { return u32(symbol) }
    symbol = next
  }
}

pub proof fn offering_more_only_adds(listed: [Symbol], symbols: [Symbol], count: Int) {
  require 0 <= count <= symbols.size
  decreases symbols.size - count
  claim with_symbols(listed, symbols[..count]).is_prefix_of(with_symbols(listed, symbols))

  if count < symbols.size { offering_more_only_adds(listed, symbols, count + 1) }
}

pub proof fn rank_is_in_range(listed: [Symbol], symbol: Symbol) {
  require is_distinct(listed), listed.size <= capacity
  claim 1 <= rank_behind(listed, symbol) <= symbol_count

  few_between(listed, Int(symbol) + 1, symbol_count)
}

// No two symbols share a rank.
pub proof fn ranks_differ(listed: [Symbol], first: Symbol, second: Symbol) {
  require is_distinct(listed)
  claim if first != second { rank_behind(listed, first) != rank_behind(listed, second) }

  few_between(listed, 0, first)
  few_between(listed, 0, second)
  if first < second { few_between(listed, Int(first) + 1, second) }
  if second < first { few_between(listed, Int(second) + 1, first) }
}

// A range holds no more listed symbols than it has numbers.
proof fn few_between(listed: [Symbol], low: Int, high: Int) {
  require is_distinct(listed), 0 <= low <= high <= symbol_count
  claim count_below(listed, high) - count_below(listed, low) <= high - low

  if low < high {
    few_between(listed, low, high - 1)
    prove count_below(listed, high)
      == count_below(listed, high - 1) + listed.count(other => other == u32(high - 1))
  }
}
