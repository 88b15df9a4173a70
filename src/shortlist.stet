// The order of the guesses at one position. A shortlist of likely symbols comes first, and then the
// rest of the alphabet in its own order, so every symbol has exactly one rank.
import ./alphabet { Rank, Symbol, symbol_count }

pub const capacity = 126

type Length = Int where 0 <= it <= capacity

const ascii_count = 128

pub type Shortlist {
  slots: [Symbol; capacity] = [0; capacity],
  pub readonly size: Length = 0,
  // This saves searching the slots for nearly every character of English.
  has_ascii: [Bool; ascii_count] = [false; ascii_count],
}

pub fn Shortlist.new() -> Shortlist { Shortlist {} }

pub fn Shortlist.symbols(self) -> [Symbol] { @slots[..@size] }

// Adds the symbol as the next guess, unless it has been guessed already.
pub fn Shortlist.add(edit self, symbol: Symbol) {
  require @size < capacity

  is_new = if symbol < ascii_count {
    not replace(edit @has_ascii[symbol], true)
  } else {
    not @symbols().has(symbol)
  }

  // Whether a symbol is new is hard to predict, so this doesn't branch on it.
  @slots[@size] = symbol
  @size += Int(is_new)
}

pub fn Shortlist.rank_of_unlisted(self, symbol: Symbol) -> Rank {
  u32(@size + 1 + Int(symbol) - @symbols().count(listed => listed < symbol))
}

pub fn Shortlist.unlisted_guess(self, rank: Rank) -> Symbol {
  require rank > @size

  // Each listed symbol that's stepped over moves the answer up by one, which may step over more.
  unlisted_before = Int(rank) - @size - 1
  var symbol = unlisted_before
  loop {
    next = unlisted_before + @symbols().count(listed => listed <= symbol)
    if next == symbol { return u32(symbol) }
    symbol = next
  }
}
