// The order of the guesses at one position. A shortlist of likely symbols comes first, and then the
// rest of the alphabet in its own order, so every symbol has exactly one rank.
import ./alphabet { Rank, Symbol, symbol_count }

pub const capacity = 126

type Length = Int where 0 <= it <= capacity

pub type Shortlist { slots: [Symbol; capacity], pub readonly size: Length }

pub fn Shortlist.new() -> Shortlist { Shortlist { slots: [0; capacity], size: 0 } }

pub fn Shortlist.symbols(self) -> [Symbol] { @slots[..@size] }

// Adds the symbol as the next guess, unless it has been guessed already.
pub fn Shortlist.add(edit self, symbol: Symbol) {
  require @size < capacity

  if @symbols().has(symbol) { return }
  @slots[@size] = symbol
  @size += 1
}

pub fn Shortlist.rank_of_unlisted(self, symbol: Symbol) -> Rank {
  u32(@size + 1 + Int(symbol) - @symbols().count(listed => listed < symbol))
}

pub fn Shortlist.unlisted_guess(self, rank: Rank) -> Symbol {
  require rank > @size

  // Each listed symbol that's stepped over moves the answer up by one, which may step over more.
  unlisted_before = Int(rank) - @size - 1
  var symbol = unlisted_before
  loop {
    next = unlisted_before + @symbols().count(listed => listed <= symbol)
    if next == symbol { return u32(symbol) }
    symbol = next
  }
}
