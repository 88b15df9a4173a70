// The ranked guesses for what follows one context, best first.
import ./alphabet { Symbol, symbol_count }

// When a guess has this many hits, all of its row's are halved, so that old habits fade.
const max_hits = 15

// A symbol, and below it four bits that count its hits. Packing them lets a row of 15 guesses fit
// in 64 bytes.
pub type Entry = u32 where it < symbol_count * 16

pub fn symbol_of(entry: Entry) -> Symbol { entry / 16 }

fn hits_of(entry: Entry) -> u32 { entry % 16 }

// Contexts whose hashes are alike share a row, and `tag` says which of them has it now.
pub type Row<n> { tag: u16, size: u16, slots: [Entry; n] } where size <= n
  // A count never spills into its symbol's bits.
  claim every entry in @slots { hits_of(entry) < max_hits }

pub fn Row.new<n>() -> Row<n> { Row { tag: 0, size: 0, slots: [0; n] } }

pub fn Row.guesses<n>(self, tag: u16) -> [Entry] {
  claim result.size <= n

  @slots[..if tag == @tag { Int(@size) } else { 0 }]
}

// Counts a hit for the symbol, and moves it ahead of each guess that has no more hits than it does.
// In a full row, a new symbol replaces the last one. Returns whether the row already had it.
pub fn Row.reward<n>(edit self, tag: u16, symbol: Symbol) -> Bool {
  claim never panics
  claim terminates

  if tag != @tag { (@tag, @size) = (tag, 0) }

  found = @slots[..@size].find_where(entry => symbol_of(entry) == symbol)
  if found is none and @size < n { @size += 1 }
  var at = found else Int(@size) - 1
  hits = if found is none { 1 } else { hits_of(@slots[at]) + 1 }
  while at > 0 and hits_of(@slots[at - 1]) <= hits {
    invariant every entry in @slots { hits_of(entry) < max_hits }

    @slots[at] = @slots[at - 1]
    at -= 1
  }

  @slots[at] = symbol * 16 + hits
  if hits == max_hits {
    for edit entry in @slots { entry = symbol_of(entry) * 16 + hits_of(entry) / 2 }
  }

  found is not none
}
