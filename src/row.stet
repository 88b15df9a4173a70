// The ranked guesses for what follows one context, best first.
import ./alphabet { Symbol, symbol_count }
import ./habit { Habit, is_tidy, rewarded, symbols_in }

// When a guess has this many hits, all of its row's are halved, so that old habits fade.
const max_hits = 15

// A symbol, and below it four bits that count its hits. Packing them lets a row of 15 guesses fit
// in 64 bytes.
pub type Entry = u32 where it < symbol_count * 16

pub fn symbol_of(entry: Entry) -> Symbol { entry / 16 }

fn hits_of(entry: Entry) -> u32 { entry % 16 }

spec fn habit_of(entry: Entry) -> Habit { Habit { symbol: symbol_of(entry), hits: hits_of(entry) } }

// Contexts whose hashes are alike share a row, and `tag` says which of them has it now.
pub type Row<n> { tag: u16, size: u16, slots: [Entry; n] } where size <= n
  // A count never spills into its symbol's bits.
  claim every entry in @slots { hits_of(entry) < max_hits }
  claim is_tidy(@slots[..@size].map(entry => habit_of(entry)), n)

// What the row holds for the context with this tag.
pub spec fn Row.habits<n>(self, tag: u16) -> [Habit] {
  if tag == @tag { @slots[..@size].map(entry => habit_of(entry)) } else { [] }
}

pub fn Row.new<n>() -> Row<n> { Row { tag: 0, size: 0, slots: [0; n] } }

pub fn Row.guesses<n>(self, tag: u16) -> [Entry] {
  claim result.size <= n
  claim result.map(entry => symbol_of(entry)) == symbols_in(@habits(tag))

  @slots[..if tag == @tag { Int(@size) } else { 0 }]
}

// Counts a hit for the symbol, and moves it ahead of each guess that has no more hits than it does.
// In a full row, a new symbol replaces the last one. Returns whether the row already had it.
pub fn Row.reward<n>(edit self, tag: u16, symbol: Symbol) -> Bool {
  claim never panics
  claim terminates
  claim result == symbols_in((old self).habits(tag)).has(symbol)
  claim @habits(tag) == rewarded((old self).habits(tag), symbol, n)
  claim every other: u16 { other == tag or @habits(other) == [] }

  spec before = @habits(tag)
  proof habit.stays_tidy(before, symbol, n)

  if tag != @tag { (@tag, @size) = (tag, 0) }

  found = @slots[..@size].find_where(entry => symbol_of(entry) == symbol)
  if found is none and @size < n { @size += 1 }
  var at = found else Int(@size) - 1
  hits = if found is none { 1 } else { hits_of(@slots[at]) + 1 }
  spec from = at
  spec winner = Habit { symbol, hits }
  prove (found is not none) == symbols_in(before).has(symbol)
  prove from == habit.place_of(before, symbol, n)
  prove winner == habit.counted(before, symbol, n)
  while at > 0 and hits_of(@slots[at - 1]) <= hits {
    invariant every entry in @slots { hits_of(entry) < max_hits }
    invariant 0 <= at <= from
    invariant every k in at..from { before[k].hits <= hits }
    invariant every k in 0..n {
      @slots[k] == (old @slots)[if at < k <= from { k - 1 } else { k }]
    }

    @slots[at] = @slots[at - 1]
    at -= 1
  }

  @slots[at] = symbol * 16 + hits
  if hits == max_hits {
    for edit entry in @slots { entry = symbol_of(entry) * 16 + hits_of(entry) / 2 }
  }

  prove every k in 0..Int(@size) { habit_of(@slots[k]) == habit.moved(before, from, winner, k) }
  prove @slots[..@size].map(entry => habit_of(entry)) == rewarded(before, symbol, n)
  found is not none
}
