fn shortlist_of(symbols: [Symbol]) -> Shortlist {
  var shortlist = Shortlist.new()
  for symbol in symbols { shortlist.add(symbol) }
  shortlist
}

test "a symbol that's offered again keeps its first place" {
  expect shortlist_of([5, 3, 5, 0, 3]).symbols() == [5, 3, 0]
  expect shortlist_of([128, 127, 0, 128, 127, 256]).symbols() == [128, 127, 0, 256]
}

type Low = u32 where it < 12

test "the rest of the alphabet follows in order" (listed: List<Low>) {
  shortlist = shortlist_of(listed.map(low => u32(low)))
  var rank = u32(shortlist.size)
  for symbol in 0..20 {
    if listed.any(low => low == symbol) { continue }
    rank += 1
    expect shortlist.rank_of_unlisted(u32(symbol)) == rank
    expect shortlist.unlisted_guess(rank) == symbol
  }
}

test "the last rank goes to the last symbol that isn't listed" {
  shortlist = shortlist_of([symbol_count - 1, 7, symbol_count - 2])
  expect shortlist.unlisted_guess(symbol_count) == symbol_count - 3
  expect shortlist.rank_of_unlisted(symbol_count - 3) == symbol_count
}
