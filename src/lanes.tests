import random
import ./row { Row }

// Rewards the same random ids in both kinds of row, and now and then hands them to another context.
fn compare_with_plain<n, guesses>(seed: u64, id_count: Int) {
  var rng = random.new(seed), plain: Row<guesses> = Row.new(), row = [u16(0); n], tag: u16 = 0
  for _ in 0..600 {
    if rng.below(300) == 0 {
      tag = if tag == 0 { 0xffff } else { 0 }
    }

    id = u16(last_id - rng.below(1 + rng.below(id_count)))
    lane = untried(row, tag, []).find(id)
    if lane is some(at) { promote(edit row, at) } else { insert(edit row, tag, id) }
    expect plain.reward(tag, id) == (lane is not none)

    var expected = plain.guesses(tag).map(entry => u16(entry % 16 * one_hit + entry / 16))
    expected.grow_to(guesses, 0)
    expect row[..] == expected + [tag]
  }
}

test "rows of each size keep the order and the hits of plain ones" (seed: u64, spread: u8) {
  compare_with_plain<8, 7>(seed, 1 + Int(spread) % 16)
  compare_with_plain<16, 15>(seed, 1 + Int(spread) % 32)
  compare_with_plain<32, 31>(seed, 1 + Int(spread) % 64)
  compare_with_plain<64, 63>(seed, 1 + Int(spread))
}

test "guesses that have been tried, or are another context's, are left out" {
  var row = [u16(0); 8]
  for id in 1..=4 { insert(edit row, 9, u16(id)) }
  expect untried(row, 9, [3, 0, 7]) == [4, 0, 2, 1, 0, 0, 0, 0]
  expect mask_where(untried(row, 9, [3]), id => id != 0) == 0b1101
  expect untried(row, 8, []) == [0; 8]
}
