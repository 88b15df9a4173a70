import random
import ./row { Row }

test "a triple keeps the order and the hits of a plain row" (seed: u64, spread: u8) {
  var rng = random.new(seed), plain: Row<3> = Row.new(), row: Triple = 0, tag: u16 = 0
  for _ in 0..600 {
    if rng.below(300) == 0 {
      tag = if tag == 0 { 0xffff } else { 0 }
    }

    id = u16(lanes.last_id - 800 * rng.below(1 + rng.below(1 + Int(spread) % 6)))
    before = for_tag(row, tag)
    (after, lane) = reward(before, id)
    expect size(before) == plain.guesses(tag).size
    expect plain.reward(tag, id) == (lane < 3)

    var expected = u64(tag) << 48
    for at, entry in plain.guesses(tag) {
      expected |= u64(entry % 16 * one_hit + entry / 16) << (16 * at)
    }

    expect after == expected
    if lane == 0 { expect promote_first(before) == expected }
    if lane < 3 {
      expect id_at(before, lane) == id and promote(before, lane) == expected
    } else {
      expect insert(before, id) == expected
    }

    row = after
  }
}
