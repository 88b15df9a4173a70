import random
import ./row { Row }

test "a triple keeps the order and the hits of a plain row" (seed: u64, spread: u8) {
  var rng = random.new(seed), plain: Row<3> = Row.new(), row: Triple = 0, tag: u16 = 0
  for _ in 0..600 {
    if rng.below(300) == 0 {
      tag = if tag == 0 { 0xffff } else { 0 }
    }

    id = u16(lanes.last_id - 800 * rng.below(1 + rng.below(1 + Int(spread) % 6)))
    before = for_tag(row, tag)
    var after = copy before
    lane = Int(reward(edit after, id)) - 1
    expect size(before) == plain.guesses(tag).size
    expect plain.reward(tag, id) == (lane < 3)

    var expected = u64(tag) << 48
    for at, entry in plain.guesses(tag) {
      expected |= u64(entry % 16 * one_hit + entry / 16) << (16 * at)
    }

    expect after == expected
    if lane == 0 { expect promote_first(before) == expected }
    if lane < 3 {
      expect id_at(before, lane) == id and promote(before, lane) == expected
    } else {
      expect insert(before, id) == expected
    }

    row = after
  }
}

test "a group of rows is rewarded as each would be alone" (seed: u64) {
  var rng = random.new(seed), rows = [u64(0); group_size], ids: Group<Id> = [0; group_size]
  for k in 0..group_size { rows[k] = for_tag(0, u16(rng.below(0x1_0000))) }
  for _ in 0..100 {
    for k in 0..group_size {
      ids[k] = u16(lanes.last_id - 250 * rng.below(1 + rng.below(k + 1)))
    }

    var alone = copy rows
    ranks = reward_group(edit rows, ids)
    for k in 0..group_size { expect reward(edit alone[k], ids[k]) == ranks[k] }
    expect rows == alone
  }
}
