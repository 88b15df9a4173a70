// What a triple's bit tricks come to, and why that's what a row of four lanes would do.
part of triple

pub spec fn lanes_of(row: Triple) -> [u16; 4] {
  [u16.wrap(row), u16.wrap(row >> 16), u16.wrap(row >> 32), u16.wrap(row >> 48)]
}

// This is `lanes.is_sound`, in a form that suits a proof by bits.
pub spec fn is_sound(row: Triple) -> Bool {
  claim result == lanes.is_sound(lanes_of(row), tag_of(row))

  (a, b, c) = (u16.wrap(row), u16.wrap(row >> 16), u16.wrap(row >> 32))
  id_of(a) != id_mask
    and id_of(b) != id_mask
    and id_of(c) != id_mask
    and c >> 12 <= b >> 12 <= a >> 12 < max_hits
}

pub spec fn promoted(row: Triple, lane: Lane) -> Triple {
  with_winner(row, lane, u16.wrap(row >> (16 * lane)) +% one_hit)
}

pub spec fn inserted(row: Triple, id: Id) -> Triple { with_winner(row, 2, id | one_hit) }

pub spec fn rank_in(row: Triple, id: Id) -> Int {
  if id_at(row, 0) == id { return 1 }
  if id_at(row, 1) == id { return 2 }
  if id_at(row, 2) == id { 3 } else { missed }
}

pub spec fn rewarded(row: Triple, id: Id) -> Triple {
  opaque
  if rank_in(row, id) == missed { inserted(row, id) } else { promoted(row, rank_in(row, id) - 1) }
}

// This is `lanes.moved`, for all three guesses.
spec fn with_winner(row: Triple, from: Lane, winner: u16) -> Triple {
  (a, b, c) = (u16.wrap(row), u16.wrap(row >> 16), u16.wrap(row >> 32))
  (a_stays, b_stays) = (from > 0 and a >> 12 > winner >> 12, from > 1 and b >> 12 > winner >> 12)
  first = if a_stays { a } else { winner }
  second = if from < 1 or b_stays { b } else if a_stays { winner } else { a }
  third = if from < 2 { c } else if b_stays { winner } else { b }
  with_guesses(row, aged(first, winner), aged(second, winner), aged(third, winner))
}

spec fn aged(guess: u16, winner: u16) -> u16 {
  if winner >> 12 == max_hits { halved(guess) } else { guess }
}

spec fn with_guesses(row: Triple, first: u16, second: u16, third: u16) -> Triple {
  u64(first) | (u64(second) << 16) | (u64(third) << 32) | (row & ~guess_bits)
}

spec fn are_rewarded(row: Triple, id: Id, first: u16, second: u16, third: u16) -> Bool {
  opaque
  with_guesses(row, first, second, third) == rewarded(row, id)
}

proof fn lanes_are_rewarded(row: Triple, id: Id) {
  next = reward_lanes(u16.wrap(row), u16.wrap(row >> 16), u16.wrap(row >> 32), id)

  require is_sound(row)

  claim are_rewarded(row, id, next.0, next.1, next.2)

  // One case at a time is much quicker to prove than all four together.
  guesses = with_guesses(row, next.0, next.1, next.2)
  prove if rank_in(row, id) == 1 { guesses == promoted(row, 0) } by bits
  prove if rank_in(row, id) == 2 { guesses == promoted(row, 1) } by bits
  prove if rank_in(row, id) == 3 { guesses == promoted(row, 2) } by bits
  prove if rank_in(row, id) == missed { guesses == inserted(row, id) } by bits
}

pub proof fn is_rewarded_as_lanes_are(row: Triple, id: Id) {
  (before, after) = (lanes_of(row), lanes_of(rewarded(row, id)))
  claim tag_of(rewarded(row, id)) == tag_of(row)
  claim if rank_in(row, id) == missed {
    lanes.is_inserted(before, after, tag_of(row), id)
  } else {
    lanes.is_promoted(before, after, tag_of(row), rank_in(row, id) - 1)
  }

  if rank_in(row, id) != missed {
    lane = rank_in(row, id) - 1

    moves_as_lanes_do(row, lane, u16.wrap(row >> (16 * lane)) +% one_hit)
  }
}

proof fn moves_as_lanes_do(row: Triple, from: Lane, winner: u16) {
  (before, after) = (lanes_of(row), lanes_of(with_winner(row, from, winner)))
  claim lanes.is_moved(before, after, tag_of(row), from, winner)
  claim tag_of(with_winner(row, from, winner)) == tag_of(row)
}
