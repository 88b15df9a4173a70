// What the vector code does to each lane.
part of lanes

pub spec fn hits_of(entry: u16) -> Int { Int(entry >> 12) }

// The guess in a lane, as the context with this tag sees it.
pub spec fn guess_at(row: [u16], tag: u16, lane: Int) -> u16 {
  if 0 <= lane < row.size - 1 and row[row.size - 1] == tag { row[lane] } else { 0 }
}

// The guesses go from the most hits to the fewest, and each has room for one more.
pub spec fn is_sound(row: [u16], tag: u16) -> Bool {
  every k in 0..row.size - 1 {
    guess = guess_at(row, tag, k)
    id_of(guess) <= last_id and hits_of(guess_at(row, tag, k + 1)) <= hits_of(guess) < max_hits
  }
}

// This is `habit.moved`, for lanes.
pub spec fn moved(row: [u16], tag: u16, from: Int, winner: u16, k: Int) -> u16 {
  (ahead, own) = (guess_at(row, tag, k - 1), guess_at(row, tag, k))
  guess = if k > from or (k < from and hits_of(own) > hits_of(winner)) {
    own
  } else if k == 0 or hits_of(ahead) > hits_of(winner) {
    winner
  } else {
    ahead
  }

  if hits_of(winner) == max_hits { halved(guess) } else { guess }
}

pub spec fn is_moved(before: [u16], after: [u16], tag: u16, from: Int, winner: u16) -> Bool {
  opaque
  after.size == before.size
    and after.last() == tag
    and every k in 0..after.size - 1 { after[k] == moved(before, tag, from, winner, k) }
}

pub spec fn is_promoted(before: [u16], after: [u16], tag: u16, lane: Int) -> Bool {
  is_moved(before, after, tag, lane, guess_at(before, tag, lane) +% one_hit)
}

pub spec fn is_inserted(before: [u16], after: [u16], tag: u16, id: Id) -> Bool {
  is_moved(before, after, tag, before.size - 2, id | one_hit)
}

proof fn limit_compares_hits(row: [u16], tag: u16, lane: Int, entry: u16) {
  guess = guess_at(row, tag, lane)

  require is_sound(row, tag)

  claim (guess >= (entry | id_mask)) == (hits_of(guess) > hits_of(entry))
}
