// A row of four lanes, as in lanes.stet, that's kept in one u64. Every character needs one of these
// rows, and ordinary registers answer sooner than vectors do.
part proofs/triple

import ./lanes { Id, halved, id_mask, id_of, mask_if, max_hits, one_hit }

pub type Triple = u64

// Multiplying by this copies a number to the lane of each guess.
const each_guess: u64 = 0x0001_0001_0001
const tag_shift = 48
const guess_bits: u64 = 0xffff * each_guess

// Returns the row if it belongs to the context with this tag, and otherwise an empty one that does.
pub inline fn for_tag(row: Triple, tag: u16) -> Triple {
  claim result == if tag_of(row) == tag { row } else { u64(tag) << tag_shift }

  empty = u64(tag) << tag_shift
  empty | (row & mask_if((row ^ empty) >> tag_shift == 0))
}

pub inline fn tag_of(row: Triple) -> u16 { u16(row >> tag_shift) }

pub inline fn with_tag(row: Triple, tag: u16) -> Triple {
  claim tag_of(result) == tag, every lane in 0..3 { id_at(result, lane) == id_at(row, lane) }

  (row & guess_bits) | (u64(tag) << tag_shift)
}

pub type Lane = Int where 0 <= it < 3

pub inline fn id_at(row: Triple, lane: Lane) -> Id { id_of(u16.wrap(row >> (16 * lane))) }

pub inline fn size(row: Triple) -> Int {
  claim result == Int(id_at(row, 0) != 0) + Int(id_at(row, 1) != 0) + Int(id_at(row, 2) != 0)

  // Adding `id_mask` to an id carries into the bit above it, unless the id is 0.
  (((row & (id_mask * each_guess)) + id_mask * each_guess) & (one_hit * each_guess)).count_ones()
}

// Counts a hit for the guess in this lane, as `Row.reward` does.
pub inline fn promote(row: Triple, lane: Lane) -> Triple {
  claim if is_sound(row) { result == promoted(row, lane) } by bits

  entry = ((row >> (16 * lane)) & 0xffff) + one_hit
  moved = move_forward(row, entry, (u64(0x1_0000) << (16 * lane)) - 1)
  halve_if(moved, entry >= max_hits * one_hit)
}

// The same as `promote(row, 0)`, in half the steps.
pub inline fn promote_first(row: Triple) -> Triple {
  claim if is_sound(row) { result == promoted(row, 0) }

  counted = row + one_hit
  halve_if(counted, u16.wrap(counted) >= max_hits * one_hit)
}

// Adds a guess that the row lacks, in place of its last one.
pub inline fn insert(row: Triple, id: Id) -> Triple {
  claim if is_sound(row) { result == inserted(row, id) } by bits

  move_forward(row, u64(id) | one_hit, guess_bits)
}

// Stands in for the rank of an id that a row lacks.
pub const missed = 4

// Promotes or inserts the id, and returns the rank that it had in the row.
pub inline fn reward(edit row: Triple, id: Id) -> u16 {
  claim result == rank_in(old row, id)
  claim if is_sound(old row) { row == rewarded(old row, id) }

  for lane in 0..3 {
    if id_at(row, lane) == id {
      row = promote(row, lane)
      return u16(lane + 1)
    }
  }

  row = insert(row, id)
  missed
}

pub const group_size = 16

pub type Group<T> = [T; group_size]

// Does what `reward` does to many rows side by side, with a vector for each of their lanes.
pub inline fn reward_group(edit rows: Group<Triple>, ids: Group<Id>) -> Group<u16> {
  proved require every row in rows { is_sound(row) }
  claim never panics
  claim every k in 0..group_size { result[k] == rank_in((old rows)[k], ids[k]) }
  claim every k in 0..group_size { rows[k] == rewarded((old rows)[k], ids[k]) }

  var firsts = [u16(0); group_size], seconds = [u16(0); group_size], thirds = [u16(0); group_size]
  for k in 0..group_size {
    firsts[k] = u16.wrap(rows[k])
    seconds[k] = u16.wrap(rows[k] >> 16)
    thirds[k] = u16.wrap(rows[k] >> 32)
  }

  var ranks = [u16(0); group_size]
  for k in 0..group_size {
    invariant every j in 0..k {
      are_rewarded(rows[j], ids[j], firsts[j], seconds[j], thirds[j])
    }

    (a, b, c) = (firsts[k], seconds[k], thirds[k])
    id = ids[k]
    ranks[k] = if id_of(a) == id {
      1
    } else if id_of(b) == id {
      2
    } else if id_of(c) == id {
      3
    } else {
      missed
    }

    proof lanes_are_rewarded(rows[k], id)
    (firsts[k], seconds[k], thirds[k]) = reward_lanes(a, b, c, id)
  }

  for k in 0..group_size {
    guesses = u64(firsts[k]) | (u64(seconds[k]) << 16) | (u64(thirds[k]) << 32)
    rows[k] = guesses | (rows[k] & ~guess_bits)
  }

  ranks
}

// Puts the entry ahead of each guess that has no more hits than it does, and moves those back. The
// last lane of `span` is overwritten, and those after it are left alone.
inline fn move_forward(row: Triple, entry: u64, span: u64) -> Triple {
  require entry < 0x2_0000

  // A guess has more hits than the entry if adding this carries out of its four bits.
  room = ~(entry >> 12) & 15
  carries = (((row >> 12) & 0xf_000f) + room * 0x1_0001) & 0x10_0010
  ahead = (carries >> 4) * 0xffff
  behind = ((row & ~ahead) <<% 16) | ((entry * each_guess) & ((ahead << 16) | 0xffff))
  row ^ ((row ^ behind) & span & ~ahead)
}

inline fn halve_if(row: Triple, is_due: Bool) -> Triple {
  halves = (row >> 1) & (7 * one_hit * each_guess)
  row ^ ((row ^ halves) & (15 * one_hit * each_guess) & mask_if(is_due))
}

// Rewards one row of a group. This has no branches, so that the loop around it becomes vector code.
inline fn reward_lanes(a: u16, b: u16, c: u16, id: Id) -> (u16, u16, u16) {
  (is_a, is_b, is_c) = (id_of(a) == id, id_of(b) == id, id_of(c) == id)
  entry = one_hit + (if is_a { a } else if is_b { b } else if is_c { c } else { id })
  limit = entry | id_mask
  new_a = if a >= limit { a } else { entry }
  new_b = if is_a | (b >= limit) { b } else if a >= limit { entry } else { a }
  new_c = if is_a | is_b { c } else if b >= limit { entry } else { b }

  is_due = limit == 0xffff
  (
    if is_due { halved(new_a) } else { new_a },
    if is_due { halved(new_b) } else { new_b },
    if is_due { halved(new_c) } else { new_c },
  )
}
