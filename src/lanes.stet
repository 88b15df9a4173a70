// The rows of row.stet at half the size, so that one is searched and updated as a single vector.
//
// A row of n lanes has n - 1 guesses, best first, and then its tag. Unused lanes are 0, so a row of
// zeros is empty.

// A character's short number, which numbering.stet gives it. 0 stands for no character.
pub type Id = u16 where it <= id_mask

// A guess has its id in the low 12 bits, and its hits above them.
pub const id_mask = 0xfff
pub const one_hit = 0x1000
pub const max_hits = 15

// `move_forward` needs one id to spare.
pub const last_id = id_mask - 1

pub inline fn id_of(entry: u16) -> Id { entry & id_mask }

pub inline fn halved(entry: u16) -> u16 { id_of(entry) | ((entry >> 1) & (7 * one_hit)) }

// Returns all ones or all zeros, to choose a value without a branch.
pub inline fn mask_if(condition: Bool) -> u64 { u64(0) -% u64(Int(condition)) }

// Returns the row's guesses, or zeros if it belongs to another context.
inline fn entries<n>(row: [u16; n], tag: u16) -> [u16; n] {
  mask = u16.wrap(mask_if(row[n - 1] == tag))
  var kept = [u16(0); n]
  for k in 0..n {
    kept[k] = if k < n - 1 { row[k] & mask } else { 0 }
  }

  kept
}

// Returns the ids of the row's guesses, with 0 in place of each one that has been tried.
pub inline fn untried<n>(row: [u16; n], tag: u16, tried: [u16]) -> [u16; n] {
  var ids = entries(row, tag)
  for k in 0..n { ids[k] = id_of(ids[k]) }
  for id in tried {
    for k in 0..n {
      ids[k] = if ids[k] == id { 0 } else { ids[k] }
    }
  }

  ids
}

// Returns a bit for each lane that passes the test.
pub inline fn mask_where<n>(ids: [u16; n], test: fn(u16) -> Bool) -> u64 {
  var mask: u64 = 0
  for k in 0..n {
    mask |= if test(ids[k]) { u64(1) << k } else { 0 }
  }

  mask
}

// Counts a hit for the guess in this lane, as `Row.reward` does.
pub inline fn promote<n>(edit row: [u16; n], lane: Int) {
  require 0 <= lane < n

  entry = row[lane] + one_hit
  var next = move_forward(row, entry)
  for k in 0..n {
    next[k] = if i16(k) > i16(lane) { row[k] } else { next[k] }
  }

  if entry >= max_hits * one_hit {
    for k in 0..n {
      next[k] = if k < n - 1 { halved(next[k]) } else { next[k] }
    }
  }

  row = next
}

// Adds a guess that the row lacks, in place of its last one.
pub inline fn insert<n>(edit row: [u16; n], tag: u16, id: Id) {
  var kept = entries(row, tag)
  for k in 0..n {
    kept[k] = if k < n - 2 { kept[k] } else { 0 }
  }

  next = move_forward(kept, id | one_hit)
  for k in 0..n {
    row[k] = if k < n - 1 { next[k] } else { tag }
  }
}

// Puts the entry ahead of each guess that has no more hits than it does, and moves those back.
inline fn move_forward<n>(row: [u16; n], entry: u16) -> [u16; n] {
  // No guess has this id, so only those with more hits reach the limit.
  limit = entry | id_mask
  var before = [u16(0); n], next = [u16(0); n]
  for k in 0..n {
    before[k] = if k == 0 { 0xffff } else { row[k - 1] }
  }

  for k in 0..n {
    next[k] = if row[k] >= limit { row[k] } else if before[k] >= limit { entry } else { before[k] }
  }

  next
}
