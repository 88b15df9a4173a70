// The rows of row.stet at half the size, so that one is searched and updated as a single vector.
//
// A row of n lanes has n - 1 guesses, best first, and then its tag. Unused lanes are 0, so a row of
// zeros is empty.
part proofs/lanes

// A character's short number, which numbering.stet gives it. 0 stands for no character.
pub type Id = u16 where it <= id_mask

// A guess has its id in the low 12 bits, and its hits above them.
pub const id_mask = 0xfff
pub const one_hit = 0x1000
pub const max_hits = 15

// `move_forward` needs one id to spare.
pub const last_id = id_mask - 1

pub inline fn id_of(entry: u16) -> Id { entry & id_mask }

pub inline fn halved(entry: u16) -> u16 { id_of(entry) | ((entry >> 1) & (7 * one_hit)) }

// Returns all ones or all zeros, to choose a value without a branch.
pub inline fn mask_if(condition: Bool) -> u64 { u64(0) -% u64(Int(condition)) }

// Returns the row's guesses, or zeros if it belongs to another context.
inline fn entries<n>(row: [u16; n], tag: u16) -> [u16; n] {
  claim every k in 0..n { result[k] == guess_at(row, tag, k) }

  mask = u16.wrap(mask_if(row[n - 1] == tag))
  var kept = [u16(0); n]
  for k in 0..n {
    kept[k] = if k < n - 1 { row[k] & mask } else { 0 }
  }

  kept
}

// Returns the ids of the row's guesses, with 0 in place of each one that has been tried.
pub inline fn untried<n>(row: [u16; n], tag: u16, tried: [Id]) -> [Id; n] {
  claim every k in 0..n {
    id = id_of(guess_at(row, tag, k))
    result[k] == if tried.has(id) { 0 } else { id }
  }

  guesses = entries(row, tag)
  var ids: [Id; n] = [0; n]
  for k in 0..n { ids[k] = id_of(guesses[k]) }
  for id in tried {
    for k in 0..n {
      ids[k] = if ids[k] == id { 0 } else { ids[k] }
    }
  }

  ids
}

// Returns a bit for each lane that passes the test.
pub inline fn mask_where<n>(ids: [Id; n], test: fn(Id) -> Bool) -> u64 {
  claim every k in 0..64 { has_bit(result, k) == (k < n and test(ids[k])) }

  var mask: u64 = 0
  for k in 0..n {
    mask |= if test(ids[k]) { u64(1) << k } else { 0 }
  }

  mask
}

// Counts a hit for the guess in this lane, as `Row.reward` does.
pub inline fn promote<n>(edit row: [u16; n], lane: Int) {
  require 0 <= lane < n
  proved require lane < n - 1, is_sound(row, row[n - 1])
  claim is_promoted(old row, row, (old row)[n - 1], lane)

  entry = row[lane] + one_hit
  var next = move_forward(row, entry)
  for k in 0..n {
    next[k] = if i16(k) > i16(lane) { row[k] } else { next[k] }
  }

  if entry >= max_hits * one_hit {
    for k in 0..n {
      next[k] = if k < n - 1 { halved(next[k]) } else { next[k] }
    }
  }

  prove every k in 0..n - 1 { next[k] == moved(row, row[n - 1], lane, entry, k) } by {
    limit_compares_hits(row, row[n - 1], k, entry)
    limit_compares_hits(row, row[n - 1], k - 1, entry)
  }

  row = next
}

// Adds a guess that the row lacks, in place of its last one.
pub inline fn insert<n>(edit row: [u16; n], tag: u16, id: Id) {
  proved require is_sound(row, tag)
  claim is_inserted(old row, row, tag, id)

  var kept = entries(row, tag)
  for k in 0..n {
    kept[k] = if k < n - 2 { kept[k] } else { 0 }
  }

  next = move_forward(kept, id | one_hit)

  prove every k in 0..n - 1 { next[k] == moved(row, tag, n - 2, id | one_hit, k) } by {
    limit_compares_hits(row, tag, k, id | one_hit)
    limit_compares_hits(row, tag, k - 1, id | one_hit)
  }

  for k in 0..n {
    row[k] = if k < n - 1 { next[k] } else { tag }
  }
}

// Puts the entry ahead of each guess that has no more hits than it does, and moves those back.
inline fn move_forward<n>(row: [u16; n], entry: u16) -> [u16; n] {
  claim every k in 0..n {
    result[k]
      == if row[k] >= (entry | id_mask) {
        row[k]
      } else if k == 0 or row[k - 1] >= (entry | id_mask) {
        entry
      } else {
        row[k - 1]
      }
  }

  // No guess has this id, so only those with more hits reach the limit.
  limit = entry | id_mask
  var before = [u16(0); n], next = [u16(0); n]
  for k in 0..n {
    before[k] = if k == 0 { 0xffff } else { row[k - 1] }
  }

  for k in 0..n {
    next[k] = if row[k] >= limit { row[k] } else if before[k] >= limit { entry } else { before[k] }
  }

  next
}
