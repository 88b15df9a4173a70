// The tables of guesser.stet in half the memory, which ranking and rebuilding share.
part proofs/tables

import ./alphabet { Symbol }
import ./lanes { Id }
import ./levels {
  anywhere_level, four_level, one_level, six_level, three_level, through_four, two_level,
}
import ./mirror { has_learned, is_current, mirrors }
import ./model { Level, Seen, level_count, row_of }
import ./numbering as numbered { Numbering }
import ./search { Goal, Search, anywhere_at, four_at, is_missed, one_at, three_at, two_at }
import ./triple { Triple, lanes_of }

pub const longest_context = 6

// The rows for the contexts of one length, which are chosen as in guesser.stet. `count` is a
// power of two.
pub data Table<count, R: Plain> { rows: [R; count] }

inline fn row_number(hash: u64, count: Int) -> Int { Int(hash >> (64 - count.trailing_zeros())) }

pub inline fn tag_of(hash: u64) -> u16 { u16.wrap(hash >> 24) }

pub inline fn Table.row<count, R: Plain>(self, hash: u64) -> edit R {
  @rows[row_number(hash, count)]
}

pub inline fn Table.prefetch<count, R: Plain>(self, hash: u64) {
  @rows.prefetch(row_number(hash, count))
}

pub inline fn try_table<count, n>(
  edit rows: Table<count, [u16; n]>,
  hash: u64,
  edit tried: Search,
  at: Int,
  goal: Goal,
  numbering: Numbering,
  seen: Seen,
) -> Id? {
  spec level = level_of(count)
  proved require knows(rows, numbering, seen), hash == model.context(seen, level)
  proved require at == search.start_of(level), tried.has_tried(level, numbering, seen)
  proved require goal.is_beyond(level, numbering, seen)
  claim never panics
  claim tried.ids[..four_at] == (old tried).ids[..four_at]
  claim if result is some(id) {
    tried.has_reached(goal, id, numbering, seen)
      and is_missed(id, level, numbering, seen)
      and not is_missed(id, level + 1, numbering, seen)
      and knows(rows, numbering, with_next(id, numbering, seen))
  } else {
    identical(rows, old rows)
      and tried.has_tried(level + 1, numbering, seen)
      and goal.is_beyond(level + 1, numbering, seen)
  }

  found = tried.try_row(edit rows.row(hash), tag_of(hash), at, goal, numbering, seen)
  proof if found is some(id) { learns(old rows, rows, id, numbering, seen) }
  found
}

pub inline fn insert<count, n>(
  edit rows: Table<count, [u16; n]>,
  hash: u64,
  id: Id,
  numbering: Numbering,
  seen: Seen,
) {
  spec level = level_of(count)
  proved require knows(rows, numbering, seen), hash == model.context(seen, level)
  proved require is_missed(id, level + 1, numbering, seen)
  claim knows(rows, numbering, with_next(id, numbering, seen))

  spec before = rows.rows[row_of(level, hash)]
  proof mirror.is_sound(before, level, numbering, seen)
  lanes.insert(edit rows.row(hash), tag_of(hash), id)
  proof {
    model.listed_by_level(seen, numbering.symbol_of(id))
    mirror.inserting_learns(before, rows.rows[row_of(level, hash)], id, level, numbering, seen)
    learns(old rows, rows, id, numbering, seen)
  }
}

// A row is fetched this many turns before it's needed, so that the waits for memory overlap.
pub const lead = 32

// Fetches a row for each step, and goes through the table in `length` steps.
inline fn Table.sweep<count, R: Plain>(self, step: Int, length: Int) {
  @rows.prefetch(step % length * (count / length))
}

pub type AfterSix = Table<524_288, Triple>
pub type AfterFour = Table<131_072, [u16; 8]>

// These take 7.6 MB, so keep them in a Box. As one block, they get the system's huge pages.
pub data Tables {
  after_six: AfterSix = Table { rows: [0; 524_288] },
  after_four: AfterFour = Table { rows: [[0; 8]; 131_072] },
  short: ShortContexts = ShortContexts {},
  // The last characters that were learned, with the latest last. Id 0 stands in before the first.
  recent: [Id; longest_context] = [0; longest_context],
}

// About one character in eight needs these. `anywhere` is for the empty context, whose tag is 0.
pub data ShortContexts {
  after_three: Table<65_536, [u16; 8]> = Table { rows: [[0; 8]; 65_536] },
  after_two: Table<16_384, [u16; 16]> = Table { rows: [[0; 16]; 16_384] },
  after_one: Table<1024, [u16; 32]> = Table { rows: [[0; 32]; 1024] },
  anywhere: [u16; 64] = [0; 64],
}

// Call this at each position, and every row of the large tables is fetched about once a
// millisecond. On a busy machine, the cache that the cores share drops whatever has gone unused for
// a few milliseconds, and a rare context's row would then come from memory at five times the cost.
pub inline fn Tables.keep_cached(self, position: Size) {
  // Each step covers at most one cache line, of 64 bytes.
  @after_six.sweep(2 * position, 65_536)
  @after_six.sweep(2 * position + 1, 65_536)
  @after_four.sweep(position, 32_768)
  @short.after_three.sweep(position, 32_768)
}

// `hashes[k]` is the hash of the last k characters.
pub type ShortHashes = [u64; 4]

pub inline fn ShortContexts.prefetch(self, hashes: ShortHashes) {
  @after_three.prefetch(hashes[3])
  @after_two.prefetch(hashes[2])
}

// Goes on with a search in which the two longest contexts have failed, and learns the answer.
// Returns none if no row has it. The caller then has to work it out, and `learn_unlisted`.
pub inline fn ShortContexts.finish(
  edit self,
  edit tried: Search,
  hashes: ShortHashes,
  goal: Goal,
  numbering: Numbering,
  seen: Seen,
) -> Id? {
  proved require @knows(numbering, seen), are_hashes_of(hashes, seen)
  proved require tried.has_tried(through_four, numbering, seen),
    goal.is_beyond(through_four, numbering, seen)
  claim never panics
  claim if result is some(id) {
    tried.has_reached(goal, id, numbering, seen)
      and is_missed(id, through_four, numbering, seen)
      and @knows(numbering, with_next(id, numbering, seen))
  } else {
    identical(self, old self)
      and tried.has_tried(level_count, numbering, seen)
      and goal.is_beyond(level_count, numbering, seen)
  }

  by_three = try_table(edit @after_three, hashes[3], edit tried, three_at, goal, numbering, seen)
  if by_three is some(id) {
    return @insert_before(three_level, hashes, id, numbering, seen)
  }

  by_two = try_table(edit @after_two, hashes[2], edit tried, two_at, goal, numbering, seen)
  if by_two is some(id) {
    return @insert_before(two_level, hashes, id, numbering, seen)
  }

  by_one = try_table(edit @after_one, hashes[1], edit tried, one_at, goal, numbering, seen)
  if by_one is some(id) {
    return @insert_before(one_level, hashes, id, numbering, seen)
  }

  id = try tried.try_row(edit @anywhere, 0, anywhere_at, goal, numbering, seen)
  proof anywhere_learns(@anywhere, id, numbering, seen)
  @insert_before(anywhere_level, hashes, id, numbering, seen)
}

pub simd fn ShortContexts.learn_unlisted(
  edit self,
  hashes: ShortHashes,
  id: Id,
  numbering: Numbering,
  seen: Seen,
) {
  proved require @knows(numbering, seen), are_hashes_of(hashes, seen)
  proved require is_missed(id, level_count, numbering, seen)
  claim @knows(numbering, with_next(id, numbering, seen))

  _ = @insert_before(level_count, hashes, id, numbering, seen)
}

// Adds the id to each row that was tried before this level, and returns it. That's the level that
// guessed it, or `level_count` if none did.
inline fn ShortContexts.insert_before(
  edit self,
  level: Int,
  hashes: ShortHashes,
  id: Id,
  numbering: Numbering,
  seen: Seen,
) -> Id {
  spec next = with_next(id, numbering, seen)
  proved require three_level <= level <= level_count, are_hashes_of(hashes, seen)
  proved require is_missed(id, level, numbering, seen)

  // The level that guessed it is the only one that has learned from it.
  proved require level == level_count or not is_missed(id, level + 1, numbering, seen)
  proved require knows(@after_three, numbering, if level == three_level { next } else { seen })
  proved require knows(@after_two, numbering, if level == two_level { next } else { seen })
  proved require knows(@after_one, numbering, if level == one_level { next } else { seen })
  proved require is_current(
    @anywhere,
    anywhere_level,
    numbering,
    if level == anywhere_level { next } else { seen },
  )
  claim result == id, is_missed(id, through_four, numbering, seen), @knows(numbering, next)

  proof short_are_not_asked(self, id, numbering, seen)
  if level > three_level { insert(edit @after_three, hashes[3], id, numbering, seen) }
  if level > two_level { insert(edit @after_two, hashes[2], id, numbering, seen) }
  if level > one_level { insert(edit @after_one, hashes[1], id, numbering, seen) }
  if level > anywhere_level { insert_anywhere(edit @anywhere, id, numbering, seen) }
  id
}

inline fn insert_anywhere(edit row: [u16; 64], id: Id, numbering: Numbering, seen: Seen) {
  proved require is_current(row, anywhere_level, numbering, seen),
    is_missed(id, level_count, numbering, seen)
  claim is_current(row, anywhere_level, numbering, with_next(id, numbering, seen))

  prove model.context(seen, anywhere_level) == 0
  lanes.insert(edit row, 0, id)
  proof {
    model.listed_by_level(seen, numbering.symbol_of(id))
    mirror.inserting_learns(old row, row, id, anywhere_level, numbering, seen)
  }
}
