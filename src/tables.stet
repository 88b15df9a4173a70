// The tables of guesser.stet in half the memory, which ranking and rebuilding share.
import ./lanes { Id }
import ./model { Seen }
import ./numbering { Numbering }
import ./search { Goal, Search, anywhere_at, one_at, three_at, two_at }
import ./triple { Triple }

pub const longest_context = 6

// The rows for the contexts of one length, which are chosen as in guesser.stet. `count` is a
// power of two.
pub data Table<count, R: Plain> { rows: [R; count] }

inline fn row_number(hash: u64, count: Int) -> Int { Int(hash >> (64 - count.trailing_zeros())) }

pub inline fn tag_of(hash: u64) -> u16 { u16.wrap(hash >> 24) }

pub inline fn Table.row<count, R: Plain>(self, hash: u64) -> edit R {
  @rows[row_number(hash, count)]
}

pub inline fn Table.prefetch<count, R: Plain>(self, hash: u64) {
  @rows.prefetch(row_number(hash, count))
}

pub inline fn try_table<count, n>(
  edit rows: Table<count, [u16; n]>,
  hash: u64,
  edit tried: Search,
  at: Int,
  goal: Goal,
  numbering: Numbering,
  seen: Seen,
) -> Id? {
  tried.try_row(edit rows.row(hash), tag_of(hash), at, goal, numbering, seen)
}

pub inline fn insert<count, n>(edit rows: Table<count, [u16; n]>, hash: u64, id: Id) {
  lanes.insert(edit rows.row(hash), tag_of(hash), id)
}

// A row is fetched this many turns before it's needed, so that the waits for memory overlap.
pub const lead = 32

// Fetches a row for each step, and goes through the table in `length` steps.
inline fn Table.sweep<count, R: Plain>(self, step: Size, length: Int) {
  @rows.prefetch(step % length * (count / length))
}

pub type AfterSix = Table<524_288, Triple>
pub type AfterFour = Table<131_072, [u16; 8]>

// These take 7.6 MB, so keep them in a Box. As one block, they get the system's huge pages.
pub data Tables {
  after_six: AfterSix = Table { rows: [0; 524_288] },
  after_four: AfterFour = Table { rows: [[0; 8]; 131_072] },
  short: ShortContexts = ShortContexts {},
  // The last characters that were learned, with the latest last. Id 0 stands in before the first.
  recent: [Id; longest_context] = [0; longest_context],
}

// About one character in eight needs these.
pub data ShortContexts {
  after_three: Table<65_536, [u16; 8]> = Table { rows: [[0; 8]; 65_536] },
  after_two: Table<16_384, [u16; 16]> = Table { rows: [[0; 16]; 16_384] },
  after_one: Table<1024, [u16; 32]> = Table { rows: [[0; 32]; 1024] },
  anywhere: [u16; 64] = [0; 64],
}

// Call this at each position, and every row of the large tables is fetched about once a
// millisecond. On a busy machine, the cache that the cores share drops whatever has gone unused for
// a few milliseconds, and a rare context's row would then come from memory at five times the cost.
pub inline fn Tables.keep_cached(self, position: Size) {
  // Each step covers at most one cache line, of 64 bytes.
  @after_six.sweep(2 * position, 65_536)
  @after_six.sweep(2 * position + 1, 65_536)
  @after_four.sweep(position, 32_768)
  @short.after_three.sweep(position, 32_768)
}

// `hashes[k]` is the hash of the last k characters.
pub type ShortHashes = [u64; 4]

pub inline fn ShortContexts.prefetch(self, hashes: ShortHashes) {
  @after_three.prefetch(hashes[3])
  @after_two.prefetch(hashes[2])
}

// Goes on with a search in which the two longest contexts have failed, and learns the answer.
// Returns none if no row has it. The caller then has to work it out, and `learn_unlisted`.
pub inline fn ShortContexts.finish(
  edit self,
  edit tried: Search,
  hashes: ShortHashes,
  goal: Goal,
  numbering: Numbering,
  seen: Seen,
) -> Id? {
  if try_table(edit @after_three, hashes[3], edit tried, three_at, goal, numbering, seen)
      is some(id) {
    return id
  }

  if try_table(edit @after_two, hashes[2], edit tried, two_at, goal, numbering, seen) is some(id) {
    return @insert_from(3, hashes, id)
  }

  if try_table(edit @after_one, hashes[1], edit tried, one_at, goal, numbering, seen) is some(id) {
    return @insert_from(2, hashes, id)
  }

  @insert_from(1, hashes, try tried.try_row(edit @anywhere, 0, anywhere_at, goal, numbering, seen))
}

pub simd fn ShortContexts.learn_unlisted(edit self, hashes: ShortHashes, id: Id) {
  _ = @insert_from(0, hashes, id)
}

// Adds the id to the rows for contexts of at least this length, and returns it.
inline fn ShortContexts.insert_from(edit self, length: Int, hashes: ShortHashes, id: Id) -> Id {
  insert(edit @after_three, hashes[3], id)
  if length <= 2 { insert(edit @after_two, hashes[2], id) }
  if length <= 1 { insert(edit @after_one, hashes[1], id) }
  if length == 0 { lanes.insert(edit @anywhere, 0, id) }
  id
}
