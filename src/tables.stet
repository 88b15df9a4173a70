// The tables of guesser.stet in half the memory, with the search that ranking and rebuilding share.
import hint
import masks
import ./alphabet { Rank, to_symbol }
import ./lanes { Id, id_of, mask_where }
import ./numbering { Numbering }
import ./shortlist { Shortlist }
import ./triple { Triple }

pub const longest_context = 6

// The rows for the contexts of one length, which are chosen as in guesser.stet.
pub data Table<count, R: Plain> { rows: [R; count] }

inline fn row_number(hash: u64, count: Int) -> Int { Int(hash >> (64 - count.trailing_zeros())) }

pub inline fn tag_of(hash: u64) -> u16 { u16.wrap(hash >> 24) }

pub inline fn Table.row<count, R: Plain>(self, hash: u64) -> edit R {
  @rows[row_number(hash, count)]
}

pub inline fn Table.prefetch<count, R: Plain>(self, hash: u64) {
  @rows.prefetch(row_number(hash, count))
}

// A row is fetched this many turns before it's needed, so that the waits for memory overlap.
pub const lead = 32

// Visits the rows for `count` hashes in order.
pub inline fn Table.each_row<size, R: Plain>(
  edit self,
  count: Size,
  hash_at: fn(Size) -> u64,
  visit: fn(Size, u64, edit R),
) {
  var hashes = [u64(0); lead]
  for at in 0..min(lead, count) {
    hashes[at] = hash_at(at)
    @prefetch(hashes[at])
  }

  for at in 0..count {
    hash = hashes[at % lead]
    if at + lead < count {
      later = hash_at(at + lead)
      hashes[at % lead] = later
      @prefetch(later)
    }

    visit(at, hash, edit @row(hash))
  }
}

// Fetches a row for each step, and goes through the table in `length` steps.
inline fn Table.sweep<count, R: Plain>(self, step: Size, length: Int) {
  @rows.prefetch(step % length * (count / length))
}

pub type AfterSix = Table<524_288, Triple>
pub type AfterFour = Table<131_072, [u16; 8]>

// These take 7.6 MB, so keep them in a Box. As one block, they get the system's huge pages.
pub data Tables {
  after_six: AfterSix = Table { rows: [0; 524_288] },
  after_four: AfterFour = Table { rows: [[0; 8]; 131_072] },
  short: ShortContexts = ShortContexts {},
  // The last characters that were learned, with the latest last. Id 0 stands in before the first.
  recent: [Id; longest_context] = [0; longest_context],
}

// About one character in eight needs these.
pub data ShortContexts {
  after_three: Table<65_536, [u16; 8]> = Table { rows: [[0; 8]; 65_536] },
  after_two: Table<16_384, [u16; 16]> = Table { rows: [[0; 16]; 16_384] },
  after_one: Table<1024, [u16; 32]> = Table { rows: [[0; 32]; 1024] },
  anywhere: [u16; 64] = [0; 64],
}

// Call this at each position, and every row of the large tables is fetched about once a
// millisecond. On a busy machine, the cache that the cores share drops whatever has gone unused for
// a few milliseconds, and a rare context's row would then come from memory at five times the cost.
pub inline fn Tables.keep_cached(self, position: Size) {
  // Each step covers at most one cache line, of 64 bytes.
  @after_six.sweep(2 * position, 65_536)
  @after_six.sweep(2 * position + 1, 65_536)
  @after_four.sweep(position, 32_768)
  @short.after_three.sweep(position, 32_768)
}

// Ranking guesses until it finds an id, and rebuilding until it reaches a rank.
pub type Goal = id(Id) | rank(Rank)

// The guesses so far at one position. Each row has its own stretch of `ids`, with 0 in place of a
// guess that it lacks or repeats.
pub data Search { ids: [u16; 128] = [0; 128], count: Int = 0 }

// Where each row's stretch starts.
pub const four_at = 3
const three_at = four_at + 7
const two_at = three_at + 7
const one_at = two_at + 15
const anywhere_at = one_at + 31
const end_at = anywhere_at + 63

// Starts again, after the guesses of the longest context.
pub inline fn Search.start(edit self, row: Triple) {
  for lane in 0..four_at { @ids[lane] = triple.id_at(row, lane) }
  @count = triple.size(row)
}

// Tries a row's guesses. If one reaches the goal, it's promoted and returned, and `count` is its
// rank.
pub inline fn Search.try_row<n>(
  edit self,
  edit row: [u16; n],
  hash: u64,
  at: Int,
  goal: Goal,
) -> Id? {
  ids = lanes.untried(row, tag_of(hash), @ids[..at])
  untried = mask_where(ids, id => id != 0)
  match goal {
    :id(wanted) => {
      found = mask_where(ids, id => id == wanted)
      if found != 0 {
        @count += 1 + (untried & (found - 1)).count_ones()
        lanes.promote(edit row, found.trailing_zeros())
        return wanted
      }
    }
    :rank(rank) => if rank - @count <= untried.count_ones() {
      skipped = rank - @count - 1
      lane = if n == 8 {
        Int(nth_of_eight[8 * Int(untried) + skipped])
      } else {
        nth_set_bit(untried, skipped)
      }

      id = id_of(row[lane])
      lanes.promote(edit row, lane)
      return id
    }
  }

  @note(at, ids)
  none
}

// Counts a row's guesses as tried.
pub inline fn Search.note<n>(edit self, at: Int, ids: [u16; n]) {
  for k in 0..n { @ids[at + k] = ids[k] }
  @count += mask_where(ids, id => id != 0).count_ones()
}

pub inline fn Search.tried_after_four(self) -> [u16; 8] {
  var tried = [u16(0); 8]
  for k in 0..8 { tried[k] = @ids[four_at + k] }
  tried
}

// Returns the position of the set bit that has `skipped` others below it.
inline fn nth_set_bit(mask: u64, skipped: Int) -> Int {
  var rest = mask
  for _ in 0..skipped { rest = masks.clear_first_set_bit(rest) }
  masks.first_set_bit(rest)
}

// That loop's end is hard to predict, so the common rows of 8 lanes look the answer up.
const nth_of_eight: List<u8> = List.filled_by(256 * 8, at => u8(nth_set_bit(u64(at / 8), at % 8)))

// `hashes[k]` is the hash of the last k characters.
pub type ShortHashes = [u64; 4]

pub inline fn ShortContexts.prefetch(self, hashes: ShortHashes) {
  @after_three.prefetch(hashes[3])
  @after_two.prefetch(hashes[2])
}

// Goes on with a search in which the two longest contexts have failed, and learns the answer.
// Returns none if no row has it. The caller then has to work it out, and `learn_unlisted`.
pub inline fn ShortContexts.finish(
  edit self,
  edit search: Search,
  hashes: ShortHashes,
  goal: Goal,
) -> Id? {
  if search.try_row(edit @after_three.row(hashes[3]), hashes[3], three_at, goal) is some(id) {
    return id
  }

  if search.try_row(edit @after_two.row(hashes[2]), hashes[2], two_at, goal) is some(id) {
    return @insert_from(3, hashes, id)
  }

  if search.try_row(edit @after_one.row(hashes[1]), hashes[1], one_at, goal) is some(id) {
    return @insert_from(2, hashes, id)
  }

  @insert_from(1, hashes, try search.try_row(edit @anywhere, 0, anywhere_at, goal))
}

pub simd fn ShortContexts.learn_unlisted(edit self, hashes: ShortHashes, id: Id) {
  _ = @insert_from(0, hashes, id)
}

// Adds the id to the rows for contexts of at least this length, and returns it.
inline fn ShortContexts.insert_from(edit self, length: Int, hashes: ShortHashes, id: Id) -> Id {
  lanes.insert(edit @after_three.row(hashes[3]), tag_of(hashes[3]), id)
  if length <= 2 {
    lanes.insert(edit @after_two.row(hashes[2]), tag_of(hashes[2]), id)
  }

  if length <= 1 {
    lanes.insert(edit @after_one.row(hashes[1]), tag_of(hashes[1]), id)
  }

  if length == 0 { lanes.insert(edit @anywhere, 0, id) }
  id
}

// Returns the guesses of a search that has been through every row.
pub fn Search.shortlist(self, numbering: Numbering) -> Shortlist {
  hint.no_inline()
  var listed = Shortlist.new()
  for id in @ids[..end_at] {
    if id != 0 { listed.add(to_symbol(numbering.char_of(id))) }
  }

  listed
}
