// The guesses at one position, as shortlist.stet orders them, taken a whole row at a time.
import masks
import ./alphabet { Rank, Symbol }
import ./lanes { Id, id_of, mask_where }
import ./numbering { Numbering }
import ./triple { Triple }

// Ranking guesses until it finds an id, and rebuilding until it reaches a rank.
pub type Goal = id(Id) | rank(Rank)

// The guesses so far at one position. Each row has its own stretch of `ids`, with 0 in place of a
// guess that it lacks or repeats.
pub data Search { ids: [u16; 128] = [0; 128], count: Int = 0 }

// Where each row's stretch starts.
pub const four_at = 3
pub const three_at = four_at + 7
pub const two_at = three_at + 7
pub const one_at = two_at + 15
pub const anywhere_at = one_at + 31

// Starts again, after the guesses of the longest context.
pub inline fn Search.start(edit self, row: Triple) {
  for lane in 0..four_at { @ids[lane] = triple.id_at(row, lane) }
  @count = triple.size(row)
}

// Tries a row's guesses. If one reaches the goal, it's promoted and returned. If that was an id,
// `count` is then its rank.
pub inline fn Search.try_row<n>(
  edit self,
  edit row: [u16; n],
  tag: u16,
  at: Int,
  goal: Goal,
) -> Id? {
  ids = lanes.untried(row, tag, @ids[..at])
  untried = mask_where(ids, id => id != 0)
  match goal {
    :id(wanted) => {
      found = mask_where(ids, id => id == wanted)
      if found != 0 {
        @count += 1 + (untried & (found - 1)).count_ones()
        lanes.promote(edit row, found.trailing_zeros())
        return wanted
      }
    }
    :rank(rank) => if rank - @count <= untried.count_ones() {
      skipped = rank - @count - 1
      lane = if n == 8 {
        Int(nth_of_eight[8 * Int(untried) + skipped])
      } else {
        nth_set_bit(untried, skipped)
      }

      id = id_of(row[lane])
      lanes.promote(edit row, lane)
      return id
    }
  }

  @note(at, ids)
  none
}

// Counts a row's guesses as tried.
pub inline fn Search.note<n>(edit self, at: Int, ids: [u16; n]) {
  for k in 0..n { @ids[at + k] = ids[k] }
  @count += mask_where(ids, id => id != 0).count_ones()
}

pub inline fn Search.tried_after_four(self) -> [u16; 8] {
  var tried = [u16(0); 8]
  for k in 0..8 { tried[k] = @ids[four_at + k] }
  tried
}

// Returns the position of the set bit that has `skipped` others below it.
inline fn nth_set_bit(mask: u64, skipped: Int) -> Int {
  var rest = mask
  for _ in 0..skipped { rest = masks.clear_first_set_bit(rest) }
  masks.first_set_bit(rest)
}

// That loop's end is hard to predict, so the common rows of 8 lanes look the answer up.
const nth_of_eight: List<u8> = List.filled_by(256 * 8, at => u8(nth_set_bit(u64(at / 8), at % 8)))

// Once every row has been tried, the other symbols follow in order.
pub simd fn Search.rank_of_unlisted(self, id: Id, numbering: Numbering) -> Rank {
  symbol = numbering.symbol_of(id)
  u32(@count + 1 + symbol - @listed(numbering).count(listed => listed < symbol))
}

pub simd fn Search.unlisted_guess(self, rank: Rank, numbering: Numbering) -> Symbol {
  symbols = @listed(numbering)

  // Each listed symbol that's stepped over moves the answer up by one, which may step over more.
  unlisted_before = u32(rank - @count - 1)
  var symbol = unlisted_before
  loop {
    next = unlisted_before + u32(symbols.count(listed => listed <= symbol))
    if next == symbol { return symbol }
    symbol = next
  }
}

inline fn Search.listed(self, numbering: Numbering) -> [u32; 128] {
  var symbols = [u32(0); 128]
  for k, id in @ids { symbols[k] = numbering.symbol_of(id) }
  symbols
}
