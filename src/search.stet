// The guesses at one position, as shortlist.stet orders them, taken a whole row at a time.
part proofs/search

import masks
import ./alphabet { Rank, Symbol }
import ./habit
import ./lanes { Id, guess_at, id_of, mask_where }
import ./levels {
  anywhere_level, four_level, one_level, six_level, three_level, through_six, two_level,
}
import ./mirror { current_tag, has_learned, is_current }
import ./model { Level, Seen, level_count }
import ./numbering as numbered { Numbering }
import ./shortlist
import ./triple { Triple }

// Ranking guesses until it finds an id, and rebuilding until it reaches a rank.
pub type Goal = id(Id) | rank(Rank)

// The rows have room for 126 guesses, and this rounds that up to whole vectors.
const lane_count = 128
const spare_lane = lane_count - 1

// The guesses so far at one position. Each row has its own stretch of `ids`, with 0 in place of a
// guess that it lacks or repeats. A search is reused without being cleared, since each row
// overwrites its whole stretch, and puts a 0 in the lane after it.
pub type Search { pub readonly ids: [Id; lane_count], pub readonly count: Int }
  // No row reaches this lane. But a symbol that no row lists is ranked by counting over all the
  // lanes, so anything but 0 here would be counted as a guess.
  claim @ids[spare_lane] == 0

// Where each row's stretch starts.
pub const four_at = 3
pub const three_at = four_at + 7
pub const two_at = three_at + 7
pub const one_at = two_at + 15
pub const anywhere_at = one_at + 31

pub inline fn Search.new() -> Search { Search { ids: [0; lane_count], count: 0 } }

// Starts again, after the guesses of the longest context.
pub inline fn Search.start(edit self, row: Triple) {
  claim @ids[..four_at] == ids_in(row), @count == triple.size(row)

  for lane in 0..four_at { @ids[lane] = triple.id_at(row, lane) }
  @count = triple.size(row)
}

// Tries a row's guesses. If one reaches the goal, it's promoted and returned. If that was an id,
// `count` is then its rank.
pub inline fn Search.try_row<n>(
  edit self,
  edit row: [u16; n],
  tag: u16,
  at: Int,
  goal: Goal,
  numbering: Numbering,
  seen: Seen,
) -> Id? {
  spec level = level_at(at)
  proved require at == start_of(level), tag == current_tag(seen, level)
  proved require is_current(row, level, numbering, seen)
  proved require @has_tried(level, numbering, seen), goal.is_beyond(level, numbering, seen)
  claim never panics
  claim @ids[..four_at] == (old @ids)[..four_at]
  claim if result is some(id) {
    @has_reached(goal, id, numbering, seen)
      and is_missed(id, level, numbering, seen)
      and not is_missed(id, level + 1, numbering, seen)
      and has_learned(row, level, id, numbering, seen)
  } else {
    row == old row
      and @has_tried(level + 1, numbering, seen)
      and goal.is_beyond(level + 1, numbering, seen)
  }

  ids = lanes.untried(row, tag, @ids[..at])
  untried = mask_where(ids, id => id != 0)
  proof {
    row_lists_its_level(@ids[..at], row, ids, level, numbering, seen)
    mask_counts_the_names(untried, ids, numbering)
    mirror.is_sound(row, level, numbering, seen)
  }

  match goal {
    :id(wanted) => {
      found = mask_where(ids, id => id == wanted)
      proof names_each_id(ids, wanted, numbering)
      if found != 0 {
        lane = found.trailing_zeros()
        proof found_lane_has_its_rank(ids, untried, found, wanted, level, numbering, seen)
        @count += 1 + (untried & (found - 1)).count_ones()
        prove id_of(guess_at(row, tag, lane)) == wanted
        lanes.promote(edit row, lane)
        proof mirror.promoting_learns(old row, row, lane, level, numbering, seen)
        return wanted
      }

      prove not ids.has(wanted)
    }
    :rank(rank) => if rank - @count <= untried.count_ones() {
      skipped = rank - @count - 1
      lane = if n == 8 { nth_of_eight(untried, skipped) } else { nth_set_bit(untried, skipped) }
      proof bits_count_the_names(untried, ids, lane, numbering)
      proof lane_has_its_rank(ids, lane, level, numbering, seen)
      id = id_of(row[lane])
      prove id == ids[lane], id == id_of(guess_at(row, tag, lane))
      lanes.promote(edit row, lane)
      proof mirror.promoting_learns(old row, row, lane, level, numbering, seen)
      return id
    }
  }

  proof names_join(@ids[..at], ids[..n - 1], numbering)
  @note(at, ids, numbering)
  prove @ids[..start_of(level + 1)] == (old @ids)[..at] + ids[..n - 1]
  none
}

// Counts a row's guesses as tried.
pub inline fn Search.note<n>(edit self, at: Int, ids: [Id; n], numbering: Numbering) {
  proved require 0 <= at, at + n <= spare_lane, 0 <= @count <= lane_count
  claim never panics
  claim every k in 0..lane_count {
    @ids[k] == if at <= k < at + n { ids[k - at] } else { (old @ids)[k] }
  }

  claim @count == old @count + named(ids, numbering).size

  for k in 0..n { @ids[at + k] = ids[k] }
  untried = mask_where(ids, id => id != 0)
  proof mask_counts_the_names(untried, ids, numbering)
  @count += untried.count_ones()
}

pub inline fn Search.tried_after_four(self) -> [Id; 8] {
  claim result == @ids[four_at..four_at + 8]

  var tried: [Id; 8] = [0; 8]
  for k in 0..8 { tried[k] = @ids[four_at + k] }
  tried
}

// Returns the position of the set bit that has `skipped` others below it.
inline fn nth_set_bit(mask: u64, skipped: Int) -> Int {
  claim if 0 <= skipped < bits_below(mask, 64) {
    has_bit(mask, result) and bits_below(mask, result) == skipped
  }

  var rest = mask
  spec var from = 0
  for cleared in 0..skipped {
    invariant if skipped < bits_below(mask, 64) { bits_below(mask, from) == cleared }

    proof next_set_bit(rest, mask, from)
    spec from = min(masks.first_set_bit(rest) + 1, 64)
    rest = masks.clear_first_set_bit(rest)
  }

  proof next_set_bit(rest, mask, from)
  masks.first_set_bit(rest)
}

// That loop's end is hard to predict, so the common rows of 8 lanes look the answer up.
inline fn nth_of_eight(mask: u64, skipped: Int) -> Int {
  proved require mask < 256, 0 <= skipped < mask.count_ones()
  claim never panics
  claim result == nth_set_bit(mask, skipped)

  Int(nth_bits[8 * Int(mask) + skipped])
}

const nth_bits: List<u8> = List.filled_by(256 * 8, at => u8(nth_set_bit(u64(at / 8), at % 8)))

// Once every row has been tried, the other symbols follow in order.
pub simd fn Search.rank_of_unlisted(self, id: Id, numbering: Numbering, seen: Seen) -> Rank {
  proved require @has_tried(level_count, numbering, seen),
    is_missed(id, level_count, numbering, seen)
  claim never panics
  claim result == model.rank_of(seen, numbering.symbol_of(id))

  symbol = numbering.symbol_of(id)
  proof counts_as_the_model_does(self, symbol, numbering, seen)
  proof model.rank_of_unlisted(seen, symbol)
  u32(@count + 1 + symbol - @listed(numbering).count(listed => listed < symbol))
}

pub simd fn Search.unlisted_guess(self, rank: Rank, numbering: Numbering, seen: Seen) -> Symbol {
  proved require @has_tried(level_count, numbering, seen), rank > @count
  claim never panics
  claim terminates
  claim model.rank_of(seen, result) == rank, not model.listed(seen, level_count).has(result)

  symbols = @listed(numbering)

  // Each listed symbol that's stepped over moves the answer up by one, which may step over more.
  unlisted_before = u32(rank - @count - 1)
  var symbol = unlisted_before
  loop {
    spec all = model.listed(seen, level_count)

    decreases unlisted_before + @count - symbol
    invariant symbol <= unlisted_before + shortlist.count_below(all, symbol)

    proof counts_as_the_model_does(self, Int(symbol) + 1, numbering, seen)
    proof model.rank_of_unlisted(seen, symbol)
    prove symbols.count(listed => listed <= symbol) == shortlist.count_below(all, Int(symbol) + 1)
    next = unlisted_before + u32(symbols.count(listed => listed <= symbol))
    if next == symbol { return symbol }
    symbol = next
  }
}

// An id of 0 becomes a symbol above all the real ones, so it's never below one of those.
inline fn Search.listed(self, numbering: Numbering) -> [u32; lane_count] {
  var symbols = [u32(0); lane_count]
  for k, id in @ids { symbols[k] = numbering.symbol_of(id) }
  symbols
}
