// A row of four lanes, as in lanes.stet, that's kept in one u64. Every character needs one of these
// rows, and ordinary registers answer sooner than vectors do. Nothing here branches.
import ./lanes { Id, id_mask, id_of, mask_if, max_hits, one_hit }

pub type Triple = u64

// Multiplying by this copies a number to the lane of each guess.
const each_guess: u64 = 0x0001_0001_0001
const tag_shift = 48
const guess_bits: u64 = 0xffff * each_guess

// Returns the row if it belongs to the context with this tag, and otherwise an empty one that does.
pub inline fn for_tag(row: Triple, tag: u16) -> Triple {
  empty = u64(tag) << tag_shift
  empty | (row & mask_if((row ^ empty) >> tag_shift == 0))
}

pub type Lane = Int where 0 <= it < 3

pub inline fn id_at(row: Triple, lane: Lane) -> Id { id_of(u16.wrap(row >> (16 * lane))) }

pub inline fn size(row: Triple) -> Int {
  (((row & (id_mask * each_guess)) + id_mask * each_guess) & (one_hit * each_guess)).count_ones()
}

// Counts a hit for the guess in this lane, as `Row.reward` does.
pub inline fn promote(row: Triple, lane: Lane) -> Triple {
  entry = ((row >> (16 * lane)) & 0xffff) + one_hit
  moved = move_forward(row, entry, (u64(0x1_0000) << (16 * lane)) - 1)
  halve_if(moved, entry >= max_hits * one_hit)
}

// The same as `promote(row, 0)`, in half the steps.
pub inline fn promote_first(row: Triple) -> Triple {
  counted = row + one_hit
  halve_if(counted, u16.wrap(counted) >= max_hits * one_hit)
}

// Adds a guess that the row lacks, in place of its last one.
pub inline fn insert(row: Triple, id: Id) -> Triple {
  move_forward(row, u64(id) | one_hit, guess_bits)
}

// Promotes or inserts the id. Also returns the lane that it was in, or 3 if it's new.
pub inline fn reward(row: Triple, id: Id) -> (Triple, Int) {
  differences = (row ^ (u64(id) * each_guess)) & (id_mask * each_guess)
  found = ~(differences + id_mask * each_guess) & (one_hit * each_guess)
  hits_at = (found | (1 << 60)).trailing_zeros()
  hits = (((row & guess_bits) >> (hits_at & 63)) & 15) + 1
  moved = move_forward(row, u64(id) + hits * one_hit, ((found << 4) -% 1) & guess_bits)
  (halve_if(moved, hits == max_hits), hits_at >> 4)
}

// Puts the entry ahead of each guess that has no more hits than it does, and moves those back. The
// last lane of `span` is overwritten, and those after it are left alone.
inline fn move_forward(row: Triple, entry: u64, span: u64) -> Triple {
  require entry < 0x2_0000

  // A guess has more hits than the entry if adding this carries out of its four bits.
  room = ~(entry >> 12) & 15
  carries = (((row >> 12) & 0xf_000f) + room * 0x1_0001) & 0x10_0010
  ahead = (carries >> 4) * 0xffff
  behind = ((row & ~ahead) <<% 16) | (entry * (ahead + 1))
  row ^ ((row ^ behind) & span & ~ahead)
}

inline fn halve_if(row: Triple, is_due: Bool) -> Triple {
  halved = (row >> 1) & (7 * one_hit * each_guess)
  row ^ ((row ^ halved) & (15 * one_hit * each_guess) & mask_if(is_due))
}
