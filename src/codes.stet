// Packs ranks into bits, with a run code and a prefix code.
//
// Most ranks are 1, so the ranks are written as pairs:
//
//   the run    how many first guesses in a row were right, plus 1
//   the miss   the rank that ended the run, minus 1
//
// A run has no miss if it ends the passage or is `max_run` long. Both numbers are in Elias's gamma
// code, which is the number in binary after a 0 for each digit but the first: 1, 010, 011, 00100…
// A code that's fitted to the passage would save up to 5% on a novel, but its table would outweigh
// a sentence. The bits fill each byte from the top, and the last byte is padded with zeros.

must not panic

part proofs/encoding, proofs/decoding

import masks
import cursor/bits
import ./alphabet { Rank, symbol_count }

// Without a limit, a few hostile bytes could stand for more ranks than memory holds.
const max_run = 255

// The most zeros that a number starts with, which is enough for the largest rank.
const max_zeros = 20

// The bits run out, hold a number that can't be there, or go on after the last rank.
pub data Damaged {}

type Run = Int where 0 <= it < max_run

// The bits that don't fill a byte yet are the lowest `pending` of `word`.
type Bits { bytes: List<u8>, word: u64 = 0, pending: Int where 0 <= it < 8 = 0 }

// Takes a passage's ranks some at a time.
pub type Encoder {
  out: Bits,
  // The right first guesses since the last run was written.
  run: Run = 0,
  pub readonly header: ProofOnly<List<u8>>,
  pub readonly ranks: ProofOnly<List<Rank>> = proof_only([]),
}
  claim has_taken(@out, @run, @header, @ranks)

// The codes go after these bytes.
pub fn Encoder.new(take bytes: List<u8>) -> Encoder {
  Encoder { header: proof_only(bytes), out: Bits { bytes } }
}

pub simd fn Encoder.add(edit self, ranks: [Rank]) {
  claim @ranks == old @ranks + ranks, @header == old @header

  var rest = ranks
  while not rest.is_empty() {
    group = rest.first_items(64)
    @add_group(group)
    rest = rest[group.size..]
  }
}

inline fn Encoder.add_group(edit self, group: [Rank]) {
  require group.size <= 64
  claim @ranks == old @ranks + group, @header == old @header

  // Where a run ends is hard to predict, so this finds all of a group's misses at once.
  var misses = find_misses(group), run_start = 0
  while misses != 0 {
    // The bits that are left are the misses still to be written.
    invariant every k in 0..64 {
      has_bit(misses, k) == (run_start <= k < group.size and group[k] > 1)
    }

    at = masks.first_set_bit(misses)
    misses = masks.clear_first_set_bit(misses)
    @add_hits(group[run_start..at])
    @add_miss(group[at])
    run_start = at + 1
  }

  @add_hits(group[run_start..])
}

pub fn Encoder.finish(take self) -> List<u8> {
  // It makes no difference how the ranks were cut up.
  claim @header.is_prefix_of(result), encodes(result[@header.size..], @ranks)

  (header, ranks, run) = (@header, @ranks, @run)
  var out = take @out
  if run > 0 { out.put(u64(run + 1), code_size(run + 1), header) }
  prove out.so_far(header) == all_codes(ranks)
  if out.pending > 0 { out.put(0, 8 - out.pending, header) }
  take out.bytes
}

// Returns a bit for each rank that isn't 1.
inline fn find_misses(group: [Rank]) -> u64 {
  claim every k in 0..64 { has_bit(result, k) == (k < group.size and group[k] > 1) }

  // Only this form becomes vector code.
  if group.size == 64 { return masks.bitmask_x64(k => group[k] > 1) }
  masks.bitmask_x64(k => k < group.size and group[k] > 1)
}

inline fn Encoder.add_hits(edit self, hits: [Rank]) {
  require hits.size <= max_run
  proved require every rank in hits { rank == 1 }
  claim @ranks == old @ranks + hits, @header == old @header

  run = @run + hits.size
  if run < max_run {
    @run = run
  } else {
    @out.put(max_run + 1, code_size(max_run + 1), @header)
    @run = run - max_run
  }

  proof writes_hits(@ranks, hits)
  @ranks = proof_only(@ranks + hits)
}

inline fn Encoder.add_miss(edit self, rank: Rank) {
  require rank > 1
  claim @ranks == old @ranks + [rank], @header == old @header

  (run, miss) = (@run + 1, rank - 1)
  proof codes_join(run, miss)
  @out.put((u64(run) <<% code_size(miss)) | u64(miss), code_size(run) + code_size(miss), @header)
  @run = 0

  proof writes_one_more(@ranks, rank)
  @ranks = proof_only(@ranks + [rank])
}

inline fn Bits.put(edit self, code: u64, size: Int, header: ProofOnly<List<u8>>) {
  require 1 <= size <= 56
  proved require code >> size == 0, header.is_prefix_of(@bytes)
  claim header.is_prefix_of(@bytes), @pending == (old @pending + size) % 8
  claim @so_far(header) == (old self).so_far(header) + binary(code, size)

  proof binaries_join(@word, @pending, code, size)
  @word = (@word <<% size) | code
  filled = @pending + size

  // Writing all eight bytes, and dropping those that aren't finished, needs no branch.
  kept = @bytes.size + filled / 8
  @bytes.put_be64(@word <<% (64 - filled))
  spec (before, stored) = ((old @bytes)[header.size..], @bytes[old @bytes.size..])
  proof whole_bytes_are_stored(before, stored, @word, filled)
  @bytes.truncate(kept)
  @pending = filled % 8
}

// A number's code is the number itself, in this many bits.
inline fn code_size(number: Number) -> Int { 2 * u64(number).bit_width() - 1 }

pub fn encode(ranks: [Rank]) -> List<u8> {
  claim encodes(result, ranks), decode(result, ranks.size) == ranks

  var encoder = Encoder.new([])
  encoder.add(ranks)
  bytes = encoder.finish()
  proof decoding_undoes_encoding(bytes, ranks)
  bytes
}

// Gives a passage's ranks some at a time.
pub type Decoder { input: [u8], pub readonly position: Size = 0, pub readonly left: Size }
  where position <= 8 * input.size

pub spec fn Decoder.rest(self) -> [u32] { decoded(@input, @position, @left) }

// The `count` ranks have to take up all of the input.
pub fn Decoder.new(input: [u8], count: Size) -> Decoder { Decoder { input, left: count } }

// Appends at least `wanted` ranks, or else all that are left.
pub fn Decoder.read(edit self, wanted: Size, edit ranks: List<Rank>) fails Damaged {
  claim never panics
  claim terminates
  claim if succeeds { ranks.size - old ranks.size == old @left - @left }
  claim if succeeds { old @left - @left >= min(wanted, old @left) }

  // It makes no difference how many are wanted at a time.
  claim if succeeds {
    ranks + @rest() == old ranks + (old self).rest()
  } else {
    (old self).rest().has(0)
  }

  claim if succeeds and @left == 0 { @rest().is_empty() }

  // A small file can't stand for a huge passage.
  claim if succeeds { old @left - @left <= 32 * (@position - old @position) }

  var position = @position, left = @left
  while left > 0 and @left - left < wanted {
    invariant position <= 8 * @input.size
    invariant ranks + decoded(@input, position, left) == old ranks + @rest()

    proof unfold decoded(@input, position, left)
    run = read_number(@input, edit position) - 1
    if run > max_run or run > left { fail Damaged {} }
    append_run(run, edit ranks)
    left -= run
    if run < max_run and left > 0 {
      miss = read_number(@input, edit position) + 1
      if miss > symbol_count { fail Damaged {} }
      ranks.push(u32(miss))
      left -= 1
    }
  }

  if left == 0 and not is_padding(@input, position) { fail Damaged {} }
  (@position, @left) = (position, left)
}

// Returns whether all that's left is less than a byte of zeros.
fn is_padding(input: [u8], position: Size) -> Bool {
  8 * input.size - position < 8 and bits.peek_at(input, position) >> 56 == 0
}

pub fn decode(input: [u8], count: Size) -> List<Rank> fails Damaged {
  claim if succeeds { result.size == count }
  claim if succeeds { count <= 256 * input.size }
  claim if succeeds { result == decoded(input, 0, count) } else { decoded(input, 0, count).has(0) }

  var decoder = Decoder.new(input, count), ranks = List<Rank>()
  decoder.read(count, edit ranks)
  ranks
}

// A short run takes the same steps whatever its length, which is hard to predict.
inline fn append_run(run: Size, edit ranks: List<Rank>) {
  claim ranks == old ranks + ones(run)

  size = ranks.size + run
  if run <= 16 { ranks.grow_by(16, 1) } else { ranks.grow_by(run, 1) }
  ranks.truncate(size)
}

type Number = Int where 1 <= it < 2 << max_zeros

inline fn read_number(input: [u8], edit position: Size) -> Number fails Damaged {
  proved require position <= 8 * input.size
  claim if succeeds {
    next_number(input, old position) == result and position == old position + code_size(result)
  } else {
    next_number(input, old position) is none
  }

  claim if succeeds and result <= max_run + 1 { result <= 32 * (position - old position) }

  ahead = bits.peek_at(input, position)
  zeros = ahead.leading_zeros()
  end = position + 2 * zeros + 1
  if zeros > max_zeros or end > 8 * input.size { fail Damaged {} }
  position = end
  Int(ahead >> (63 - 2 * zeros))
}
