// Packs ranks into bits, with a run code and a prefix code.
//
// Most ranks are 1, so the ranks are written as pairs:
//
//   the run    how many first guesses in a row were right, plus 1
//   the miss   the rank that ended the run, minus 1
//
// A run has no miss if it ends the passage or is `max_run` long. Both numbers are in Elias's gamma
// code, which is the number in binary after a 0 for each digit but the first: 1, 010, 011, 00100…
// A code that's fitted to the passage would save up to 5% on a novel, but its table would outweigh
// a sentence. The bits fill each byte from the top, and the last byte is padded with zeros.

must not panic

import cursor/bits
import ./alphabet { Rank, symbol_count }

// Without a limit, a few hostile bytes could stand for more ranks than memory holds.
const max_run = 255

// The most zeros that a number starts with, which is enough for the largest rank.
const max_zeros = 20

// The bits run out, hold a number that can't be there, or go on after the last rank.
pub data Damaged {}

pub fn encode(ranks: [Rank]) -> List<u8> {
  tested claim decode(result, ranks.size) == ranks

  var output = bits.Writer.new(), run = 0
  for rank in ranks {
    if rank == 1 {
      run += 1
      if run < max_run { continue }
    }

    put_number(edit output, run + 1)
    if rank > 1 { put_number(edit output, rank - 1) }
    run = 0
  }

  if run > 0 { put_number(edit output, run + 1) }
  output.finish()
}

// Reads `count` ranks, which have to take up all of the input.
pub fn decode(input: [u8], count: Size) -> List<Rank> fails Damaged {
  claim if succeeds { result.size == count }

  // A small file can't stand for a huge passage.
  claim if succeeds { count <= 256 * input.size }

  var reader = bits.reader(input), ranks = List<Rank>()
  while ranks.size < count {
    invariant ranks.size <= count and ranks.size <= 32 * reader.position

    run = read_number(edit reader) - 1
    if run > max_run or run > count - ranks.size { fail Damaged {} }
    ranks.grow_by(run, 1)
    if run < max_run and ranks.size < count {
      miss = read_number(edit reader) + 1
      if miss > symbol_count { fail Damaged {} }
      ranks.push(u32(miss))
    }
  }

  if reader.align() != 0 or reader.remaining() > 0 { fail Damaged {} }
  ranks
}

type Number = Int where 1 <= it < 2 << max_zeros

fn put_number(edit output: bits.Writer, number: Number) {
  width = u64(number).bit_width()
  output.put(0, width - 1)
  output.put(number, width)
}

inline fn read_number(edit reader: bits.Reader) -> Number fails Damaged {
  claim if succeeds and result <= max_run + 1 {
    result <= 32 * (reader.position - old reader.position)
  }

  ahead = reader.peek()
  zeros = ahead.leading_zeros()
  if zeros > max_zeros { fail Damaged {} }
  reader.skip(2 * zeros + 1) catch _ { fail Damaged {} }
  Int(ahead >> (63 - 2 * zeros))
}
