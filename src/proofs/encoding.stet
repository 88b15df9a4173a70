// The bits that ranks are encoded as.
part of codes

// A number's lowest `size` bits, highest first.
spec fn binary(number: u64, size: Int) -> [Bool] {
  opaque

  require size >= 0
  claim result.size == size, every k, bit in result { bit == has_bit(number, size - 1 - k) }

  range_list(0, size).map(k => has_bit(number, size - 1 - k))
}

spec fn gamma(number: Number) -> [Bool] { binary(u64(number), code_size(number)) }

spec fn bits_of(bytes: [u8]) -> [Bool] {
  opaque

  claim result.size == 8 * bytes.size,
    every k, bit in result { bit == (bits.bit_at(bytes, k) == 1) }

  range_list(0, 8 * bytes.size).map(k => bits.bit_at(bytes, k) == 1)
}

// The run that these ranks end in, which hasn't been written yet.
spec fn open_run(ranks: [Rank]) -> Int {
  opaque

  claim 0 <= result < max_run

  if ranks.last() == 1 { (open_run(ranks[..ranks.size - 1]) + 1) % max_run } else { 0 }
}

// The codes for the runs that have ended.
spec fn written(ranks: [Rank]) -> [Bool] {
  opaque
  last = ranks.last() else return []
  before = ranks[..ranks.size - 1]
  written(before) + codes_for(open_run(before), last)
}

spec fn codes_for(run: Run, rank: Rank) -> [Bool] {
  if rank > 1 {
    gamma(run + 1) + gamma(rank - 1)
  } else if run + 1 == max_run {
    gamma(max_run + 1)
  } else {
    []
  }
}

spec fn all_codes(ranks: [Rank]) -> [Bool] {
  written(ranks) + if open_run(ranks) > 0 { gamma(open_run(ranks) + 1) } else { [] }
}

// The bytes are the ranks' codes, padded with zeros.
pub spec fn encodes(bytes: [u8], ranks: [Rank]) -> Bool {
  opaque
  padding = 8 * bytes.size - all_codes(ranks).size
  0 <= padding < 8 and bits_of(bytes) == all_codes(ranks) + binary(0, padding)
}

// The bits that have been put after the header.
spec fn Bits.so_far(self, header: [u8]) -> [Bool] {
  require header.size <= @bytes.size

  bits_of(@bytes[header.size..]) + binary(@word, @pending)
}

spec fn has_taken(out: Bits, run: Int, header: [u8], ranks: [Rank]) -> Bool {
  opaque
  header.is_prefix_of(out.bytes) and out.so_far(header) == written(ranks) and run == open_run(ranks)
}

proof fn writes_one_more(ranks: [Rank], rank: Rank) {
  claim written(ranks + [rank]) == written(ranks) + codes_for(open_run(ranks), rank)
  claim open_run(ranks + [rank]) == if rank == 1 { (open_run(ranks) + 1) % max_run } else { 0 }
}

proof fn writes_hits(ranks: [Rank], hits: [Rank]) {
  run = open_run(ranks) + hits.size

  require hits.size <= max_run, every rank in hits { rank == 1 }
  decreases hits.size

  claim open_run(ranks + hits) == run % max_run
  claim written(ranks + hits)
    == written(ranks) + if run >= max_run { gamma(max_run + 1) } else { [] }

  if not hits.is_empty() { writes_hits(ranks, hits[..hits.size - 1]) }
}

proof fn binaries_join(high: u64, high_size: Int, low: u64, low_size: Int) {
  require 0 <= high_size, 0 <= low_size, high_size + low_size < 64, low >> low_size == 0
  claim binary((high <<% low_size) | low, high_size + low_size)
    == binary(high, high_size) + binary(low, low_size)

  prove every k in 0..64 {
    has_bit((high <<% low_size) | low, k)
      == if k < low_size { has_bit(low, k) } else { has_bit(high, k - low_size) }
  } by bits
}

proof fn codes_join(run: Number, miss: Number) {
  (code, size) = ((u64(run) <<% code_size(miss)) | u64(miss), code_size(run) + code_size(miss))

  require run <= max_run

  claim size <= 56, code >> size == 0, binary(code, size) == gamma(run) + gamma(miss)

  binaries_join(u64(run), code_size(run), u64(miss), code_size(miss))
}

// The word's whole bytes go in the list, and its lowest bits are left.
proof fn whole_bytes_are_stored(before: [u8], stored: [u8], word: u64, filled: Int) {
  require 0 < filled < 64, stored.size == 8, stored.load_be64(0) == word <<% (64 - filled)
  claim bits_of(before + stored[..filled / 8]) + binary(word, filled % 8)
    == bits_of(before) + binary(word, filled)

  loads_bits(stored)
  prove every k in 0..64 {
    k >= filled or has_bit(word <<% (64 - filled), 63 - k) == has_bit(word, filled - 1 - k)
  } by bits

  prove bits_of(stored[..filled / 8]) == binary(word, filled)[..filled / 8 * 8]
}

proof fn loads_bits(bytes: [u8]) {
  require bytes.size == 8
  claim every k in 0..64 {
    has_bit(bytes.load_be64(0), 63 - k) == (bits.bit_at(bytes, k) == 1)
  }
}
