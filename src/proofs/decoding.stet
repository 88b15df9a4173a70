// The ranks that bits are decoded as, and why those are the ones that were encoded.
part of codes

// The ranks from this position on. If the bits are damaged, these end in a 0.
pub spec fn decoded(input: [u8], position: Int, left: Int) -> [u32] {
  opaque

  decreases (left, 8 * input.size - position)
  claim result.has(0) or result.size <= 32 * (8 * input.size - position)

  if not (0 <= position <= 8 * input.size) { return [0] }
  if left <= 0 {
    return if is_padding(input, position) { [] } else { [0] }
  }

  number = next_number(input, position) else return [0]
  (run, after_run) = (number - 1, position + code_size(number))
  if run > max_run or run > left { return [0] }
  if run == max_run or run == left { return ones(run) + decoded(input, after_run, left - run) }

  miss = next_number(input, after_run) else return [0]
  if miss >= symbol_count { return [0] }
  ones(run) + [u32(miss + 1)] + decoded(input, after_run + code_size(miss), left - run - 1)
}

spec fn ones(count: Int) -> [u32] {
  opaque

  require count >= 0
  claim result.size == count, every rank in result { rank == 1 }

  range_list(0, count).map(_ => u32(1))
}

spec fn next_number(input: [u8], position: Int) -> Number? {
  opaque

  require 0 <= position <= 8 * input.size
  claim if result is some(number) { position + code_size(number) <= 8 * input.size }

  number = try number_in(bits.peek_at(input, position))
  if position + code_size(number) <= 8 * input.size { number } else { none }
}

spec fn number_in(ahead: u64) -> Number? {
  claim if result is some(number) { code_size(number) == 2 * ahead.leading_zeros() + 1 }

  zeros = ahead.leading_zeros()
  if zeros > max_zeros { none } else { Int(ahead >> (63 - 2 * zeros)) }
}

pub proof fn decoding_undoes_encoding(input: [u8], ranks: [Rank]) {
  require encodes(input, ranks)
  claim decoded(input, 0, ranks.size) == ranks

  decodes_the_rest(input, ranks, 0)
}

proof fn decodes_the_rest(input: [u8], ranks: [Rank], done: Int) {
  require encodes(input, ranks), 0 <= done <= ranks.size, open_run(ranks[..done]) == 0
  decreases ranks.size - done
  claim decoded(input, written(ranks[..done]).size, ranks.size - done) == ranks[done..]

  before = written(ranks[..done])
  run = min(ranks[done..].find_where(rank => rank != 1) else ranks.size - done, max_run)
  end = done + run
  prove ranks[done..end] == ones(run), ranks[..done] + ranks[done..end] == ranks[..end]
  writes_hits(ranks[..done], ranks[done..end])
  starts_with_written(input, ranks, done)
  unfold decoded(input, before.size, ranks.size - done)
  if run == max_run {
    starts_with_written(input, ranks, end)
    reads_a_number(input, before, run + 1)
    decodes_the_rest(input, ranks, end)
  } else if end == ranks.size {
    prove ranks[..end] == ranks
    ends_in_padding(input, ranks)
    if run > 0 {
      reads_a_number(input, before, run + 1)
      unfold decoded(input, all_codes(ranks).size, 0)
    }
  } else {
    prove ranks[..end] + [ranks[end]] == ranks[..end + 1], ranks[end] > 1
    writes_one_more(ranks[..end], ranks[end])
    starts_with_written(input, ranks, end + 1)
    reads_a_number(input, before, run + 1)
    reads_a_number(input, before + gamma(run + 1), ranks[end] - 1)
    decodes_the_rest(input, ranks, end + 1)
  }
}

proof fn starts_with_written(input: [u8], ranks: [Rank], done: Int) {
  require encodes(input, ranks), 0 <= done <= ranks.size
  decreases ranks.size - done
  claim written(ranks[..done]).is_prefix_of(bits_of(input))

  if done < ranks.size { starts_with_written(input, ranks, done + 1) }
}

proof fn ends_in_padding(input: [u8], ranks: [Rank]) {
  end = all_codes(ranks).size

  require encodes(input, ranks)

  claim all_codes(ranks).is_prefix_of(bits_of(input)), is_padding(input, end)

  prove every k in end..8 * input.size { not bits_of(input)[k] }

  same_top_bits(bits.peek_at(input, end), 0, 8)
}

proof fn reads_a_number(input: [u8], before: [Bool], number: Number) {
  require (before + gamma(number)).is_prefix_of(bits_of(input))
  claim next_number(input, before.size) == number

  (ahead, size) = (bits.peek_at(input, before.size), code_size(number))

  same_top_bits(ahead, u64(number), size)
  prove if ahead >> (64 - size) == u64(number) { 2 * ahead.leading_zeros() + 1 == size } by bits
}

proof fn same_top_bits(word: u64, number: u64, size: Int) {
  require 0 < size < 64, number >> size == 0
  require every k in 0..size { has_bit(word, 63 - k) == has_bit(number, size - 1 - k) }
  claim word >> (64 - size) == number

  top = word >> (64 - size)

  same_bits_from(top, number, 0)
}

proof fn same_bits_from(one: u64, other: u64, low: Int) {
  require 0 <= low < 64, every k in 0..64 { has_bit(one, k) == has_bit(other, k) }
  decreases 64 - low
  claim one >> low == other >> low

  if low < 63 { same_bits_from(one, other, low + 1) }
}
