// What printed ranks look like, and why they read back.
part of numbers

// The text for the first ranks of a passage that has `count`.
pub spec fn printed(ranks: [Rank], count: Int) -> [u8] {
  opaque

  claim ends_a_word(result), every byte in result { byte < 128 }

  last = ranks.last() else return []
  is_line_end = ranks.size % ranks_per_line == 0 or ranks.size == count
  printed(ranks[..ranks.size - 1], count) + decimal(last) + [if is_line_end { '\n' } else { ' ' }]
}

// The rank that each word of a text stands for, or 0 for a word that isn't one.
pub spec fn ranks_in(text: [u8]) -> [u32] { word_values(without_mark(text)) }

pub proof fn printed_ranks_read_back(ranks: [Rank], count: Int) {
  claim ranks_in(printed(ranks, count)) == ranks

  if ranks.last() is some(last) {
    (before, text) = (ranks[..ranks.size - 1], printed(ranks, count))
    item = decimal(last) + [text[text.size - 1]]
    printed_ranks_read_back(before, count)
    values_join(printed(before, count), item)
    an_item_reads_back(last, text[text.size - 1])
  }
}

spec fn spaced(ranks: [Rank]) -> [u8] {
  last = ranks.last() else return []
  spaced(ranks[..ranks.size - 1]) + decimal(last) + [' ']
}

proof fn prints_a_line(earlier: [Rank], line: [Rank], count: Int) {
  end = earlier.size + line.size

  require 0 < line.size <= ranks_per_line - earlier.size % ranks_per_line, end <= count

  claim printed(earlier + line, count)
    == printed(earlier, count)
      + if end % ranks_per_line == 0 or end == count {
        spaced(line).with_item_at(spaced(line).size - 1, '\n')
      } else {
        spaced(line)
      }

  if line.size > 1 { prints_a_line(earlier, line[..line.size - 1], count) }
}

proof fn an_item_reads_back(rank: Rank, space: u8) {
  require space.is_space()
  claim word_values(decimal(rank) + [space]) == [rank]

  decimal_back(rank)
}

spec fn without_mark(text: [u8]) -> [u8] {
  opaque
  if text.size >= 3 and text[0] == 0xef and text[1] == 0xbb and text[2] == 0xbf {
    text[3..]
  } else {
    text
  }
}

spec fn word_values(text: [u8]) -> [u32] {
  opaque

  decreases text.size
  claim result.size <= text.size

  if text.is_empty() { return [] }
  if text[0].is_space() { return word_values(text[1..]) }
  [value_of(text[..word_size(text)])] + word_values(text[word_size(text)..])
}

spec fn word_size(text: [u8]) -> Int { text.find_where(byte => byte.is_space()) else text.size }

spec fn value_of(word: [u8]) -> u32 {
  opaque
  if word.parse_digits(10) is some(number) and 1 <= number <= symbol_count {
    u32(number)
  } else {
    0
  }
}

pub spec fn ends_a_word(text: [u8]) -> Bool { text.is_empty() or text[text.size - 1].is_space() }

proof fn values_join(first: [u8], second: [u8]) {
  require ends_a_word(first)
  decreases first.size
  claim word_values(first + second) == word_values(first) + word_values(second)

  if not first.is_empty() {
    prove word_size(first + second) == word_size(first)
    skipped = max(word_size(first), 1)
    values_join(first[skipped..], second)
  }
}

// What follows whitespace makes no difference to the ranks before it.
pub proof fn ranks_join(first: [u8], second: [u8]) {
  require ends_a_word(first)
  claim ranks_in(first + second)
    == ranks_in(first) + if first.is_empty() { ranks_in(second) } else { word_values(second) }

  if not first.is_empty() { values_join(without_mark(first), second) }
}

// The list has gained the ranks that the text has.
pub spec fn has_added(before: [Rank], after: [Rank], old_text: [u8], new_text: [u8]) -> Bool {
  before.is_prefix_of(after) and ranks_in(new_text) == ranks_in(old_text) + after[before.size..]
}

proof fn reads_one_digit(text: [u8]) {
  require text.size >= 2, text[0] is '1'..='9', text[1] == ' '
  claim word_values(text) == [u32(text[0] - '0')] + word_values(text[2..])

  prove word_size(text) == 1
}
