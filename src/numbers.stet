// Ranks as plain numbers, which a class can read, copy and change.
part proofs/numbers

import ./alphabet { Rank, symbol_count }

const ranks_per_line = 25

// `position` counts the numbers from 1.
pub data NotARank { position: Int }

NotARank is Shown {
  fn text(self) -> Text {
    "item {@position} isn't a whole number from 1 to {symbol_count.with_commas()}"
  }
}

// Writes a passage's ranks some at a time.
pub type Writer {
  pub readonly count: Size,
  written: Size = 0,
  // The latest ranks' text is the first `size` bytes.
  buffer: List<u8> = [],
  size: Size = 0,
  pub readonly ranks: ProofOnly<List<Rank>> = proof_only([]),
}
  claim @written == @ranks.size, @size <= @buffer.size

pub fn Writer.new(count: Size) -> Writer { Writer { count } }

// The digits of the largest rank, and a space.
const max_item_bytes = 8

// The digits and the space for each rank below 1,000, with the first in the lowest byte.
const short_items: List<u32> = List.filled_by(1000, rank => short_item(u32(rank)))

fn short_item(rank: u32) -> u32 {
  (hundreds, tens, ones) = (rank / 100 % 10 + '0', rank / 10 % 10 + '0', rank % 10 + '0')
  last_two = ones + 0x100 * u32(' ')
  if rank < 10 { return last_two }
  if rank < 100 { tens + 0x100 * last_two } else { hundreds + 0x100 * tens + 0x1_0000 * last_two }
}

// Makes the text for the next ranks, in place of the last.
pub fn Writer.write(edit self, ranks: [Rank]) {
  require @written + ranks.size <= @count
  claim never panics
  claim terminates

  // The texts add up to the same, however the ranks are cut up.
  claim @ranks == old @ranks + ranks, @count == old @count
  claim printed(old @ranks, @count) + @text() == printed(@ranks, @count)

  @buffer.grow_to(max_item_bytes * ranks.size, 0)
  edit buffer = @buffer[..]
  var done: Size = 0, size: Size = 0
  while done < ranks.size {
    invariant done <= ranks.size, size <= max_item_bytes * done, @written == old @written + done

    // The buffer has what the ranks that are done add to the text.
    invariant printed(@ranks, @count) + buffer[..size] == printed(@ranks + ranks[..done], @count)

    line = ranks[done..].first_items(ranks_per_line - @written % ranks_per_line)
    line_size =
      put_line(edit buffer[size..], line, @written, @count, proof_only(@ranks + ranks[..done]))
    size += line_size
    done += line.size
    @written += line.size
  }

  @size = size
  @ranks = proof_only(@ranks + ranks)
}

pub fn Writer.text(self) -> [u8] { @buffer[..@size] }

// Writes ranks that all belong on one line, and returns their text's size.
inline fn put_line(
  edit buffer: [u8],
  line: [Rank],
  written: Size,
  count: Size,
  earlier: ProofOnly<List<Rank>>,
) -> Size {
  proved require written == earlier.size, 0 < line.size <= ranks_per_line - written % ranks_per_line
  proved require max_item_bytes * line.size <= buffer.size, written + line.size <= count
  claim never panics
  claim result <= max_item_bytes * line.size
  claim printed(earlier, count) + buffer[..result] == printed(earlier + line, count)

  var size: Size = 0
  for at, rank in line {
    invariant at <= size <= max_item_bytes * at, buffer[..size] == spaced(line[..at])

    item_size = put_item(edit buffer[size..], rank)
    size += item_size
  }

  proof prints_a_line(earlier, line, count)
  end = written + line.size
  if end % ranks_per_line == 0 or end == count { buffer[size - 1] = '\n' }
  size
}

// Returns the item's size, though it may write more than that.
inline fn put_item(edit buffer: [u8], rank: Rank) -> Size {
  proved require buffer.size >= max_item_bytes
  claim never panics
  claim result <= max_item_bytes, buffer[..result] == decimal(rank) + [' ']

  if short_items.get(rank) is some(item) {
    buffer.store_le32(0, item)
    prove item == short_item(rank)
    return 2 + Int(rank >= 10) + Int(rank >= 100)
  }

  long_item = "{rank} "
  buffer[..long_item.size].copy_from(long_item)
  long_item.size
}

pub fn write(ranks: [Rank]) -> Text {
  claim result == printed(ranks, ranks.size)

  var writer = Writer.new(ranks.size)
  writer.write(ranks)
  writer.text().utf8() else panic("digits and whitespace are UTF-8")
}

// Reads numbers that are separated by spaces or line breaks, from a text that comes in pieces.
pub type Reader {
  // What follows the last whitespace so far. The next piece may go on with it.
  unfinished: List<u8> = [],
  has_started: Bool = false,
  count: Size = 0,
  // The text whose ranks it has given.
  pub readonly finished: ProofOnly<List<u8>> = proof_only([]),
}

// All of the text so far.
pub spec fn Reader.text(self) -> [u8] { @finished + @unfinished }

// It hasn't failed, or been told that the text has ended.
pub spec fn Reader.is_open(self) -> Bool {
  ends_a_word(@finished) and @has_started == (@finished.size > 0)
}

pub fn Reader.new() -> Reader { Reader {} }

// Appends the ranks that this piece completes.
pub fn Reader.read(edit self, piece: [u8], edit ranks: List<Rank>) {
  proved require @is_open()
  claim if succeeds {
    @is_open()
      and @text() == (old self).text() + piece
      and has_added(old ranks, ranks, old @finished, @finished)
  }

  claim if fails {
    every whole: List<u8> {
      if ((old self).text() + piece).is_prefix_of(whole) { ranks_in(whole).has(0) }
    }
  }

  last_space = piece.find_last_where(byte => byte.is_space()) else return @unfinished.extend(piece)
  @unfinished.extend(piece[..=last_space])
  prove every whole: List<u8> {
    if @text().is_prefix_of(whole) and ranks_in(@text()).has(0) { ranks_in(whole).has(0) }
  } by {
    ranks_join(@text(), whole[@text().size..])
  }

  @finish(edit ranks)
  @unfinished.extend(piece[last_space + 1..])
}

// Appends the rank that the text ended with, if no whitespace followed it.
pub fn Reader.finish(edit self, edit ranks: List<Rank>) {
  proved require @is_open()
  claim @finished == (old self).text()
  claim if succeeds {
    @has_started
      and @unfinished.is_empty()
      and has_added(old ranks, ranks, old @finished, @finished)
  }

  claim if fails { ranks_in(@finished).has(0) }

  text = if @has_started {
    @unfinished[..]
  } else {
    @unfinished.strip_prefix("\u{feff}") else @unfinished[..]
  }

  prove ranks_in(@text()) == ranks_in(@finished) + word_values(text) by {
    ranks_join(@finished, @unfinished)
  }

  @finished = proof_only(@text())
  size_before = ranks.size
  is_valid = append_ranks(text, edit ranks)
  @count += ranks.size - size_before
  if not is_valid { fail NotARank { position: @count + 1 } }
  @unfinished.clear()
  @has_started = true
}

// Returns false at the first word that isn't a rank.
fn append_ranks(text: [u8], edit ranks: List<Rank>) -> Bool {
  claim never panics
  claim terminates
  claim if result { ranks == old ranks + word_values(text) } else { word_values(text).has(0) }

  var at: Size = 0
  while at < text.size {
    invariant at <= text.size, ranks + word_values(text[at..]) == old ranks + word_values(text)

    // Nearly every rank is one digit.
    if text[at] is '1'..='9' and text.get(at + 1) == ' ' {
      proof reads_one_digit(text[at..])
      ranks.push(text[at] - '0')
      at += 2
    } else if text[at].is_space() {
      at += 1
    } else {
      size = text[at..].find_where(byte => byte.is_space()) else text.size - at
      ranks.push(parse_rank(text[at..at + size]) else return false)
      at += size
    }
  }

  true
}

fn parse_rank(word: [u8]) -> Rank? {
  claim if result is some(rank) { value_of(word) == rank } else { value_of(word) == 0 }

  Rank.of(try u32.of(try word.parse_digits(10)))
}
