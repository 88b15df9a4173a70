// Ranks as plain numbers, which a class can read, copy and change.
import ./alphabet { Rank, symbol_count }

const ranks_per_line = 25

// `position` counts the numbers from 1.
pub data NotARank { position: Int }

NotARank is Shown {
  fn text(self) -> Text {
    "item {@position} isn't a whole number from 1 to {symbol_count.with_commas()}"
  }
}

// Writes a passage's ranks some at a time.
pub type Writer { count: Size, written: Size = 0, buffer: List<u8> = [] }

pub fn Writer.new(count: Size) -> Writer { Writer { count } }

// The digits of the largest rank, and a space.
const max_item_bytes = 8

// The digits and the space for each rank below 1,000, with the first in the lowest byte.
const short_items: List<u32> = List.filled_by(1000, rank => u32("{rank} ".bytes.load_le64_padded()))

// Returns the text for the next ranks.
pub fn Writer.write(edit self, ranks: [Rank]) -> edit [u8] {
  @buffer.grow_to(max_item_bytes * ranks.size, 0)
  edit buffer = @buffer[..]
  var rest = ranks, size: Size = 0
  while not rest.is_empty() {
    line = rest.first_items(ranks_per_line - @written % ranks_per_line)
    for rank in line { size += put_item(edit buffer[size..], rank) }
    rest = rest[line.size..]
    @written += line.size
    if @written % ranks_per_line == 0 or @written == @count { buffer[size - 1] = '\n' }
  }

  @buffer[..size]
}

// Returns the item's size, though it may write more than that.
inline fn put_item(edit buffer: [u8], rank: Rank) -> Size {
  if short_items.get(rank) is some(item) {
    buffer.store_le32(0, item)
    return 2 + Int(rank >= 10) + Int(rank >= 100)
  }

  long_item = "{rank} "
  buffer[..long_item.size].copy_from(long_item)
  long_item.size
}

pub fn write(ranks: [Rank]) -> Text {
  var writer = Writer.new(ranks.size)
  writer.write(ranks).utf8() else panic("digits and whitespace are UTF-8")
}

// Reads numbers that are separated by spaces or line breaks, from a text that comes in pieces.
pub type Reader {
  // What follows the last whitespace so far. The next piece may go on with it.
  unfinished: List<u8> = [],
  has_started: Bool = false,
  count: Size = 0,
}

pub fn Reader.new() -> Reader { Reader {} }

// Appends the ranks that this piece completes.
pub fn Reader.read(edit self, piece: [u8], edit ranks: List<Rank>) {
  last_space = piece.find_last_where(byte => byte.is_space()) else return @unfinished.extend(piece)
  @unfinished.extend(piece[..=last_space])
  @finish(edit ranks)
  @unfinished.extend(piece[last_space + 1..])
}

// Appends the rank that the text ended with, if no whitespace followed it.
pub fn Reader.finish(edit self, edit ranks: List<Rank>) {
  text = if @has_started {
    @unfinished[..]
  } else {
    @unfinished.strip_prefix("\u{feff}") else @unfinished[..]
  }

  size_before = ranks.size
  is_valid = append_ranks(text, edit ranks)
  @count += ranks.size - size_before
  if not is_valid { fail NotARank { position: @count + 1 } }
  @unfinished.clear()
  @has_started = true
}

// Returns false at the first word that isn't a rank.
fn append_ranks(text: [u8], edit ranks: List<Rank>) -> Bool {
  var at: Size = 0
  while at < text.size {
    // Nearly every rank is one digit.
    if text[at] is '1'..='9' and text.get(at + 1) == ' ' {
      ranks.push(text[at] - '0')
      at += 2
    } else if text[at].is_space() {
      at += 1
    } else {
      size = text[at..].find_where(byte => byte.is_space()) else text.size - at
      ranks.push(parse_rank(text[at..at + size]) else return false)
      at += size
    }
  }

  true
}

fn parse_rank(word: [u8]) -> Rank? { Rank.of(try u32.of(try word.parse_digits(10))) }
