// Ranks as plain numbers, which a class can read, copy and change.
import ./alphabet { Rank, symbol_count }

const ranks_per_line = 25

// `position` counts the numbers from 1.
pub data NotARank { position: Int }

NotARank is Shown {
  fn text(self) -> Text {
    "item {@position} isn't a whole number from 1 to {symbol_count.with_commas()}"
  }
}

pub fn write(ranks: [Rank]) -> Text {
  var text = ""
  for at, rank in ranks {
    text.add_int(rank)
    text.push(if (at + 1) % ranks_per_line == 0 or at + 1 == ranks.size { '\n' } else { ' ' })
  }

  text
}

// Reads numbers that are separated by spaces or line breaks.
pub fn read(text: [u8]) -> List<Rank> {
  var ranks = List<Rank>()
  for word in (text.strip_prefix("\u{feff}") else text).words() {
    rank = parse_rank(word) else fail NotARank { position: ranks.size + 1 }
    ranks.push(rank)
  }

  ranks
}

fn parse_rank(word: [u8]) -> Rank? { Rank.of(try u32.of(try word.parse_digits(10))) }

test "what's written reads back" (ranks: List<Rank>) { expect read(write(ranks)) == ranks }

test "a long list is broken into lines" {
  expect write(List.filled(26, u32(1))) == "1 ".repeat(24) + "1\n1\n"
}

test "a list that was saved by a Windows editor is read" {
  expect read("\u{feff}3  1\r\n1112064\r\n") == [3, 1, 1_112_064]
}

test "anything but a rank is refused" {
  word = each("0", "-1", "1112065", "4294967297", "99999999999999999999", "2,", "x")
  expect read("1 {word} 1") fails NotARank { position: 2 }
}
