import random

fn plain_write(ranks: [Rank]) -> Text {
  var text = ""
  for at, rank in ranks {
    text.add_int(rank)
    text.push(if (at + 1) % 25 == 0 or at + 1 == ranks.size { '\n' } else { ' ' })
  }

  text
}

fn plain_read(text: [u8]) -> List<Rank> {
  var ranks = List<Rank>()
  for word in (text.strip_prefix("\u{feff}") else text).words() {
    number = word.parse_digits(10) else 0
    if not (1 <= number <= symbol_count) { fail NotARank { position: ranks.size + 1 } }
    ranks.push(u32(number))
  }

  ranks
}

fn read(text: [u8], piece_size: Size = 1000) -> List<Rank> {
  var reader = Reader.new(), ranks = List<Rank>()
  for piece in text.chunks(max(piece_size, 1)) { reader.read(piece, edit ranks) }
  reader.finish(edit ranks)
  ranks
}

test "ranks are written as a plain version does, however they're cut up" (
  ranks: List<Rank>,
  piece: u8,
) {
  all = ranks + [1, 9, 10, 99, 100, 999, 1000, symbol_count] + ranks.map(rank => rank % 120 + 1)
  var writer = Writer.new(all.size), text = List<u8>()
  for part in all.chunks(1 + Int(piece) % 60) {
    writer.write(part)
    text.extend(writer.text())
  }

  expect text == plain_write(all).bytes
}

test "what's written reads back" (ranks: List<Rank>) { expect read(write(ranks)) == ranks }

test "a long list is broken into lines" {
  expect write(List.filled(26, u32(1))) == "1 ".repeat(24) + "1\n1\n"
}

test "a list that was saved by a Windows editor is read" {
  expect read("\u{feff}3  1\r\n1112064\r\n") == [3, 1, 1_112_064]
}

test "anything but a rank is refused" {
  word = each("0", "-1", "1112065", "4294967297", "99999999999999999999", "2,", "x")
  expect read("1 {word} 1") fails NotARank { position: 2 }
}

fn expect_plain_reading(text: [u8], piece_size: Size) {
  expected = plain_read(text) catch plain {
    _ = read(text, piece_size) catch e {
      expect e == plain
      return
    }

    panic("only the plain version refused it")
  }

  expect read(text, piece_size) == expected
}

test "a text is read as a plain version does, however it's cut up" (seed: u64, piece: u8) {
  var rng = random.new(seed), text = if seed % 4 == 0 { "\u{feff}" } else { "" }
  parts = ["1", "2 ", "9 ", " ", "\r\n", "\t", "7 1 ", "35\n", "0", "\u{feff}", ": "]
  for _ in 0..rng.below(30) { text.add(parts[rng.below(1 + rng.below(parts.size))]) }
  expect_plain_reading(text, 1 + Int(piece) % 20)
}

test "the same bytes separate numbers as in a plain version" {
  for byte in 0..256 { expect_plain_reading(['1', u8(byte), '2'], 2) }
}
