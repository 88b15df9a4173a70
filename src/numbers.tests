fn plain_write(ranks: [Rank]) -> Text {
  var text = ""
  for at, rank in ranks {
    text.add_int(rank)
    text.push(if (at + 1) % 25 == 0 or at + 1 == ranks.size { '\n' } else { ' ' })
  }

  text
}

test "ranks are written as a plain version does, however they're cut up" (
  ranks: List<Rank>,
  piece: u8,
) {
  all = ranks + [1, 9, 10, 99, 100, 999, 1000, symbol_count] + ranks.map(rank => rank % 120 + 1)
  var writer = Writer.new(all.size), text = List<u8>()
  for part in all.chunks(1 + Int(piece) % 60) { text.extend(writer.write(part)) }
  expect text == plain_write(all).bytes
}

test "what's written reads back" (ranks: List<Rank>) { expect read(write(ranks)) == ranks }

test "a long list is broken into lines" {
  expect write(List.filled(26, u32(1))) == "1 ".repeat(24) + "1\n1\n"
}

test "a list that was saved by a Windows editor is read" {
  expect read("\u{feff}3  1\r\n1112064\r\n") == [3, 1, 1_112_064]
}

test "anything but a rank is refused" {
  word = each("0", "-1", "1112065", "4294967297", "99999999999999999999", "2,", "x")
  expect read("1 {word} 1") fails NotARank { position: 2 }
}
