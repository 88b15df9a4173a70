import ./samples { babble, distinct_chars, english }

fn expect_plain_ranks(training: Str, passage: Str) {
  expect to_ranks(training, passage) == guesser.to_ranks(training, passage)
}

test "English gets the plain guesser's ranks" {
  expect_plain_ranks("", english())
  expect_plain_ranks(english(), "“It’s a long way to the sea,” she said — and smiled.\n")
}

test "so does babble" (seed: u64, letters: u8, trained: u8, size: u8) {
  text = babble(seed, Int(trained) + 4 * Int(size), 1 + Int(letters))
  training = text.first_bytes(trained)
  expect_plain_ranks(training, text[training.size..])
}

test "so does a text of many blocks" {
  expect_plain_ranks(babble(1, 20_000, 12), babble(2, 80_000, 12))
}

test "a character that a block would cut in two waits for the next" {
  expect_plain_ranks("", "a".repeat(block_bytes - 2) + "🙂aaaaaa🙂")
}

test "a text with too many different characters is still ranked" {
  // There are ids for 3,966 characters beyond ASCII.
  chars = distinct_chars(each(3966, 3967))
  ending = chars.last_bytes(30).repeat(20)
  expect_plain_ranks("a", chars + ending)
  expect_plain_ranks(chars, ending)
}
