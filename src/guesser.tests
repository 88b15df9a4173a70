import ./samples { random_letters }

fn first_guesses(guesser: Guesser, count: u32) -> Text {
  var text = ""
  for rank in 1..=count { text.push_char(guesser.guess(u32(rank))) }
  text
}

test "ranks, worked by hand" {
  // With nothing to go on, a is guessed after the 97 characters below it, and b after 98. The next
  // a is guessed after b, which is the latest letter. From there on, the context says what's next.
  expect to_ranks("", "ababab") == [98, 99, 2, 1, 1, 1]
  expect to_ranks("", "").is_empty()
}

test "the longest context is tried first" {
  training = "the cat sat. a rat ran. a rat ran. "
  expect first_guesses(Guesser.trained_on(training + "the cat "), 2) == "sr"
  expect first_guesses(Guesser.trained_on(training + "one bat "), 2) == "rs"
}

test "the ranks restore the passage" (training: Text, passage: Text) {
  expect rebuild(training, to_ranks(training, passage)) == passage
}

test "capitals, punctuation and the ends of the alphabet are restored" {
  passage = "\u{feff}“Café?” — I'm NOT.\r\n\t\u{0}\u{d7ff}\u{e000}\u{10ffff}\u{10ffff} 🙂"
  expect rebuild("cafe", to_ranks("cafe", passage)) == passage
}

test "what comes later doesn't change a rank" (start: Text, ending: Text) {
  ranks = to_ranks("a cat", start)
  expect to_ranks("a cat", start + ending)[..ranks.size] == ranks
}

test "no character is guessed twice at one position" {
  guesser = Guesser.trained_on(random_letters(1, 3000, each(2, 26, 200)))
  guesses = first_guesses(guesser, 400).char_list()
  expect Set.of(guesses).size == 400
  for at, char in guesses { expect guesser.rank_of(char) == at + 1 }
}

// A plain version of the guesser, which shares no code with it. It has to hash contexts in the same
// way, since two that share a row affect each other's guesses.
data PlainGuess { code: Int, hits: Int }
data PlainRow { tag: u64, guesses: List<PlainGuess> }
data PlainGuesser { seen: List<Int> = [], rows: Map<(Int, u64), PlainRow> = Map() }

// The length of each context, its number of rows, and the guesses that a row has room for.
const plain_levels: List<(Int, u64, Int)> = [
  (6, 524_288, 3),
  (4, 131_072, 7),
  (3, 65_536, 7),
  (2, 16_384, 15),
  (1, 1024, 31),
  (0, 1, 63),
]

// Returns where the current context's row is kept, the context's tag, and its guesses.
fn PlainGuesser.look_up(self, length: Int, row_count: u64) -> ((Int, u64), PlainRow) {
  var hash = u64(0)
  for code in @seen.last_items(length) { hash = (hash +% u64(code + 1)) *% 0x9e37_79b9_7f4a_7c15 }
  place = (length, hash.mul_high(row_count))
  tag = hash / 0x100_0000 % 0x1_0000
  if @rows.get(place) is some(kept) and kept.tag == tag { return (place, kept) }
  (place, PlainRow { tag, guesses: [] })
}

fn PlainGuesser.rank_of(self, code: Int) -> Int {
  var order = Set<Int>()
  for (length, row_count, _) in plain_levels {
    for guess in @look_up(length, row_count).1.guesses { _ = order.add(guess.code) }
  }

  if not order.has(code) {
    for other in 0..=code { _ = order.add(other) }
  }

  1 + (order.keys().find(code) else panic("it was just added"))
}

fn PlainGuesser.reveal(edit self, code: Int) {
  for (length, row_count, room) in plain_levels {
    (place, before) = @look_up(length, row_count)
    known = before.guesses.first_where(guess => guess.code == code)
    hits = 1 + (known?.hits else 0)
    var guesses = before.guesses.filter(guess => guess.code != code)
    guesses.truncate(room - 1)
    guesses.insert(guesses.count(guess => guess.hits > hits), PlainGuess { code, hits })
    if hits == 15 {
      for edit guess in guesses { guess.hits /= 2 }
    }

    @rows[place] = PlainRow { tag: before.tag, guesses }
    if known is not none { break }
  }

  @seen.push(code)
}

test "the guesser matches a plain version" {
  passage = random_letters(2, 1500, each(2, 5, 26, 200))
  var plain = PlainGuesser {}, expected = List<Rank>()
  for char in passage.chars {
    expected.push(u32(plain.rank_of(Int(char))))
    plain.reveal(Int(char))
  }

  expect to_ranks("", passage) == expected
  expect rebuild("", expected) == passage
}
