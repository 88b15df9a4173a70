fn lesson() -> Lesson { Lesson.new("the cat sat. ", "a £5 hat\n") }

fn game() -> Game {
  Game { efforts: [:guessed(300), :gave_up, none], wrong_keys: Set.of(['ω', ' ', '4']) }
}

test "a game reads back, with its wrong keys in order" {
  loaded = decode(lesson(), encode(lesson(), game()))
  expect loaded == game() and loaded.wrong_keys.keys() == ['ω', ' ', '4']
}

test "a game keeps its opening" {
  given = Game { efforts: [none, none, none, :guessed(2)], opening: 2 }
  expect decode(lesson(), encode(lesson(), given)) == given
}

test "a game is refused with any bit flipped, at any other length, or with more after it" {
  file = encode(lesson(), game())
  for at in 0..file.size {
    reason: Refusal = if at < magic.size { :not_a_game } else { :damaged }
    expect refusal_of(file[..at]) == reason
    for bit in 0..8 {
      var flipped = copy file
      flipped[at] ^= 1 << bit
      expect refusal_of(flipped) == reason
    }
  }

  expect refusal_of(file + [0]) == :damaged
}

fn refusal_of(file: [u8]) -> Refusal? {
  _ = decode(lesson(), file) catch refusal { return refusal }
  none
}

test "a game needs its own training text, and its own passage even where that's hidden" {
  expect refusal_of(encode(Lesson.new("the cat sat. ", "a £5 Hat\n"), game())) == :other_passage
  expect refusal_of(encode(Lesson.new("the cat sat.", "a £5 hat\n"), game())) == :other_training
}

test "a game that doesn't fit the passage is refused, even with the right checksums" {
  expect refusal_of(encode(lesson(), Game { ..game(), wrong_keys: Set.of(['5']) })) == :damaged
}
