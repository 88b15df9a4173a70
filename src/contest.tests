import ./played { type_keys }

// This has capitals and a curly quote, so that some of the program's guesses share a key.
const varied_training = "The cat sat. The Cat ran. The cow’s calf sat.\r\n"

fn shown(contest: Contest) -> Text {
  contest.shown.revealed.map(letter => "{letter.char}").join("")
}

// The game may not end before the last key.
fn contest_after(passage: Str, keys: Str, opening: Size = 0) -> Contest {
  var contest = Contest.new(varied_training, passage, opening)
  expect type_keys(edit contest, keys) == 0
  contest
}

fn efforts(contest: Contest, side: score.Side) -> List<Effort> {
  contest.shown.revealed.filter_map(letter => letter.score?.effort(side))
}

test "a letter stays hidden until it's guessed or given up on" {
  var contest = contest_after("Cat", "at")
  expect shown(contest) == "" and contest.shown.wrong_keys.keys() == ['a', 't']
  contest.guess('c')
  expect shown(contest) == "C" and contest.shown.wrong_keys.is_empty()
  contest.give_up()
  expect shown(contest) == "Ca" and not contest.is_over()
  contest.guess('T')
  expect contest.is_over()
  expect efforts(contest, :student) == [:guessed(3), :gave_up, :guessed(1)]
}

test "repeating a wrong key, or trying one that's out of play, costs nothing" {
  expect efforts(contest_after("a", "eEé \u{7}a"), :student) == [:guessed(2)]
}

test "characters that are out of play are revealed without being scored" {
  contest = contest_after("\u{feff} A\r\n\r\n  e\u{301}x", "a e")
  expect shown(contest) == "\u{feff} A\r\n\r\n  e\u{301}"
  expect efforts(contest, :student) == [:guessed(1), :guessed(1), :guessed(1)]
  expect Contest.new(varied_training, each("", " \n")).is_over()
}

test "any whitespace guesses a space" {
  var contest = contest_after("a b", "a")
  contest.guess(each(' ', '\t', '\r', '\n'))
  expect shown(contest) == "a "
}

test "the game ends without a guess at the last line break" {
  contest = contest_after("Hi.\r\n", "hi.")
  expect contest.is_over() and shown(contest) == "Hi.\r\n"
  expect contest.shown.tally(:student).played == 3
}

test "nor is that line break guessed if an end-of-file mark follows it" {
  expect contest_after("Hi.\r\n\u{1a}", "hi.").is_over()
}

test "the program isn't charged for a capital either" {
  // After "The ", it tries c and then C.
  letter = contest_after("The Cat", "the c").shown.revealed[4]
  expect letter.rank == 2 and letter.score?.program == :guessed(1)
}

// These are few, and several share a key, so that the rules about keys come up often. Among the
// keys, * stands for something that's visible and isn't guessed.
table Sample | text: Str  | keys: Str {
  the        | "The"      | "the"
  cat        | "cat"      | "cat"
  capital    | "Cat"      | "cat"
  accent     | "é"        | "e"
  joined     | "Æﬁ"       | "af"
  quote      | "’s"       | "'s"
  space      | " "        | " "
  line_break | "\r\n"     | " "
  hidden     | "\u{200b}" | ""
  sign       | "£"        | "*"
  fraction   | "½"        | "*"
}

test "plain keys finish a passage, with one for each letter and each gap between words" (
  samples: List<Sample>,
) {
  words = samples.map(sample => sample.keys).join("")
  typed = words.words().list().join(" ").replace("*", "")
  contest = contest_after(samples.map(sample => sample.text).join(""), typed)
  expect contest.is_over()
  expect efforts(contest, :student) == List.filled(typed.size, Effort.guessed(1))
}

test "a student who copies the program's guesses ties every letter" (samples: List<Sample>) {
  passage = samples.map(sample => sample.text).join("")
  var contest = Contest.new(varied_training, passage), twin = Guesser.trained_on(varied_training)
  for at, char in passage.char_list() {
    var rank: Rank = 1
    while contest.shown.revealed.size == at {
      contest.guess(twin.guess(rank))
      rank += 1
    }

    twin.reveal(char)
  }

  expect efforts(contest, :student) == efforts(contest, :program)
  expect shown(contest) == passage
  expect contest.shown.revealed.map(letter => letter.rank)
    == guesser.to_ranks(varied_training, passage)
}

test "the student's play doesn't affect the program's" {
  passage = "The cow sat. A cat ran."
  var quitter = Contest.new(varied_training, passage)
  while not quitter.is_over() { quitter.give_up() }
  expect efforts(quitter, :program) == efforts(contest_after(passage, passage), :program)
}

type Move = guess(Sample) | right | give_up

fn Contest.make(edit self, move: Move) {
  if @is_over() { return }
  match move {
    :guess(sample) => @guess(sample.text.char_list()[0])
    :right => @guess(@answer())
    :give_up => @give_up()
  }
}

test "stopping before every key changes nothing" (
  samples: List<Sample>,
  moves: [Move; 6],
  pick: u8,
) {
  passage = samples.map(sample => sample.text).join("")
  opening = opening_size(passage.char_list(), Int(pick) % 3) else 0
  var unbroken = Contest.new(varied_training, passage, opening)
  for move in moves {
    expect fits(unbroken.shown.game(), passage.char_list())
    var resumed = Contest.resume(varied_training, passage, unbroken.shown.game())
    expect resumed.shown == unbroken.shown
    resumed.make(move)
    unbroken.make(move)
    expect resumed.shown == unbroken.shown
    expect resumed.shown.wrong_keys.keys() == unbroken.shown.wrong_keys.keys()
  }
}

test "a game that no keys could have given doesn't fit" {
  passage = "a b\n".char_list()
  tab: Effort? = :gave_up
  expect fits(Game { efforts: [tab, tab, tab, none] }, passage)
  expect fits(Game { efforts: [tab, tab], wrong_keys: Set.of(['x', 'a']) }, passage)
  expect fits(Game { efforts: [none, none], opening: 2 }, passage)

  misfits = [
    Game { efforts: [], opening: 2 },
    Game { efforts: [tab, tab], opening: 2 },
    Game { efforts: [none, none, none, none], opening: 5 },
    Game { efforts: [none] },
    Game { efforts: [tab, tab, tab] },
    Game { efforts: [tab, tab, tab, tab] },
    Game { efforts: [tab, tab, tab, none, none] },
    Game { efforts: [tab, tab, tab, none], wrong_keys: Set.of(['x']) },
    Game { efforts: [tab, tab], wrong_keys: Set.of([each('b', 'B', 'X', ' ', '\u{1b}')]) },
  ]

  for game in misfits { expect not fits(game, passage) }
}

fn opening_of(passage: Str, words: Int) -> Text? {
  chars = passage.char_list()
  chars[..try opening_size(chars, words)].map(char => "{char}").join("")
}

test "the opening is everything before the next word" {
  expect opening_of("It was a dark night.", 3) == "It was a "
  expect opening_of(" \ta\u{a0}b\r\n\r\n c", 2) == " \ta\u{a0}b\r\n\r\n "
  expect opening_of("• — well-off £5", 3) == "• — well-off "
  expect opening_of(each("", " a", "£"), 0) == ""
}

test "invisible characters make no word, but belong to one that they touch" {
  expect opening_of("\u{feff} a\u{200b}b \u{301} \u{200b}c", 1) == "\u{feff} a\u{200b}b \u{301} "
}

test "an opening has to leave something to guess, if only a space" {
  expect opening_of(each("", " \n", "a", "a \n", "a \u{1a}", "a £½\n"), each(1, 2)) is none
  expect opening_of(each("a —", "a £5", "a £ ½"), 1) == "a "
}

test "an opening takes no keys, and changes nothing but its own letters' scores" (
  samples: List<Sample>,
  pick: u8,
) {
  passage = samples.map(sample => sample.text).join("")
  keys = samples.map(sample => sample.keys).join("")
  words = keys.words().list()
  given = Int(pick) % (words.size + 1)
  typed = words[given..].join(" ").replace("*", "")
  size = opening_size(passage.char_list(), given)
  expect (size is none) == (given > 0 and typed == "")

  opening = size else return
  contest = contest_after(passage, typed, opening)
  whole = contest_after(passage, words.join(" ").replace("*", "")).shown.revealed
  expect efforts(contest, :student) == List.filled(typed.size, Effort.guessed(1))
  expect contest.shown.revealed
    == whole[..opening].map(letter => Letter { ..letter, score: none }) + whole[opening..]
}
