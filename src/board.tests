fn letter(char: Char, student: Effort = :guessed(1), program: Effort = :guessed(1)) -> Letter {
  Letter { char, rank: 1, score: Score { student, program } }
}

fn out_of_play(char: Char) -> Letter { Letter { char, rank: 1, score: none } }

fn plain(row: [Run]) -> Text { tui.format_runs(row, :plain) }

fn wrapped(text: Str, room: Int) -> List<Text> {
  letters = text.char_list().map(char => letter(char))
  wrap(letters, label_width + room).map(line => line.map(each => "{each.char}").join(""))
}

test "each side's guesses and surprises are below their letters" {
  rows = rows_for([
    letter('W', :guessed(4), :guessed(3)),
    letter('h', :guessed(3), :guessed(9)),
    letter('y', :gave_up, :guessed(10)),
    letter('?', :guessed(2)),
  ])

  expect plain(rows.text) == "          Why?"
  expect plain(rows.student) == "you       43?2"
  expect plain(rows.program) == "program   39+1"
  expect plain(rows.surprises) == "surprise  YPB"
}

test "the marks stay lined up after wide, combining and invisible characters" {
  rows = rows_for([
    letter('猫', :gave_up),
    letter('e'),
    out_of_play('\u{301}'),
    out_of_play('\u{1b}'),
    letter('\r'),
    out_of_play('\n'),
    letter('x', :gave_up),
  ])

  expect plain(rows.text) == "          猫e\u{301}↵x"
  expect plain(rows.student) == "you       ? 11?"
}

test "a letter that was a surprise keeps its accent" {
  rows = rows_for([letter('e', :gave_up), out_of_play('\u{301}')])
  expect plain(rows.text) == "          e\u{301}"
}

test "lines break after a space, or inside a word that doesn't fit" {
  expect wrapped("the cat sat", 8) == ["the cat ", "sat"]
  expect wrapped("a caterpillar", 5) == ["a ", "cater", "pilla", "r"]
  expect wrapped(" 猫猫", 3) == [" ", "猫", "猫"]
  expect wrapped("abc", -3) == ["ab", "c"]
  expect wrapped("", 5) == [""]
}

table Piece | text: Str {
  narrow    | "a"
  wide      | "猫"
  space     | " "
}

test "wrapping keeps every letter, in lines that fit" (pieces: List<Piece>) {
  text = pieces.map(piece => piece.text).join("")
  for room in 2..7 {
    lines = wrapped(text, room)
    expect lines.join("") == text
    expect lines.all(line => unicode.display_width(line) <= room)
  }
}
