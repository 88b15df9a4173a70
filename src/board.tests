import ./keys { key_of }
import ./played { after_typing, spell }

fn letter(char: Char, student: Effort = :guessed(1), program: Effort = :guessed(1)) -> Letter {
  Letter { char, rank: 1, is_in_play: true, score: Score { student, program } }
}

fn out_of_play(char: Char) -> Letter { Letter { char, rank: 1, is_in_play: false, score: none } }

fn plain(row: [Run]) -> Text { tui.format_runs(row, :plain) }

fn wrapped(text: Str, room: Int) -> List<Text> {
  letters = text.char_list().map(char => letter(char))
  wrap(letters, label_width + room).map(line => line.map(each => "{each.char}").join(""))
}

test "each side's guesses and surprises are below their letters" {
  rows = rows_for([
    letter('W', :guessed(4), :guessed(3)),
    letter('h', :guessed(3), :guessed(9)),
    letter('y', :gave_up, :guessed(10)),
    letter('?', :guessed(2)),
  ])

  expect plain(rows.text) == "          Why?"
  expect plain(rows.student) == "you       43?2"
  expect plain(rows.program) == "program   39+1"
  expect plain(rows.surprises) == "surprise  YPB"
}

test "the marks stay lined up after wide, combining and invisible characters" {
  rows = rows_for([
    letter('猫', :gave_up),
    letter('e'),
    out_of_play('\u{301}'),
    out_of_play('\u{1b}'),
    letter('\r'),
    out_of_play('\n'),
    letter('x', :gave_up),
  ])

  expect plain(rows.text) == "          猫e\u{301}↵x"
  expect plain(rows.student) == "you       ? 11?"
}

test "the marks stay lined up after an emoji with a skin tone" {
  rows = rows_for(scored_letters("👍" + "\u{1f3fd}".repeat(each(1, 8)) + "x", 0))
  expect unicode.display_width(plain(rows.text)) == unicode.display_width(plain(rows.student))
}

test "a sign has blanks for its marks, and takes room in its line" {
  letters = scored_letters("a£👍b", 0b1111)
  rows = rows_for(letters)
  expect plain(rows.text) == "          a£👍b"
  expect plain(rows.student) == "you       ?   ?"
  expect plain(rows.program) == "program   1   1"
  expect plain(rows.surprises) == "surprise  Y   Y"
  expect wrap(letters, label_width + 4).map(line => line.size) == [3, 1]
}

test "a letter that was a surprise keeps its accent" {
  rows = rows_for([letter('e', :gave_up), out_of_play('\u{301}')])
  expect plain(rows.text) == "          e\u{301}"
}

// What a person sees as one letter, however many characters it has.
table Glyph | text: Str {
  ascii     | "a"
  wide      | "猫"
  accented  | "e\u{323}\u{302}"
  hangul    | "\u{1112}\u{1161}\u{11ab}"
  hindi     | "\u{915}\u{93f}\u{902}"
  sign      | "£"
  crossed   | "=\u{338}≤\u{338}"
  emoji     | "👍"
}

// The student gives up on the characters whose bits are set.
fn scored_letters(text: Str, given_up: u64) -> List<Letter> {
  var letters = List<Letter>()
  for at, char in text.char_list() {
    effort: Effort = if (given_up >> (at % 64)) & 1 == 1 { :gave_up } else { :guessed(1) }
    is_in_play = key_of(char) is not none
    letters.push(if is_in_play { letter(char, effort) } else { out_of_play(char) })
  }

  letters
}

test "the text reads as the passage does, whichever letters were surprises" (
  glyphs: List<Glyph>,
  given_up: u64,
) {
  text = glyphs.map(glyph => glyph.text).join("") + "."
  expect plain(rows_for(scored_letters(text, given_up)).text) == "          {text}"
}

// These can change a neighbor's width, or are invisible and still take room.
const awkward =
  "a1 猫👍☝❤\u{1f3fd}\u{fe0f}\u{fe0e}\u{200d}\u{20e3}\u{301}\u{1f1ec}\u{3164}\u{115f}\u{ad}\u{93f}"

test "each letter has its marks below it, whatever comes before it" (
  picks: List<u8>,
  given_up: u64,
) {
  text = spell(picks, awkward) + "x"
  rows = rows_for(scored_letters(text, given_up))

  // The report prints a row as one line, and the screen draws it a run at a time.
  expect unicode.display_width(plain(rows.text)) == plain(rows.student).size
  expect tui.row_width(rows.text) == plain(rows.student).size
}

test "lines break after a space, or inside a word that doesn't fit" {
  expect wrapped("the cat sat", 8) == ["the cat ", "sat"]
  expect wrapped("a caterpillar", 5) == ["a ", "cater", "pilla", "r"]
  expect wrapped(" 猫猫", 3) == [" ", "猫", "猫"]
  expect wrapped("abc", -3) == ["ab", "c"]
  expect wrapped("", 5) == [""]
}

table Piece | text: Str {
  narrow    | "a"
  wide      | "猫"
  space     | " "
}

test "wrapping keeps every letter, in lines that fit" (pieces: List<Piece>) {
  text = pieces.map(piece => piece.text).join("")
  for room in 2..7 {
    lines = wrapped(text, room)
    expect lines.join("") == text
    expect lines.all(line => unicode.display_width(line) <= room)
  }
}

test "an opening is drawn and wrapped as if it had been played, with blanks below it" (
  picks: List<u8>,
) {
  opening = spell(picks, "ab  \r\n\t—{awkward}") + " "
  size = opening.char_count()
  given = after_typing("{opening}x", "", size).revealed

  // A surprise has a color, which keeps a space at the end of a row. An opening has no surprises.
  easy = Score { student: :guessed(1), program: :guessed(1) }
  guessed = after_typing("{opening}x", "\t".repeat(size)).revealed
    .map(each => Letter { ..each, score: each.score.map(_ => easy) })

  for columns in [label_width + 5, 80] {
    rows = wrap(given, columns).map(line => rows_for(line))
    expect rows.map(each => plain(each.text))
      == wrap(guessed[..size], columns).map(line => plain(rows_for(line).text))

    for each in rows {
      expect [plain(each.student), plain(each.program), plain(each.surprises)]
        == ["you       ", "program   ", "surprise  "]
    }
  }
}
