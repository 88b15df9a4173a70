// Lays out the revealed letters, with each side's guesses and surprises below them.
import unicode
import extra/tui { Run, Style }
import ./keys { is_sign }
import ./progress { Letter }
import ./score { Effort, Score, Side, unsurprising_guesses }

const label_width = 10
const non_joiner = '\u{200c}'

table Surprise | mark: Char | style: Style {
  nobody       | ' '        | Style {}
  student      | 'Y'        | Style { color: :yellow, bold: true }
  class        | 'C'        | Style { color: :yellow, bold: true }
  program      | 'P'        | Style { color: :cyan, bold: true }
  both         | 'B'        | Style { color: :magenta, bold: true }
}

// Whose guesses are shown above the program's.
pub table Player | label: Str         | in_legend: Str | surprise: Surprise {
  student        | Side.student.label | "you"          | :student
  class          | "class"            | "the class"    | :class
}

pub fn legend(player: Player) -> List<Text> {
  [
    "Below each letter are the guesses it took: + is ten or more, and ? is giving up.",
    "A surprise took over {unsurprising_guesses}:"
      + " {player.surprise.mark} surprised {player.in_legend}, P the program, and B both.",
  ]
}

fn surprise_at(score: Score, player: Player) -> Surprise {
  match (score.student.is_surprise(), score.program.is_surprise()) {
    (false, false) => :nobody
    (true, false) => player.surprise
    (false, true) => :program
    (true, true) => :both
  }
}

fn effort_mark(effort: Effort?) -> Char {
  match effort {
    some(:guessed(count)) => if count < 10 { Char(u8('0' + count)) } else { '+' }
    some(:gave_up) => '?'
    none => ' '
  }
}

// Of the characters that are out of play, only signs take room.
fn takes_room(letter: Letter) -> Bool { letter.is_in_play or is_sign(letter.char) }

fn width_of(letter: Letter) -> Int {
  if not takes_room(letter) {
    0
  } else if letter.char.is_space() {
    1
  } else {
    unicode.char_width(letter.char)
  }
}

// Splits the letters into lines that fit beside the labels, after a space where there is one.
pub fn wrap(letters: [Letter], columns: Int) -> List<[Letter]> {
  room = max(columns - label_width, 2)  // The widest letter takes two columns.
  var lines = List<[Letter]>(), start = 0, width = 0, word_start = 0, word_width = 0
  for at, letter in letters {
    while width + width_of(letter) > room {
      if word_start <= start { (word_start, word_width) = (at, 0) }
      lines.push(letters[start..word_start])
      (start, width) = (word_start, word_width)
    }

    width += width_of(letter)
    word_width += width_of(letter)
    if letter.char.is_space() { (word_start, word_width) = (at + 1, 0) }
  }

  lines.push(letters[start..])
  lines
}

// The rows that show one line of the passage.
pub data Rows { text: List<Run>, student: List<Run>, program: List<Run>, surprises: List<Run> }

pub fn rows_for(line: [Letter], player: Player = :student) -> Rows {
  var rows = Rows {
    text: labeled(""),
    student: labeled(player.label),
    program: labeled(Side.program.label),
    surprises: labeled("surprise"),
  }

  for letter in line {
    if not takes_room(letter) {
      // An accent that's written as a character of its own is only drawn in its letter's run.
      if is_accent(letter.char) { add_to_last_run(edit rows.text, letter.char) }
      continue
    }

    // A skin tone has columns of its own, so it mustn't merge with the emoji before it.
    if is_skin_tone(letter.char) { add_to_last_run(edit rows.text, non_joiner) }

    // Letters don't share a run, since tui would cut a long cluster of them short.
    surprise = letter.score.map(score => surprise_at(score, player)) else Surprise.nobody
    rows.text.push(Run { text: "{shown_as(letter.char)}", style: surprise.style })

    width = width_of(letter)
    add_cell(edit rows.student, effort_mark(letter.score?.student), Style {}, width)
    add_cell(edit rows.program, effort_mark(letter.score?.program), Style {}, width)
    add_cell(edit rows.surprises, surprise.mark, surprise.style, width)
  }

  rows
}

// Returns the letters as their row draws them, without its margin or colors.
pub fn plain_text(letters: [Letter]) -> Text {
  tui.format_runs(rows_for(letters).text, :plain).trim_start()
}

// This leaves out variation selectors, which can change the width of the letter before them.
fn is_accent(char: Char) -> Bool {
  unicode.is_printable(char)
    and unicode.char_width(char) == 0
    and not unicode.is_default_ignorable(char)
}

fn is_skin_tone(char: Char) -> Bool { char is '\u{1f3fb}'..='\u{1f3ff}' }

fn shown_as(char: Char) -> Char {
  if char is '\n' | '\r' { '↵' } else if char.is_space() { ' ' } else { char }
}

fn labeled(label: Str) -> List<Run> {
  [Run { text: label.pad_end(label_width), style: Style { dim: true } }]
}

fn add_cell(edit row: List<Run>, char: Char, style: Style, width: Int) {
  if row.last()?.style != style { row.push(Run { text: "", style }) }
  add_to_last_run(edit row, char)
  for _ in 1..width { add_to_last_run(edit row, ' ') }
}

fn add_to_last_run(edit row: List<Run>, char: Char) { row[row.size - 1].text.push_char(char) }
