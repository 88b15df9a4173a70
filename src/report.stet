// What's printed when a contest ends: the marked passage, the score, and the rebuilt text.
import colors { ColorSupport }
import unicode
import extra/tui
import ./alphabet { symbols_of }
import ./board
import ./codes
import ./guesser
import ./model
import ./numbers
import ./progress { Letter, Progress, are_ranked, symbols_in }
import ./score { Side, Tally }

const columns = 80

pub const nothing_played = "No letters were played.\n"

pub fn text(shown: Progress, training: Str, palette: ColorSupport) -> Text {
  proved require are_ranked(shown.revealed, symbols_of(training))

  (student, program) = (shown.tally(:student), shown.tally(:program))
  if student.played == 0 { return nothing_played }

  sections = [
    board.legend(:student).join("\n") + "\n",
    marked_passage(shown.revealed, :student, palette),
    score_table(student, program),
    verdict(shown, student),
    rebuilt_passage(shown.revealed, training),
  ]

  sections.join("\n")
}

pub fn marked_passage(letters: [Letter], player: board.Player, palette: ColorSupport) -> Text {
  var marked = ""
  for at, line in board.wrap(letters, columns) {
    if at > 0 { marked.push('\n') }
    rows = board.rows_for(line, player)
    for row in [rows.text, rows.student, rows.program, rows.surprises] {
      marked.add("{tui.format_runs(row, palette)}\n")
    }
  }

  marked
}

fn score_table(student: Tally, program: Tally) -> Text {
  rows: List<List<Text>> = [
    ["", Side.student.label, Side.program.label],
    ["Letters won", student.won.with_commas(), program.won.with_commas()],
    ["Right first time", student.first_time.with_commas(), program.first_time.with_commas()],
    ["Surprises", student.surprises.with_commas(), program.surprises.with_commas()],
  ]

  unicode.format_table(rows, [:left, :right, :right])
}

fn verdict(shown: Progress, student: Tally) -> Text {
  percent = 100 * student.first_time / student.played
  var lines = "{shown.outcome().sentence} Your first guess supplied {percent}% of the letters.\n"
  if not shown.is_over() {
    left = shown.size - shown.revealed.size
    lines.add("You stopped with {left.with_noun("character", "characters")} still hidden.\n")
  }

  lines
}

// The text that this shows has really been through the packed bits, and a guesser that hasn't seen
// the passage.
fn rebuilt_passage(letters: [Letter], training: Str) -> Text {
  proved require are_ranked(letters, symbols_of(training))

  ranks = letters.map(letter => letter.rank)
  bits = codes.encode(ranks)
  passage = with_controls_shown(rebuild(bits, letters, training))
  "The program's ranks, in which capitals and accents count too:\n{numbers.write(ranks)}\n"
    + "They pack into {bits.size.with_noun("byte", "bytes")}. Rebuilt from them alone, the text is:\n"
    + passage
    + if passage.ends_with("\n") { "" } else { "\n" }
}

fn rebuild(bits: [u8], letters: [Letter], training: Str) -> Text {
  proved require are_ranked(letters, symbols_of(training))
  proved require codes.encodes(bits, letters.map(letter => letter.rank))
  claim never panics

  // It's just the letters that were revealed, even if the game ended early.
  claim symbols_of(result) == symbols_in(letters)

  proof codes.decoding_undoes_encoding(bits, letters.map(letter => letter.rank))
  ranks = codes.decode(bits, letters.size) catch _ { panic("ranks that were just encoded decode") }
  passage = guesser.rebuild(training, ranks)
  proof model.ranks_decide_the_symbols(
    symbols_of(training),
    symbols_of(passage),
    symbols_in(letters),
  )
  passage
}

// Swaps the characters that a terminal would obey for ones that it draws.
fn with_controls_shown(passage: Str) -> Text {
  chars = passage.char_list()
  var shown = ""
  for at, char in chars {
    is_layout = char is '\t' | '\n' or (char == '\r' and chars.get(at + 1) == '\n')
    shown.push_char(if is_layout { char } else { picture_of(char) })
  }

  shown
}

pub fn picture_of(char: Char) -> Char {
  // The result is never a control character, and nothing else is changed.
  claim not is_control(result), is_control(char) or result == char

  match char {
    '\u{0}'..='\u{1f}' => Char.of(u32(Int('␀') + Int(char))) else panic("␀ to ␟ are characters")
    '\u{7f}' => '␡'
    '\u{80}'..='\u{9f}' => '\u{fffd}'
    else => char
  }
}

spec fn is_control(char: Char) -> Bool { char < ' ' or 0x7f <= Int(char) < 0xa0 }
