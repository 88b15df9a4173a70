// What's printed for a class: the marked passage, the standings, what each side supplied, and the
// hardest words.
import colors { ColorSupport }
import unicode
import ./board
import ./class { Class, Standing, Word }
import ./report
import ./score { Tally }

const max_words = 5

pub fn text(class: Class, palette: ColorSupport) -> Text {
  standings = class.standings()
  if standings.all(standing => standing.student.played == 0) { return report.nothing_played }

  var sections: List<Text> = [
    board.legend(:class).join("\n") + "\nThe class's count is that of its middle student.\n",
    report.marked_passage(class.letters(), :class, palette),
    standings_table(standings) + note_on_openings(class),
    supplied(standings),
  ]

  words = class.hardest_words()
  if not words.is_empty() { sections.push(words_table(words.first_items(max_words))) }
  sections.join("\n")
}

// A student is named after their game's file. A dot at its start doesn't begin an extension.
pub fn student_name(file_name: Str) -> Text {
  (stem, extension) = file_name.cut_last('.')
  name = if extension is none or stem.is_empty() { file_name } else { stem }
  name.char_list().map(char => "{report.picture_of(char)}").join("")
}

fn standings_table(standings: [Standing]) -> Text {
  var rows: List<List<Text>> = [
    ["Place", "Student", "Result", "Won", "Lost", "Right first time", "Surprises"],
  ]

  for standing in standings {
    rows.push([
      standing.place_among(standings)?.with_commas() else "-",
      standing.name,
      standing.outcome.word,
      standing.student.won.with_commas(),
      standing.program.won.with_commas(),
      first_time_share([standing.student]),
      standing.student.surprises.with_commas(),
    ])
  }

  unicode.format_table(rows, [:right, :left, :left, :right, :right, :right, :right])
}

fn note_on_openings(class: Class) -> Text {
  count = class.common_letter_count() else return ""
  "Openings differ, so places count only the last {count.with_noun("letter", "letters")}.\n"
}

fn supplied(standings: [Standing]) -> Text {
  by_class = first_time_share(standings.map(standing => standing.student))
  by_program = first_time_share(standings.map(standing => standing.program))
  "The class's first guesses supplied {by_class} of the letters, and the program's {by_program}.\n"
}

fn first_time_share(tallies: [Tally]) -> Text {
  played = tallies.sum(tally => tally.played)
  if played == 0 { return "-" }
  "{100 * tallies.sum(tally => tally.first_time) / played}%"
}

fn words_table(words: [Word]) -> Text {
  var rows: List<List<Text>> = [["Hardest words", "Surprises"]]
  for word in words {
    rows.push([board.plain_text(word.letters), word.surprises.with_commas()])
  }

  unicode.format_table(rows, [:left, :right])
}
