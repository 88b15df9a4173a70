import ./class { Student }
import ./played { class_of, after_typing, spell, training }

test student_name {
  "cy.r.game"                     => "cy.r"
  "ann"                           => "ann"
  "ann."                          => "ann"
  ".game"                         => ".game"
  ".ann.game"                     => ".ann"
  "a\t\r\n\u{1b}\u{7f}\u{9b}.old" => "a␉␍␊␛␡\u{fffd}"
}

test "the standings line up, with a loss, a wide name and a student who hasn't begun" {
  class = class_of("the", [("idle", "xyz"), ("猫猫猫猫", "\t\te")])
  expect standings_table(class.standings()) == """
    Place  Student   Result      Won  Lost  Right first time  Surprises
        1  猫猫猫猫  lost          0     2               33%          2
        -  idle      unfinished    0     0                 -          0

    """
}

test "a class that has only been given signs, and tried wrong keys, has played nothing" {
  expect text(class_of(each("£a", "£", ""), [("one", "x"), ("two", "")]), :plain)
    == "No letters were played.\n"
}

test "a class of one is wrapped and colored as that student's report is" {
  (passage, keys) = ("the cat sat. ".repeat(8), "\the wxyzcat sat. ".repeat(8))
  own = report.text(after_typing(passage, keys), training, :ansi16).split_text("\n\n").list()
  whole = text(class_of(passage, [("one", keys)]), :ansi16)
  marked = own[1..3].join("\n\n")
  expect marked.contains("Y") and marked.contains("\u{1b}[")
  expect whole.contains("student.\n\n{marked.replace("you  ", "class").replace("Y", "C")}\n\nPlace")
}

test "what no game has revealed doesn't affect the report" (picks: [List<u8>; 2]) {
  // Nobody tries z or j, so nobody gets past them.
  keys = picks.map(typed => spell(typed, "at xy"))
  games: [(Str, Str)] = [("one", keys[0]), ("two", keys[1]), ("three", "\t\t\t\t")]
  expect text(class_of("at taz at", games), :plain) == text(class_of("at taJumps!", games), :plain)
}

test "with different openings, a letter is marked if anyone played it" {
  passage = "the cat sat up"
  students = [
    Student { name: "all", game: after_typing(passage, "t\te").game() },
    Student { name: "end", game: after_typing(passage, "xs\t\t", opening: 8).game() },
  ]

  whole = text(Class.new(training, passage, students), :plain)
  expect whole.cut_text("\n\n").1 == """
              the cat sat
    class     1?1     2??
    program   431     111
    surprise  PC       CC

    Place  Student  Result      Won  Lost  Right first time  Surprises
        -  all      unfinished    1     1               66%          1
        -  end      unfinished    0     3                0%          2

    The class's first guesses supplied 33% of the letters, and the program's 66%.

    Hardest words  Surprises
    sat                    2
    the                    1

    """
}

// Each game has one of the openings, and is finished.
fn note_for(passage: Str, openings: [Size]) -> Text {
  students = openings.map(opening => Student {
    name: "{opening}",
    game: after_typing(passage, "\t".repeat(passage.size), opening).game(),
  })

  note_on_openings(Class.new(training, passage, students))
}

test "the line on openings counts played letters, and is only there if they differ" {
  expect note_for("a b £5\r\n", [4, 2])
    == "Openings differ, so places count only the last 1 letter.\n"
  expect note_for("a " + "b".repeat(1000), [0, 2])
    == "Openings differ, so places count only the last 1,000 letters.\n"
  expect note_for("a b c", [2, 2]) == ""
}

fn hardest(passage: Str, games: [(Str, Str)]) -> Text? {
  whole = text(class_of(passage, games), :ansi16)
  try whole.cut_text("%.\n\nHardest words  Surprises\n").1
}

test "five words at most are listed, and each occurrence stands alone" {
  expect hardest("a b a c d ee f", [("one", "\t".repeat(14)), ("two", "a b \t")]) == """
    a                      2
    ee                     2
    a                      1
    b                      1
    c                      1

    """
}

test "a surprise at a space belongs to no word" {
  expect hardest("a b\nc", [("one", "a\tb\tc")]) is none
}

test "a word is drawn as it is in the marked passage, and any whitespace ends it" {
  passage = "\u{feff}a\u{1b}\u{ad}b\r\n\r\n£5\u{a0}e\u{301}\t猫\u{2028}\u{301}x"
  expect hardest(passage, [("one", "\t".repeat(20))]) == """
    ab                     2
    £5                     1
    e\u{301}                      1
    猫                     1
    \u{301}x                      1

    """
}

test "whatever a word is made of, it's listed as the marked passage has it" (picks: List<u8>) {
  word =
    "x" + spell(picks.first_items(20), "a猫👍❤\u{1f3fd}\u{fe0f}\u{200d}\u{301}\u{202e}\u{93f}\u{7}")
  lines = text(class_of(word, [("one", "\t".repeat(21))]), :plain).lines()
  expect lines.last() is some(row) and row.starts_with("{lines[4].trim()}  ")
}
