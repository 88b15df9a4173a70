import ./played { class_of, after_typing, spell, training }

test student_name {
  "cy.r.game"                     => "cy.r"
  "ann"                           => "ann"
  "ann."                          => "ann"
  ".game"                         => ".game"
  ".ann.game"                     => ".ann"
  "a\t\r\n\u{1b}\u{7f}\u{9b}.old" => "a␉␍␊␛␡\u{fffd}"
}

test "the standings line up, with a loss, a wide name and a student who hasn't begun" {
  class = class_of("the", [("idle", "xyz"), ("猫猫猫猫", "\t\te")])
  expect standings_table(class.standings()) == """
    Place  Student   Result      Won  Lost  Right first time  Surprises
        1  猫猫猫猫  lost          0     2               33%          2
        -  idle      unfinished    0     0                 -          0

    """
}

test "a class that has only been given signs, and tried wrong keys, has played nothing" {
  expect text(class_of(each("£a", "£", ""), [("one", "x"), ("two", "")]), :plain)
    == "No letters were played.\n"
}

test "a class of one is wrapped and colored as that student's report is" {
  (passage, keys) = ("the cat sat. ".repeat(8), "\the wxyzcat sat. ".repeat(8))
  own = report.text(after_typing(passage, keys), training, :ansi16).split_text("\n\n").list()
  whole = text(class_of(passage, [("one", keys)]), :ansi16)
  marked = own[1..3].join("\n\n")
  expect marked.contains("Y") and marked.contains("\u{1b}[")
  expect whole.contains("student.\n\n{marked.replace("you  ", "class").replace("Y", "C")}\n\nPlace")
}

test "what no game has revealed doesn't affect the report" (picks: [List<u8>; 2]) {
  // Nobody tries z or j, so nobody gets past them.
  keys = picks.map(typed => spell(typed, "at xy"))
  games: [(Str, Str)] = [("one", keys[0]), ("two", keys[1]), ("three", "\t\t\t\t")]
  expect text(class_of("at taz at", games), :plain) == text(class_of("at taJumps!", games), :plain)
}
