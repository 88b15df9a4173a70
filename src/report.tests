import ./played { after_typing, spell, training }

// Letters, and the kinds of character that the contest and the board treat specially.
const samples = "at T.\t\r\n’é猫£\u{0}\u{1a}\u{301}\u{200b}\u{93f}"

type Move = guess(u8) | give_up

test "any game can be reported, and ends with what was revealed" (
  picks: List<u8>,
  moves: List<Move>,
) {
  keys = moves.map(move => match move {
    :guess(pick) => spell([pick], samples)
    :give_up => "\t"
  })

  shown = after_typing(spell(picks, samples), keys.join(""))
  letters = shown.revealed
  report = text(shown, training, :plain)
  if letters.all(letter => letter.score is none) {
    expect report == "No letters were played.\n"
  } else {
    revealed = letters.map(letter => "{letter.char}").join("")
    pictured = revealed
      .replace("\u{0}", "␀")
      .replace("\u{1a}", "␚")
      .replace("\r", "␍")
      .replace("␍\n", "\r\n")
    expect report.ends_with("the text is:\n{pictured.trim_suffix("\n")}\n")
    is_unfinished = letters.size < picks.size
    expect report.contains("still hidden") == is_unfinished
    expect report.contains("An unfinished game has no winner.") == is_unfinished
    expect ["You win!", "The program wins.", "It's a draw."].count(words => report.contains(words))
      == Int(not is_unfinished)
  }
}

// Returns the report of a game in which the student gave up on every letter.
fn report_of(passage: Str) -> Text {
  text(after_typing(passage, "\t".repeat(passage.size)), training, :plain)
}

test "no part of a report moves the cursor back or starts an escape code" {
  // Each control character comes after each kind of neighbor, and before it.
  (controls, neighbor) = (each((0, 0x20), (0x7f, 0xa0)), each("", "a", " ", "\r", "\n", "\u{301}"))
  for code in controls.0..controls.1 {
    report = report_of("a{neighbor}{Char(u8(code))}{neighbor}").replace("\r\n", "\n")
    expect report.char_list().all(char => char is '\t' | '\n' or unicode.category(char) != :control)
  }
}

test with_controls_shown {
  "\u{0}\u{8}\u{b}\u{1f} ~\u{7f}" => "␀␈␋␟ ~␡"
  "\u{80}\u{85}\u{9f}\u{a0}"      => "\u{fffd}\u{fffd}\u{fffd}\u{a0}"
  "\t\n\r\r\n\r"                  => "\t\n␍\r\n␍"
}

test "a last carriage return isn't joined to the report's own line break" {
  expect report_of("a\r").ends_with("\na␍\n")
}
