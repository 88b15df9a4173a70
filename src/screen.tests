import ./played { training, type_keys }

fn screen_after(passage: Str, keys: Str, size: (Int, Int) = (80, 24), opening: Size = 0) -> Text {
  var contest = Contest.new(training, passage, opening), session = ui.Session.new(size)
  session.send_keys(keys)
  session.render((edit provider) => with ui.View = edit provider { show(edit contest) }).text()
}

test "the screen shows the revealed letters, and the wrong guesses since" {
  screen = screen_after("The cat ate.", "thex Ba ")
  expect screen.contains("Letters won: you 2, program 1. Revealed: 4 of 12.\n")
  expect screen.contains("          The _\nyou       1112\n")
  expect screen.contains("Not: b a\n")
}

test "the screen says who won the last letter" {
  expect screen_after("the cat", "").contains("How does the passage begin?")
  expect screen_after("the cat", "t")
    .contains("Your letter! You took 1 guess, and it took 4 guesses.")
  expect screen_after("the cat", "the").contains("A tie.")
  expect screen_after("the cat", "th\t")
    .contains("The program's letter. You gave up, and it took 1")
}

test "the screen shows an opening with no marks, and asks what comes next" {
  screen = screen_after("The\r\ncat ate.", "", opening: 9)
  expect screen.contains("Letters won: you 0, program 0. Revealed: 9 of 13.\n")
  expect screen.contains("          The↵cat _\nyou\nprogram\nsurprise\n")
  expect screen.contains("\nWhat comes next?\n")
  expect screen_after(" £5", "").contains("How does the passage begin?")
}

test "a sign is drawn as soon as it's reached, and isn't listed as a wrong key" {
  screen = screen_after("a £5", "a £x")
  expect screen.contains("          a £_\nyou       11\n") and screen.contains("Not: x\n")
}

test "Enter, arrows and pastes aren't guesses" {
  expect screen_after("the cat", "t\r\u{1b}[A\u{1b}[200~he\u{1b}[201~")
    == screen_after("the cat", "t")
}

test "what's still hidden doesn't affect the screen" {
  expect screen_after("the cat ate it", "the cat xy")
    == screen_after("the cat jumped", "the cat xy")
}

test "the latest line stays in view" {
  typed = "one two three four five six seven eight nine ten"
  screen = screen_after(typed + ".", typed, (24, 18))
  expect screen.contains("ten_") and not screen.contains("one two")
}

// Each key of ASCII once, apart from the space and t.
const wrong_keys = `abcdefghijklmnopqrsuvwxyz0123456789!"#$%&'()*+,-./:;<=>?@[\]^_{|}~` + "`"

test "a long list of wrong keys is wrapped" {
  screen = screen_after("the cat", wrong_keys)
  expect screen.replace(" ", "").replace("\n", "").contains("Not:{wrong_keys}Type")
}

test "seven rows show the current line and the wrong keys" {
  expect screen_after("the cat", "thxy", (80, 7)).trim_end() == """
    Guess the next letter
    Letters won: you 2, program 0. Revealed: 2 of 7.
              th_
    you       11
    program   43
    surprise  P
    Not: x y
    """
}

test "the legend and then the instructions come back as soon as they fit" {
  rows = each(7..=12)
  screen = screen_after("the cat", "thxy", (80, rows))
  expect screen.contains("Type a letter") == (rows >= 9)
  expect screen.contains("A surprise took") == (rows >= 11)
}

type Columns = Int where 20 <= it <= 100
type KeyCount = Int where 1 <= it <= 67

test "at any height, what a student needs most is the last to go" (
  columns: Columns,
  count: KeyCount,
) {
  keys = wrong_keys.first_bytes(count)
  var contest = Contest.new("", "the quick brown fox jumps at")
  expect type_keys(edit contest, "the quick brown fox jumps a{keys}") == 0
  for rows in 4..=26 {
    var session = ui.Session.new((columns, rows))
    screen =
      session.render((edit provider) => with ui.View = edit provider { show(edit contest) }).text()
    lines = screen.lines()

    // The current line always has its four rows.
    at = lines.find_where(line => line.ends_with("a_")) else panic("no current line in:\n{screen}")
    expect lines[at + 1..][..3].map(line => line.first_bytes(3)) == ["you", "pro", "sur"]

    // The wrong keys are all there, unless they've been given every other row.
    squeezed = screen.replace(" ", "").replace("\n", "")
    expect squeezed.contains("Not:{keys}")
      or (at == 0 and (rows == 4 or lines[4].starts_with("Not:")))

    // The legend goes before the instructions, and a tall screen has both.
    (has_instructions, has_legend) =
      (squeezed.contains("Escendsthegame."), screen.contains("A surprise took"))
    expect screen.contains("Type a letter") == has_instructions
    expect screen.contains("Below each") == has_legend
    expect has_instructions or not has_legend
    expect has_legend or rows < 26
  }
}

test "any size of terminal and any keys are handled" (columns: u8, rows: u8, keys: Text) {
  _ = screen_after("a b", keys, (Int(columns), Int(rows)))
}
