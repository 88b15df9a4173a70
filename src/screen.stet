// The contest in a terminal, where each key is a guess.
import extra/term_ui as ui
import extra/tui { Run, Style }
import ./board
import ./contest { Contest }
import ./progress { Progress }
import ./score { Effort }

// A line of the passage takes four rows, and a blank one after them.
const line_height = 4
const rows_per_line = line_height + 1

// The title, the standing and a gap.
const heading_height = 3

const instructions = "Type a letter, space or mark. Tab gives up on this one. Esc ends the game."

// The blank stands for the letter that's being guessed, and needs a column of its own.
const blank = Run { text: "_", style: Style { reverse: true } }

pub fn show(edit contest: Contest) {
  // Only `draw` puts anything on the screen, and it isn't given the hidden letters.
  claim never uses ui.View except [draw, ui.intercept_keys, ui.quit]
  claim every draw(shown) returned _ { identical(shown, contest.shown) }

  ui.intercept_keys(event => handle(edit contest, event))
  draw(contest.shown)
}

// The current line gets its rows first. Then come the feedback, the standing, the title, the gap
// below those, the instructions and the legend. Earlier lines get whatever is left.
fn draw(shown: Progress) {
  ui.with_size((columns, rows) => {
    message = feedback(shown)
    spare = rows - line_height - height_of(message, columns)
    spare_for_legend = spare - heading_height - height_of(instructions, columns)

    if spare >= 2 {
      ui.label("Guess the next letter", style: Style { bold: true })
    }

    if spare >= 1 { ui.label(standing(shown)) }
    if spare >= heading_height { ui.label("") }
    ui.canvas((edit frame) => draw_passage(edit frame, shown))
    ui.column(height: :at_most(max(rows - line_height, 0)), () => {
      ui.text(message, style: Style { bold: true })
    })

    if spare_for_legend >= 0 { ui.text(instructions) }
    legend = board.legend(:student)
    if spare_for_legend >= legend.size {
      for line in legend { ui.label(line, style: Style { dim: true }) }
    }
  })
}

fn height_of(paragraph: Str, columns: Size) -> Size {
  tui.wrap([Run { text: paragraph }], columns).size
}

// Returns whether the event was used.
fn handle(edit contest: Contest, event: tui.Event) -> Bool {
  // Only Tab gives up, and the only guess is the character that was typed.
  claim before Contest.give_up(_) { event is :key(:tab, :plain) }
  claim before Contest.guess(_, guess) { event is :key(:char(typed), :plain) and guess == typed }
  claim Contest.give_up.calls.size + Contest.guess.calls.size <= 1

  if contest.is_over() { return false }
  match event {
    :key(:char(char), :plain) => contest.guess(char)
    :key(:tab, :plain) => contest.give_up()
    :key(:escape, _) => ui.quit()
    else => return false
  }

  if contest.is_over() { ui.quit() }
  true
}

fn standing(shown: Progress) -> Text {
  "Letters won: you {shown.tally(:student).won}, program {shown.tally(:program).won}."
    + " Revealed: {shown.revealed.size.with_commas()} of {shown.size.with_commas()}."
}

// Draws as many of the latest lines as there's room for.
fn draw_passage(edit frame: tui.Frame, shown: Progress) {
  lines = board.wrap(shown.revealed, frame.columns - 1)
  visible = lines.last_items(max((frame.rows + 1) / rows_per_line, 1))
  for at, line in visible {
    var rows = board.rows_for(line)
    if at == visible.size - 1 { rows.text.push(blank) }
    for offset, row in [rows.text, rows.student, rows.program, rows.surprises] {
      frame.put_row(0, at * rows_per_line + offset, row)
    }
  }
}

// Lists the student's wrong guesses, or else says how the last letter went.
fn feedback(shown: Progress) -> Text {
  if not shown.wrong_keys.is_empty() {
    names = shown.wrong_keys.map(key => if key == ' ' { "space" } else { "{key}" })
    return "Not: {names.join(" ")}"
  }

  latest = shown.revealed.last_where(letter => letter.score is not none)?.score
  last = latest else {
    return if shown.opening > 0 { "What comes next?" } else { "How does the passage begin?" }
  }

  outcome = match last.winner() {
    some(:student) => "Your letter!"
    some(:program) => "The program's letter."
    none => "A tie."
  }

  "{outcome} You {describe(last.student)}, and it {describe(last.program)}."
}

fn describe(effort: Effort) -> Text {
  match effort {
    :guessed(count) => "took {count.with_noun("guess", "guesses")}"
    :gave_up => "gave up"
  }
}
