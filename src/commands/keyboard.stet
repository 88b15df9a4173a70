// Takes a student's keys, from the screen in a terminal, or else from standard input.
import io
import screen_io { ScreenIo }
import terminal
import unix { SignalKind }
import extra/term_ui as ui
import ../contest { Contest }
import ../progress { Progress }
import ../screen
import ./common { not_text }

// In a terminal, this calls `show`, which is `show_screen` or something that wraps `run_screen`.
// Returns the signal that closed the screen, if one did.
pub fn take_keys(edit contest: Contest, show: fn(edit Contest, terminal.Screen)) -> SignalKind? {
  if not Terminal.is_terminal(:input) {
    play_piped_keys(edit contest)
    return none
  }

  if contest.is_over() { return none }
  (_, received) = terminal.take_over_output(() => {
    terminal.full_screen(1s, display => show(edit contest, display))
  })

  received
}

pub fn show_screen(edit contest: Contest, display: terminal.Screen) {
  with ScreenIo = display.io() {
    run_screen(edit contest, _ => {})
  }
}

// Calls `on_view` with what each frame will show, before it's drawn.
pub fn run_screen(edit contest: Contest, on_view: fn(Progress)) {
  options = ui.Options { uses_mouse: false }

  // Undo is off because it would copy the guesser's tables at every key.
  _ = ui.run_without_undo(options, (edit provider) => with ui.View = edit provider {
    screen.show(edit contest)
    on_view(contest.shown)
  })
}

// Takes each character of standard input as a guess, and a tab as giving up, until the passage or
// the keys run out. A signal that's caught ends the keys early.
fn play_piped_keys(edit contest: Contest) {
  var input = io.stdin()
  while not contest.is_over() {
    // What's left from the last piece is the start of a character.
    left = input.buffered().size
    size = input.fill(left + 1) catch io.Error { reason: :canceled, .. } { return }
    if size == 0 { return }
    if size == left { fail not_text(none) }

    keys = input.buffered().trim_partial_char()
    var at = 0
    while at < keys.size and not contest.is_over() {
      (key, key_size) = keys.decode_char(at) else fail not_text(none)
      if key == '\t' { contest.give_up() } else { contest.guess(key) }
      at += key_size
    }

    input.skip(at)
  }
}
