// When a game is saved, and what a failure does each time:
//
// 1. Before the first key, so that a file that can't be written is found out before the student has
//    anything to lose. The game then doesn't start.
// 2. In a terminal, before each frame that shows more of the game, since a screen that's stalled or
//    far behind can hold the program up until a signal ends it. Play goes on after a failure, and
//    the next save makes up for it.
// 3. When play stops, even by a signal. A failure is returned, so that the report is still printed.
//
// A file that already holds a finished game is never written, and piped keys that are refused
// aren't saved.
import io
import screen_io { ScreenIo }
import sockets
import system
import terminal
import unix { SignalKind }
import ../contest { Contest }
import ../progress { Game, Progress }
import ./game_file { GameFile, LatestSave, OwnContents }
import ./keyboard { take_keys }

// A failed save outranks a signal, which would hide the exit code that reports it.
pub type Ending = normal | signal(SignalKind) | not_saved(io.Error)

pub fn Ending.after(received: SignalKind?) -> Ending {
  if received is some(signal) { :signal(signal) } else { :normal }
}

pub fn take_keys_and_save(edit contest: Contest, file: GameFile) -> Ending {
  if contest.is_over() and file.found is not none { return :normal }

  with OwnContents = LatestSave { before: file.found } {
    file.save(contest.shown.game())

    // The screen catches signals too, but not while piped keys are read or the game is saved.
    (ending, received) = sockets.until_signal([:int, :term, :hup, :quit], forever, () => {
      take_keys_then_save(edit contest, file)
    })

    if ending is :normal { Ending.after(received) } else { ending }
  }
}

fn take_keys_then_save(edit contest: Contest, file: GameFile) -> Ending {
  received = take_keys(edit contest, (edit playing, display) => {
    show_screen_and_save(edit playing, display, file)
  }) catch system.FsError(terminal_failure) {
    file.save(contest.shown.game()) catch cause { return :not_saved(cause) }
    fail terminal_failure
  }

  file.save(contest.shown.game()) catch cause { return :not_saved(cause) }
  Ending.after(received)
}

fn show_screen_and_save(edit contest: Contest, display: terminal.Screen, file: GameFile) {
  with ScreenIo = display.io(), NextFrame = FrameGame { position: position_of(contest.shown) } {
    with ScreenIo = SaveBeforeDrawing { file } {
      keyboard.run_screen(edit contest, shown => NextFrame.will_show(shown))
    }
  }
}

data SaveBeforeDrawing { file: read GameFile }

SaveBeforeDrawing is ScreenIo {
  forward size, palette, is_full_screen, hold, release, write, read, wait_for_resize, suspend

  fn draw(self, text: Str) -> ScreenIo.draw {
    if NextFrame.take_unsaved() is some(game) {
      @file.save(game) catch _ {}
    }

    ScreenIo.draw(text)
  }
}

// Keys are taken in one task, and frames are drawn in another. The save waits for the frame so
// that, on a slow disk, keys that are drawn together share one.
shared port NextFrame = FrameGame { will_show, take_unsaved }

type FrameGame { position: (Size, Size), unsaved: Game? = none }

fn FrameGame.will_show(edit self, shown: Progress) {
  if position_of(shown) != @position { (@unsaved, @position) = (shown.game(), position_of(shown)) }
}

fn FrameGame.take_unsaved(edit self) -> Game? { @unsaved.take() }

// Any key that changes a game reveals a character or adds a wrong key.
fn position_of(shown: Progress) -> (Size, Size) { (shown.revealed.size, shown.wrong_keys.size) }
