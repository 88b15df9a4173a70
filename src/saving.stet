// Keeps a sitting's game on the disk.
//
// A game is saved before each frame that shows more of it. Saving when play stops isn't enough,
// since a terminal that's stalled or far behind can hold the program up until a signal ends it.
import file_changes
import io
import screen_io { ScreenIo }
import tasks
import terminal
import ./commands/keyboard
import ./contest { Contest }
import ./progress { Game, Progress }
import ./saved_game { Lesson }

pub data GameFile { path: Path, lesson: Lesson }

// Only replaces what this sitting left there, so a forgotten terminal can't undo a later game.
pub fn GameFile.save(self, take game: Game) {
  contents = saved_game.encode(@lesson, game)
  tasks.uncanceled(forever, () => {
    found = file_changes.snapshot(@path)
    if not Saves.begin(found.bytes, contents) { fail io.error(@path, :changed) }
    found.replace_if_unchanged(@path, contents)
  })
}

// Keys are taken in one task, and frames are drawn in another.
pub shared port Saves = Sitting { begin, note, take_noted }

pub type Sitting {
  // What was in the file before the latest save, and what that wrote. A failure may leave either.
  own: List<List<u8>?>,
  noted: Game? = none,
  noted_at: (Size, Size),
}

pub fn Sitting.new(shown: Progress, take saved: List<u8>?) -> Sitting {
  Sitting { own: [saved], noted_at: position_of(shown) }
}

// Returns false if what was found is someone else's.
pub fn Sitting.begin(edit self, take found: List<u8>?, take contents: List<u8>) -> Bool {
  if found is not none and not @own.has(found) { return false }
  @own = [found, contents]
  true
}

// The save waits for the frame so that, on a slow disk, keys that are drawn together share one.
pub fn Sitting.note(edit self, shown: Progress) {
  if position_of(shown) != @noted_at { (@noted, @noted_at) = (shown.game(), position_of(shown)) }
}

pub fn Sitting.take_noted(edit self) -> Game? { @noted.take() }

// Any key that changes a game reveals a character or adds a wrong key.
fn position_of(shown: Progress) -> (Size, Size) { (shown.revealed.size, shown.wrong_keys.size) }

pub fn show_screen(edit contest: Contest, display: terminal.Screen, file: GameFile) {
  with ScreenIo = display.io() {
    with ScreenIo = SaveBeforeDrawing { file } {
      keyboard.run_screen(edit contest, shown => Saves.note(shown))
    }
  }
}

data SaveBeforeDrawing { file: read GameFile }

SaveBeforeDrawing is ScreenIo {
  forward size, palette, is_full_screen, hold, release, write, read, wait_for_resize, suspend

  fn draw(self, text: Str) -> ScreenIo.draw {
    // Play goes on after a failure. If that lasts, the save at the end reports it.
    if Saves.take_noted() is some(game) {
      @file.save(game) catch _ {}
    }

    ScreenIo.draw(text)
  }
}
