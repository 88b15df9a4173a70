// The file that one sitting keeps its game in. saving.stet says when that's saved.
import file_changes
import io
import tasks
import ../progress { Game }
import ../saved_game { Lesson }

// `found` is what the file held when the sitting began, or none if there was no file.
pub data GameFile { path: Path, lesson: Lesson, found: List<u8>? }

pub fn GameFile.open(path: Path, take lesson: Lesson) -> GameFile {
  // A pipe or a device can't be replaced, and reading one might never end.
  if io.stat(path) is some(details) and details.kind != :file {
    fail io.error(path, if details.kind == :folder { :is_folder } else { :not_file })
  }

  GameFile { path, lesson, found: file_changes.snapshot(path).bytes }
}

// Only replaces what this sitting left there, so a forgotten terminal can't undo a later game.
pub fn GameFile.save(self, take game: Game) {
  contents = saved_game.encode(@lesson, game)
  tasks.uncanceled(forever, () => {
    current = file_changes.snapshot(@path)
    if not OwnContents.begin_save(current.bytes, contents) { fail io.error(@path, :changed) }
    current.replace_if_unchanged(@path, contents)
  })
}

// This is how a sitting recognizes its own file. It's shared because the screen's task saves too.
pub shared port OwnContents = LatestSave { begin_save }

// A save that fails may leave the file with either of these.
pub data LatestSave { before: List<u8>?, after: List<u8>? = none }

// Returns false if the file now holds someone else's game. One that has gone can be made again.
pub fn LatestSave.begin_save(edit self, take current: List<u8>?, take contents: List<u8>) -> Bool {
  if current is not none and current != @before and current != @after { return false }
  (@before, @after) = (current, contents)
  true
}
