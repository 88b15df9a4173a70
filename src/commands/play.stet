// The command `play`, which starts or resumes a contest and then prints its report.
import io
import terminal
import ../contest { Contest }
import ../report
import ../saved_game { Lesson }
import ./common { decode_game, print, read_passage }
import ./game_file { GameFile }
import ./given { WholeNumber, find_opening }
import ./keyboard { show_screen, take_keys }
import ./saving { Ending, take_keys_and_save }

pub data NotSaved { cause: io.Error }

pub fn play(training: Str, path: Path, save: Path?, given: WholeNumber?) {
  passage = read_passage(training, path)
  opening = given.map(words => find_opening(path, passage, words))
  (contest, ending) = match save {
    some(game) => play_and_save(training, passage, opening, game)
    none => play_unsaved(training, passage, opening else 0)
  }

  // This takes effect when main returns, so the report is still printed.
  if ending is :signal(signal) { Signals.exit_with_signal(signal) }

  text = report.text(contest.shown, training, terminal.palette(:output))
  if ending is :not_saved(cause) {
    // A lost game matters more than a lost report, and `print` would end quietly at a closed pipe.
    io.write_stdout(text) catch _ {}
    fail NotSaved { cause }
  }

  print(text)
}

fn play_unsaved(training: Str, passage: Str, opening: Size) -> (Contest, Ending) {
  claim if succeeds { result.0.is_for(training, passage) }

  var contest = Contest.new(training, passage, opening)
  received = take_keys(edit contest, show_screen)
  (contest, Ending.after(received))
}

fn play_and_save(training: Str, passage: Str, opening: Size?, path: Path) -> (Contest, Ending) {
  claim if succeeds { result.0.is_for(training, passage) }

  // No key is taken until the game has been saved, and it's saved again after the last.
  claim before take_keys(_, _) { GameFile.save returned _ }
  claim after take_keys(_, _) returned _ { GameFile.save called }

  // A file that's refused isn't saved over.
  claim before GameFile.save(_, _) { decode_game never called or decode_game returned _ }
  claim never uses files except [files.read, GameFile.save]

  file = GameFile.open(path, Lesson.new(training, passage))
  var contest = match file.found {
    some(saved) => Contest.resume(training, passage, decode_game(file.lesson, path, saved))
    none => Contest.new(training, passage, opening else 0)
  }

  if opening is some(asked) and asked != contest.shown.opening {
    io.print_error("nextletter: this saved game keeps its own opening, so --given is ignored")
  }

  ending = take_keys_and_save(edit contest, file)
  (contest, ending)
}
