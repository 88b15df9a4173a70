// Games and classes for tests.
import ./class { Class, Student }
import ./contest { Contest }
import ./progress { Progress }

pub const training = "the cat sat. "

pub fn after_typing(passage: Str, keys: Str, opening: Size = 0) -> Progress {
  var contest = Contest.new(training, passage, opening)
  for key in keys.chars {
    if contest.is_over() { break }
    if key == '\t' { contest.give_up() } else { contest.guess(key) }
  }

  contest.shown
}

// Each game is a student's name and keys.
pub fn class_of(passage: Str, games: [(Str, Str)]) -> Class {
  students = games.map(((name, keys)) => Student { name, game: after_typing(passage, keys).game() })
  Class.new(training, passage, students)
}

pub fn spell(picks: [u8], samples: Str) -> Text {
  chars = samples.char_list()
  picks.map(pick => "{chars[Int(pick) % chars.size]}").join("")
}
