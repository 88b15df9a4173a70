// Games and classes for tests.
import ./class { Class, Student }
import ./contest { Contest }
import ./progress { Progress }

pub const training = "the cat sat. "

// A tab gives up. Returns how many keys were left when the game ended.
pub fn type_keys(edit contest: Contest, keys: Str) -> Size {
  chars = keys.char_list()
  for at, key in chars {
    if contest.is_over() { return chars.size - at }
    if key == '\t' { contest.give_up() } else { contest.guess(key) }
  }

  0
}

pub fn after_typing(passage: Str, keys: Str, opening: Size = 0) -> Progress {
  var contest = Contest.new(training, passage, opening)
  _ = type_keys(edit contest, keys)
  contest.shown
}

// Each game is a student's name and keys.
pub fn class_of(passage: Str, games: [(Str, Str)]) -> Class {
  students = games.map(((name, keys)) => Student { name, game: after_typing(passage, keys).game() })
  Class.new(training, passage, students)
}

// Turns generated numbers into a text made of these characters.
pub fn spell(picks: [u8], samples: Str) -> Text {
  chars = samples.char_list()
  picks.map(pick => "{chars[Int(pick) % chars.size]}").join("")
}
