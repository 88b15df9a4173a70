// A student and the program guess their way through one passage.
import ./alphabet { Rank }
import ./guesser { Guesser }
import ./keys { key_for }
import ./progress { Letter, Progress }
import ./score { Effort, Score }

// The passage is private, so other modules can only learn of it through `shown`.
pub type Contest {
  passage: List<Char>,
  // Only whitespace comes after this position, and nobody should have to guess a last line break.
  text_end: Size,
  guesser: Guesser,
  follows_space: Bool = true,
  pub readonly shown: Progress,
}

pub fn Contest.new(training: Str, passage: Str) -> Contest {
  chars = passage.char_list()
  text_end = if chars.find_last_where(char => not char.is_space()) is some(at) { at + 1 } else { 0 }
  var contest = Contest {
    passage: chars,
    text_end,
    guesser: Guesser.trained_on(training),
    shown: Progress { size: chars.size },
  }

  contest.reveal_those_out_of_play()
  contest
}

pub fn Contest.is_over(self) -> Bool { @shown.is_over() }

// Takes the student's next guess.
pub fn Contest.guess(edit self, char: Char) {
  require not @is_over()

  // A guess reveals something exactly when it's on the same key as the hidden letter.
  claim (@shown.revealed.size > old @shown.revealed.size)
    == (key_for(char, old @follows_space) is some(key)
      and key == key_for((old self).answer(), old @follows_space))

  if try_guess(edit @shown.wrong_keys, char, @answer(), @follows_space) {
    @finish_letter(:guessed(@shown.wrong_keys.size + 1))
  }
}

pub fn Contest.give_up(edit self) {
  require not @is_over()

  @finish_letter(:gave_up)
}

fn Contest.answer(self) -> Char { @passage[@shown.revealed.size] }

// Returns whether the guess is right, and otherwise notes it. Both sides' guesses are judged here.
fn try_guess(edit wrong_keys: Set<Char>, guess: Char, answer: Char, follows_space: Bool) -> Bool {
  key = key_for(guess, follows_space) else return false
  if key == key_for(answer, follows_space) { return true }
  _ = wrong_keys.add(key)
  false
}

fn Contest.program_effort(self) -> Effort {
  var wrong_keys = Set<Char>(), rank: Rank = 1
  while not try_guess(edit wrong_keys, @guesser.guess(rank), @answer(), @follows_space) {
    rank += 1
  }

  :guessed(wrong_keys.size + 1)
}

fn Contest.finish_letter(edit self, student: Effort) {
  outcome = Score { student, program: @program_effort() }
  @shown.wrong_keys.clear()
  @follows_space = @answer().is_space()
  @reveal_next(outcome)
  @reveal_those_out_of_play()
}

fn Contest.reveal_those_out_of_play(edit self) {
  claim @shown.revealed.size >= old @shown.revealed.size

  while not @is_over() and not @is_answer_in_play() { @reveal_next(none) }
}

fn Contest.is_answer_in_play(self) -> Bool {
  @shown.revealed.size < @text_end and key_for(@answer(), @follows_space) is not none
}

fn Contest.reveal_next(edit self, outcome: Score?) {
  char = @answer()
  @shown.revealed.push(Letter { char, rank: @guesser.rank_of(char), score: outcome })
  @guesser.reveal(char)
}
