// How one letter of the contest is judged.

// A letter that takes more guesses than this is a surprise.
pub const unsurprising_guesses = 3

pub type GuessCount = Int where it >= 1

// What a letter cost one side.
pub type Effort = guessed(GuessCount) | gave_up

pub table Side | label: Str {
  student      | "you"
  program      | "program"
}

pub data Score { student: Effort, program: Effort }

pub fn Effort.is_surprise(self) -> Bool {
  match self {
    :guessed(count) => count > unsurprising_guesses
    :gave_up => true
  }
}

pub fn Score.effort(self, side: Side) -> Effort {
  match side {
    :student => @student
    :program => @program
  }
}

// Returns the side that needed fewer guesses, or none for a tie.
pub fn Score.winner(self) -> Side? {
  // Giving up never wins a letter, and a right first guess never loses one.
  claim if result is some(side) { @effort(side) != :gave_up }
  claim if @student == :guessed(1) { result != :program }
  claim if @program == :guessed(1) { result != :student }

  // Nor does giving up save a letter that the other side found.
  claim if (@student == :gave_up) != (@program == :gave_up) { result is not none }

  // Between two sides that found the letter, the one with fewer guesses wins.
  claim if @student is :guessed(mine) and @program is :guessed(theirs) {
    (result == :student) == (mine < theirs) and (result == :program) == (theirs < mine)
  }

  if beats(@student, @program) { return :student }
  if beats(@program, @student) { return :program }
  none
}

fn beats(effort: Effort, other: Effort) -> Bool {
  :guessed(count) = effort else return false
  :guessed(other_count) = other else return true
  count < other_count
}

// One side's totals, each of which counts letters.
pub data Tally { played: Size, won: Size, first_time: Size, surprises: Size }

pub fn tally(scores: [Score], side: Side) -> Tally {
  Tally {
    played: scores.size,
    won: scores.count(score => score.winner() == side),
    first_time: scores.count(score => score.effort(side) == :guessed(1)),
    surprises: scores.count(score => score.effort(side).is_surprise()),
  }
}

test "the fourth guess is the first surprise" {
  expect not Effort.guessed(3).is_surprise()
  expect Effort.guessed(4).is_surprise() and Effort.gave_up.is_surprise()
}

test "giving up loses to any number of guesses" {
  expect Score { student: :gave_up, program: :guessed(1000) }.winner() == :program
}
