// All that the student may know of a contest. The screen and the report are drawn from this alone.
import ./alphabet { Rank, Symbol, to_symbol }
import ./model
import ./score { Effort, Score, Side, Tally }

// `rank` is the one that packing stores. A letter that's in play has a score unless it was given.
pub data Letter { char: Char, rank: Rank, is_in_play: Bool, score: Score? }

pub data Progress {
  // How many characters the passage has.
  size: Size,
  // How many of them were given at the start.
  opening: Size = 0,
  revealed: List<Letter> = [],
  // The keys that the student has tried for the current letter.
  wrong_keys: Set<Char> = Set(),
}

// The student's part of a contest. The rest follows from the passage and the training text.
pub data Game {
  // There's one for each revealed character, and it's none if that was given or out of play.
  efforts: List<Effort?>,
  wrong_keys: Set<Char> = Set(),
  // How many characters were given.
  opening: Size = 0,
}

pub spec fn symbols_in(letters: [Letter]) -> [Symbol] {
  letters.map(letter => to_symbol(letter.char))
}

// The letters have the ranks that packing them would find.
pub spec fn are_ranked(letters: [Letter], training: [Symbol]) -> Bool {
  letters.map(letter => letter.rank) == model.ranks_after(training, symbols_in(letters))
}

pub fn Progress.is_over(self) -> Bool { @revealed.size >= @size }

pub fn Progress.tally(self, side: Side) -> Tally {
  score.tally(@revealed.filter_map(letter => letter.score), side)
}

// Letters won minus letters lost, among the revealed characters from `start` on.
pub fn Progress.lead_from(self, start: Size) -> Int {
  scores = @revealed[min(start, @revealed.size)..].filter_map(letter => letter.score)
  score.tally(scores, :student).won - score.tally(scores, :program).won
}

pub table Outcome | word: Str    | sentence: Str {
  student_wins    | "won"        | "You win!"
  program_wins    | "lost"       | "The program wins."
  draw            | "drew"       | "It's a draw."
  unfinished      | "unfinished" | "An unfinished game has no winner."
}

pub fn Progress.outcome(self) -> Outcome {
  // A game has a winner, or is a draw, exactly when nothing is still hidden.
  claim (result == :unfinished) == (@revealed.size < @size)

  if not @is_over() { return :unfinished }
  (student, program) = (@tally(:student).won, @tally(:program).won)
  if student > program { :student_wins } else if student < program { :program_wins } else { :draw }
}

pub fn Progress.game(self) -> Game {
  efforts = @revealed.map(letter => letter.score?.student)
  Game { efforts, wrong_keys: @wrong_keys, opening: @opening }
}

// The program has played here each letter that it played in the game.
pub spec fn Progress.spans(self, game: Game) -> Bool {
  @opening <= game.opening and game.efforts.size <= @revealed.size
}

// Returns what was shown in another game of the same lesson, which this one spans.
pub fn Progress.as_played_in(self, game: Game) -> Progress {
  require game.efforts.size <= @revealed.size

  revealed = List.filled_by(game.efforts.size, at => @revealed[at].with_effort(game.efforts[at]))
  Progress { size: @size, opening: game.opening, revealed, wrong_keys: game.wrong_keys }
}

fn Letter.with_effort(self, effort: Effort?) -> Letter {
  Letter {
    ..self,
    score: if @score is some(outcome) and effort is some(student) {
      Score { ..outcome, student }
    } else {
      none
    },
  }
}
