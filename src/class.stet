// What a class's games of one passage add up to.
import ./contest { Contest }
import ./progress { Game, Letter, Outcome, Progress }
import ./score { Effort, Tally }

pub data Student { name: Text, game: Game }

pub type Class {
  students: List<Student>,
  // The game that got furthest. This is all that's kept of the passage.
  furthest: Progress,
}

// The program's guesses are the same in every game, so it only plays the longest.
pub fn Class.new(training: Str, passage: Str, take students: List<Student>) -> Class {
  require not students.is_empty()
  proved require every student in students { contest.is_game_of(student.game, passage.char_list()) }

  leader = students.max_by(student => student.game.efforts.size) else panic("there's a student")
  furthest = Contest.resume(training, passage, leader.game).shown
  Class { students, furthest }
}

// The revealed letters, each with the middle student's count.
pub fn Class.letters(self) -> List<Letter> {
  efforts = List.filled_by(@furthest.revealed.size, at => middle_of(@efforts_at(at)))
  @furthest.as_played_in(Game { efforts }).revealed
}

// Leaves out the students who didn't play this character.
fn Class.efforts_at(self, at: Size) -> List<Effort> {
  @students.filter_map(student => try student.game.efforts.get(at))
}

// Of two middle ones, this is the worse.
fn middle_of(efforts: [Effort]) -> Effort? {
  best_first = efforts.sorted_by(effort => match effort {
    :guessed(count) => (0, count)
    :gave_up => (1, 0)
  })

  try best_first.get(efforts.size / 2)
}

pub data Standing { name: Text, outcome: Outcome, student: Tally, program: Tally }

fn standing_of(name: Str, shown: Progress) -> Standing {
  Standing {
    name,
    outcome: shown.outcome(),
    student: shown.tally(:student),
    program: shown.tally(:program),
  }
}

fn Standing.is_finished(self) -> Bool { @outcome != :unfinished }

// Letters won minus letters lost.
fn Standing.lead(self) -> Int { @student.won - @program.won }

// Returns the finished games, best first, and then the others.
pub fn Class.standings(self) -> List<Standing> {
  all = @students.map(student => standing_of(student.name, @furthest.as_played_in(student.game)))
  all.sorted_by(each => if each.is_finished() {
    (0, -each.lead(), each.name[..])
  } else {
    (1, 0, each.name[..])
  })
}

pub fn Standing.place_among(self, all: [Standing]) -> Int? {
  if not @is_finished() { return none }
  1 + all.count(other => other.is_finished() and other.lead() > @lead())
}

// One occurrence of a word, and how many surprises its letters gave all the students together.
pub data Word { letters: [Letter], surprises: Int }

// Returns the words that surprised anyone: the highest number first, and then the earliest.
pub fn Class.hardest_words(self) -> List<Word> {
  letters = @furthest.revealed
  var words = List<Word>(), start = 0, surprises = 0
  for at in 0..=letters.size {
    if at < letters.size and not letters[at].char.is_space() {
      surprises += @efforts_at(at).count(effort => effort.is_surprise())
      continue
    }

    if surprises > 0 { words.push(Word { letters: letters[start..at], surprises }) }
    (start, surprises) = (at + 1, 0)
  }

  words.sort_by_int(word => -word.surprises)
  words
}
