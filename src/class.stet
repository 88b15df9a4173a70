// What a class's games of one passage add up to.
import ./contest { Contest }
import ./progress { Game, Letter, Outcome, Progress }
import ./score { Effort, Tally }

pub data Student { name: Text, game: Game }

pub type Class {
  students: List<Student>,
  // The program's side of all the games. This is all that's kept of the passage.
  furthest: Progress,
}
  // It has the characters that some game has revealed, and no more.
  claim every student in @students { @furthest.spans(student.game) }
  claim any student in @students { student.game.efforts.size == @furthest.revealed.size }

// The program's guesses are the same in every game, so it only plays once, from the shortest
// opening to the end of the longest game.
pub fn Class.new(training: Str, passage: Str, take students: List<Student>) -> Class {
  require not students.is_empty()
  proved require every student in students { contest.is_game_of(student.game, passage.char_list()) }
  claim identical(result.students, students)

  // A student's standing is worked out from just what their own report is.
  claim every own: Contest {
    if own.is_for(training, passage) and result.furthest.spans(own.shown.game()) {
      identical(result.furthest.as_played_in(own.shown.game()), own.shown)
    }
  }

  leader = students.max_by(student => student.game.efforts.size) else panic("there's a student")
  earliest = students.min_by(student => student.game.opening) else panic("there's a student")
  furthest = Contest.as_far_as(training, passage, earliest.game.opening, leader.game)
  prove every own: Contest {
    if own.is_for(training, passage) and furthest.shown.spans(own.shown.game()) {
      identical(furthest.shown.as_played_in(own.shown.game()), own.shown)
    }
  } by {
    contest.a_longer_contest_tells_a_shorter(own, furthest)
  }

  Class { students, furthest: furthest.shown }
}

// The revealed letters, each with the middle student's count.
pub fn Class.letters(self) -> List<Letter> {
  efforts = List.filled_by(@furthest.revealed.size, at => middle_of(@efforts_at(at)))
  @furthest.as_played_in(Game { efforts }).revealed
}

// Leaves out the students who didn't play this character.
fn Class.efforts_at(self, at: Size) -> List<Effort> {
  @students.filter_map(student => try student.game.efforts.get(at))
}

// Of two middle ones, this is the worse.
fn middle_of(efforts: [Effort]) -> Effort? {
  best_first = efforts.sorted_by(effort => match effort {
    :guessed(count) => (0, count)
    :gave_up => (1, 0)
  })

  try best_first.get(efforts.size / 2)
}

fn Class.finished_openings(self) -> List<Size> {
  @students
    .filter(student => student.game.efforts.size >= @furthest.size)
    .map(student => student.game.opening)
}

// Places count the letters from here on, which are those that every finished game played.
fn Class.common_start(self) -> Size {
  // It's where the longest opening of a finished game ends, whatever the others were given.
  claim every student in @students {
    if @has_finished(student) { student.game.opening <= result }
  }

  claim result == 0
    or any student in @students { @has_finished(student) and student.game.opening == result }

  @finished_openings().max() else 0
}

spec fn Class.has_finished(self, student: Student) -> Bool {
  student.game.efforts.size >= @furthest.size
}

// Returns how many letters places count, or none if all the finished games have one opening.
pub fn Class.common_letter_count(self) -> Size? {
  start = @common_start()
  if @finished_openings().all(opening => opening == start) { return none }
  @furthest.revealed[start..].count(letter => letter.is_in_play)
}

// Places go by `lead`. The rest is from the student's whole game.
pub data Standing { name: Text, outcome: Outcome, student: Tally, program: Tally, lead: Int }

fn standing_of(name: Str, shown: Progress, common_start: Size) -> Standing {
  claim result.is_finished() == (shown.revealed.size >= shown.size)
  claim result.name == name, result.outcome == shown.outcome()
  claim result.student == shown.tally(:student), result.program == shown.tally(:program)
  claim result.lead == shown.lead_from(common_start)

  Standing {
    name,
    outcome: shown.outcome(),
    student: shown.tally(:student),
    program: shown.tally(:program),
    lead: shown.lead_from(common_start),
  }
}

fn Standing.is_finished(self) -> Bool { @outcome != :unfinished }

// Returns the finished games, best first, and then the others.
pub fn Class.standings(self) -> List<Standing> {
  // Each student has one, from their own game.
  claim is_permutation(result, @students.map(student => {
    standing_of(student.name, @furthest.as_played_in(student.game), @common_start())
  }))

  start = @common_start()
  all = @students.map(student => {
    standing_of(student.name, @furthest.as_played_in(student.game), start)
  })

  all.sorted_by(each => if each.is_finished() {
    (0, -each.lead, each.name[..])
  } else {
    (1, 0, each.name[..])
  })
}

pub fn Standing.place_among(self, all: [Standing]) -> Int? {
  claim (result is none) == (@outcome == :unfinished)

  if not @is_finished() { return none }
  1 + all.count(other => other.is_finished() and other.lead > @lead)
}

// One occurrence of a word, and how many surprises its letters gave all the students together.
pub data Word { letters: [Letter], surprises: Int }

// Returns the words that surprised anyone: the highest number first, and then the earliest.
pub fn Class.hardest_words(self) -> List<Word> {
  letters = @furthest.revealed
  var words = List<Word>(), start = 0, surprises = 0
  for at in 0..=letters.size {
    if at < letters.size and not letters[at].char.is_space() {
      surprises += @efforts_at(at).count(effort => effort.is_surprise())
      continue
    }

    if surprises > 0 { words.push(Word { letters: letters[start..at], surprises }) }
    (start, surprises) = (at + 1, 0)
  }

  words.sort_by_int(word => -word.surprises)
  words
}

// A better lead has a better place, so only equal leads share one.
pub proof fn places_follow_the_leads(all: [Standing], one: Standing, other: Standing) {
  require all.has(one), all.has(other)
  claim if one.place_among(all) is some(mine) and other.place_among(all) is some(theirs) {
    (mine < theirs) == (one.lead > other.lead)
  }
}

// The games may only differ in how the characters before `start` went.
spec fn agree_from(start: Size, one: Game, other: Game) -> Bool {
  one.opening == other.opening
    and one.efforts.size == other.efforts.size
    and every at in start..one.efforts.size { one.efforts[at] == other.efforts[at] }
}

// However anyone did on the letters that a finished game was given, every lead is the same.
pub proof fn given_letters_change_no_lead(one: Class, other: Class, given: Student, at: Size) {
  require identical(one.furthest, other.furthest), at < one.students.size == other.students.size
  require one.students.has(given), one.has_finished(given)
  require every each, student in one.students {
    agree_from(given.game.opening, student.game, other.students[each].game)
  }

  claim one.furthest.as_played_in(one.students[at].game).lead_from(one.common_start())
    == other.furthest.as_played_in(other.students[at].game).lead_from(other.common_start())
}
