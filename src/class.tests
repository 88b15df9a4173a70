import ./played { after_typing, class_of, spell, training }

test middle_of {
  []                                      => none
  [:guessed(7), :guessed(1), :guessed(2)] => :guessed(2)
  [:guessed(12), :guessed(11)]            => :guessed(12)
  [:gave_up, :guessed(1000)]              => :gave_up
  [:gave_up, :guessed(4), :guessed(1), :guessed(3)] => :guessed(4)
}

test "a letter's count is the middle one among those who played it" {
  letters = class_of("a£bcd", [("one", "xa"), ("two", "axyb"), ("three", "\tbxcz")]).letters()
  expect letters.map(letter => (letter.char, letter.score?.student))
    == [('a', :guessed(2)), ('£', none), ('b', :guessed(3)), ('c', :guessed(2))]
}

test "equal games share a place and go by name, and unfinished ones follow" {
  class = class_of("the cat", [
    ("é", "the cat"),
    ("idle", ""),
    ("last", "\t\t\t\t\t\t\t"),
    ("b", "the cat"),
    ("next", "the c\tt"),
    ("Z", "xthe cat"),
    ("leading", "the ca"),
    ("Behind", "\t"),
  ])

  standings = class.standings()
  expect standings.map(standing => (standing.name, standing.place_among(standings))) == [
    ("Z", 1),
    ("b", 1),
    ("é", 1),
    ("next", 4),
    ("last", 5),
    ("Behind", none),
    ("idle", none),
    ("leading", none),
  ]
}

test "each student's standing has the totals of their own contest" (
  picks: List<u8>,
  games: [(List<u8>, u8); 3],
) {
  passage = spell(picks, "at T\né£\u{301}")
  own = games.map(((typed, pick)) => {
    opening = contest.opening_size(passage.char_list(), Int(pick) % 3) else 0
    after_typing(passage, spell(typed, "\t\tat exyz"), opening)
  })

  students = List.filled_by(own.size, at => Student { name: "{at}", game: own[at].game() })
  class = Class.new(training, passage, students)
  expect class.letters().size == own.map(shown => shown.revealed.size).max()

  standings = class.standings()
  for at, shown in own {
    standing = standings.first_where(each => each.name == "{at}") else panic("{at} is missing")
    expect standing.student == shown.tally(:student) and standing.program == shown.tally(:program)
    expect (standing.place_among(standings) is none) == (shown.revealed.size < picks.size)
  }
}

test "a letter that any finished game was given changes nobody's place" (
  games: [(List<u8>, u8, Bool); 4],
) {
  passage = "at  £a tea, eat"
  own = games.map(((typed, pick, stops_early)) => {
    opening = contest.opening_size(passage.char_list(), Int(pick) % 4) else panic("it has 4 words")
    ending = if stops_early { "" } else { "\t".repeat(passage.size) }
    after_typing(passage, spell(typed, "\tate ,") + ending, opening)
  })

  finished = own.filter(shown => shown.is_over())
  var leads = List.filled(own.size, 0)
  for at in 0..passage.char_count() {
    if finished.any(shown => shown.revealed[at].score is none) { continue }
    for student, shown in own {
      winner = shown.revealed.get(at)?.score?.winner()
      if winner is some(side) {
        leads[student] += if side == :student { 1 } else { -1 }
      }
    }
  }

  students = List.filled_by(own.size, at => Student { name: "{at}", game: own[at].game() })
  standings = Class.new(training, passage, students).standings()
  expected = List.filled_by(own.size, at => {
    ahead = [0, 1, 2, 3].count(other => own[other].is_over() and leads[other] > leads[at])
    ("{at}", if own[at].is_over() { some(1 + ahead) } else { none })
  })

  expect standings.map(standing => (standing.name, standing.place_among(standings)))
    == expected.sorted_by(((_, place)) => place else own.size + 1)
}
