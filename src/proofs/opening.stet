// What an opening is, and why it's fair.
part of contest

// How many words have shown something visible before this position.
spec fn words_before(passage: [Char], at: Int) -> Int {
  claim result >= 0

  if at <= 0 { return 0 }
  last = passage.get(at - 1) else return 0
  words_before(passage, at - 1) + Int(not is_blank(last) and is_after_space(passage, at - 1))
}

// A run of characters between whitespace starts here, and has something visible in it.
spec fn starts_word(passage: [Char], start: Size) -> Bool {
  (start == 0 or (passage.get(start - 1) is some(last) and last.is_space()))
    and any visible in start..passage.size {
      not is_blank(passage[visible]) and every at in start..visible { not passage[at].is_space() }
    }
}

proof fn words_only_add_up(passage: [Char], end: Int) {
  require 0 <= end <= passage.size
  claim every at in 0..=end { words_before(passage, at) <= words_before(passage, end) }

  if end > 0 { words_only_add_up(passage, end - 1) }
}

proof fn a_word_lasts_until_whitespace(passage: [Char], start: Int, end: Int) {
  require 0 <= start <= end <= passage.size
  require every at in start..end { not passage[at].is_space() }
  claim every at in start..end { is_blank(passage[at]) or not is_after_space(passage, end) }

  if start < end { a_word_lasts_until_whitespace(passage, start, end - 1) }
}

// Each side's totals are those of the letters after the opening.
pub proof fn given_letters_count_for_nobody(contest: Contest, side: score.Side) {
  require contest.shown.opening <= contest.shown.revealed.size
  claim contest.shown.tally(side) == score.tally(
    contest.shown.revealed[contest.shown.opening..].filter_map(letter => letter.score),
    side,
  )
}

// Whatever the students typed, a played letter costs the program what it does with nothing given.
pub proof fn an_opening_changes_no_count(given: Contest, whole: Contest) {
  require given.passage == whole.passage, given.training == whole.training
  require whole.shown.opening == 0, whole.is_over()
  claim every at, letter in given.shown.revealed {
    if letter.score is some(played) { whole.shown.revealed[at].score?.program == played.program }
  }
}
