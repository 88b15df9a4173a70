// A student and the program guess their way through one passage. proofs/contest.stet states the
// rules, and keys.stet says which guesses are alike.
part opening, proofs/contest, proofs/opening, proofs/resuming

import ./alphabet { Rank, Symbol, symbol_count, symbols_of, to_char, to_symbol }
import ./guesser { Guesser }
import ./keys { is_sign, is_visible, key_in_play, key_of }
import ./model { Seen }
import ./progress { Game, Letter, Progress, are_ranked, symbols_in }
import ./score { Effort, Score }

// The passage is private, so other modules can only learn of it through `shown`.
pub type Contest {
  passage: List<Char>,
  // Nothing visible comes after this position, and nobody should have to guess a last line break.
  text_end: Size,
  guesser: Guesser,
  follows_space: Bool = true,
  pub readonly shown: Progress,
  pub readonly training: Seen,
  // The student's guesses at the current letter.
  typed: ProofOnly<List<Char>> = proof_only([]),
}
  // What's shown is the start of the passage, and the program has read no further than that.
  claim @shown.size == @passage.size,
    @shown.revealed.map(letter => letter.char).is_prefix_of(@passage)
  claim @guesser.seen == @training + symbols_in(@shown.revealed),
    are_ranked(@shown.revealed, @training)
  // No given letter is scored. Which others are, and what they cost the program, doesn't depend on
  // the student.
  claim @shown.opening <= @passage.size
  claim every at, letter in @shown.revealed {
    is_scored_by_rule(letter.score, @training, @passage, @shown.opening, at)
  }
  claim every at, letter in @shown.revealed { letter.is_in_play == is_in_play(@passage, at) }
  // The keys that are shown are the student's own wrong guesses.
  claim @shown.wrong_keys.keys() == keys_among(@typed, @follows_space)
  claim every guess in @typed {
    @passage.get(@shown.revealed.size) is some(answer)
      and not is_right(guess, answer, @follows_space)
  }
  claim @follows_space == is_after_space(@passage, @shown.revealed.size)
  // The text ends with its last visible character.
  claim every at in @text_end..@passage.size { is_blank(@passage[at]) }
  claim @text_end == 0 or (@passage.get(@text_end - 1) is some(last) and not is_blank(last))
  claim every method {
    @passage == old @passage
      and @training == old @training
      and @text_end == old @text_end
      and @shown.opening == old @shown.opening
  }

// `opening` is how many characters are given.
pub fn Contest.new(training: Str, passage: Str, opening: Size = 0) -> Contest {
  require opening <= passage.char_count()
  claim result.passage == passage.char_list(), result.training == symbols_of(training)
  claim result.shown.opening == opening
  claim result.only_skipped_from(opening), result.is_at_a_new_letter()

  chars = passage.char_list()
  var contest = Contest {
    passage: chars,
    text_end: text_end_of(chars),
    guesser: Guesser.trained_on(training),
    shown: Progress { size: chars.size, opening },
    training: proof_only(symbols_of(training)),
  }

  contest.reveal_free_letters()
  contest
}

// Carries on from where the game stopped.
pub fn Contest.resume(training: Str, passage: Str, game: Game) -> Contest {
  proved require is_game_of(game, passage.char_list())
  claim result.is_for(training, passage), identical(result.shown.game(), game)

  var contest = Contest.new(training, passage, game.opening)
  while contest.shown.revealed.size < game.efforts.size {
    invariant contest.is_for(training, passage), contest.is_at_a_new_letter()
    invariant contest.shown.opening == game.opening,
      contest.shown.revealed.size <= game.efforts.size
    invariant every at, letter in contest.shown.revealed {
      letter.score?.student == game.efforts[at]
    }

    effort = game.efforts[contest.shown.revealed.size] else panic("a letter in play has an effort")
    contest.finish_letter(effort)
  }

  proof keys_stand_for_themselves(game.wrong_keys.keys(), contest.follows_space)
  contest.shown.wrong_keys = game.wrong_keys
  contest.typed = proof_only(game.wrong_keys.keys())
  contest
}

// Has the program play from the opening to where the game stopped, against a student who gives up.
pub fn Contest.as_far_as(training: Str, passage: Str, opening: Size, game: Game) -> Contest {
  proved require is_game_of(game, passage.char_list()), opening <= game.opening
  claim result.is_for(training, passage)
  claim result.shown.opening == opening, result.shown.revealed.size == game.efforts.size

  var contest = Contest.new(training, passage, opening)
  while contest.shown.revealed.size < game.efforts.size {
    invariant contest.shown.opening == opening, contest.shown.revealed.size <= game.efforts.size

    contest.give_up()
  }

  contest
}

// Returns whether the game has scored just the letters that are in play after its opening, and has
// stopped where a contest can, with keys that are wrong there.
pub fn fits(game: Game, passage: [Char]) -> Bool {
  claim result == is_game_of(game, passage)

  if game.opening > game.efforts.size { return false }
  text_end = text_end_of(passage)
  var follows_space = true
  for at, char in passage {
    invariant at <= game.efforts.size, follows_space == is_after_space(passage, at)
    invariant every done in 0..at {
      (game.efforts[done] is not none) == (done >= game.opening and is_in_play(passage, done))
    }

    right_key = if game.opening <= at < text_end { key_in_play(char, follows_space) } else { none }
    if at == game.efforts.size {
      return right_key is not none
        and game.wrong_keys.all(key => key_in_play(key, follows_space) == key and key != right_key)
    }

    if (game.efforts[at] is none) != (right_key is none) { return false }
    follows_space = follows_space_after(char, follows_space)
  }

  game.efforts.size == passage.size and game.wrong_keys.is_empty()
}

fn text_end_of(passage: [Char]) -> Size {
  if passage.find_last_where(char => is_visible(char)) is some(at) { at + 1 } else { 0 }
}

// A position follows a space if nothing visible has come since the last whitespace, or since the
// start. Given that for a character's position, this returns it for the next.
fn follows_space_after(char: Char, follows_space: Bool) -> Bool {
  char.is_space() or (follows_space and not is_visible(char))
}

pub fn Contest.is_over(self) -> Bool { @shown.is_over() }

// Takes the student's next guess.
pub fn Contest.guess(edit self, char: Char) {
  require not @is_over()

  // A guess reveals something exactly when it's on the same key as the hidden letter.
  claim (@shown.revealed.size > old @shown.revealed.size)
    == (key_in_play(char, old @follows_space) is some(key)
      and key == key_in_play((old self).answer(), old @follows_space))

  claim if is_right(char, (old self).answer(), old @follows_space) {
    @has_finished_letter(old self, (old self).cost_of(old @typed + [char]))
  } else {
    @shown.revealed == old @shown.revealed and @typed == old @typed + [char]
  }

  if try_guess(edit @shown.wrong_keys, char, @answer(), @follows_space) {
    @finish_letter(:guessed(@shown.wrong_keys.size + 1))
  } else {
    @typed = proof_only(@typed + [char])
  }
}

pub fn Contest.give_up(edit self) {
  require not @is_over()
  claim @has_finished_letter(old self, none)

  @finish_letter(:gave_up)
}

fn Contest.answer(self) -> Char { @passage[@shown.revealed.size] }

// Returns whether the guess is right, and otherwise notes it. Both sides' guesses are judged here.
fn try_guess(edit wrong_keys: Set<Char>, guess: Char, answer: Char, follows_space: Bool) -> Bool {
  key = key_in_play(guess, follows_space) else return false
  if key == key_in_play(answer, follows_space) { return true }
  _ = wrong_keys.add(key)
  false
}

fn Contest.program_effort(self) -> Effort {
  proved require not @is_over()
  claim count_in(result) == @cost_of(guesses_of(@guesser))

  spec guesses = guesses_of(@guesser)
  var wrong_keys = Set<Char>(), rank: Rank = 1
  loop {
    invariant wrong_keys.keys() == keys_among(guesses[..rank - 1], @follows_space)
    invariant every at in 0..rank - 1 { not is_right(guesses[at], @answer(), @follows_space) }

    prove guesses[rank - 1] == @guesser.guess(rank)
    if try_guess(edit wrong_keys, @guesser.guess(rank), @answer(), @follows_space) {
      return :guessed(wrong_keys.size + 1)
    }

    rank += 1
  }
}

fn Contest.finish_letter(edit self, student: Effort) {
  proved require not @is_over()
  require @needs_guess()
  claim @has_finished_letter(old self, count_in(student))

  proof guesses_follow_the_model(@guesser)
  outcome = Score { student, program: @program_effort() }
  @shown.wrong_keys.clear()
  @typed = proof_only([])
  @reveal_next(outcome)
  @reveal_free_letters()
}

// Goes on past the characters that are given or out of play.
fn Contest.reveal_free_letters(edit self) {
  spec before = old @shown.revealed
  proved require @typed.is_empty()
  claim @is_at_a_new_letter()
  claim before.is_prefix_of(@shown.revealed), @only_skipped_from(max(before.size, @shown.opening))

  while not @is_over() and not @needs_guess() {
    invariant @typed.is_empty()
    invariant before.is_prefix_of(@shown.revealed),
      @only_skipped_from(max(before.size, @shown.opening))

    @reveal_next(none)
  }
}

fn Contest.needs_guess(self) -> Bool {
  @shown.revealed.size >= @shown.opening and @is_answer_in_play()
}

fn Contest.is_answer_in_play(self) -> Bool {
  claim result == is_in_play(@passage, @shown.revealed.size)

  @shown.revealed.size < @text_end and key_in_play(@answer(), @follows_space) is not none
}

fn Contest.reveal_next(edit self, outcome: Score?) {
  proved require not @is_over(), @typed.is_empty()
  proved require is_scored_by_rule(
    outcome, @training, @passage, @shown.opening, @shown.revealed.size,
  )
  claim @typed.is_empty()
  claim @shown.revealed.last() is some(letter)
    and letter.score == outcome
    and @shown.revealed == old @shown.revealed + [letter]

  (char, in_play) = (@answer(), @is_answer_in_play())
  proof model.one_more_rank(@training, symbols_in(@shown.revealed), to_symbol(char))
  @shown.revealed.push(Letter {
    char,
    rank: @guesser.rank_of(char),
    is_in_play: in_play,
    score: outcome,
  })

  @guesser.reveal(char)
  @follows_space = follows_space_after(char, @follows_space)
}
