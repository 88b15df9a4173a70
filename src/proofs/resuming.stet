// Why a student's part of a contest is enough to bring back the rest.
part of contest

// Two contests of one lesson show the same if the student's part is the same, however they got
// there.
pub proof fn the_game_decides_what_is_shown(one: Contest, other: Contest) {
  require one.passage == other.passage, one.training == other.training
  require identical(one.shown.game(), other.shown.game())
  claim identical(one.shown, other.shown)

  letters_differ_only_in_effort(one, other)
}

// And they go on showing the same, after any guess or after giving up.
pub fn the_next_key_does_the_same(
  take one: Contest,
  take other: Contest,
  key: Char?,
) -> ProofOnly<Bool> {
  proved require one.passage == other.passage, one.training == other.training
  proved require identical(one.shown, other.shown), not one.is_over()
  claim result

  spec before = one.shown.revealed
  if key is some(char) {
    one.guess(char)
    other.guess(char)
  } else {
    one.give_up()
    other.give_up()
  }

  prove if one.shown.revealed.size > before.size { identical(one.shown, other.shown) } by {
    a_letter_ends_in_one_way(one, other, before)
  }

  prove one.shown.opening == other.shown.opening
  prove one.shown.revealed == other.shown.revealed
  prove one.shown.wrong_keys.keys() == other.shown.wrong_keys.keys()
  proof maps_go_by_entries()
  prove identical(one.shown.wrong_keys, other.shown.wrong_keys)
  proof_only(identical(one.shown, other.shown))
}

proof fn a_letter_ends_in_one_way(one: Contest, other: Contest, before: [Letter]) {
  at = before.size

  require one.passage == other.passage, one.training == other.training
  require one.shown.opening == other.shown.opening
  require one.is_one_letter_past(before), other.is_one_letter_past(before)
  require one.shown.revealed[at].score?.student == other.shown.revealed[at].score?.student

  claim identical(one.shown, other.shown)

  maps_go_by_entries()
  prove one.is_over() or one.is_answer_in_play()
  prove other.is_over() or other.is_answer_in_play()
  prove one.shown.revealed.get(other.shown.revealed.size) is none
  prove other.shown.revealed.get(one.shown.revealed.size) is none
  letters_differ_only_in_effort(one, other)
  prove every position, letter in one.shown.revealed { letter == other.shown.revealed[position] }
}

spec fn Contest.is_one_letter_past(self, before: [Letter]) -> Bool {
  before.size < @shown.revealed.size
    and before.is_prefix_of(@shown.revealed)
    and @only_skipped_from(before.size + 1)
    and @is_at_a_new_letter()
}

// Wherever a contest stops, its game can be resumed. That each key stands for itself is tested in
// keys.stet, for every character.
pub proof fn a_stopped_game_fits(contest: Contest) {
  require contest.is_over() or contest.needs_guess()
  require every key in contest.shown.wrong_keys { key_in_play(key, contest.follows_space) == key }
  claim is_game_of(contest.shown.game(), contest.passage)
}

pub proof fn a_longer_contest_tells_a_shorter(one: Contest, further: Contest) {
  require one.passage == further.passage, one.training == further.training
  require one.shown.revealed.size <= further.shown.revealed.size
  require one.shown.opening >= further.shown.opening
  claim identical(further.shown.as_played_in(one.shown.game()), one.shown)

  letters_differ_only_in_effort(one, further)
}

proof fn letters_differ_only_in_effort(one: Contest, further: Contest) {
  require one.passage == further.passage, one.training == further.training
  require one.shown.revealed.size <= further.shown.revealed.size
  claim every at, letter in one.shown.revealed {
    twin = further.shown.revealed[at]
    letter.char == twin.char
      and letter.rank == twin.rank
      and letter.is_in_play == twin.is_in_play
      and (at < max(one.shown.opening, further.shown.opening)
        or letter.score?.program == twin.score?.program)
  }

  model.ranks_of_a_start(
    one.training,
    symbols_in(one.shown.revealed),
    symbols_in(further.shown.revealed),
  )
}

proof fn keys_stand_for_themselves(keys: [Char], follows_space: Bool) {
  require every at, key in keys {
    key_in_play(key, follows_space) == key and not keys[..at].has(key)
  }

  claim keys_among(keys, follows_space) == keys

  if not keys.is_empty() {
    keys_stand_for_themselves(keys[..keys.size - 1], follows_space)
  }
}
