// When a row of lanes holds the model's habits, and why it still does once it has been rewarded.
// This is only for proofs.
import ./alphabet { Symbol }
import ./habit { Habit, is_tidy, rewarded, symbols_in }
import ./lanes { Id, guess_at, hits_of, id_of, one_hit }
import ./model { Level, current_habits, room }
import ./numbering as numbered { Numbering }

pub spec fn stands_for(guess: u16, known: Habit, numbering: Numbering) -> Bool {
  numbering.symbol_of(id_of(guess)) == known.symbol and hits_of(guess) == known.hits
}

pub spec fn mirrors(row: [u16], tag: u16, habits: [Habit], numbering: Numbering) -> Bool {
  opaque
  habits.size < row.size and every k in 0..row.size {
    guess = guess_at(row, tag, k)
    if k < habits.size { stands_for(guess, habits[k], numbering) } else { guess == 0 }
  }
}

pub spec fn current_tag(seen: [Symbol], level: Level) -> u16 {
  model.tag_of(model.context(seen, level))
}

// The row has what the level knows about the current context.
pub spec fn is_current(row: [u16], level: Level, numbering: Numbering, seen: [Symbol]) -> Bool {
  row.size == room(level) + 1
    and mirrors(row, current_tag(seen, level), current_habits(seen, level), numbering)
}

// The same, once the level has learned that this id came next.
pub spec fn has_learned(
  row: [u16],
  level: Level,
  id: Id,
  numbering: Numbering,
  seen: [Symbol],
) -> Bool {
  tag = current_tag(seen, level)
  numbering.is_used(id)
    and row.last() == tag
    and mirrors(
      row,
      tag,
      rewarded(current_habits(seen, level), numbering.symbol_of(id), room(level)),
      numbering,
    )
}

pub proof fn is_sound(row: [u16], level: Level, numbering: Numbering, seen: [Symbol]) {
  require is_current(row, level, numbering, seen)
  claim lanes.is_sound(row, current_tag(seen, level))
}

pub proof fn promoting_learns(
  before: [u16],
  after: [u16],
  lane: Int,
  level: Level,
  numbering: Numbering,
  seen: [Symbol],
) {
  tag = current_tag(seen, level)
  guess = guess_at(before, tag, lane)

  require is_current(before, level, numbering, seen), id_of(guess) != 0
  require lanes.is_promoted(before, after, tag, lane)

  claim has_learned(after, level, id_of(guess), numbering, seen)

  habits = current_habits(seen, level)
  moves_alike(before, after, tag, lane, guess +% one_hit, habits, habits[lane].symbol, numbering)
}

pub proof fn inserting_learns(
  before: [u16],
  after: [u16],
  id: Id,
  level: Level,
  numbering: Numbering,
  seen: [Symbol],
) {
  (tag, habits) = (current_tag(seen, level), current_habits(seen, level))

  require is_current(before, level, numbering, seen), numbering.is_used(id)
  require not symbols_in(habits).has(numbering.symbol_of(id))
  require lanes.is_inserted(before, after, tag, id)

  claim has_learned(after, level, id, numbering, seen)

  prove id_of(id | one_hit) == id and hits_of(id | one_hit) == 1
}

// A new guess comes from the last lane even if earlier ones are free, which makes no difference.
proof fn moves_alike(
  before: [u16],
  after: [u16],
  tag: u16,
  from: Int,
  winner: u16,
  habits: [Habit],
  symbol: Symbol,
  numbering: Numbering,
) {
  places = before.size - 1

  require places > 0, is_tidy(habits, places), mirrors(before, tag, habits, numbering)
  require lanes.is_moved(before, after, tag, from, winner)
  require stands_for(winner, habit.counted(habits, symbol, places), numbering), hits_of(winner) > 0
  require from == habit.place_of(habits, symbol, places)
    or (from >= habits.size and habit.place_of(habits, symbol, places) == habits.size)

  claim after.last() == tag, mirrors(after, tag, rewarded(habits, symbol, places), numbering)

  next = rewarded(habits, symbol, places)

  prove every k in 0..places {
    if k < next.size {
      stands_for(guess_at(after, tag, k), next[k], numbering)
    } else {
      guess_at(after, tag, k) == 0
    }
  } by {
    one_lane_moves_alike(
      before,
      tag,
      from,
      winner,
      k,
      habits,
      habit.place_of(habits, symbol, places),
      habit.counted(habits, symbol, places),
      numbering,
    )
  }
}

proof fn one_lane_moves_alike(
  row: [u16],
  tag: u16,
  from: Int,
  winner: u16,
  k: Int,
  habits: [Habit],
  place: Int,
  counted: Habit,
  numbering: Numbering,
) {
  guess = lanes.moved(row, tag, from, winner, k)

  require mirrors(row, tag, habits, numbering), 0 <= k < row.size, 0 <= place <= habits.size
  require stands_for(winner, counted, numbering), hits_of(winner) > 0
  require from == place or (from >= habits.size and place == habits.size)

  claim if k < max(habits.size, place + 1) {
    stands_for(guess, habit.moved(habits, place, counted, k), numbering)
  } else {
    guess == 0
  }
}

pub proof fn new_ids_change_nothing(
  row: [u16],
  tag: u16,
  habits: [Habit],
  earlier: Numbering,
  later: Numbering,
) {
  require mirrors(row, tag, habits, earlier), later.extends(earlier)
  claim mirrors(row, tag, habits, later)
}
