// What one context's guesses do when a symbol follows it. This is only for proofs, which show that
// each kind of row does the same.
import ./alphabet { Symbol }

pub spec data Habit { symbol: Symbol, hits: Int }

pub spec fn symbols_in(habits: [Habit]) -> [Symbol] { habits.map(habit => habit.symbol) }

// The habits fit in the room, have no symbol twice, and go from the most hits to the fewest.
pub spec fn is_tidy(habits: [Habit], room: Int) -> Bool {
  opaque
  habits.size <= room
    and (every habit in habits { 0 <= habit.hits < 15 })
    and every j in 0..habits.size {
      every i in 0..j {
        habits[i].symbol != habits[j].symbol and habits[i].hits >= habits[j].hits
      }
    }
}

// The place that a symbol moves from. A new one takes the first free place, or else the last.
pub spec fn place_of(habits: [Habit], symbol: Symbol, room: Int) -> Int {
  opaque

  require room > 0
  claim 0 <= result <= habits.size
  claim if symbols_in(habits).has(symbol) {
    result < habits.size and habits[result].symbol == symbol
  } else {
    result == min(habits.size, room - 1)
  }

  symbols_in(habits).find(symbol) else min(habits.size, room - 1)
}

// The symbol's habit, with one more hit.
pub spec fn counted(habits: [Habit], symbol: Symbol, room: Int) -> Habit {
  require room > 0

  hits = if symbols_in(habits).has(symbol) {
    habits[place_of(habits, symbol, room)].hits
  } else {
    0
  }

  Habit { symbol, hits: hits + 1 }
}

// What's in place k once the winner has left its place, and passed those with no more hits. At 15
// hits, all are halved.
pub spec fn moved(habits: [Habit], from: Int, winner: Habit, k: Int) -> Habit {
  require 0 <= from <= habits.size, 0 <= k < max(habits.size, from + 1)

  habit = if k > from or (k < from and habits[k].hits > winner.hits) {
    habits[k]
  } else if k == 0 or habits[k - 1].hits > winner.hits {
    winner
  } else {
    habits[k - 1]
  }

  Habit { symbol: habit.symbol, hits: if winner.hits == 15 { habit.hits / 2 } else { habit.hits } }
}

pub spec fn rewarded(habits: [Habit], symbol: Symbol, room: Int) -> [Habit] {
  opaque

  require room > 0
  claim result.size == max(habits.size, place_of(habits, symbol, room) + 1)
  claim every k in 0..result.size {
    result[k] == moved(habits, place_of(habits, symbol, room), counted(habits, symbol, room), k)
  }

  (from, winner) = (place_of(habits, symbol, room), counted(habits, symbol, room))
  range_list(0, max(habits.size, from + 1)).map(k => moved(habits, from, winner, k))
}

pub proof fn stays_tidy(habits: [Habit], symbol: Symbol, room: Int) {
  require room > 0, is_tidy(habits, room)
  claim is_tidy(rewarded(habits, symbol, room), room)
}

// A successful guess never moves back, and only those that have more hits stay ahead of it.
pub proof fn success_moves_forward(habits: [Habit], from: Int, room: Int) {
  require room > 0, is_tidy(habits, room), 0 <= from < habits.size
  claim symbols_in(rewarded(habits, habits[from].symbol, room)).find(habits[from].symbol)
      is some(to)
    and to <= from
    and every k in 0..to { habits[k].hits > habits[from].hits + 1 }

  to = habits[..from].find_where(habit => habit.hits <= habits[from].hits + 1) else from
  prove place_of(habits, habits[from].symbol, room) == from
  prove rewarded(habits, habits[from].symbol, room)[to].symbol == habits[from].symbol
}
