// Why a search lists the model's guesses, in the model's order.
part of search

// Where a level's stretch of `ids` starts.
pub spec fn start_of(level: Int) -> Int {
  require 0 <= level <= level_count

  [0, four_at, three_at, two_at, one_at, anywhere_at, anywhere_at + 63][level]
}

pub spec fn level_at(at: Int) -> Level {
  if at == four_at {
    four_level
  } else if at == three_at {
    three_level
  } else if at == two_at {
    two_level
  } else if at == one_at {
    one_level
  } else {
    anywhere_level
  }
}

// The symbols that some ids stand for, without the zeros.
pub spec fn named(ids: [Id], numbering: Numbering) -> [u32] {
  opaque
  ids.filter(id => id != 0).map(id => numbering.symbol_of(id))
}

// The search has made the guesses of this many levels.
pub spec fn Search.has_tried(self, levels: Int, numbering: Numbering, seen: [Symbol]) -> Bool {
  require through_six <= levels <= level_count

  named(@ids[..start_of(levels)], numbering) == model.listed(seen, levels)
    and @count == model.listed(seen, levels).size
    and (levels == through_six or @ids[start_of(levels)] == 0)
}

// None of those guesses reaches the goal.
pub spec fn Goal.is_beyond(self, levels: Int, numbering: Numbering, seen: [Symbol]) -> Bool {
  require 0 <= levels <= level_count

  match self {
    :id(id) => is_missed(id, levels, numbering, seen)
    :rank(rank) => rank > model.listed(seen, levels).size
  }
}

pub spec fn is_missed(id: Id, levels: Int, numbering: Numbering, seen: [Symbol]) -> Bool {
  require 0 <= levels <= level_count

  numbering.is_used(id) and not model.listed(seen, levels).has(numbering.symbol_of(id))
}

pub spec fn Search.has_reached(
  self,
  goal: Goal,
  id: Id,
  numbering: Numbering,
  seen: [Symbol],
) -> Bool {
  numbering.is_used(id) and match goal {
    :id(wanted) => id == wanted and model.rank_of(seen, numbering.symbol_of(id)) == @count
    :rank(rank) => model.rank_of(seen, numbering.symbol_of(id)) == rank
  }
}

pub proof fn names_one_more(ids: [Id], at: Int, numbering: Numbering) {
  require 0 <= at < ids.size
  claim named(ids[..at + 1], numbering)
    == named(ids[..at], numbering) + if ids[at] == 0 { [] } else { [numbering.symbol_of(ids[at])] }
  claim named(ids[..0], numbering) == []
}

pub proof fn names_join(first: [Id], second: [Id], numbering: Numbering) {
  claim named(first + second, numbering) == named(first, numbering) + named(second, numbering)
}

proof fn names_each_id(ids: [Id], id: Id, numbering: Numbering) {
  require numbering.is_used(id)
  claim id != 0, ids.has(id) == named(ids, numbering).has(numbering.symbol_of(id))
}

spec fn are_untried(ids: [Id], row: [u16], tag: u16, tried: [Id]) -> Bool {
  opaque
  ids.size == row.size and every k, id in ids {
    guess = id_of(guess_at(row, tag, k))
    id == if tried.has(guess) { 0 } else { guess }
  }
}

proof fn untried_ids_come_next(
  tried: [Id],
  row: [u16],
  ids: [Id],
  end: Int,
  level: Level,
  numbering: Numbering,
  seen: [Symbol],
) {
  (earlier, offers) =
    (model.listed(seen, level), habit.symbols_in(model.current_habits(seen, level)))

  require is_current(row, level, numbering, seen), named(tried, numbering) == earlier
  require are_untried(ids, row, current_tag(seen, level), tried), 0 <= end <= ids.size
  decreases end

  claim named(tried, numbering) + named(ids[..end], numbering)
    == shortlist.with_symbols(earlier, offers[..min(end, offers.size)])

  if end > 0 {
    lane = end - 1
    untried_ids_come_next(tried, row, ids, lane, level, numbering, seen)
    names_one_more(ids, lane, numbering)
    id = id_of(guess_at(row, current_tag(seen, level), lane))
    prove ids[lane] == if tried.has(id) { 0 } else { id }
    if lane < offers.size {
      prove numbering.symbol_of(id) == offers[lane]
      prove not offers[..lane].has(offers[lane])

      names_each_id(tried, id, numbering)
    }
  }
}

proof fn row_lists_its_level(
  tried: [Id],
  row: [u16],
  ids: [Id],
  level: Level,
  numbering: Numbering,
  seen: [Symbol],
) {
  require is_current(row, level, numbering, seen),
    named(tried, numbering) == model.listed(seen, level)
  require are_untried(ids, row, current_tag(seen, level), tried)
  claim ids.size == row.size, ids[ids.size - 1] == 0
  claim named(ids[..ids.size - 1], numbering) == named(ids, numbering)
  claim named(tried, numbering) + named(ids, numbering) == model.listed(seen, level + 1)

  untried_ids_come_next(tried, row, ids, ids.size, level, numbering, seen)
}

proof fn lane_has_its_rank(
  ids: [Id],
  lane: Int,
  level: Level,
  numbering: Numbering,
  seen: [Symbol],
) {
  earlier = model.listed(seen, level)

  require 0 <= lane < ids.size, ids[lane] != 0
  require model.listed(seen, level + 1).size == earlier.size + named(ids, numbering).size
  require model.listed(seen, level + 1)[earlier.size..] == named(ids, numbering)

  claim is_missed(ids[lane], level, numbering, seen),
    not is_missed(ids[lane], level + 1, numbering, seen)
  claim model.rank_of(seen, numbering.symbol_of(ids[lane]))
    == earlier.size + named(ids[..lane], numbering).size + 1

  names_join(ids[..lane + 1], ids[lane + 1..], numbering)
  at = earlier.size + named(ids[..lane], numbering).size
  model.rank_of_listed(seen, level + 1, at)
  if earlier.find(numbering.symbol_of(ids[lane])) is some(sooner) {
    model.rank_of_listed(seen, level, sooner)
  }
}

pub spec fn ids_in(row: Triple) -> [Id] {
  [triple.id_at(row, 0), triple.id_at(row, 1), triple.id_at(row, 2)]
}

// The longest context's row gives the first guesses.
pub proof fn triple_lists_its_level(row: Triple, id: Id, numbering: Numbering, seen: [Symbol]) {
  require is_current(triple.lanes_of(row), six_level, numbering, seen),
    triple.tag_of(row) == current_tag(seen, six_level)
  claim named(ids_in(row), numbering) == model.listed(seen, through_six)
  claim every lane in 0..3 {
    (triple.id_at(row, lane) != 0) == (lane < model.listed(seen, through_six).size)
  }

  claim every lane in 0..3 {
    if id != 0 and triple.id_at(row, lane) == id {
      numbering.is_used(id) and model.rank_of(seen, numbering.symbol_of(id)) == lane + 1
    }
  }

  claim if numbering.is_used(id) {
    id != 0
      and is_missed(id, through_six, numbering, seen) == (triple.rank_in(row, id) == triple.missed)
  }

  (four, ids, tag) = (triple.lanes_of(row), ids_in(row) + [0], current_tag(seen, six_level))
  prove every k in 0..4 { ids[k] == id_of(guess_at(four, tag, k)) }
  prove model.listed(seen, 0) == [] and named([], numbering) == []
  row_lists_its_level([], four, ids, six_level, numbering, seen)
  counts_the_names(row, numbering)
  numbered.ids_are_unique(numbering, 0)
  prove every k in 0..3 {
    (ids[k] != 0) == (k < model.current_habits(seen, six_level).size)
  }

  if id != 0 and ids[0] == id { lane_has_its_rank(ids, 0, six_level, numbering, seen) }
  if id != 0 and ids[1] == id { lane_has_its_rank(ids, 1, six_level, numbering, seen) }
  if id != 0 and ids[2] == id { lane_has_its_rank(ids, 2, six_level, numbering, seen) }
  if numbering.is_used(id) { names_each_id(ids_in(row), id, numbering) }
}

pub proof fn counts_the_names(row: Triple, numbering: Numbering) {
  claim named(ids_in(row), numbering).size == triple.size(row)
}

// The mask has a bit for each id that isn't 0.
spec fn marks(mask: u64, ids: [Id]) -> Bool {
  ids.size <= 64 and every k in 0..64 { has_bit(mask, k) == (k < ids.size and ids[k] != 0) }
}

spec fn bits_below(mask: u64, end: Int) -> Int {
  opaque

  claim result >= 0

  if end <= 0 { 0 } else { bits_below(mask, end - 1) + Int(has_bit(mask, end - 1)) }
}

proof fn bits_count_the_names(mask: u64, ids: [Id], end: Int, numbering: Numbering) {
  require marks(mask, ids), 0 <= end <= 64
  decreases end
  claim bits_below(mask, end) == named(ids[..min(end, ids.size)], numbering).size

  if end > 0 { bits_count_the_names(mask, ids, end - 1, numbering) }
}

spec fn low_bits(mask: u64, end: Int) -> u64 {
  opaque
  if 0 <= end < 64 { mask & ((u64(1) << end) - 1) } else { mask }
}

proof fn ones_are_counted(mask: u64, end: Int) {
  require 0 <= end <= 64
  decreases end
  claim low_bits(mask, end).count_ones() == bits_below(mask, end)

  if end > 0 {
    ones_are_counted(mask, end - 1)
    one_more_bit(mask, end - 1)
  }
}

proof fn one_more_bit(mask: u64, at: Int) {
  require 0 <= at < 64
  claim low_bits(mask, at + 1).count_ones()
    == low_bits(mask, at).count_ones() + Int(has_bit(mask, at))
}

proof fn mask_counts_the_names(mask: u64, ids: [Id], numbering: Numbering) {
  require marks(mask, ids)
  claim mask.count_ones() == named(ids, numbering).size, mask.count_ones() == bits_below(mask, 64)

  ones_are_counted(mask, 64)
  bits_count_the_names(mask, ids, 64, numbering)
  prove low_bits(mask, 64) == mask
}

proof fn a_lone_bit_cuts_the_mask(mask: u64, found: u64) {
  lane = found.trailing_zeros()

  require found != 0

  claim 0 <= lane < 64, has_bit(found, lane)
  claim if every k in 0..64 { k == lane or not has_bit(found, k) } {
    mask & (found - 1) == low_bits(mask, lane)
  }

  rest = found & (found - 1)
  prove if rest != 0 {
    has_bit(found, rest.trailing_zeros()) and rest.trailing_zeros() != lane
  } by bits

  prove if rest == 0 { found == u64(1) << lane } by bits
}

proof fn found_lane_has_its_rank(
  ids: [Id],
  untried: u64,
  found: u64,
  wanted: Id,
  level: Level,
  numbering: Numbering,
  seen: [Symbol],
) {
  (earlier, lane) = (model.listed(seen, level), found.trailing_zeros())

  require marks(untried, ids), wanted != 0, found != 0
  require every k in 0..64 { has_bit(found, k) == (k < ids.size and ids[k] == wanted) }
  require model.listed(seen, level + 1).size == earlier.size + named(ids, numbering).size
  require model.listed(seen, level + 1)[earlier.size..] == named(ids, numbering)

  claim 0 <= lane < ids.size, ids[lane] == wanted, numbering.is_used(wanted)
  claim not is_missed(wanted, level + 1, numbering, seen)
  claim model.rank_of(seen, numbering.symbol_of(wanted))
    == earlier.size + 1 + (untried & (found - 1)).count_ones()

  a_lone_bit_cuts_the_mask(untried, found)
  lane_has_its_rank(ids, lane, level, numbering, seen)
  prove every k in 0..64 { k == lane or not has_bit(found, k) } by {
    lane_has_its_rank(ids, k, level, numbering, seen)
    later_lanes_have_more_names(ids, min(k, lane), max(k, lane), numbering)
  }

  ones_are_counted(untried, lane)
  bits_count_the_names(untried, ids, lane, numbering)
}

proof fn later_lanes_have_more_names(ids: [Id], lane: Int, later: Int, numbering: Numbering) {
  require 0 <= lane < later <= ids.size, ids[lane] != 0
  decreases later
  claim named(ids[..lane], numbering).size < named(ids[..later], numbering).size

  if lane < later - 1 { later_lanes_have_more_names(ids, lane, later - 1, numbering) }
}

spec fn is_left_from(rest: u64, mask: u64, from: Int) -> Bool {
  opaque
  0 <= from <= 64 and every k in 0..64 { has_bit(rest, k) == (k >= from and has_bit(mask, k)) }
}

proof fn next_set_bit(rest: u64, mask: u64, from: Int) {
  at = masks.first_set_bit(rest)

  require is_left_from(rest, mask, from)

  claim bits_below(mask, at) == bits_below(mask, from)
  claim at == 64 or (has_bit(mask, at) and bits_below(mask, at + 1) == bits_below(mask, at) + 1)
  claim is_left_from(masks.clear_first_set_bit(rest), mask, min(at + 1, 64))

  prove 0 <= from <= at
}

proof fn counts_listed_symbols(ids: [Id], limit: Int, numbering: Numbering) {
  require limit <= alphabet.symbol_count
  decreases ids.size
  claim ids.map(id => numbering.symbol_of(id)).count(symbol => symbol < limit)
    == named(ids, numbering).count(symbol => symbol < limit)

  if not ids.is_empty() { counts_listed_symbols(ids[..ids.size - 1], limit, numbering) }
}

// A 0 stands for a symbol above all the real ones, so it's never counted.
proof fn counts_as_the_model_does(tried: Search, limit: Int, numbering: Numbering, seen: [Symbol]) {
  require tried.has_tried(level_count, numbering, seen), limit <= alphabet.symbol_count
  claim tried.listed(numbering).count(symbol => symbol < limit)
    == shortlist.count_below(model.listed(seen, level_count), limit)

  counts_listed_symbols(tried.ids, limit, numbering)
  names_one_more(tried.ids, spare_lane - 1, numbering)
  names_one_more(tried.ids, spare_lane, numbering)
  prove named(tried.ids, numbering) == model.listed(seen, level_count)
}
