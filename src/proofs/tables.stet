// When the tables hold the model's habits, and why they still do after each symbol.
part of tables

spec fn level_of(count: Int) -> Level {
  match count {
    131_072 => four_level
    65_536 => three_level
    16_384 => two_level
    else => one_level
  }
}

// The symbols so far, once this id has come next.
pub spec fn with_next(id: Id, numbering: Numbering, seen: [Symbol]) -> [Symbol] {
  require numbering.is_used(id)

  seen + [numbering.symbol_of(id)]
}

pub spec fn knows<count, n>(
  table: Table<count, [u16; n]>,
  numbering: Numbering,
  seen: [Symbol],
) -> Bool {
  opaque
  level = level_of(count)
  every hash: u64 {
    mirrors(
      table.rows[row_of(level, hash)],
      model.tag_of(hash),
      model.habits(seen, level, hash),
      numbering,
    )
  }
}

pub spec fn six_knows(table: AfterSix, numbering: Numbering, seen: [Symbol]) -> Bool {
  opaque
  every hash: u64 {
    mirrors(
      lanes_of(table.rows[row_of(six_level, hash)]),
      model.tag_of(hash),
      model.habits(seen, six_level, hash),
      numbering,
    )
  }
}

pub spec fn ShortContexts.knows(self, numbering: Numbering, seen: [Symbol]) -> Bool {
  knows(@after_three, numbering, seen)
    and knows(@after_two, numbering, seen)
    and knows(@after_one, numbering, seen)
    and is_current(@anywhere, anywhere_level, numbering, seen)
}

pub spec fn Tables.know(self, numbering: Numbering, seen: [Symbol]) -> Bool {
  six_knows(@after_six, numbering, seen)
    and knows(@after_four, numbering, seen)
    and @short.knows(numbering, seen)
}

pub spec fn Tables.have_read(self, numbering: Numbering, seen: [Symbol]) -> Bool {
  @know(numbering, seen) and numbering.spells(@recent, seen, seen.size - longest_context)
}

pub spec fn are_hashes_of(hashes: ShortHashes, seen: [Symbol]) -> Bool {
  hashes[1] == model.hash_of(seen, 1)
    and hashes[2] == model.hash_of(seen, 2)
    and hashes[3] == model.hash_of(seen, 3)
}

proof fn learns<count, n>(
  before: Table<count, [u16; n]>,
  after: Table<count, [u16; n]>,
  id: Id,
  numbering: Numbering,
  seen: [Symbol],
) {
  level = level_of(count)
  changed = row_of(level, model.context(seen, level))

  require knows(before, numbering, seen),
    has_learned(after.rows[changed], level, id, numbering, seen)
  require is_missed(id, level, numbering, seen)
  require every at in 0..count { at == changed or after.rows[at] == before.rows[at] }

  claim knows(after, numbering, with_next(id, numbering, seen))

  prove every hash: u64 {
    mirrors(
      after.rows[row_of(level, hash)],
      model.tag_of(hash),
      model.habits(with_next(id, numbering, seen), level, hash),
      numbering,
    )
  } by {
    row_follows(
      before.rows[row_of(level, hash)],
      after.rows[row_of(level, hash)],
      level,
      hash,
      id,
      numbering,
      seen,
    )
  }
}

proof fn row_follows(
  before: [u16],
  after: [u16],
  level: Level,
  hash: u64,
  id: Id,
  numbering: Numbering,
  seen: [Symbol],
) {
  require mirrors(before, model.tag_of(hash), model.habits(seen, level, hash), numbering)
  require is_missed(id, level, numbering, seen)
  require if row_of(level, hash) == row_of(level, model.context(seen, level)) {
    has_learned(after, level, id, numbering, seen)
  } else {
    after == before
  }

  claim mirrors(
    after,
    model.tag_of(hash),
    model.habits(with_next(id, numbering, seen), level, hash),
    numbering,
  )

  model.habits_after(seen, numbering.symbol_of(id), level)
}

spec fn stays_right<count, n>(
  table: Table<count, [u16; n]>,
  id: Id,
  numbering: Numbering,
  seen: [Symbol],
) -> Bool {
  require numbering.is_used(id)

  if knows(table, numbering, seen) and not is_missed(id, level_of(count), numbering, seen) {
    knows(table, numbering, with_next(id, numbering, seen))
  }
}

// A table has nothing to learn from a symbol that a longer context guessed.
pub proof fn is_not_asked<count, n>(
  table: Table<count, [u16; n]>,
  id: Id,
  numbering: Numbering,
  seen: [Symbol],
) {
  require numbering.is_used(id)
  claim stays_right(table, id, numbering, seen)
}

pub proof fn short_are_not_asked(
  short: ShortContexts,
  id: Id,
  numbering: Numbering,
  seen: [Symbol],
) {
  next = with_next(id, numbering, seen)

  require numbering.is_used(id)

  claim every level in 0..level_count {
    is_missed(id, level, numbering, seen) or not is_missed(id, level + 1, numbering, seen)
  }

  claim stays_right(short.after_three, id, numbering, seen)
  claim stays_right(short.after_two, id, numbering, seen)
  claim stays_right(short.after_one, id, numbering, seen)
  claim if is_current(short.anywhere, anywhere_level, numbering, seen)
      and not is_missed(id, anywhere_level, numbering, seen) {
    is_current(short.anywhere, anywhere_level, numbering, next)
  }
}

proof fn anywhere_learns(row: [u16; 64], id: Id, numbering: Numbering, seen: [Symbol]) {
  require has_learned(row, anywhere_level, id, numbering, seen),
    is_missed(id, anywhere_level, numbering, seen)
  claim is_current(row, anywhere_level, numbering, with_next(id, numbering, seen))
}

// The row for a hash, or an empty one if another context has it.
pub spec fn own_row(table: AfterSix, hash: u64) -> Triple {
  triple.for_tag(table.rows[row_of(six_level, hash)], model.tag_of(hash))
}

pub proof fn own_row_is_sound(table: AfterSix, hash: u64, numbering: Numbering, seen: [Symbol]) {
  (own, tag) = (own_row(table, hash), model.tag_of(hash))

  require six_knows(table, numbering, seen)

  claim triple.is_sound(own), triple.tag_of(own) == tag
  claim mirrors(lanes_of(own), tag, model.habits(seen, six_level, hash), numbering)

  stored = table.rows[row_of(six_level, hash)]
  prove mirrors(lanes_of(stored), tag, model.habits(seen, six_level, hash), numbering)
}

pub proof fn six_learns(
  before: AfterSix,
  after: AfterSix,
  id: Id,
  numbering: Numbering,
  seen: [Symbol],
) {
  own = own_row(before, model.context(seen, six_level))
  changed = row_of(six_level, model.context(seen, six_level))

  require six_knows(before, numbering, seen), numbering.is_used(id)
  require after.rows == before.rows.with_item_at(changed, triple.rewarded(own, id))

  claim six_knows(after, numbering, with_next(id, numbering, seen))

  own_row_is_sound(before, model.context(seen, six_level), numbering, seen)
  triple_learns(own, id, numbering, seen)
  prove every hash: u64 {
    mirrors(
      lanes_of(after.rows[row_of(six_level, hash)]),
      model.tag_of(hash),
      model.habits(with_next(id, numbering, seen), six_level, hash),
      numbering,
    )
  } by {
    row_follows(
      lanes_of(before.rows[row_of(six_level, hash)]),
      lanes_of(after.rows[row_of(six_level, hash)]),
      six_level,
      hash,
      id,
      numbering,
      seen,
    )
  }
}

proof fn triple_learns(row: Triple, id: Id, numbering: Numbering, seen: [Symbol]) {
  (before, after) = (lanes_of(row), lanes_of(triple.rewarded(row, id)))

  require is_current(before, six_level, numbering, seen), numbering.is_used(id)
  require triple.tag_of(row) == mirror.current_tag(seen, six_level)

  claim has_learned(after, six_level, id, numbering, seen)

  triple.is_rewarded_as_lanes_are(row, id)
  if triple.rank_in(row, id) == triple.missed {
    mirror.inserting_learns(before, after, id, six_level, numbering, seen)
  } else {
    lane = triple.rank_in(row, id) - 1
    mirror.promoting_learns(before, after, lane, six_level, numbering, seen)
  }
}

pub proof fn new_ids_change_nothing(
  tables: Tables,
  earlier: Numbering,
  later: Numbering,
  seen: [Symbol],
) {
  require tables.know(earlier, seen), later.extends(earlier)
  claim tables.know(later, seen)

  prove every hash: u64 {
    mirrors(
      lanes_of(tables.after_six.rows[row_of(six_level, hash)]),
      model.tag_of(hash),
      model.habits(seen, six_level, hash),
      later,
    )
  } by {
    mirror.new_ids_change_nothing(
      lanes_of(tables.after_six.rows[row_of(six_level, hash)]),
      model.tag_of(hash),
      model.habits(seen, six_level, hash),
      earlier,
      later,
    )
  }

  mirror.new_ids_change_nothing(
    tables.short.anywhere,
    mirror.current_tag(seen, anywhere_level),
    model.current_habits(seen, anywhere_level),
    earlier,
    later,
  )
}
