// Why the rebuilder follows model.stet, and the rules that follow from that.
part of rebuilder

// The ranks restore the passage exactly.
pub proof fn ranks_restore_the_passage(training: Str, passage: Str) {
  claim rebuild(training, ranker.to_ranks(training, passage)) == passage

  model.ranks_decide_the_passage(
    training,
    rebuild(training, ranker.to_ranks(training, passage)),
    passage,
  )
}

// The program doesn't peek: how a passage goes on makes no difference to the ranks of its start.
pub proof fn later_letters_change_nothing(training: Str, start: Str, passage: Str) {
  require start.char_list().is_prefix_of(passage.char_list())
  claim ranker.to_ranks(training, start).is_prefix_of(ranker.to_ranks(training, passage))

  model.ranks_of_a_start(symbols_of(training), symbols_of(start), symbols_of(passage))
}

// The program never guesses the same character twice at one position. If it did, ranks that
// differed only there would give the same passage.
pub proof fn no_guess_is_repeated(training: Str, one: [Rank], other: [Rank]) {
  claim if one != other { rebuild(training, one) != rebuild(training, other) }
}

spec fn Hashes.are_of(self, seen: [Symbol]) -> Bool {
  @one == model.hash_of(seen, 1)
    and @two == model.hash_of(seen, 2)
    and @three == model.hash_of(seen, 3)
    and @four == model.hash_of(seen, 4)
    and @five == model.hash_of(seen, 5)
    and @six == model.hash_of(seen, 6)
}

spec fn Compact.has_read(self, seen: [Symbol]) -> Bool {
  @tables.know(@numbering, seen) and @hashes.are_of(seen)
}

spec fn Compact.has_rank(self, id: Id, rank: Rank, seen: [Symbol]) -> Bool {
  @numbering.is_used(id) and model.rank_of(seen, @numbering.symbol_of(id)) == rank
}

proof fn hashes_follow(hashes: Hashes, id: Id, numbering: Numbering, seen: [Symbol]) {
  require hashes.are_of(seen), numbering.is_used(id)
  claim hashes.after(id, numbering).are_of(with_next(id, numbering, seen))

  prove every hash: u64 {
    numbering.extend_hash(hash, id) == model.extended(hash, numbering.symbol_of(id))
  }
}

// If the longest context has the guess, the other tables have nothing to learn.
proof fn promoting_is_enough(
  before: Tables,
  after: tables.AfterSix,
  lane: triple.Lane,
  numbering: Numbering,
  seen: [Symbol],
) {
  hash = model.context(seen, six_level)
  row = tables.own_row(before.after_six, hash)
  id = triple.id_at(row, lane)

  require before.know(numbering, seen), id != 0
  require after.rows
    == before.after_six.rows.with_item_at(model.row_of(six_level, hash), triple.promoted(row, lane))

  claim numbering.is_used(id), model.rank_of(seen, numbering.symbol_of(id)) == lane + 1
  claim six_knows(after, numbering, with_next(id, numbering, seen))
  claim tables.knows(before.after_four, numbering, with_next(id, numbering, seen))
  claim before.short.knows(numbering, with_next(id, numbering, seen))

  tables.own_row_is_sound(before.after_six, hash, numbering, seen)
  search.triple_lists_its_level(row, id, numbering, seen)
  prove triple.rank_in(row, id) == lane + 1
  tables.six_learns(before.after_six, after, id, numbering, seen)
  tables.short_are_not_asked(before.short, id, numbering, seen)
}
