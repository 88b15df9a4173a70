// What each stage has done to a block, and why the next can go on from there.
part of ranker

// The ids are the stretch's, after those of its first context.
spec fn is_loaded(ids: [Id], stretch: Stretch, numbering: Numbering) -> Bool {
  opaque
  stretch.symbols.is_empty()
    or (ids.size == longest_context + stretch.symbols.size
      and numbering.spells(ids, stretch.all(), stretch.before.size - longest_context))
}

proof fn has_its_context(ids: [Id], stretch: Stretch, at: Int, numbering: Numbering) {
  end = at + longest_context

  require is_loaded(ids, stretch, numbering), 0 <= at < stretch.symbols.size

  claim ids.size == longest_context + stretch.symbols.size
  claim numbering.symbol_of(ids[end]) == stretch.symbols[at]
  claim stretch.seen_at(at + 1) == stretch.seen_at(at) + [stretch.symbols[at]]
  claim every length in 0..longest_context + 1 {
    numbering.hashed(ids[end - length..end]) == model.hash_of(stretch.seen_at(at), length)
  } by {
    numbered.hashes_as_the_model_does(
      numbering,
      ids,
      stretch.all(),
      stretch.before.size - longest_context,
      end,
      length,
    )
  }
}

spec fn are_hashed(hashes: [u64], ids: [Id], numbering: Numbering) -> Bool {
  opaque
  hashes.size >= ids.size - longest_context + lead and every at in 0..ids.size - longest_context {
    hashes[at] == numbering.hashed(ids[at..at + longest_context])
  }
}

spec fn Block.is_ready(self, numbering: Numbering) -> Bool {
  @ranks.size == @stretch.symbols.size
    and @ranks.size <= min(block_bytes, @misses.size)
    and @ids.size == longest_context + @ranks.size
    and @hashes.size >= @ranks.size + lead
    and is_loaded(@ids, @stretch, numbering)
    and are_hashed(@hashes, @ids, numbering)
}

spec fn Block.has_tried_six(self, numbering: Numbering) -> Bool {
  @ranks.size == @stretch.symbols.size
    and is_loaded(@ids, @stretch, numbering)
    and @stretch.is_ranked(@ranks, @ranks.size, through_six)
    and are_first_misses(@misses, @miss_count, @stretch, @ranks.size, numbering)
}

// This is the stretch's miss with this index, and has the guesses that failed there.
spec fn is_first_miss(miss: Miss, index: Int, stretch: Stretch, numbering: Numbering) -> Bool {
  opaque
  at = position_of(miss)
  stretch.is_missed(at, through_six)
    and stretch.misses_before(at, through_six) == index
    and named(ids_in(miss), numbering) == model.listed(stretch.seen_at(at), through_six)
}

spec fn are_first_misses(
  misses: [Miss],
  count: Int,
  stretch: Stretch,
  end: Int,
  numbering: Numbering,
) -> Bool {
  opaque
  count == stretch.misses_before(end, through_six)
    and count <= misses.size
    and every index in 0..count { is_first_miss(misses[index], index, stretch, numbering) }
}

spec fn six_has_reached(
  end: Int,
  table: AfterSix,
  ranks: [Rank],
  misses: [Miss],
  count: Int,
  stretch: Stretch,
  numbering: Numbering,
) -> Bool {
  six_knows(table, numbering, stretch.seen_at(end))
    and count <= end
    and stretch.is_ranked(ranks, end, through_six)
    and are_first_misses(misses, count, stretch, end, numbering)
}

proof fn six_takes_a_step(
  at: Size,
  ids: [Id],
  hashes: [u64],
  table: AfterSix,
  after: AfterSix,
  ranks: [Rank],
  misses: [Miss],
  count: Size,
  stretch: Stretch,
  numbering: Numbering,
) {
  (row, id) = (own_row(table, hashes[at]), ids[at + longest_context])
  rank = triple.rank_in(row, id)

  require at < stretch.symbols.size <= block_bytes,
    at + longest_context < ids.size,
    at < hashes.size
  require ranks.size == stretch.symbols.size, misses.size == ranks.size
  require is_loaded(ids, stretch, numbering), are_hashed(hashes, ids, numbering)
  require six_has_reached(at, table, ranks, misses, count, stretch, numbering)
  require after.rows
    == table.rows.with_item_at(model.row_of(six_level, hashes[at]), triple.rewarded(row, id))

  claim six_has_reached(
    at + 1,
    after,
    ranks.with_item_at(at, u32(rank)),
    misses.with_item_at(count, triple.with_tag(row, u16(at))),
    count + rank / missed,
    stretch,
    numbering,
  )

  (seen, miss) = (stretch.seen_at(at), triple.with_tag(row, u16(at)))
  has_its_context(ids, stretch, at, numbering)
  compact.own_row_is_sound(table, hashes[at], numbering, seen)
  compact.six_learns(table, after, id, numbering, seen)
  search.triple_lists_its_level(row, id, numbering, seen)
  prove rank == missed or rank == stretch.rank_at(at)
  prove ids_in(miss) == ids_in(row) and position_of(miss) == at
}

spec fn hash_of_four(miss: Miss, stretch: Stretch) -> u64 {
  opaque
  model.context(stretch.seen_at(position_of(miss)), four_level)
}

spec fn is_second_miss(
  second: SecondMiss,
  index: Int,
  stretch: Stretch,
  numbering: Numbering,
) -> Bool {
  opaque
  at = position_of(second.miss)
  stretch.is_missed(at, through_four)
    and stretch.misses_before(at, through_four) == index
    and second.after_four[7] == 0
    and named(ids_in(second.miss) + second.after_four[..7], numbering)
      == model.listed(stretch.seen_at(at), through_four)
}

spec fn are_second_misses(
  misses: [SecondMiss],
  stretch: Stretch,
  end: Int,
  numbering: Numbering,
) -> Bool {
  opaque
  misses.size == stretch.misses_before(end, through_four)
    and every index, miss in misses { is_second_miss(miss, index, stretch, numbering) }
}

spec fn Block.has_tried_four(self, numbering: Numbering) -> Bool {
  @ranks.size == @stretch.symbols.size
    and is_loaded(@ids, @stretch, numbering)
    and @stretch.is_ranked(@ranks, @ranks.size, through_four)
    and are_second_misses(@second_misses, @stretch, @ranks.size, numbering)
}

spec fn four_has_reached(
  end: Int,
  table: AfterFour,
  ranks: [Rank],
  misses: [SecondMiss],
  stretch: Stretch,
  numbering: Numbering,
) -> Bool {
  0 <= end <= ranks.size
    and ranks.size == stretch.symbols.size
    and compact.knows(table, numbering, stretch.seen_at(end))
    and stretch.is_ranked(ranks, ranks.size, through_six)
    and stretch.is_ranked(ranks, end, through_four)
    and are_second_misses(misses, stretch, end, numbering)
}

// There's nothing to do until the next miss, or the end.
proof fn four_skips(
  from: Int,
  to: Int,
  ids: [Id],
  table: AfterFour,
  ranks: [Rank],
  misses: [SecondMiss],
  stretch: Stretch,
  numbering: Numbering,
) {
  require is_loaded(ids, stretch, numbering),
    four_has_reached(from, table, ranks, misses, stretch, numbering)
  require stretch.is_missed(to, through_six) or to == ranks.size
  require stretch.misses_before(from, through_six) == stretch.misses_before(to, through_six)
  decreases ranks.size - from
  claim four_has_reached(to, table, ranks, misses, stretch, numbering)

  if from < to {
    stretches.misses_only_grow(stretch, from, to, through_six)
    has_its_context(ids, stretch, from, numbering)
    model.listed_by_level(stretch.seen_at(from), stretch.symbols[from])

    // The context of six guessed this symbol, so the table never hears of it.
    compact.is_not_asked(table, ids[from + longest_context], numbering, stretch.seen_at(from))
    four_skips(from + 1, to, ids, table, ranks, misses, stretch, numbering)
  }
}

spec fn short_has_reached(
  end: Int,
  short: ShortContexts,
  ranks: [Rank],
  stretch: Stretch,
  numbering: Numbering,
) -> Bool {
  0 <= end <= ranks.size
    and ranks.size == stretch.symbols.size
    and short.knows(numbering, stretch.seen_at(end))
    and stretch.is_ranked(ranks, ranks.size, through_four)
    and every at in 0..end { ranks[at] == stretch.rank_at(at) }
}

proof fn short_skips(
  from: Int,
  to: Int,
  ids: [Id],
  short: ShortContexts,
  ranks: [Rank],
  stretch: Stretch,
  numbering: Numbering,
) {
  require is_loaded(ids, stretch, numbering),
    short_has_reached(from, short, ranks, stretch, numbering)
  require stretch.is_missed(to, through_four) or to == ranks.size
  require stretch.misses_before(from, through_four) == stretch.misses_before(to, through_four)
  decreases ranks.size - from
  claim short_has_reached(to, short, ranks, stretch, numbering)

  if from > to {
    stretches.misses_only_grow(stretch, to, from, through_four)
  } else if from < to {
    stretches.misses_only_grow(stretch, from, to, through_four)
    compact.short_are_not_asked(
      short,
      ids[from + longest_context],
      numbering,
      stretch.seen_at(from),
    )
    short_skips(from + 1, to, ids, short, ranks, stretch, numbering)
  }
}

// Each block's stretch follows that of the block ahead of it, and each table has learned as far as
// the next block that it's due to take.
spec fn are_in_line(
  first: Block,
  second: Block,
  third: Block,
  tables: Tables,
  numbering: Numbering,
) -> Bool {
  first.stretch.has_ranks(first.ranks)
    and first.ranks.size == first.stretch.symbols.size
    and third.stretch.before == first.stretch.all()
    and third.has_tried_four(numbering)
    and tables.short.knows(numbering, third.stretch.before)
    and second.stretch.before == third.stretch.all()
    and second.has_tried_six(numbering)
    and compact.knows(tables.after_four, numbering, second.stretch.before)
    and six_knows(tables.after_six, numbering, second.stretch.all())
    and numbering.spells(
      tables.recent,
      second.stretch.all(),
      second.stretch.all().size - longest_context,
    )
}
