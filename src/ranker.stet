// Finds the ranks that guesser.stet would, many times as fast.
//
// A table only hears of the characters that the longer contexts missed. So when the text is known,
// each table can take a whole block, and pass what it missed to the next. Three cores do that at
// once, on three blocks.
part proofs/ranker

import parallel
import ./alphabet { Rank, Symbol, symbols_of }
import ./guesser
import ./lanes { Id }
import ./levels { four_level, six_level, through_four, through_six }
import ./model { Seen }
import ./numbering as numbered { Numbering }
import ./search { Search, four_at, ids_in, named }
import ./stretch as stretches { Stretch }
import ./tables as compact {
  AfterFour, AfterSix, ShortContexts, ShortHashes, Tables, insert, lead, longest_context, own_row,
  six_knows, tag_of, try_table,
}
import ./triple { Group, Triple, group_size, missed }

// With larger blocks, a core that finishes early goes to sleep, and is slow to wake.
const block_bytes = 4096

// The guesses that failed after a context of six, with their position in the block as the tag.
type Miss = Triple

inline fn position_of(miss: Miss) -> Size { Int(triple.tag_of(miss)) }

// The same, once the context of four has failed too. That row's last lane held its tag, so is 0
// here.
data SecondMiss { miss: Miss, after_four: [Id; 8] }

// A stretch of text on its way through the tables.
data Block {
  // The context of its first character, and then the characters.
  ids: List<Id> = [],
  // The hash of each character's longest context, and `lead` more for fetching ahead.
  hashes: List<u64> = [],
  // At a miss, a later table fills this in.
  ranks: List<Rank> = [],
  misses: List<Miss> = [],
  miss_count: Size = 0,
  second_misses: List<SecondMiss> = [],
  stretch: ProofOnly<Stretch>,
}

fn Block.size(self) -> Size { @ranks.size }

fn Block.load(
  edit self,
  text: Str,
  numbering: Numbering,
  edit recent: [Id; longest_context],
  seen: Seen,
) {
  proved require numbering.has_all(text), text.size <= block_bytes
  proved require numbering.spells(recent, seen, seen.size - longest_context)
  claim never panics
  claim @stretch.before == seen, @stretch.symbols == symbols_of(text), @is_ready(numbering)
  claim numbering.spells(recent, @stretch.all(), @stretch.all().size - longest_context)

  @stretch = proof_only(Stretch { before: seen, symbols: symbols_of(text) })
  @ids.clear()
  @ids.extend(recent)
  numbering.append_ids(text, edit @ids)
  recent.copy_from(@ids.last_items(longest_context))

  size = @ids.size - longest_context
  @ranks.grow_to(size, 1)
  @ranks.truncate(size)
  @misses.grow_to(size, 0)
  @hashes.grow_to(size + lead, 0)
  numbering.hash_each_six(@ids, edit @hashes[..size])
}

// Rewards a group of rows side by side, and then stores them in order.
simd fn Block.try_six(edit self, edit table: AfterSix, numbering: Numbering) {
  proved require @is_ready(numbering), six_knows(table, numbering, @stretch.before)
  claim never panics
  claim @stretch == old @stretch,
    @has_tried_six(numbering),
    six_knows(table, numbering, @stretch.all())

  edit ranks = @ranks[..]
  edit misses = @misses[..ranks.size]
  var miss_count: Size = 0
  proof stretches.ends_are_seen(@stretch)
  groups = ranks.size / group_size
  for group in 0..groups {
    invariant six_has_reached(
      group * group_size,
      table,
      ranks,
      misses,
      miss_count,
      @stretch,
      numbering,
    )

    start = group * group_size
    hashes = @hashes[start..][..group_size + lead]
    ids = @ids[start + longest_context..][..group_size]
    ahead = reward_ahead(table, hashes, ids, start, numbering, proof_only(@stretch.seen_at(start)))
    for k in 0..group_size {
      // Storing the group in order does what rewarding its rows one at a time would.
      invariant six_has_reached(start + k, table, ranks, misses, miss_count, @stretch, numbering)

      spec (table_before, ranks_before, misses_before) = (table, ranks, misses)
      spec own = own_row(table, hashes[k])
      proof compact.own_row_is_sound(table, hashes[k], numbering, @stretch.seen_at(start + k))
      table.prefetch(hashes[k + lead])
      edit row = table.row(hashes[k])
      (rank, miss) = if row == ahead.stored[k] {
        row = ahead.rows[k]
        (u32(ahead.ranks[k]), ahead.misses[k])
      } else {
        // An earlier character of the group had the same row.
        try_alone(edit row, hashes[k], ids[k], start + k)
      }

      prove rank == triple.rank_in(own, ids[k]), miss == triple.with_tag(own, u16(start + k))
      (ranks[start + k], misses[miss_count]) = (rank, miss)
      proof six_takes_a_step(
        start + k,
        @ids,
        @hashes,
        table_before,
        table,
        ranks_before,
        misses_before,
        miss_count,
        @stretch,
        numbering,
      )

      // Each position is written down as a miss, and only the real ones are kept. No rank is above
      // `missed`, so this adds 1 for a miss and 0 otherwise, without a branch.
      miss_count += rank / missed
    }
  }

  for at in groups * group_size..ranks.size {
    invariant six_has_reached(at, table, ranks, misses, miss_count, @stretch, numbering)

    (hash, id) = (@hashes[at], @ids[at + longest_context])
    spec (table_before, ranks_before, misses_before) = (table, ranks, misses)
    proof compact.own_row_is_sound(table, hash, numbering, @stretch.seen_at(at))
    (ranks[at], misses[miss_count]) = try_alone(edit table.row(hash), hash, id, at)
    proof six_takes_a_step(
      at, @ids, @hashes, table_before, table, ranks_before, misses_before, miss_count, @stretch,
      numbering,
    )
    miss_count += ranks[at] / missed
  }

  @miss_count = miss_count
}

// What a group's rows, ranks and misses will be, if each row is still as it was stored.
data Ahead { stored: Group<Triple>, rows: Group<Triple>, ranks: Group<u16>, misses: Group<Miss> }

inline fn reward_ahead(
  table: AfterSix,
  hashes: [u64],
  ids: [Id],
  start: Size,
  numbering: Numbering,
  seen: Seen,
) -> Ahead {
  proved require six_knows(table, numbering, seen)
  proved require hashes.size >= group_size, ids.size == group_size, start <= block_bytes
  claim never panics
  claim every k in 0..group_size {
    own = triple.for_tag(result.stored[k], tag_of(hashes[k]))
    result.rows[k] == triple.rewarded(own, ids[k])
      and result.ranks[k] == triple.rank_in(own, ids[k])
      and result.misses[k] == triple.with_tag(own, u16(start + k))
  }

  var stored = [u64(0); group_size], rows = [u64(0); group_size], misses = [u64(0); group_size]
  var wanted: Group<Id> = [0; group_size]
  for k in 0..group_size { stored[k] = table.row(hashes[k]) }
  for k in 0..group_size { rows[k] = triple.for_tag(stored[k], tag_of(hashes[k])) }
  for k in 0..group_size { misses[k] = triple.with_tag(rows[k], u16(start + k)) }
  for k in 0..group_size { wanted[k] = ids[k] }
  prove every k in 0..group_size { triple.is_sound(rows[k]) } by {
    compact.own_row_is_sound(table, hashes[k], numbering, seen)
    prove rows[k] == own_row(table, hashes[k])
  }

  ranks = triple.reward_group(edit rows, wanted)
  Ahead { stored, rows, ranks, misses }
}

inline fn try_alone(edit row: Triple, hash: u64, id: Id, at: Size) -> (Rank, Miss) {
  row = triple.for_tag(row, tag_of(hash))
  tried = triple.with_tag(row, u16(at))
  (triple.reward(edit row, id), tried)
}

// Returns the last `length` characters before the one that was missed.
inline fn context_of(miss: Miss, ids: [Id], length: Int) -> [Id] {
  ids[position_of(miss)..][longest_context - length..longest_context]
}

inline fn answer_to(miss: Miss, ids: [Id]) -> Id { ids[position_of(miss) + longest_context] }

simd fn Block.try_four(edit self, edit table: AfterFour, numbering: Numbering) {
  proved require @has_tried_six(numbering), compact.knows(table, numbering, @stretch.before)
  claim never panics
  claim @stretch == old @stretch,
    @has_tried_four(numbering),
    compact.knows(table, numbering, @stretch.all())

  @second_misses.clear()
  (misses, ids) = (@misses[..@miss_count], @ids[..])
  prove every index, miss in misses { is_first_miss(miss, index, @stretch, numbering) }
  prove every miss in misses { position_of(miss) < @ranks.size }

  // This ring has the hashes of the next `lead` misses, whose rows are on their way.
  var hashes = [u64(0); lead], tried = Search.new()
  for at in 0..min(lead, misses.size) {
    invariant every k in 0..at { hashes[k] == hash_of_four(misses[k], @stretch) }

    hashes[at] = fetch_four(misses[at], ids, table, numbering, @stretch)
  }

  spec var reached = 0
  for at, miss in misses {
    invariant every k in at..min(at + lead, misses.size) {
      hashes[k % lead] == hash_of_four(misses[k], @stretch)
    }

    invariant @stretch.misses_before(reached, through_six) == at

    // The table, the ranks and the second misses are right up to the last miss that was taken.
    invariant four_has_reached(reached, table, @ranks, @second_misses, @stretch, numbering)

    hash = hashes[at % lead]
    if at + lead < misses.size {
      hashes[at % lead] = fetch_four(misses[at + lead], ids, table, numbering, @stretch)
    }

    prove is_first_miss(miss, at, @stretch, numbering)
    proof four_skips(
      reached,
      position_of(miss),
      ids,
      table,
      @ranks,
      @second_misses,
      @stretch,
      numbering,
    )
    spec reached = position_of(miss) + 1
    try_after_four(
      miss,
      hash,
      ids,
      edit table,
      edit tried,
      edit @ranks,
      edit @second_misses,
      numbering,
      @stretch,
    )
  }

  proof four_skips(reached, @ranks.size, ids, table, @ranks, @second_misses, @stretch, numbering)
}

inline fn try_after_four(
  miss: Miss,
  hash: u64,
  ids: [Id],
  edit table: AfterFour,
  edit tried: Search,
  edit ranks: [Rank],
  edit second_misses: List<SecondMiss>,
  numbering: Numbering,
  stretch: ProofOnly<Stretch>,
) {
  spec at = position_of(miss)
  proved require is_loaded(ids, stretch, numbering), hash == hash_of_four(miss, stretch)
  proved require is_first_miss(miss, stretch.misses_before(at, through_six), stretch, numbering)
  proved require four_has_reached(at, table, ranks, second_misses, stretch, numbering)
  claim never panics
  claim four_has_reached(at + 1, table, ranks, second_misses, stretch, numbering)

  proof has_its_context(ids, stretch, at, numbering)
  proof search.counts_the_names(miss, numbering)
  id = answer_to(miss, ids)
  seen: Seen = proof_only(stretch.seen_at(at))
  tried.start(miss)
  if try_table(edit table, hash, edit tried, four_at, :id(id), numbering, seen) is not none {
    ranks[position_of(miss)] = u32(tried.count)
  } else {
    insert(edit table, hash, id, numbering, seen)
    second = SecondMiss { miss, after_four: tried.tried_after_four() }
    prove is_second_miss(second, second_misses.size, stretch, numbering)
    second_misses.push(second)
  }
}

// Returns the hash of a miss's context of four, and asks for its row.
inline fn fetch_four(
  miss: Miss,
  ids: [Id],
  table: AfterFour,
  numbering: Numbering,
  stretch: ProofOnly<Stretch>,
) -> u64 {
  proved require is_loaded(ids, stretch, numbering), position_of(miss) < stretch.symbols.size
  claim never panics
  claim result == hash_of_four(miss, stretch)

  proof has_its_context(ids, stretch, position_of(miss), numbering)
  hash = numbering.hash_of(context_of(miss, ids, 4))
  table.prefetch(hash)
  hash
}

simd fn Block.try_short(edit self, edit short: ShortContexts, numbering: Numbering) {
  proved require @has_tried_four(numbering), short.knows(numbering, @stretch.before)
  claim never panics
  claim @stretch == old @stretch,
    @ranks.size == old @ranks.size,
    @stretch.has_ranks(@ranks),
    short.knows(numbering, @stretch.all())

  ids = @ids[..]
  var tried = Search.new()
  proof stretches.ends_are_seen(@stretch)
  prove every index, second in @second_misses { is_second_miss(second, index, @stretch, numbering) }
  spec var reached = 0
  for at, second in @second_misses {
    invariant @stretch.misses_before(reached, through_four) == at

    // The tables and the ranks are right up to the last miss that was taken.
    invariant short_has_reached(reached, short, @ranks, @stretch, numbering)

    if @second_misses.get(at + lead / 2) is some(later) {
      short.prefetch(short_hashes(context_of(later.miss, ids, 3), numbering))
    }

    prove is_second_miss(second, at, @stretch, numbering)
    proof short_skips(reached, position_of(second.miss), ids, short, @ranks, @stretch, numbering)
    spec reached = position_of(second.miss) + 1
    @ranks[position_of(second.miss)] =
      rank_in_short(second, ids, edit short, edit tried, numbering, @stretch)
  }

  proof short_skips(reached, @ranks.size, ids, short, @ranks, @stretch, numbering)
}

inline fn rank_in_short(
  second: SecondMiss,
  ids: [Id],
  edit short: ShortContexts,
  edit tried: Search,
  numbering: Numbering,
  stretch: ProofOnly<Stretch>,
) -> Rank {
  spec at = position_of(second.miss)
  proved require is_loaded(ids, stretch, numbering)
  proved require at < stretch.symbols.size,
    is_second_miss(second, stretch.misses_before(at, through_four), stretch, numbering)
  proved require short.knows(numbering, stretch.seen_at(at))
  claim never panics
  claim result == stretch.rank_at(at), short.knows(numbering, stretch.seen_at(at + 1))

  seen: Seen = proof_only(stretch.seen_at(at))
  tried.start(second.miss)
  tried.note(four_at, second.after_four, numbering)
  prove tried.has_tried(through_four, numbering, seen) by {
    search.counts_the_names(second.miss, numbering)
    search.names_join(ids_in(second.miss), second.after_four[..7], numbering)
  }

  proof has_its_context(ids, stretch, at, numbering)
  (id, hashes) =
    (answer_to(second.miss, ids), short_hashes(context_of(second.miss, ids, 3), numbering))

  if short.finish(edit tried, hashes, :id(id), numbering, seen) is not none {
    return u32(tried.count)
  }

  short.learn_unlisted(hashes, id, numbering, seen)
  tried.rank_of_unlisted(id, numbering, seen)
}

inline fn short_hashes(context: [Id], numbering: Numbering) -> ShortHashes {
  [0, numbering.hash_of(context[2..]), numbering.hash_of(context[1..]), numbering.hash_of(context)]
}

// Takes a passage's ranks in order, some at a time.
pub trait Sink {
  // The ranks so far, for claims.
  received(self) -> ProofOnly<List<Rank>>

  add(edit self, ranks: [Rank])
    claim @received() == (old self).received() + ranks
}

// Nobody needs the training text's ranks.
type Discard { ranks: ProofOnly<List<Rank>> = proof_only([]) }

Discard is Sink {
  fn received(self) -> ProofOnly<List<Rank>> { @ranks }
  fn add(edit self, ranks: [Rank]) { @ranks = proof_only(@ranks + ranks) }
}

type Keep { ranks: List<Rank> = [] }

Keep is Sink {
  fn received(self) -> ProofOnly<List<Rank>> { proof_only(@ranks) }
  fn add(edit self, ranks: [Rank]) { @ranks.extend(ranks) }
}

// Returns tables that have just read a text, whose characters have all been numbered.
pub fn trained_on(text: Str, numbering: Numbering) -> Box<Tables> {
  proved require numbering.has_all(text)
  claim never panics
  claim result.have_read(numbering, symbols_of(text))

  tables = Box.of(Tables {})
  var sink = Discard {}
  Reading { tables, text, numbering, seen: proof_only([]) }.learn(edit sink)
}

// Tables, and the text that they're about to read. With this claim as a `proved require` of
// `learn`, its callers couldn't prove that they never panic.
type Reading { tables: Box<Tables>, text: Str, numbering: read Numbering, seen: Seen }
  claim @numbering.has_all(@text), @tables.have_read(@numbering, @seen)

// Teaches the tables the text, and passes on its ranks.
fn Reading.learn<S: Sink>(take self, edit sink: S) -> Box<Tables> {
  claim result.have_read(@numbering, @seen + symbols_of(@text))
  claim sink.received() == (old sink).received() + model.ranks_after(@seen, symbols_of(@text))

  (text, numbering, seen) = (@text, @numbering, @seen)
  var tables = take @tables
  empty = Block { stretch: proof_only(Stretch { before: seen }) }
  var rest = text, first = copy empty, second = copy empty, third = empty
  spec var passed_on: List<Symbol> = []
  while rest.size + first.size() + second.size() + third.size() > 0 {
    decreases 4 * rest.size + 3 * second.size() + 2 * third.size() + first.size()
    invariant numbering.has_all(rest), are_in_line(first, second, third, tables, numbering)
    invariant first.stretch.before == seen + passed_on
    invariant second.stretch.all() + symbols_of(rest) == seen + symbols_of(text)
    invariant sink.received() == (old sink).received() + model.ranks_after(seen, passed_on)

    piece = rest.first_bytes(block_bytes)
    later = rest[piece.size..]
    proof numbered.parts_are_numbered(numbering, rest, piece, later)
    rest = later

    proof stretches.ranks_join(seen, passed_on, first.stretch, first.ranks, first.size())
    spec passed_on += first.stretch.symbols
    loaded: Seen = proof_only(second.stretch.all())
    _ = parallel.both_complete(
      () => {
        sink.add(first.ranks)
        first.load(piece, numbering, edit tables.recent, loaded)
        first.try_six(edit tables.after_six, numbering)
      },
      () => try_four_and_short(
        edit second,
        edit third,
        edit tables.after_four,
        edit tables.short,
        numbering,
      ),
    )

    // The block that's finished comes back to the front, to hand over its ranks and be used again.
    (first, second, third) = (third, first, second)
  }

  tables
}

// This is a function of its own because the prover can't rule out panics in nested parallel calls.
fn try_four_and_short(
  edit second: Block,
  edit third: Block,
  edit after_four: AfterFour,
  edit short: ShortContexts,
  numbering: Numbering,
) {
  proved require second.has_tried_six(numbering),
    compact.knows(after_four, numbering, second.stretch.before)
  proved require third.has_tried_four(numbering), short.knows(numbering, third.stretch.before)
  claim never panics
  claim terminates
  claim second.stretch == old second.stretch, second.has_tried_four(numbering)
  claim third.stretch == old third.stretch, third.stretch.has_ranks(third.ranks)
  claim compact.knows(after_four, numbering, second.stretch.all())
  claim short.knows(numbering, third.stretch.all())

  _ = parallel.both_complete(
    () => second.try_four(edit after_four, numbering),
    () => third.try_short(edit short, numbering),
  )
}

// Passes on the passage's ranks in order, some at a time.
pub fn each_block<S: Sink + Owned>(training: Str, passage: Str, edit sink: S) {
  // The blocks add up to the model's ranks, wherever they're cut and whichever guesser finds them.
  claim sink.received() == (old sink).received() + model.ranks(training, passage)

  // The slow guesser is only used if the ids run out.
  claim before guesser.to_ranks(_, _) { Numbering.add_all returned false }

  var numbering = Numbering.new()
  if not (numbering.add_all(training) and numbering.add_all(passage)) {
    return add_in_blocks(guesser.to_ranks(training, passage), edit sink)
  }

  tables = trained_on(training, numbering)
  seen: Seen = proof_only(symbols_of(training))
  _ = Reading { tables, text: passage, numbering, seen }.learn(edit sink)
}

// The plain guesser's ranks are passed on in blocks too, so that a sink's buffer stays small.
const block_ranks = 4096

fn add_in_blocks<S: Sink>(ranks: [Rank], edit sink: S) {
  claim sink.received() == (old sink).received() + ranks

  var rest = ranks
  while not rest.is_empty() {
    block = rest.first_items(block_ranks)
    sink.add(block)
    rest = rest[block.size..]
  }
}

// The commands use `each_block`, and this says what its blocks add up to.
pub fn to_ranks(training: Str, passage: Str) -> List<Rank> {
  claim never panics
  claim terminates
  claim result == model.ranks(training, passage)
  claim same as guesser.to_ranks

  var sink = Keep {}
  each_block(training, passage, edit sink)
  take sink.ranks
}
