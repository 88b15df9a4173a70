// Finds the ranks that guesser.stet would, many times as fast.
//
// A table only hears of the characters that the longer contexts missed. So when the text is known,
// each table can take a whole block, and pass what it missed to the next. Three cores do that at
// once, on three blocks.
part proofs/ranker

import parallel
import ./alphabet { Rank, symbols_of }
import ./guesser
import ./lanes { Id }
import ./model { Seen }
import ./numbering as numbered { Numbering }
import ./search { Search, four_at, ids_in, named }
import ./stretch as stretches { Stretch }
import ./tables as compact {
  AfterFour, AfterSix, ShortContexts, ShortHashes, Tables, insert, lead, longest_context, own_row,
  six_knows, tag_of, try_table,
}
import ./triple { Group, Triple, group_size, missed }

// With larger blocks, a core that finishes early goes to sleep, and is slow to wake.
const block_bytes = 4096

// The guesses that failed after a context of six, with their position in the block as the tag.
type Miss = Triple

inline fn position_of(miss: Miss) -> Size { Int(triple.tag_of(miss)) }

// The same, once the context of four has failed too.
data SecondMiss { miss: Miss, after_four: [Id; 8] }

// A stretch of text on its way through the tables.
data Block {
  // The context of its first character, and then the characters.
  ids: List<Id> = [],
  // The hash of each character's longest context, and `lead` more for fetching ahead.
  hashes: List<u64> = [],
  // At a miss, a later table fills this in.
  ranks: List<Rank> = [],
  misses: List<Miss> = [],
  miss_count: Size = 0,
  second_misses: List<SecondMiss> = [],
  stretch: ProofOnly<Stretch>,
}

fn Block.size(self) -> Size { @ranks.size }

fn Block.load(
  edit self,
  text: Str,
  numbering: Numbering,
  edit recent: [Id; longest_context],
  seen: Seen,
) {
  proved require numbering.has_all(text), text.size <= block_bytes
  proved require numbering.spells(recent, seen, seen.size - longest_context)
  claim never panics
  claim @stretch.before == seen, @stretch.symbols == symbols_of(text), @is_ready(numbering)
  claim numbering.spells(recent, @stretch.all(), @stretch.all().size - longest_context)

  @stretch = proof_only(Stretch { before: seen, symbols: symbols_of(text) })
  @ids.clear()
  @ids.extend(recent)
  numbering.append_ids(text, edit @ids)
  prove numbering.spells(@ids, @stretch.all(), seen.size - longest_context)
  recent.copy_from(@ids.last_items(longest_context))

  size = @ids.size - longest_context
  @ranks.grow_to(size, 1)
  @ranks.truncate(size)
  @misses.grow_to(size, 0)
  @hashes.grow_to(size + lead, 0)
  numbering.hash_each_six(@ids, edit @hashes[..size])
}

// Rewards a group of rows side by side, and then stores them in order.
simd fn Block.try_six(edit self, edit table: AfterSix, numbering: Numbering) {
  proved require @is_ready(numbering), six_knows(table, numbering, @stretch.before)
  claim never panics
  claim @stretch == old @stretch,
    @has_tried_six(numbering),
    six_knows(table, numbering, @stretch.all())

  edit ranks = @ranks[..]
  edit misses = @misses[..ranks.size]
  var miss_count: Size = 0
  proof stretches.ends_are_seen(@stretch)
  groups = ranks.size / group_size
  for group in 0..groups {
    invariant six_has_reached(
      group * group_size,
      table,
      ranks,
      misses,
      miss_count,
      @stretch,
      numbering,
    )

    start = group * group_size
    hashes = @hashes[start..][..group_size + lead]
    ids = @ids[start + longest_context..][..group_size]
    ahead = reward_ahead(table, hashes, ids, start, numbering, proof_only(@stretch.seen_at(start)))
    for k in 0..group_size {
      invariant six_has_reached(start + k, table, ranks, misses, miss_count, @stretch, numbering)

      spec (table_before, ranks_before, misses_before) = (table, ranks, misses)
      spec own = own_row(table, hashes[k])
      proof compact.own_row_is_sound(table, hashes[k], numbering, @stretch.seen_at(start + k))
      table.prefetch(hashes[k + lead])
      edit row = table.row(hashes[k])
      (rank, miss) = if row == ahead.stored[k] {
        row = ahead.rows[k]
        (u32(ahead.ranks[k]), ahead.misses[k])
      } else {
        // An earlier character of the group had the same row.
        try_alone(edit row, hashes[k], ids[k], start + k)
      }

      prove rank == triple.rank_in(own, ids[k]), miss == triple.with_tag(own, u16(start + k))
      (ranks[start + k], misses[miss_count]) = (rank, miss)
      proof six_takes_a_step(
        start + k,
        @ids,
        @hashes,
        table_before,
        table,
        ranks_before,
        misses_before,
        miss_count,
        @stretch,
        numbering,
      )

      // Each position is written down as a miss, and only the real ones are kept.
      miss_count += rank / missed
    }
  }

  for at in groups * group_size..ranks.size {
    invariant six_has_reached(at, table, ranks, misses, miss_count, @stretch, numbering)

    (hash, id) = (@hashes[at], @ids[at + longest_context])
    spec (table_before, ranks_before, misses_before) = (table, ranks, misses)
    proof compact.own_row_is_sound(table, hash, numbering, @stretch.seen_at(at))
    (ranks[at], misses[miss_count]) = try_alone(edit table.row(hash), hash, id, at)
    proof six_takes_a_step(
      at, @ids, @hashes, table_before, table, ranks_before, misses_before, miss_count, @stretch,
      numbering,
    )
    miss_count += ranks[at] / missed
  }

  @miss_count = miss_count
}

// What a group's rows, ranks and misses will be, if each row is still as it was stored.
data Ahead { stored: Group<Triple>, rows: Group<Triple>, ranks: Group<u16>, misses: Group<Miss> }

inline fn reward_ahead(
  table: AfterSix,
  hashes: [u64],
  ids: [Id],
  start: Size,
  numbering: Numbering,
  seen: Seen,
) -> Ahead {
  proved require six_knows(table, numbering, seen)
  proved require hashes.size >= group_size, ids.size == group_size, start <= block_bytes
  claim never panics
  claim every k in 0..group_size {
    own = triple.for_tag(result.stored[k], tag_of(hashes[k]))
    result.rows[k] == triple.rewarded(own, ids[k])
      and result.ranks[k] == triple.rank_in(own, ids[k])
      and result.misses[k] == triple.with_tag(own, u16(start + k))
  }

  var stored = [u64(0); group_size], rows = [u64(0); group_size], misses = [u64(0); group_size]
  var wanted: Group<Id> = [0; group_size]
  for k in 0..group_size { stored[k] = table.row(hashes[k]) }
  for k in 0..group_size { rows[k] = triple.for_tag(stored[k], tag_of(hashes[k])) }
  for k in 0..group_size { misses[k] = triple.with_tag(rows[k], u16(start + k)) }
  for k in 0..group_size { wanted[k] = ids[k] }
  prove every k in 0..group_size { triple.is_sound(rows[k]) } by {
    compact.own_row_is_sound(table, hashes[k], numbering, seen)
    prove rows[k] == own_row(table, hashes[k])
  }

  ranks = triple.reward_group(edit rows, wanted)
  Ahead { stored, rows, ranks, misses }
}

inline fn try_alone(edit row: Triple, hash: u64, id: Id, at: Size) -> (Rank, Miss) {
  row = triple.for_tag(row, tag_of(hash))
  tried = triple.with_tag(row, u16(at))
  (triple.reward(edit row, id), tried)
}

// Returns the last `length` characters before the one that was missed.
inline fn context_of(miss: Miss, ids: [Id], length: Int) -> [Id] {
  ids[position_of(miss)..][longest_context - length..longest_context]
}

inline fn answer_to(miss: Miss, ids: [Id]) -> Id { ids[position_of(miss) + longest_context] }

simd fn Block.try_four(edit self, edit table: AfterFour, numbering: Numbering) {
  @second_misses.clear()
  (misses, ids) = (@misses[..@miss_count], @ids[..])

  // This ring has the hashes of the next `lead` misses, whose rows are on their way.
  var hashes = [u64(0); lead], tried = Search {}
  for at in 0..min(lead, misses.size) { hashes[at] = fetch_four(misses[at], ids, table, numbering) }
  for at, miss in misses {
    hash = hashes[at % lead]
    if at + lead < misses.size {
      hashes[at % lead] = fetch_four(misses[at + lead], ids, table, numbering)
    }

    id = answer_to(miss, ids)
    seen: Seen = proof_only(@stretch.seen_at(position_of(miss)))
    tried.start(miss)
    if try_table(edit table, hash, edit tried, four_at, :id(id), numbering, seen) is not none {
      @ranks[position_of(miss)] = u32(tried.count)
    } else {
      insert(edit table, hash, id, numbering, seen)
      @second_misses.push(SecondMiss { miss, after_four: tried.tried_after_four() })
    }
  }
}

// Returns the hash of a miss's context of four, and asks for its row.
inline fn fetch_four(miss: Miss, ids: [Id], table: AfterFour, numbering: Numbering) -> u64 {
  hash = numbering.hash_of(context_of(miss, ids, 4))
  table.prefetch(hash)
  hash
}

simd fn Block.try_short(edit self, edit short: ShortContexts, numbering: Numbering) {
  ids = @ids[..]
  var tried = Search {}
  for at, SecondMiss { miss, after_four } in @second_misses {
    if @second_misses.get(at + lead / 2) is some(later) {
      short.prefetch(short_hashes(context_of(later.miss, ids, 3), numbering))
    }

    seen: Seen = proof_only(@stretch.seen_at(position_of(miss)))
    edit rank = @ranks[position_of(miss)]
    tried.start(miss)
    tried.note(four_at, after_four, numbering)

    (id, hashes) = (answer_to(miss, ids), short_hashes(context_of(miss, ids, 3), numbering))
    if short.finish(edit tried, hashes, :id(id), numbering, seen) is not none {
      rank = u32(tried.count)
    } else {
      rank = tried.rank_of_unlisted(id, numbering, seen)
      short.learn_unlisted(hashes, id, numbering, seen)
    }
  }
}

inline fn short_hashes(context: [Id], numbering: Numbering) -> ShortHashes {
  [0, numbering.hash_of(context[2..]), numbering.hash_of(context[1..]), numbering.hash_of(context)]
}

// Teaches the tables a text whose characters have all been numbered, and passes on its ranks.
pub fn learn<E>(
  edit tables: Tables,
  text: Str,
  numbering: Numbering,
  seen: Seen,
  add: nonblocking fn([Rank]) fails E,
) {
  empty = Block { stretch: proof_only(Stretch { before: seen }) }
  var rest = text, first = copy empty, second = copy empty, third = empty
  while rest.size + first.size() + second.size() + third.size() > 0 {
    piece = rest.first_bytes(block_bytes)
    rest = rest[piece.size..]
    loaded: Seen = proof_only(second.stretch.before + second.stretch.symbols)
    _ = parallel.both_complete(
      () => {
        add(first.ranks)
        first.load(piece, numbering, edit tables.recent, loaded)
        first.try_six(edit tables.after_six, numbering)
      },
      () => parallel.both_complete(
        () => second.try_four(edit tables.after_four, numbering),
        () => third.try_short(edit tables.short, numbering),
      ),
    )

    // The block that's finished comes back to the front, to hand over its ranks and be used again.
    (first, second, third) = (third, first, second)
  }
}

// Passes on the passage's ranks in order, some at a time.
pub fn each_block<E>(training: Str, passage: Str, add: nonblocking fn([Rank]) fails E) {
  var numbering = Numbering.new()
  if not (numbering.add_all(training) and numbering.add_all(passage)) {
    for ranks in guesser.to_ranks(training, passage).chunks(block_bytes) { add(ranks) }
    return
  }

  var tables = Box.of(Tables {})
  learn(edit tables, training, numbering, proof_only([]), _ => {})
  learn(edit tables, passage, numbering, proof_only(symbols_of(training)), add)
}

// The commands use `each_block`, and this says what its blocks add up to.
pub fn to_ranks(training: Str, passage: Str) -> List<Rank> {
  tested claim same as guesser.to_ranks

  var ranks = List<Rank>()
  each_block(training, passage, block => ranks.extend(block))
  ranks
}
