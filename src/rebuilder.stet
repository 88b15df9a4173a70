// Rebuilds the passage that guesser.stet would, several times as fast.
//
// Each character picks the rows for the next, so this is mostly a matter of waiting for memory.
part proofs/rebuilder

import ./alphabet { Rank, Symbol, symbols_of, to_char }
import ./guesser { Guesser }
import ./lanes { Id, id_of }
import ./levels { six_level, through_four, through_six }
import ./model { Seen }
import ./numbering as numbered { Numbering }
import ./ranker
import ./search { Search, four_at, is_missed }
import ./tables { ShortHashes, Tables, longest_context, six_knows, tag_of, try_table, with_next }
import ./triple

// The plain guesser takes over if the ids run out.
pub type Rebuilder {
  pub readonly training: Str,
  compact: Compact?,
  plain: Guesser? = none,
  pub readonly passage: Text = "",
}
  // Whichever guesser is at work has read the training text and the passage so far.
  claim if @compact is some(compact) {
    @plain is none and compact.has_read(symbols_of(@training) + symbols_of(@passage))
  }
  claim if @plain is some(plain) { plain.seen == symbols_of(@training) + symbols_of(@passage) }

// The ranks of the passage so far.
pub spec fn Rebuilder.ranks(self) -> [Rank] { model.ranks(@training, @passage) }

type Compact { tables: Box<Tables>, numbering: Numbering, hashes: Hashes }

// The hashes of the last one to six characters. As an array, they'd be updated by vectors, which
// take longer to multiply.
type Hashes { one: u64, two: u64, three: u64, four: u64, five: u64, six: u64 }

fn Hashes.of(recent: [Id; longest_context], numbering: Numbering, seen: Seen) -> Hashes {
  proved require numbering.spells(recent, seen, seen.size - longest_context)
  claim never panics
  claim result.are_of(seen)

  prove every length in 1..7 {
    numbering.hashed(recent[6 - length..6]) == model.hash_of(seen, length)
  } by {
    numbered.hashes_as_the_model_does(numbering, recent, seen, seen.size - 6, 6, length)
  }

  Hashes {
    one: numbering.hash_of(recent[5..]),
    two: numbering.hash_of(recent[4..]),
    three: numbering.hash_of(recent[3..]),
    four: numbering.hash_of(recent[2..]),
    five: numbering.hash_of(recent[1..]),
    six: numbering.hash_of(recent),
  }
}

inline fn Hashes.after(self, id: Id, numbering: Numbering) -> Hashes {
  Hashes {
    one: numbering.extend_hash(0, id),
    two: numbering.extend_hash(@one, id),
    three: numbering.extend_hash(@two, id),
    four: numbering.extend_hash(@three, id),
    five: numbering.extend_hash(@four, id),
    six: numbering.extend_hash(@five, id),
  }
}

inline fn Hashes.short(self) -> ShortHashes { [0, @one, @two, @three] }

pub fn Rebuilder.new(training: Str) -> Rebuilder {
  claim never panics
  claim result.training == training, result.passage == ""

  Rebuilder { training, compact: Compact.trained_on(training) }
}

// Adds the character that each rank stands for.
pub fn Rebuilder.add(edit self, ranks: [Rank]) {
  // Any ranks will do, wherever they're cut and whenever the plain guesser takes over.
  claim never panics
  claim terminates
  claim @training == old @training, @ranks() == (old self).ranks() + ranks

  training: Seen = proof_only(symbols_of(@training))
  done = if edit @compact is some(compact) {
    compact.rebuild(ranks, edit @passage, training)
  } else {
    0
  }

  if done == ranks.size { return }

  @compact = none
  var plain = @plain.take() else trained_on_both(@training, @passage)
  plain.rebuild(ranks[done..], edit @passage, training)
  @plain = plain
}

fn trained_on_both(training: Str, passage: Str) -> Guesser {
  claim result.seen == symbols_of(training) + symbols_of(passage)

  both = training + passage
  Guesser.trained_on(both)
}

pub fn Rebuilder.finish(take self) -> Text { take @passage }

// The commands add a block at a time, and this says what that comes to.
pub fn rebuild(training: Str, ranks: [Rank]) -> Text {
  claim never panics
  claim terminates
  claim model.ranks(training, result) == ranks
  claim same as guesser.rebuild

  var rebuilder = Rebuilder.new(training)
  rebuilder.add(ranks)
  proof model.ranks_decide_the_passage(
    training,
    rebuilder.passage,
    guesser.rebuild(training, ranks),
  )
  rebuilder.finish()
}

// Returns none if the ids run out.
fn Compact.trained_on(training: Str) -> Compact? {
  claim never panics
  claim if result is some(compact) { compact.has_read(symbols_of(training)) }

  var numbering = Numbering.new()
  if not numbering.add_all(training) { return none }

  trained = ranker.trained_on(training, numbering)
  hashes = Hashes.of(trained.recent, numbering, proof_only(symbols_of(training)))
  Compact { tables: trained, numbering, hashes }
}

// Returns how many ranks it got through, which is all of them unless the ids run out.
simd fn Compact.rebuild(edit self, ranks: [Rank], edit passage: Text, training: Seen) -> Size {
  spec earlier = model.ranks_after(training, symbols_of(old passage))
  proved require @has_read(training + symbols_of(passage))
  claim never panics
  claim result <= ranks.size,
    model.ranks_after(training, symbols_of(passage)) == earlier + ranks[..result]
  claim if result == ranks.size { @has_read(training + symbols_of(passage)) }

  var hashes = copy @hashes, tried = Search.new()
  for at, rank in ranks {
    // The tables and the hashes have kept up with the passage, which has the ranks so far.
    invariant @tables.know(@numbering, training + symbols_of(passage)),
      hashes.are_of(training + symbols_of(passage)),
      model.ranks_after(training, symbols_of(passage)) == earlier + ranks[..at]

    seen: Seen = proof_only(training + symbols_of(passage))
    id = @guess(edit tried, hashes, rank, passage.size, seen) else return at
    proof hashes_follow(hashes, id, @numbering, seen)
    hashes = hashes.after(id, @numbering)
    @numbering.append_char(id, edit passage)
  }

  @hashes = hashes
  ranks.size
}

// Returns the guess with this rank, and learns it. Returns none if there's no id left for it.
inline fn Compact.guess(
  edit self,
  edit tried: Search,
  hashes: Hashes,
  rank: Rank,
  position: Size,
  seen: Seen,
) -> Id? {
  proved require @tables.know(@numbering, seen), hashes.are_of(seen)
  claim never panics
  claim if result is some(id) {
    @has_rank(id, rank, seen) and @tables.know(@numbering, with_next(id, @numbering, seen))
  }

  row = @tables.after_six.row(hashes.six)
  is_ours = triple.tag_of(row) == tag_of(hashes.six)
  @fetch_ahead(hashes, rank)
  @tables.keep_cached(position)
  proof tables.own_row_is_sound(@tables.after_six, hashes.six, @numbering, seen)

  // The rank is known long before the row arrives, so it's tested first.
  if rank == 1 and is_ours and triple.id_at(row, 0) != 0 {
    @tables.after_six.row(hashes.six) = triple.promote_first(row)
    proof promoting_is_enough(old @tables, @tables.after_six, 0, @numbering, seen)
    return triple.id_at(row, 0)
  }

  if 1 < rank <= 3 and is_ours and triple.id_at(row, rank - 1) != 0 {
    @tables.after_six.row(hashes.six) = triple.promote(row, rank - 1)
    proof promoting_is_enough(old @tables, @tables.after_six, rank - 1, @numbering, seen)
    return triple.id_at(row, rank - 1)
  }

  own = triple.for_tag(row, tag_of(hashes.six))
  proof search.triple_lists_its_level(own, 0, @numbering, seen)
  proof search.counts_the_names(own, @numbering)
  tried.start(own)
  id = try @guess_after_four(edit tried, hashes, rank, seen)
  proof tables.own_row_is_sound(@tables.after_six, hashes.six, @numbering, seen)
  proof search.triple_lists_its_level(own, id, @numbering, seen)
  prove triple.rewarded(own, id) == triple.inserted(own, id)
  @tables.after_six.row(hashes.six) = triple.insert(own, id)
  proof tables.six_learns(old @tables.after_six, @tables.after_six, id, @numbering, seen)
  id
}

// The context of four is likelier to be cached than that of six, and often has the same guess. So
// while that one's on its way, this asks for the rows that the next position would then need.
inline fn Compact.fetch_ahead(self, hashes: Hashes, rank: Rank) {
  @tables.short.prefetch(hashes.short())

  // A wrong id only wastes a fetch, so the tag isn't checked, and any rank is wrapped into the row.
  likely = id_of(@tables.after_four.row(hashes.four)[(rank - 1) % 8])
  next = hashes.after(likely, @numbering)
  @tables.after_six.prefetch(next.six)
  @tables.after_four.prefetch(next.four)
}

// This and `guess_after_three` go on with `guess`, in the shorter contexts.
inline fn Compact.guess_after_four(
  edit self,
  edit tried: Search,
  hashes: Hashes,
  rank: Rank,
  seen: Seen,
) -> Id? {
  proved require @tables.know(@numbering, seen), hashes.are_of(seen)
  proved require tried.has_tried(through_six, @numbering, seen), rank > tried.count
  claim never panics
  claim identical(@tables.after_six, old @tables.after_six)
  claim if result is some(id) {
    @has_rank(id, rank, seen)
      and is_missed(id, through_six, @numbering, seen)
      and six_knows(@tables.after_six, @numbering, seen)
      and tables.knows(@tables.after_four, @numbering, with_next(id, @numbering, seen))
      and @tables.short.knows(@numbering, with_next(id, @numbering, seen))
  }

  found = try_table(
    edit @tables.after_four,
    hashes.four,
    edit tried,
    four_at,
    :rank(rank),
    @numbering,
    seen,
  )
  proof if found is some(id) {
    tables.short_are_not_asked(@tables.short, id, @numbering, seen)
  }

  if found is not none { return found }

  id = try @guess_after_three(edit tried, hashes.short(), rank, seen)
  proof model.listed_by_level(seen, @numbering.symbol_of(id))
  tables.insert(edit @tables.after_four, hashes.four, id, @numbering, seen)
  id
}

inline fn Compact.guess_after_three(
  edit self,
  edit tried: Search,
  hashes: ShortHashes,
  rank: Rank,
  seen: Seen,
) -> Id? {
  proved require @tables.know(@numbering, seen), tables.are_hashes_of(hashes, seen)
  proved require tried.has_tried(through_four, @numbering, seen), rank > tried.count
  claim never panics
  claim identical(@tables.after_six, old @tables.after_six)
  claim if result is some(id) {
    @has_rank(id, rank, seen)
      and is_missed(id, through_four, @numbering, seen)
      and six_knows(@tables.after_six, @numbering, seen)
      and tables.knows(@tables.after_four, @numbering, seen)
      and @tables.short.knows(@numbering, with_next(id, @numbering, seen))
  }

  found = @tables.short.finish(edit tried, hashes, :rank(rank), @numbering, seen)
  if found is not none { return found }

  id = try @numbering.add(to_char(tried.unlisted_guess(rank, @numbering, seen)))
  proof tables.new_ids_change_nothing(@tables, old @numbering, @numbering, seen)
  @tables.short.learn_unlisted(hashes, id, @numbering, seen)
  id
}
