// Rebuilds the passage that guesser.stet would, several times as fast.
//
// Each character picks the rows for the next, so this is mostly a matter of waiting for memory.
import ./alphabet { Rank, symbols_of, to_char }
import ./guesser { Guesser }
import ./lanes { Id, id_of }
import ./model { Seen }
import ./numbering { Numbering }
import ./ranker
import ./search { Search, four_at }
import ./tables { ShortHashes, Tables, tag_of, try_table }
import ./triple

// The plain guesser takes over if the ids run out.
pub type Rebuilder { training: Str, compact: Compact?, plain: Guesser? = none, passage: Text = "" }

type Compact { tables: Box<Tables>, numbering: Numbering, hashes: Hashes }

// The hashes of the last one to six characters. As an array, they'd be updated by vectors, which
// take longer to multiply.
type Hashes {
  one: u64 = 0,
  two: u64 = 0,
  three: u64 = 0,
  four: u64 = 0,
  five: u64 = 0,
  six: u64 = 0,
}

inline fn Hashes.after(self, id: Id, numbering: Numbering) -> Hashes {
  Hashes {
    one: numbering.extend_hash(0, id),
    two: numbering.extend_hash(@one, id),
    three: numbering.extend_hash(@two, id),
    four: numbering.extend_hash(@three, id),
    five: numbering.extend_hash(@four, id),
    six: numbering.extend_hash(@five, id),
  }
}

inline fn Hashes.short(self) -> ShortHashes { [0, @one, @two, @three] }

pub fn Rebuilder.new(training: Str) -> Rebuilder {
  Rebuilder { training, compact: Compact.trained_on(training) }
}

// Adds the character that each rank stands for.
pub fn Rebuilder.add(edit self, ranks: [Rank]) {
  training: Seen = proof_only(symbols_of(@training))
  done = if edit @compact is some(compact) {
    compact.rebuild(ranks, edit @passage, training)
  } else {
    0
  }

  if done == ranks.size { return }

  @compact = none
  var plain = @plain.take() else Guesser.trained_on(@training + @passage)
  for rank in ranks[done..] {
    char = plain.guess(rank)
    @passage.push_char(char)
    plain.reveal(char)
  }

  @plain = plain
}

pub fn Rebuilder.finish(take self) -> Text { take @passage }

// The commands add a block at a time, and this says what that comes to.
pub fn rebuild(training: Str, ranks: [Rank]) -> Text {
  tested claim same as guesser.rebuild

  var rebuilder = Rebuilder.new(training)
  rebuilder.add(ranks)
  rebuilder.finish()
}

// Returns none if the ids run out.
fn Compact.trained_on(training: Str) -> Compact? {
  var numbering = Numbering.new()
  if not numbering.add_all(training) { return none }

  var tables = ranker.trained_on(training, numbering), hashes = Hashes {}
  for id in tables.recent { hashes = hashes.after(id, numbering) }
  Compact { tables, numbering, hashes }
}

// Returns how many ranks it got through, which is all of them unless the ids run out.
simd fn Compact.rebuild(edit self, ranks: [Rank], edit passage: Text, training: Seen) -> Size {
  var hashes = copy @hashes, tried = Search {}
  for at, rank in ranks {
    seen: Seen = proof_only(training + symbols_of(passage))
    row = @tables.after_six.row(hashes.six)
    is_ours = triple.tag_of(row) == tag_of(hashes.six)
    @fetch_ahead(hashes, rank)
    @tables.keep_cached(passage.size)

    // The rank is known long before the row arrives, so it's tested first.
    var id: Id = 0
    if rank == 1 and is_ours and triple.id_at(row, 0) != 0 {
      id = triple.id_at(row, 0)
      @tables.after_six.row(hashes.six) = triple.promote_first(row)
    } else if 1 < rank <= 3 and is_ours and triple.id_at(row, rank - 1) != 0 {
      id = triple.id_at(row, rank - 1)
      @tables.after_six.row(hashes.six) = triple.promote(row, rank - 1)
    } else {
      own = triple.for_tag(row, tag_of(hashes.six))
      tried.start(own)
      id = @guess_after_four(edit tried, hashes, rank, seen) else return at
      @tables.after_six.row(hashes.six) = triple.insert(own, id)
    }

    hashes = hashes.after(id, @numbering)
    @numbering.append_char(id, edit passage)
  }

  @hashes = hashes
  ranks.size
}

// The context of four is likelier to be cached than that of six, and often has the same guess. So
// while that one's on its way, this asks for the rows that the next position would then need.
inline fn Compact.fetch_ahead(self, hashes: Hashes, rank: Rank) {
  @tables.short.prefetch(hashes.short())
  likely = id_of(@tables.after_four.row(hashes.four)[(rank - 1) % 8])
  next = hashes.after(likely, @numbering)
  @tables.after_six.prefetch(next.six)
  @tables.after_four.prefetch(next.four)
}

// Like `guess_after_three`, this learns its answer, and returns none if there's no id left for it.
inline fn Compact.guess_after_four(
  edit self,
  edit tried: Search,
  hashes: Hashes,
  rank: Rank,
  seen: Seen,
) -> Id? {
  found = try_table(
    edit @tables.after_four,
    hashes.four,
    edit tried,
    four_at,
    :rank(rank),
    @numbering,
    seen,
  )
  if found is not none { return found }

  id = try @guess_after_three(edit tried, hashes.short(), rank, seen)
  tables.insert(edit @tables.after_four, hashes.four, id, @numbering, seen)
  id
}

inline fn Compact.guess_after_three(
  edit self,
  edit tried: Search,
  hashes: ShortHashes,
  rank: Rank,
  seen: Seen,
) -> Id? {
  found = @tables.short.finish(edit tried, hashes, :rank(rank), @numbering, seen)
  if found is not none { return found }

  id = try @numbering.add(to_char(tried.unlisted_guess(rank, @numbering, seen)))
  @tables.short.learn_unlisted(hashes, id, @numbering, seen)
  id
}
