// The model's view of one of the ranker's blocks. This is only for proofs.
import ./alphabet { Rank, Symbol }
import ./model { Level }

pub spec data Stretch { before: List<Symbol> = [], symbols: List<Symbol> = [] }

pub spec fn Stretch.seen_at(self, at: Int) -> [Symbol] {
  opaque
  @before + @symbols[..max(min(at, @symbols.size), 0)]
}

pub spec fn Stretch.all(self) -> [Symbol] { @before + @symbols }

pub proof fn ends_are_seen(stretch: Stretch) {
  claim stretch.seen_at(0) == stretch.before, stretch.seen_at(stretch.symbols.size) == stretch.all()
}

// The first `levels` levels don't guess the symbol at this position.
pub spec fn Stretch.is_missed(self, at: Int, levels: Level) -> Bool {
  0 <= at < @symbols.size and not model.listed(@seen_at(at), levels).has(@symbols[at])
}

pub spec fn Stretch.misses_before(self, end: Int, levels: Level) -> Int {
  opaque

  claim 0 <= result <= max(end, 0)

  if end <= 0 {
    0
  } else {
    @misses_before(end - 1, levels) + Int(@is_missed(end - 1, levels))
  }
}

// Up to this position, the ranks are right wherever the first `levels` levels guess the symbol.
pub spec fn Stretch.is_ranked(self, ranks: [Rank], end: Int, levels: Level) -> Bool {
  opaque
  ranks.size == @symbols.size
    and end <= ranks.size
    and every at in 0..end { @is_missed(at, levels) or ranks[at] == @rank_at(at) }
}

pub spec fn Stretch.rank_at(self, at: Int) -> Rank {
  require 0 <= at < @symbols.size

  model.rank_of(@seen_at(at), @symbols[at])
}

pub spec fn Stretch.has_ranks(self, ranks: [Rank]) -> Bool {
  opaque
  ranks.size == @symbols.size and every at, rank in ranks { rank == @rank_at(at) }
}

pub proof fn misses_only_grow(stretch: Stretch, from: Int, to: Int, levels: Level) {
  require 0 <= from <= to
  decreases to
  claim stretch.misses_before(from, levels) <= stretch.misses_before(to, levels)
  claim if stretch.misses_before(from, levels) == stretch.misses_before(to, levels) {
    every at in from..to { not stretch.is_missed(at, levels) }
  }

  if from < to { misses_only_grow(stretch, from, to - 1, levels) }
}

// It makes no difference where a text is cut into stretches.
pub proof fn ranks_join(seen: [Symbol], done: [Symbol], stretch: Stretch, ranks: [Rank], end: Int) {
  require stretch.before == seen + done, stretch.has_ranks(ranks), 0 <= end <= ranks.size
  decreases end
  claim ranks.size == stretch.symbols.size
  claim model.ranks_after(seen, done + stretch.symbols[..end])
    == model.ranks_after(seen, done) + ranks[..end]

  if end > 0 { ranks_join(seen, done, stretch, ranks, end - 1) }
}
