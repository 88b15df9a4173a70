// The model's view of one of the ranker's blocks. This is only for proofs.
import ./alphabet { Symbol }

pub spec data Stretch { before: List<Symbol> = [], symbols: List<Symbol> = [] }

pub spec fn Stretch.seen_at(self, at: Int) -> [Symbol] {
  opaque
  @before + @symbols[..max(min(at, @symbols.size), 0)]
}
