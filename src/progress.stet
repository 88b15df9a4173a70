// All that the student may know of a contest. The screen and the report are drawn from this alone.
import ./alphabet { Rank }
import ./score { Score, Side, Tally }

// `rank` is the one that packing stores. `score` is none for a character that was out of play.
pub data Letter { char: Char, rank: Rank, score: Score? }

pub data Progress {
  // How many characters the passage has.
  size: Size,
  revealed: List<Letter> = [],
  // The keys that the student has tried for the current letter.
  wrong_keys: Set<Char> = Set(),
}

pub fn Progress.is_over(self) -> Bool { @revealed.size >= @size }

pub fn Progress.tally(self, side: Side) -> Tally {
  score.tally(@revealed.filter_map(letter => letter.score), side)
}
