import random
import ./alphabet { symbol_count }
import ./samples { babble, distinct_chars, english }

fn expect_rebuilt(training: Str, passage: Str) {
  expect rebuild(training, guesser.to_ranks(training, passage)) == passage
}

test "English is rebuilt from the plain guesser's ranks" {
  expect_rebuilt("", english())
  expect_rebuilt(english(), "“It’s a long way to the sea,” she said — and smiled.\n")
}

test "so is babble" (seed: u64, letters: u8, trained: u8, size: u8) {
  text = babble(seed, Int(trained) + 4 * Int(size), 1 + Int(letters))
  training = text.first_bytes(trained)
  expect_rebuilt(training, text[training.size..])
}

test "ranks that were made up give the plain guesser's passage" (seed: u64, spread: u8) {
  var rng = random.new(seed)
  ranks: List<Rank> = List.filled_by(500, _ => {
    limit = if rng.below(50) == 0 { symbol_count } else { 1 + rng.below(1 + Int(spread)) }
    u32(1 + rng.below(1 + rng.below(limit)))
  })

  expect rebuild("the cat sat", ranks) == guesser.rebuild("the cat sat", ranks)
}

test "it makes no difference how the ranks are cut up" {
  passage = babble(3, 2000, 30) + distinct_chars(each(0, 4000)) + babble(3, 600, 30)
  var rebuilder = Rebuilder.new("cat")
  for piece in guesser.to_ranks("cat", passage).chunks(each(1, 7, 500)) { rebuilder.add(piece) }
  expect rebuilder.finish() == passage
}

test "a text with too many different characters is still rebuilt" {
  // There are ids for 3,966 characters beyond ASCII.
  chars = distinct_chars(each(3966, 3967))
  ending = chars.last_bytes(30).repeat(20)
  expect_rebuilt("a", chars + ending)
  expect_rebuilt(chars, ending)
}

// The claims would all hold if the plain guesser did everything, at a fraction of the speed.
test "the plain guesser only takes over once the ids have run out" {
  (fitting, all) = ("the cat" + distinct_chars(3966), "the cat" + distinct_chars(3967))
  expect Rebuilder.new(fitting).compact is not none
  expect Rebuilder.new(all).compact is none

  ranks = ranker.to_ranks("", all)
  var rebuilder = Rebuilder.new("")
  rebuilder.add(ranks[..ranks.size - 1])
  expect rebuilder.compact is not none and rebuilder.plain is none
  rebuilder.add(ranks.last_items(1))
  expect rebuilder.compact is none and rebuilder.passage == all
}
