// Texts on which the guessers are compared.
import random
import ./alphabet { to_char }

const english_bytes: [u8] = embed "training.txt"

pub fn english() -> Str {
  english_bytes.utf8() else panic("the built-in training text is UTF-8")
}

// The early letters are the commonest, as some are in English.
fn pick_letter(edit rng: random.Rng, letter_count: Int) -> Int {
  rng.below(1 + rng.below(letter_count))
}

// Characters from 'a' on, with no pattern for a context to learn.
pub fn random_letters(seed: u64, size: Size, letter_count: Int) -> Text {
  var rng = random.new(seed), text = ""
  for _ in 0..size {
    text.push_char(to_char(u32('a' + pick_letter(edit rng, letter_count))))
  }

  text
}

// Characters from far beyond ASCII too, in which stretches are repeated, as words are.
pub fn babble(seed: u64, size: Size, letter_count: Int) -> Text {
  var rng = random.new(seed), chars = List<Char>()
  while chars.size < size {
    if chars.size > 0 and rng.below(4) == 0 {
      back = 1 + rng.below(1 + rng.below(chars.size))
      for _ in 0..rng.below(20) { chars.push(chars[chars.size - back]) }
    } else {
      letter = pick_letter(edit rng, letter_count)
      chars.push(to_char(u32(if letter % 3 == 2 { 120 + 250 * letter } else { letter })))
    }
  }

  chars[..size].map(char => "{char}").join("")
}

// Each of `count` characters beyond ASCII once, in order.
pub fn distinct_chars(count: Size) -> Text {
  List.filled_by(count, at => "{to_char(u32(0x4e00 + at))}").join("")
}
