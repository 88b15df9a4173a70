// The alphabet is all of Unicode. It's fixed, since one that was taken from the passage would tell
// the guesser which characters are coming.

const first_surrogate = 0xd800
const surrogate_count = 0x800

pub const symbol_count = 0x11_0000 - surrogate_count

// A character's number. It's the code point, with the gap that surrogates leave closed up, so that
// every number stands for a character.
pub type Symbol = u32 where it < symbol_count

// The number of guesses that a character took. The first guess has rank 1.
pub type Rank = u32 where 1 <= it <= symbol_count

pub fn to_symbol(char: Char) -> Symbol {
  code = Int(char)
  u32(if code < first_surrogate { code } else { code - surrogate_count })
}

pub fn to_char(symbol: Symbol) -> Char {
  code = if symbol < first_surrogate { symbol } else { symbol + surrogate_count }
  Char.of(code) else panic("every symbol stands for a character")
}

// As claims on the two functions, these would call each other, and slow every proof that uses them.
pub proof fn conversions_undo_each_other(char: Char, symbol: Symbol) {
  claim to_char(to_symbol(char)) == char
  claim to_symbol(to_char(symbol)) == symbol
}

pub spec fn symbols_of(text: Str) -> [Symbol] { text.char_list().map(char => to_symbol(char)) }

pub proof fn symbols_decide_the_text(one: Str, other: Str) {
  require symbols_of(one) == symbols_of(other)
  claim one == other

  utf8_back(one, other)
}

test "symbols run from the first character to the last, with no gap" {
  expect to_symbol('a') == 97
  expect to_symbol('\u{d7ff}') + 1 == to_symbol('\u{e000}')
  expect to_char(symbol_count - 1) == '\u{10ffff}'
}

test "each symbol has a character of its own" (symbol: Symbol) {
  expect to_symbol(to_char(symbol)) == symbol
}
