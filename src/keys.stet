// What counts as the same guess in the contest. A student can't be expected to type a curly quote,
// or to know where a line was wrapped, so characters that share a key on the keyboard are alike.
import unicode

// Returns the key that stands for the character, or none for a sign or an invisible character.
pub inline fn key_of(char: Char) -> Char? { key_in_play(char, follows_space: false) }

// The same, except that more space after a space has no key either. Nobody has to guess a character
// that has none, and nobody is charged for trying it.
pub fn key_in_play(char: Char, follows_space: Bool) -> Char? {
  if char.is_space() {
    return if follows_space { none } else { ' ' }
  }

  match char {
    '!'..='~' => char.lower_ascii()
    '‘'..='‛' | '‹' | '›' | 'ʼ' => '\''
    '“'..='\u{201f}' | '«' | '»' | '⹂' => '"'
    '…' => '.'
    '−' => '-'
    _ if unicode.category(char) is :dash_punctuation => '-'
    _ if not (unicode.is_letter(char) and fills_a_column(char)) => none
    else => nearest_plain(without_case(without_accents(char)))
  }
}

// A sign, such as £, ½ or an emoji, is visible but has no key.
pub fn is_sign(char: Char) -> Bool {
  // No letter is given away as a sign.
  claim if result { not unicode.is_letter(char) }

  key_of(char) is none and fills_a_column(char)
}

// A visible character is one that has a key, or is a sign. Whitespace isn't one.
pub fn is_visible(char: Char) -> Bool {
  key_in_play(char, follows_space: true) is not none or is_sign(char)
}

// A letter, digit or mark of ASCII always has to be guessed, and no other will do for it, apart
// from its other case.
pub proof fn plain_keys_differ(one: Char, other: Char, follows_space: Bool) {
  require one is '!'..='~', other is ' '..='~'
  claim key_in_play(one, follows_space) is not none
  claim (key_in_play(one, follows_space) == key_in_play(other, follows_space))
    == (one.lower_ascii() == other.lower_ascii())
}

fn fills_a_column(char: Char) -> Bool {
  unicode.is_printable(char)
    and unicode.char_width(char) > 0
    and not unicode.is_default_ignorable(char)
}

// Going by way of the capital joins small letters that share one, such as σ and ς.
fn without_case(char: Char) -> Char { unicode.lower_char(unicode.upper_char(char)) }

fn without_accents(char: Char) -> Char {
  if unicode.script(char) is not :latin { return char }
  unicode.nfd("{char}").char_list()[0]
}

// Unicode doesn't describe these small letters as plain ones with accents.
table nearest_plain(letter: Char) -> Char {
  'æ'                             => 'a'
  'đ' or 'ð'                      => 'd'
  'ﬀ' or 'ﬁ' or 'ﬂ' or 'ﬃ' or 'ﬄ' => 'f'
  'ł'                             => 'l'
  'œ' or 'ø'                      => 'o'
  'ß' or 'ﬅ' or 'ﬆ'               => 's'
  'þ'                             => 't'
  else                            => letter
}

test "capitals, accents and typographers' marks share the plain keys" {
  expect "Éa ñ’“—–…\nZ5Ω한".char_list().map(char => key_of(char))
    == "ea n'\"--. z5ω한".char_list().map(char => some(char))
}

test "a small letter that has two forms is still on its capital's key" {
  expect key_of('ſ') == 's'
  expect key_of(each('Σ', 'σ', 'ς')) == 'σ'
}

test "low quotes, the letter apostrophe and the two-em dash are on plain keys" {
  expect "„‚ʼ⸺".char_list().map(char => key_of(char)) == "\"''-".char_list().map(char => some(char))
}

test "each of Unicode's dashes and Western quotes is on a plain key" {
  (property, end, keys) = each(("Pd", 0x11_0000, "-"), ("Quotation_Mark", 0x3000, "'\""))
  ranges = unicode.property_ranges(property) else panic("Unicode has that property")
  for range in ranges.chunks(2) {
    for code in range[0]..min(range[1] + 1, end) {
      char = Char.of(u32(code)) else panic("only characters have that property")
      expect key_of(char) is some(key) and keys.char_list().has(key)
    }
  }
}

test "invisible characters and further spaces are out of play" {
  expect key_of(each('\u{0}', '\u{1b}', '\u{7f}', '\u{301}', '\u{feff}', '\u{ad}')) is none
  expect key_in_play(each(' ', '\n', '\t', '\u{a0}'), follows_space: true) is none
  expect key_in_play('a', follows_space: true) == 'a'
}

test "typing a character's key, capital or small letter counts as guessing it" {
  // The contest's proofs assume that `key_of` returns, so this tries every character.
  set_time_limit(120s)
  for code in 0..0x11_0000 {
    char = Char.of(u32(code)) else continue
    key = key_of(char) else continue
    for typed in [key, unicode.upper_char(char), unicode.lower_char(char)] {
      expect key_of(typed) == key
    }
  }
}

test "a letter is on a plain key exactly when it's a form of one that's meant to be" {
  set_time_limit(120s)
  families =
    ["aæ", "dđð", "fﬀﬁﬂﬃﬄ", "iı", "lł", "oœø", "sßſﬅﬆ", "tþ", "'ʼ"].map(text => text.char_list())

  var misplaced = ""
  for code in 0x80..0x11_0000 {
    char = Char.of(u32(code)) else continue
    if not unicode.is_letter(char) { continue }
    key = key_of(char) else continue
    bare = unicode.lower_char(unicode.nfd("{char}").char_list()[0])
    plain = if families.first_where(family => family.has(bare)) is some(family) {
      family[0]
    } else {
      bare
    }

    if (Int(plain) < 0x80 or Int(key) < 0x80) and key != plain { misplaced.push_char(char) }
  }

  expect misplaced == ""
}

test "only a letter has a key of its own, and no visible letter goes without one" {
  set_time_limit(120s)
  for code in 0x80..0x11_0000 {
    char = Char.of(u32(code)) else continue
    key = key_of(char)
    if not unicode.is_letter(char) {
      expect [none, ' ', '\'', '"', '.', '-'].has(key)
    } else if unicode.char_width(char) > 0 and not unicode.is_default_ignorable(char) {
      expect key is not none
    }
  }
}
