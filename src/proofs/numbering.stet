// Why ids can stand in for symbols, in a text and in its hashes.
part of numbering

// ASCII has the ids from 1, those in the map follow, and the rest stand for nothing.
spec fn is_consistent(ids: Map<Char, Id>, symbols: [u32]) -> Bool {
  opaque
  unused = last_ascii_id + 1 + ids.size
  symbols.size == id_count
    and unused <= last_id + 1
    and (every char, id in ids { symbols[id] == to_symbol(char) })
    and every id, symbol in symbols {
      if id == 0 or id >= unused {
        symbol == symbol_count
      } else if id <= last_ascii_id {
        symbol == id - 1
      } else {
        last_ascii_id <= symbol < symbol_count and ids.get(to_char(symbol)) == u16(id)
      }
    }
}

spec fn are_steps_for(hash_steps: [u64], symbols: [u32]) -> Bool {
  opaque
  hash_steps.size == symbols.size
    and every id, symbol in symbols { hash_steps[id] == hash_step(symbol) }
}

pub spec fn Numbering.is_used(self, id: Id) -> Bool { @symbol_of(id) < symbol_count }

// No symbol has two ids, and none has the id 0 or the spare one.
pub proof fn ids_are_unique(numbering: Numbering, id: Id) {
  claim numbering.symbol_of(0) == symbol_count, not numbering.is_used(id_mask)
  claim if numbering.is_used(id) {
    every other: Id {
      other == id or numbering.symbol_of(other) != numbering.symbol_of(id)
    }
  }
}

// Each id that was in use means what it did.
pub spec fn Numbering.extends(self, earlier: Numbering) -> Bool {
  opaque
  every id: Id {
    if earlier.is_used(id) { @symbol_of(id) == earlier.symbol_of(id) }
  }
}

spec fn Numbering.has(self, char: Char) -> Bool { Int(char) < last_ascii_id or @ids.has(char) }

pub spec fn Numbering.has_all(self, text: Str) -> Bool {
  opaque
  every char in text.char_list() { @has(char) }
}

pub proof fn parts_are_numbered(numbering: Numbering, text: Str, start: Str, rest: Str) {
  require numbering.has_all(text), text.bytes == start.bytes + rest.bytes
  claim numbering.has_all(start), numbering.has_all(rest)
  claim symbols_of(text) == symbols_of(start) + symbols_of(rest)
}

// The ids stand for the text's symbols from this position on, and for nothing before its start.
pub spec fn Numbering.spells(self, ids: [Id], text: [Symbol], from: Int) -> Bool {
  opaque
  from + ids.size <= text.size and every k, id in ids {
    @symbol_of(id) == if from + k < 0 { symbol_count } else { text[from + k] }
  }
}

pub spec fn Numbering.hashed(self, context: [Id]) -> u64 {
  opaque
  if context.is_empty() { return 0 }
  @extend_hash(@hashed(context[..context.size - 1]), context[context.size - 1])
}

pub proof fn hashes_as_the_model_does(
  numbering: Numbering,
  ids: [Id],
  text: [Symbol],
  from: Int,
  end: Int,
  length: Int,
) {
  require numbering.spells(ids, text, from), 0 <= length <= end <= ids.size
  decreases length
  claim from + end <= text.size
  claim numbering.hashed(ids[end - length..end])
    == model.hash_of(text[..max(from + end, 0)], length)

  if length > 0 {
    hashes_as_the_model_does(numbering, ids, text, from, end - 1, length - 1)
  }
}

proof fn hash_rolls(numbering: Numbering, ids: [Id], at: Int) {
  require 0 <= at, at + 7 <= ids.size
  claim numbering.hashed(ids[at + 1..at + 7])
    == numbering.extend_hash(numbering.hashed(ids[at..at + 6]), ids[at + 6])
      -% numbering.hash_steps[ids[at]] *% sixth_power

  hash_of_six(numbering, ids[at..at + 6])
  steps = numbering.hash_steps
  first_step_drops_out(
    steps[ids[at]],
    steps[ids[at + 1]],
    steps[ids[at + 2]],
    steps[ids[at + 3]],
    steps[ids[at + 4]],
    steps[ids[at + 5]],
    steps[ids[at + 6]],
  )
}

spec fn stepped(hash: u64, step: u64) -> u64 {
  opaque
  hash *% hash_multiplier +% step
}

// The two hashes differ by `first` times the weight.
spec fn differ_by(one: u64, other: u64, first: u64, weight: u64) -> Bool {
  opaque
  one == other +% first *% weight
}

proof fn a_step_scales_the_weight(one: u64, other: u64, first: u64, weight: u64, step: u64) {
  require differ_by(one, other, first, weight)
  claim differ_by(stepped(one, step), stepped(other, step), first, weight *% hash_multiplier)

  multiplies_in_any_order(first, weight, hash_multiplier)
}

spec fn six_steps(a: u64, b: u64, c: u64, d: u64, e: u64, f: u64) -> u64 {
  stepped(stepped(stepped(stepped(stepped(a, b), c), d), e), f)
}

proof fn hash_of_six(numbering: Numbering, ids: [Id]) {
  steps = numbering.hash_steps

  require ids.size == 6

  claim numbering.hashed(ids) == six_steps(
    steps[ids[0]],
    steps[ids[1]],
    steps[ids[2]],
    steps[ids[3]],
    steps[ids[4]],
    steps[ids[5]],
  )
}

proof fn first_step_drops_out(a: u64, b: u64, c: u64, d: u64, e: u64, f: u64, g: u64) {
  claim six_steps(b, c, d, e, f, g) == stepped(six_steps(a, b, c, d, e, f), g) -% a *% sixth_power

  (abc, bc) = (stepped(stepped(a, b), c), stepped(b, c))
  (abcde, bcde) = (stepped(stepped(abc, d), e), stepped(stepped(bc, d), e))

  // Each later step multiplies the first one's share of the hash once more.
  a_step_scales_the_weight(stepped(a, b), b, a, hash_multiplier, c)
  a_step_scales_the_weight(abc, bc, a, square, d)
  a_step_scales_the_weight(stepped(abc, d), stepped(bc, d), a, square *% hash_multiplier, e)
  a_step_scales_the_weight(abcde, bcde, a, square *% square, f)
  fifth_power = square *% square *% hash_multiplier
  a_step_scales_the_weight(stepped(abcde, f), stepped(bcde, f), a, fifth_power, g)
  weight_drops_out(
    stepped(six_steps(a, b, c, d, e, f), g),
    six_steps(b, c, d, e, f, g),
    a,
    sixth_power,
  )
}

proof fn weight_drops_out(one: u64, other: u64, first: u64, weight: u64) {
  require differ_by(one, other, first, weight)
  claim other == one -% first *% weight
}

proof fn multiplies_in_any_order(a: u64, b: u64, c: u64) { claim (a *% b) *% c == a *% (b *% c) }

// The text's first `at` bytes are its first `count` characters.
spec fn has_passed(text: Str, at: Int, count: Int) -> Bool {
  opaque
  0 <= at <= text.size and text.is_boundary(at) and utf8_chars(text.bytes[..at]).size == count
}

proof fn passes_a_char(text: Str, at: Size, count: Int) {
  require has_passed(text, at, count)
  claim at <= text.size, count >= 0
  claim if text.bytes.decode_char(at) is some((char, size)) {
    text.char_list().get(count) == char and has_passed(text, at + size, count + 1)
  } else {
    count == text.char_list().size
  }

  utf8_chars_cut(text, at)
  if at < text.size {
    (rest, size) = (text.bytes[at..], utf8_width(text[at]))
    utf8_rest(rest)
    utf8_chars_cut(text, at + size)
    prove text.bytes.decode_char(at) is some((char, _)) and Int(char) == utf8_point(rest, 0)
  }
}

proof fn passes_ascii(text: Str, at: Size, end: Size, count: Int) {
  require has_passed(text, at, count), at <= end <= text.size, every k in at..end { text[k] < 0x80 }
  decreases end
  claim has_passed(text, end, count + end - at),
    0 <= count,
    count + end - at <= text.char_list().size
  claim every k in count..count + end - at { Int(text.char_list()[k]) == text[at + k - count] }

  if at < end {
    passes_ascii(text, at, end - 1, count)
    passes_a_char(text, end - 1, count + end - 1 - at)
  }
}
