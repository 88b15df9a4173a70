// Short numbers for the characters that have been met, so that a guess fits in 16 bits.
//
// An id is only a name. Hashes and the order of the guesses come from the characters themselves, so
// no rank depends on how they were numbered.
part proofs/numbering

import ./alphabet { Symbol, symbol_count, symbols_of, to_char, to_symbol }
import ./guesser { hash_multiplier }
import ./lanes { Id, id_mask, last_id }
import ./model

// An ASCII character's id is its code plus 1. The others get theirs as they come.
const last_ascii_id = 128

const id_count = id_mask + 1

pub type Numbering {
  ids: Map<Char, Id> = Map(),
  // An id that stands for no character has `symbol_count`, which is above every symbol.
  symbols: List<u32>,
  // What each id adds to the hash of a context that it ends.
  hash_steps: List<u64>,
} where symbols.size == id_count, hash_steps.size == id_count
  claim is_consistent(@ids, @symbols), are_steps_for(@hash_steps, @symbols)

pub fn Numbering.new() -> Numbering {
  symbols: List<u32> =
    List.filled_by(id_count, id => if 0 < id <= last_ascii_id { u32(id - 1) } else { symbol_count })
  Numbering { hash_steps: symbols.map(hash_step), symbols }
}

fn hash_step(symbol: u32) -> u64 {
  if symbol < symbol_count { (u64(symbol) + 1) *% hash_multiplier } else { 0 }
}

// Returns none if the character is new, and the ids have run out.
pub fn Numbering.add(edit self, char: Char) -> Id? {
  claim @extends(old self),
    every other: Char {
      if (old self).has(other) { @has(other) }
    }

  claim if result is some(id) { @symbol_of(id) == to_symbol(char) and @has(char) }
  claim (result is none) == (not (old self).has(char) and old @ids.size == last_id - last_ascii_id)

  if Int(char) < last_ascii_id { return u16(Int(char) + 1) }
  if @ids.get(char) is some(id) { return id }

  id = last_ascii_id + 1 + @ids.size
  if id > last_id { return none }
  @ids[char] = u16(id)
  @symbols[id] = to_symbol(char)
  @hash_steps[id] = hash_step(to_symbol(char))
  u16(id)
}

pub inline fn Numbering.symbol_of(self, id: Id) -> u32 { @symbols[id] }

pub inline fn Numbering.append_char(self, id: Id, edit text: Text) {
  proved require @is_used(id)
  claim never panics
  claim symbols_of(text) == symbols_of(old text) + [@symbol_of(id)]

  if 0 < id <= last_ascii_id {
    text.push(u8(id - 1))
  } else {
    text.push_char(to_char(@symbols[id]))
  }
}

// Returns false if the ids run out.
pub fn Numbering.add_all(edit self, text: Str) -> Bool {
  claim never panics
  claim terminates
  claim if result { @has_all(text) } else { @ids.size == last_id - last_ascii_id }
  claim every other: Char {
    if (old self).has(other) { @has(other) }
  }

  var at: Size = 0
  spec var count = 0
  loop {
    decreases text.size - at
    invariant every k in 0..count { @has(text.char_list()[k]) }

    end = ascii_end(text, at)
    proof passes_ascii(text, at, end, count)
    proof passes_a_char(text, end, count + end - at)
    (char, size) = text.bytes.decode_char(end) else return true
    if @add(char) is none { return false }
    spec count += end - at + 1
    at = end + size
  }
}

// Returns the hash of a context that has grown by one character. Id 0 leaves an empty one empty.
pub inline fn Numbering.extend_hash(self, hash: u64, id: Id) -> u64 {
  hash *% hash_multiplier +% @hash_steps[id]
}

// Sets `hashes[k]` to the hash of `ids[k..k + 6]`.
pub fn Numbering.hash_each_six(self, ids: [Id], edit hashes: [u64]) {
  require ids.size == hashes.size + 6
  claim every k, hash in hashes { hash == @hashed(ids[k..k + 6]) }

  var hash = @hash_of(ids[..6])
  for at in 0..hashes.size {
    invariant hash == @hashed(ids[at..at + 6])

    proof hash_rolls(self, ids, at)
    hashes[at] = hash
    hash = @extend_hash(hash, ids[at + 6]) -% @hash_steps[ids[at]] *% sixth_power
  }
}

const square = hash_multiplier *% hash_multiplier
const sixth_power = square *% square *% square

pub inline fn Numbering.hash_of(self, context: [Id]) -> u64 {
  claim result == @hashed(context)

  var hash: u64 = 0
  for id in context { hash = @extend_hash(hash, id) }
  hash
}

// Appends the ids of a text whose characters have all been added.
pub simd fn Numbering.append_ids(self, text: Str, edit ids: List<Id>) {
  proved require @has_all(text)
  claim never panics
  claim terminates
  claim ids.size == old ids.size + symbols_of(text).size, (old ids).is_prefix_of(ids)
  claim every k in old ids.size..ids.size {
    @symbol_of(ids[k]) == symbols_of(text)[k - old ids.size]
  }

  var at: Size = 0
  spec first = ids.size
  loop {
    decreases text.size - at
    invariant every k in first..ids.size {
      @symbol_of(ids[k]) == to_symbol(text.char_list()[k - first])
    }

    end = ascii_end(text, at)
    proof passes_ascii(text, at, end, ids.size - first)
    append_ascii_ids(text.bytes[at..end], edit ids)
    proof passes_a_char(text, end, ids.size - first)
    prove every k in first..ids.size {
      @symbol_of(ids[k]) == to_symbol(text.char_list()[k - first])
    }

    (char, size) = text.bytes.decode_char(end) else return
    ids.push(@ids.get(char) else panic("the text's characters were added"))
    at = end + size
  }
}

inline fn append_ascii_ids(run: [u8], edit ids: List<Id>) {
  claim ids == old ids + run.map(byte => u16(byte) + 1)

  for byte in run { ids.push(u16(byte) + 1) }
}

// Returns where the run of ASCII that starts here ends.
inline fn ascii_end(text: [u8], start: Size) -> Size {
  proved require start <= text.size
  claim start <= result <= text.size, every k in start..result { text[k] < 0x80 }
  claim result == text.size or text[result] >= 0x80

  start + (text[start..].find_where(byte => byte >= 0x80) else text.size - start)
}
