// Short numbers for the characters that have been met, so that a guess fits in 16 bits.
//
// An id is only a name. Hashes and the order of the guesses come from the characters themselves, so
// no rank depends on how they were numbered.
import ./alphabet { Symbol, symbol_count, to_char, to_symbol }
import ./guesser { hash_multiplier }
import ./lanes { Id, id_mask, last_id }

// An ASCII character's id is its code plus 1. The others get theirs as they come.
const last_ascii_id = 128

const id_count = id_mask + 1

pub type Numbering {
  ids: Map<Char, Id> = Map(),
  // An id that stands for no character has `symbol_count`, which is above every symbol.
  symbols: List<u32> = List.filled(id_count, symbol_count),
  // What each id adds to the hash of a context that it ends.
  hash_steps: List<u64> = List.filled(id_count, 0),
} where symbols.size == id_count, hash_steps.size == id_count

pub fn Numbering.new() -> Numbering {
  var numbering = Numbering {}
  for code in 0..last_ascii_id { numbering.assign(u16(code + 1), u32(code)) }
  numbering
}

fn Numbering.assign(edit self, id: Id, symbol: Symbol) {
  @symbols[id] = symbol
  @hash_steps[id] = (u64(symbol) + 1) *% hash_multiplier
}

// Returns none if the character is new, and the ids have run out.
pub fn Numbering.add(edit self, char: Char) -> Id? {
  if Int(char) < last_ascii_id { return u16(Int(char) + 1) }
  if @ids.get(char) is some(id) { return id }

  id = last_ascii_id + 1 + @ids.size
  if id > last_id { return none }
  @ids[char] = u16(id)
  @assign(u16(id), to_symbol(char))
  u16(id)
}

pub inline fn Numbering.symbol_of(self, id: Id) -> u32 { @symbols[id] }

pub inline fn Numbering.append_char(self, id: Id, edit text: Text) {
  if 0 < id <= last_ascii_id {
    text.push(u8(id - 1))
  } else {
    text.push_char(to_char(@symbols[id]))
  }
}

// Returns false if the ids run out.
pub fn Numbering.add_all(edit self, text: Str) -> Bool {
  var at = ascii_end(text, 0)
  while text.bytes.decode_char(at) is some((char, size)) {
    if @add(char) is none { return false }
    at = ascii_end(text, at + size)
  }

  true
}

// Returns the hash of a context that has grown by one character. Id 0 leaves an empty one empty.
pub inline fn Numbering.extend_hash(self, hash: u64, id: Id) -> u64 {
  hash *% hash_multiplier +% @hash_steps[id]
}

// Sets `hashes[k]` to the hash of `ids[k..k + 6]`.
pub fn Numbering.hash_each_six(self, ids: [Id], edit hashes: [u64]) {
  require ids.size == hashes.size + 6

  var hash = @hash_of(ids[..6])
  for at in 0..hashes.size {
    hashes[at] = hash
    hash = @extend_hash(hash, ids[at + 6]) -% @hash_steps[ids[at]] *% sixth_power
  }
}

const square = hash_multiplier *% hash_multiplier
const sixth_power = square *% square *% square

pub inline fn Numbering.hash_of(self, context: [Id]) -> u64 {
  var hash: u64 = 0
  for id in context { hash = @extend_hash(hash, id) }
  hash
}

// Appends the ids of a text whose characters have all been added.
pub simd fn Numbering.append_ids(self, text: Str, edit ids: List<Id>) {
  var at: Size = 0
  loop {
    end = ascii_end(text, at)
    for byte in text.bytes[at..end] { ids.push(u16(byte) + 1) }
    (char, size) = text.bytes.decode_char(end) else return
    ids.push(@ids.get(char) else panic("the text's characters were added"))
    at = end + size
  }
}

// Returns where the run of ASCII that starts here ends.
inline fn ascii_end(text: [u8], start: Size) -> Size {
  start + (text[start..].find_where(byte => byte >= 0x80) else text.size - start)
}
