// The packed file:
//
//   3 bytes   89 4e 4c, which no UTF-8 text starts with
//   1 byte    the format's version
//   4 bytes   the CRC-32 of the training text, lowest byte first
//   4 bytes   the CRC-32 of the passage
//   1 or more the number of characters, as a LEB128 varint
//   the rest  the ranks, as codes.stet describes
import crc
import leb128
import ./alphabet { Rank }
import ./codes
import ./ranker
import ./rebuilder

const magic: [u8; 3] = [0x89, 'N', 'L']
const version: u8 = 1
const training_checksum_at = 4
const passage_checksum_at = 8
const count_at = 12

pub table Refusal | message: Str {
  not_packed      | "this isn't a packed passage"
  other_version   | "this was packed by another version of the program"
  other_training  | "this needs the training text that it was packed with (see --train)"
  damaged         | "this packed passage is damaged or incomplete"
}

// `ranks` are the passage's, and `code_size` is how many of the file's bytes they take.
pub data Packed { file: List<u8>, ranks: List<Rank>, code_size: Size }

pub fn is_packed(file: [u8]) -> Bool { file.starts_with(magic) }

pub fn pack(training: Str, passage: Str) -> Packed {
  ranks = ranker.to_ranks(training, passage)
  code = codes.encode(ranks)
  var file = concat([magic, [version]])
  file.put_le32(checksum(training))
  file.put_le32(checksum(passage))
  leb128.put(edit file, u64(ranks.size))
  file.extend(code)
  Packed { file, ranks, code_size: code.size }
}

pub fn unpack(training: Str, file: [u8]) -> Text fails Refusal {
  // A passage is only returned if it and the training text have the file's checksums.
  claim if succeeds { file.le32(training_checksum_at) == crc.crc32(0, training) }
  claim if succeeds { file.le32(passage_checksum_at) == crc.crc32(0, result) }

  if not is_packed(file) { fail :not_packed }
  if file.size <= count_at { fail :damaged }
  if file[magic.size] != version { fail :other_version }
  if file.load_le32(training_checksum_at) != checksum(training) { fail :other_training }

  var at = count_at
  stored_count = leb128.read(file, edit at) else fail :damaged
  count = Size.of(stored_count) else fail :damaged
  ranks = codes.decode(file[at..], count) catch _ { fail :damaged }
  passage = rebuilder.rebuild(training, ranks)
  if file.load_le32(passage_checksum_at) != checksum(passage) { fail :damaged }
  passage
}

fn checksum(text: Str) -> u32 { crc.crc32(0, text) }

// Says how well the passage was guessed, and how small that made it.
pub fn Packed.summary(self, passage_size: Size) -> Text {
  count = @ranks.size
  sizes = "Packed {count.with_noun("character", "characters")} from {passage_size.with_commas()}"
    + " bytes into {@file.size.with_commas()}."

  if count == 0 { return sizes }
  percent = 100.0 * F64(@ranks.count(rank => rank == 1)) / F64(count)
  bits_each = 8.0 * F64(@code_size) / F64(count)
  "{sizes}\nThe first guess was right {percent.to_fixed(0)}% of the time,"
    + " and the ranks take {bits_each.to_fixed(2)} bits each."
}
