// The packed file:
//
//   3 bytes   89 4e 4c, which no UTF-8 text starts with
//   1 byte    the format's version
//   4 bytes   the CRC-32 of the training text, lowest byte first
//   4 bytes   the CRC-32 of the passage
//   1 or more the number of characters, as a LEB128 varint
//   the rest  the ranks, as codes.stet describes
import crc
import leb128
import ./alphabet { Rank }
import ./codes
import ./ranker
import ./rebuilder { Rebuilder }

const magic: [u8; 3] = [0x89, 'N', 'L']
const version: u8 = 1
const training_checksum_at = 4
const passage_checksum_at = 8
const count_at = 12

// How many ranks are decoded at a time.
const block_ranks = 32_768

pub table Refusal | message: Str {
  not_packed      | "this isn't a packed passage"
  other_version   | "this was packed by another version of the program"
  other_training  | "this needs the training text that it was packed with (see --train)"
  damaged         | "this packed passage is damaged or incomplete"
}

// Of the passage's `count` ranks, `first_guesses` are 1. They take `code_size` of the file's bytes.
pub data Packed { file: List<u8>, count: Size, first_guesses: Size, code_size: Size }

pub fn is_packed(file: [u8]) -> Bool { file.starts_with(magic) }

type Packer {
  encoder: codes.Encoder,
  first_guesses: Size = 0,
  ranks: ProofOnly<List<Rank>> = proof_only([]),
}
  claim @first_guesses <= @ranks.size

Packer is ranker.Sink {
  fn received(self) -> ProofOnly<List<Rank>> { @ranks }

  fn add(edit self, ranks: [Rank]) {
    @encoder.add(ranks)
    @first_guesses += ranks.count(rank => rank == 1)
    @ranks = proof_only(@ranks + ranks)
  }
}

pub fn pack(training: Str, passage: Str) -> Packed {
  count = passage.char_count()
  var header = concat([magic, [version]])
  header.put_le32(checksum(training))
  header.put_le32(checksum(passage))
  leb128.put(edit header, u64(count))

  var packer = Packer { encoder: codes.Encoder.new(header) }
  ranker.each_block(training, passage, edit packer)
  Packer { encoder, first_guesses, .. } = take packer
  file = encoder.finish()
  code_size = file.size - header.size
  Packed { file, count, first_guesses, code_size }
}

pub fn unpack(training: Str, file: [u8]) -> Text fails Refusal {
  // A passage is only returned if it and the training text have the file's checksums.
  claim if succeeds { file.le32(training_checksum_at) == crc.crc32(0, training) }
  claim if succeeds { file.le32(passage_checksum_at) == crc.crc32(0, result) }

  if not is_packed(file) { fail :not_packed }
  if file.size <= count_at { fail :damaged }
  if file[magic.size] != version { fail :other_version }
  if file.load_le32(training_checksum_at) != checksum(training) { fail :other_training }

  var at = count_at
  stored_count = leb128.read(file, edit at) else fail :damaged
  count = Size.of(stored_count) else fail :damaged
  passage = rebuild(training, codes.Decoder.new(file[at..], count)) catch _ { fail :damaged }
  if file.load_le32(passage_checksum_at) != checksum(passage) { fail :damaged }
  passage
}

// Another core decodes the next ranks while this one rebuilds.
fn rebuild(training: Str, take decoder: codes.Decoder) -> Text fails codes.Damaged {
  var rebuilder = Rebuilder.new(training), blocks = List.filled(2, List<Rank>())
  _ = blocks.pipeline(
    Int.max_value(),
    (_, edit ranks) => {
      ranks.clear()
      decoder.read(block_ranks, edit ranks)
      not ranks.is_empty()
    },
    (_, edit ranks) => rebuilder.add(ranks),
  )

  rebuilder.finish()
}

fn checksum(text: Str) -> u32 { crc.crc32(0, text) }

// Says how well the passage was guessed, and how small that made it.
pub fn Packed.summary(self, passage_size: Size) -> Text {
  sizes = "Packed {@count.with_noun("character", "characters")} from {passage_size.with_commas()}"
    + " bytes into {@file.size.with_commas()}."

  if @count == 0 { return sizes }
  percent = 100.0 * F64(@first_guesses) / F64(@count)
  bits_each = 8.0 * F64(@code_size) / F64(@count)
  "{sizes}\nThe first guess was right {percent.to_fixed(0)}% of the time,"
    + " and the ranks take {bits_each.to_fixed(2)} bits each."
}
