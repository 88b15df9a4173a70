// The packed file:
//
//   3 bytes   89 4e 4c, which no UTF-8 text starts with
//   1 byte    the format's version
//   4 bytes   the CRC-32 of the training text, lowest byte first
//   4 bytes   the CRC-32 of the passage
//   1 or more the number of characters, as a LEB128 varint
//   the rest  the ranks, as codes.stet describes
import crc
import leb128
import parallel
import ./alphabet { Rank }
import ./codes
import ./model
import ./ranker
import ./rebuilder { Rebuilder }

pub const magic: [u8; 3] = [0x89, 'N', 'L']
const version: u8 = 1
const training_checksum_at = 4
const passage_checksum_at = 8
const count_at = 12

// How many ranks are decoded at a time.
const block_ranks = 32_768

pub table Refusal | message: Str {
  not_packed      | "this isn't a packed passage"
  other_version   | "this was packed by another version of the program"
  other_training  | "this needs the training text that it was packed with (see --train)"
  damaged         | "this packed passage is damaged or incomplete"
}

// Of the passage's `count` ranks, `first_guesses` are 1. They take `code_size` of the file's bytes.
pub data Packed { file: List<u8>, count: Size, first_guesses: Size, code_size: Size }

pub fn is_packed(file: [u8]) -> Bool { file.starts_with(magic) }

spec fn is_file_for(file: [u8], training: Str, passage: Str) -> Bool {
  opaque
  count = leb128.encoding(passage.char_count())
  codes_at = count_at + count.size
  file.size >= codes_at
    and file[..training_checksum_at] == magic + [version]
    and file.load_le32(training_checksum_at) == crc.crc32(0, training)
    and file.load_le32(passage_checksum_at) == crc.crc32(0, passage)
    and file[count_at..codes_at] == count
    and codes.encodes(file[codes_at..], model.ranks(training, passage))
}

// Unpacking undoes packing.
pub proof fn unpacking_restores_the_passage(training: Str, passage: Str) {
  claim unpack(training, pack(training, passage).file) == passage
}

type Packer { encoder: codes.Encoder, first_guesses: u64 = 0 }
  claim @first_guesses == @encoder.ranks.count(rank => rank == 1) % (1 << 64)

Packer is ranker.Sink {
  fn received(self) -> ProofOnly<List<Rank>> { @encoder.ranks }

  fn add(edit self, ranks: [Rank]) {
    @encoder.add(ranks)

    // `add` can't know that the total fits, so `pack` claims that this never wraps.
    @first_guesses = @first_guesses +% u64(ranks.count(rank => rank == 1))
  }
}

pub fn pack(training: Str, passage: Str) -> Packed {
  claim never panics
  claim terminates
  claim is_file_for(result.file, training, passage)
  claim result.first_guesses == model.ranks(training, passage).count(rank => rank == 1)

  count = passage.char_count()
  var header = concat([magic, [version]])
  header.put_le32(checksum(training))
  header.put_le32(checksum(passage))
  leb128.put(edit header, u64(count))

  var packer = Packer { encoder: codes.Encoder.new(header) }
  ranker.each_block(training, passage, edit packer)
  Packer { encoder, first_guesses, .. } = take packer
  file = encoder.finish()
  code_size = file.size - header.size
  Packed { file, count, first_guesses: Int(first_guesses), code_size }
}

pub fn unpack(training: Str, file: [u8]) -> Text fails Refusal {
  // A passage is only returned if it and the training text have the file's checksums.
  claim if succeeds { file.le32(training_checksum_at) == crc.crc32(0, training) }
  claim if succeeds { file.le32(passage_checksum_at) == crc.crc32(0, result) }

  // A small file can't stand for a huge passage.
  claim if succeeds { result.char_count() <= 256 * file.size }

  // No file makes it crash or hang, and one that's intact is never refused.
  claim never panics
  claim terminates
  claim every packed: Text {
    if is_file_for(file, training, packed) { succeeds and result == packed }
  }

  if not is_packed(file) { fail :not_packed }
  if file.size <= count_at { fail :damaged }
  if file[magic.size] != version { fail :other_version }
  if file.load_le32(training_checksum_at) != checksum(training) { fail :other_training }

  var at = count_at
  stored_count = leb128.read(file, edit at) else fail :damaged
  count = Size.of(stored_count) else fail :damaged
  prove every packed: Text {
    if is_file_for(file, training, packed) {
      codes.decoded(file[at..], 0, count) == model.ranks(training, packed)
    }
  } by {
    codes.decoding_undoes_encoding(file[at..], model.ranks(training, packed))
  }

  passage = rebuild(training, codes.Decoder.new(file[at..], count)) catch _ { fail :damaged }
  prove every packed: Text {
    if is_file_for(file, training, packed) { passage == packed }
  } by {
    model.ranks_decide_the_passage(training, passage, packed)
  }

  if file.load_le32(passage_checksum_at) != checksum(passage) { fail :damaged }
  passage
}

// Another core decodes the next ranks while this one rebuilds.
fn rebuild(training: Str, take decoder: codes.Decoder) -> Text fails codes.Damaged {
  claim never panics
  claim terminates
  claim if succeeds {
    model.ranks(training, result) == decoder.rest()
  } else {
    decoder.rest().has(0)
  }

  spec all = decoder.rest()
  var rebuilder = Rebuilder.new(training), ready = List<Rank>(), coming = List<Rank>()
  decoder.read(block_ranks, edit ready)
  while decoder.left > 0 {
    decreases decoder.left
    invariant rebuilder.training == training, rebuilder.ranks() + ready + decoder.rest() == all
    invariant if decoder.left == 0 { decoder.rest().is_empty() }

    coming.clear()
    _ = parallel.both_complete(
      () => rebuilder.add(ready),
      () => decoder.read(block_ranks, edit coming),
    )
    swap(edit ready, edit coming)
  }

  rebuilder.add(ready)
  rebuilder.finish()
}

fn checksum(text: Str) -> u32 { crc.crc32(0, text) }

// Says how well the passage was guessed, and how small that made it.
pub fn Packed.summary(self, passage_size: Size) -> Text {
  sizes = "Packed {@count.with_noun("character", "characters")}"
    + " from {passage_size.with_noun("byte", "bytes")} into {@file.size.with_commas()}."

  if @count == 0 { return sizes }
  percent = 100.0 * F64(@first_guesses) / F64(@count)
  bits_each = 8.0 * F64(@code_size) / F64(@count)
  "{sizes}\nThe first guess was right {percent.to_fixed(0)}% of the time,"
    + " and the ranks take {bits_each.to_fixed(2)} bits each."
}
