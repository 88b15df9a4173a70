const training = "the cat sat on the mat. "
const passage = "The cat sat on “the” hat."

test "the file, worked by hand" {
  // The checksums are from zlib. The ranks are 98 99 2 1, whose codes are 1 0000001100001,
  // 1 0000001100010, 1 1 and 010.
  expect pack("", "abab").file
    == [0x89, 0x4e, 0x4c, 1, 0, 0, 0, 0, 0xa6, 0x0a, 0xd7, 0x36, 4, 0x81, 0x86, 0x06, 0x2d, 0x00]
}

test "unpacking undoes packing" (any_training: Text, any_passage: Text) {
  expect unpack(any_training, pack(any_training, any_passage).file) == any_passage
}

test "another training text is refused" {
  expect unpack(training + " ", pack(training, passage).file) fails :other_training
}

test "a file that's cut short anywhere, or has more after it, is refused" {
  file = pack(training, passage).file
  for size in 0..3 { expect unpack(training, file[..size]) fails :not_packed }
  for size in 3..file.size { expect unpack(training, file[..size]) fails :damaged }
  expect unpack(training, file + [0]) fails :damaged
}

test "a file with any one bit flipped is refused" {
  file = pack(training, passage).file
  for bit in 0..8 * file.size {
    var flipped = copy file
    flipped[bit / 8] ^= u8(1) << (bit % 8)
    match bit / 8 {
      0..=2 => expect unpack(training, flipped) fails :not_packed
      3 => expect unpack(training, flipped) fails :other_version
      4..=7 => expect unpack(training, flipped) fails :other_training
      else => expect unpack(training, flipped) fails :damaged
    }
  }
}

test "a huge count is refused without making room for it" {
  var file = copy pack(training, passage).file[..count_at]
  leb128.put(edit file, each(1 << 50, 0xffff_ffff_ffff_ffff))
  expect unpack(training, file + [0xff]) fails :damaged
}

test "a passage of several blocks is restored, and refused if only its last is damaged" {
  long = "the cat sat. ".repeat(6000)[..2 * block_ranks + each(-1, 0, 1, 5000)] + "!"
  file = pack(training, long).file
  expect unpack(training, file) == long
  expect unpack(training, file[..file.size - 1]) fails :damaged
  expect unpack(training, file + [0]) fails :damaged
}

test "another passage's codes are refused, though they decode" {
  (file, other) = (pack(training, "the cat").file, pack(training, "the mat").file)
  expect unpack(training, file[..count_at] + other[count_at..]) fails :damaged
}

test "the summary counts one byte in the singular" {
  expect pack("", "a").summary(1).starts_with("Packed 1 character from 1 byte into ")
}
