test "the codes, worked by hand" {
  expect encode([]).is_empty()

  // A run of 2 (011) ends in a 5 (00100), a run of 0 (1) ends in a 2 (1), and a run of 1 (010) ends
  // the passage.
  expect encode([1, 1, 5, 2, 1]) == [0b011_00100, 0b1_1_010_000]
}

// A stretch of ranks. Generated lists of plain ranks would seldom have a long run.
type Stretch = hits(u8) | full_run | miss(Rank)

fn ranks_of(stretches: [Stretch]) -> List<Rank> {
  var ranks = List<Rank>()
  for stretch in stretches {
    match stretch {
      :hits(count) => ranks.grow_by(count, 1)
      :full_run => ranks.grow_by(255, 1)
      :miss(rank) => ranks.push(rank)
    }
  }

  ranks
}

fn plain_gamma(number: Int) -> Text {
  digits = number.to_radix(2, 1)
  "0".repeat(digits.size - 1) + digits
}

// Follows the format's description, with a character for each bit.
fn plain_bits(ranks: [Rank]) -> Text {
  var text = "", rest = ranks
  while not rest.is_empty() {
    run = min(rest.find_where(rank => rank != 1) else rest.size, 255)
    text += plain_gamma(run + 1)
    rest = rest[run..]
    if run < 255 and rest.first() is some(miss) {
      text += plain_gamma(miss - 1)
      rest = rest[1..]
    }
  }

  text.pad_end(text.size.round_up(8), '0')
}

test "the bits match a plain version's, and decode to the same ranks" (stretches: List<Stretch>) {
  ranks = ranks_of(stretches)
  encoded = encode(ranks)
  expect encoded.map(byte => Int(byte).to_radix(2, 8)).join("") == plain_bits(ranks)
  expect decode(encoded, ranks.size) == ranks
}

test "it makes no difference how the ranks are cut up" (stretches: List<Stretch>, piece: u8) {
  ranks = ranks_of(stretches)
  var encoder = Encoder.new([7])
  for part in ranks.chunks(1 + Int(piece)) { encoder.add(part) }
  encoded = encode(ranks)
  expect encoder.finish() == [7] + encoded

  var decoder = Decoder.new(encoded, ranks.size), decoded = List<Rank>()
  while decoder.left > 0 { decoder.read(1 + Int(piece), edit decoded) }
  expect decoded == ranks
}

test "runs around the limit, with and without a miss after them" {
  var ranks: List<Rank> = List.filled(each(254, 255, 256, 510, 511), 1)
  if each(false, true) { ranks.push(symbol_count) }
  expect decode(encode(ranks), ranks.size) == ranks
}

test "the only bytes that decode are those that encoding makes" (input: List<u8>, count: u8) {
  ranks = decode(input, count) catch _ { return }
  expect encode(ranks) == input
}

test "bits that are cut short, impossible or left over are refused" {
  encoded = encode([1, 1, 5, 2, 1])
  expect decode(encoded[..1], 5) fails Damaged {}
  expect decode(encoded, 1) fails Damaged {}
  expect decode(encoded, 4) fails Damaged {}
  expect decode(encoded, 1 << 56) fails Damaged {}
  expect decode(encoded + [0], 5) fails Damaged {}
  expect decode([0, 0b1000_0000, 0b1000_0000], 256) fails Damaged {}    // This is a run of 256.
  expect decode([0x80, 0, 0x07, 0xff, 0xff, 0xc0], 1) fails Damaged {}  // This is rank 2^21.
}
