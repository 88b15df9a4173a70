// The command `rebuild`, which turns printed ranks back into their passage.
import io
import parallel
import system
import ../alphabet { Rank }
import ../model
import ../numbers
import ../rebuilder { Rebuilder }
import ./common { bad_input, print }

pub fn print_rebuilt(training: Str, input: Path?) {
  passage = rebuild(training, io.reader_or_stdin(input)) catch numbers.NotARank(e) {
    fail bad_input(input, "{e}")
  }

  print(passage)
}

// Another core reads the numbers in each piece while this one rebuilds from the piece before.
fn rebuild(training: Str, take file: io.Reader) -> Text fails io.Error | numbers.NotARank {
  proved require file.position() == 0, file.end == system.no_limit
  claim never uses files except [files.read]

  // However the file arrives, the passage has its ranks. It's only refused if a word isn't a rank.
  claim every contents: List<u8> {
    if io.holds(file.name, contents) {
      (if succeeds { model.ranks(training, result) == numbers.ranks_in(contents) })
        and if fails numbers.NotARank(_) { numbers.ranks_in(contents).has(0) }
    }
  }

  var reader = numbers.Reader.new(), rebuilder = Rebuilder.new(training)
  var ready = List<Rank>(), coming = List<Rank>()
  spec name = file.name
  while file.fill(1) > 0 {
    invariant file.name == name, file.end == system.no_limit
    invariant reader.is_open(), rebuilder.training == training, coming.is_empty()
    invariant rebuilder.ranks() + ready == numbers.ranks_in(reader.finished)
    invariant reader.text().size == file.position()
    invariant every contents: List<u8> {
      if io.holds(name, contents) { reader.text().is_prefix_of(contents) }
    }

    piece = file.buffered()
    _ = parallel.both_complete(() => rebuilder.add(ready), () => reader.read(piece, edit coming))
    file.skip(piece.size)
    ready.clear()
    swap(edit ready, edit coming)
  }

  reader.finish(edit ready)
  rebuilder.add(ready)
  rebuilder.finish()
}
