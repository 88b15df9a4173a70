// The command `ranks`, which prints each block's ranks while later blocks are still being ranked.
import io
import ../alphabet { Rank }
import ../numbers
import ../ranker
import ./common { read_text }

pub fn print_ranks(training: Str, input: Path?) {
  passage = read_text(input)
  var printer = Printer { writer: numbers.Writer.new(passage.char_count()) }

  // `with_stdout` is here to fail if output is lost. Its own function can't be called among
  // threads.
  io.with_stdout(_ => { ranker.each_block(training, passage, edit printer) })
}

type Printer { writer: numbers.Writer }

Printer is ranker.Sink {
  fn received(self) -> ProofOnly<List<Rank>> { @writer.ranks }

  fn add(edit self, ranks: [Rank]) {
    // It prints just what these ranks add to the text.
    claim io.printed() is some(text)
      and numbers.printed(old @writer.ranks, @writer.count) + text
        == numbers.printed(@writer.ranks, @writer.count)

    @writer.write(ranks)
    Stdout.write(@writer.text())
  }
}
