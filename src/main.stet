// The command line and the files. The other modules use no ports.
import cli
import io
import system
import ./guesser
import ./numbers

const built_in_training: [u8] = embed "training.txt"

// Stores a passage as the number of guesses that each letter took.
data Options {
  train: cli.File?,  // learn from this text, in place of the built-in English
  command: Command,
}

type Command =
  | ranks(passage: cli.FileOrDash)  // print how many guesses each character takes
  | rebuild(ranks: cli.FileOrDash)  // print the passage that those numbers stand for

Options is cli.Cli { train as "-t --train FILE", command as "COMMAND" }

// An input was read, but isn't what the command needs.
data BadInput { message: Text }

fn bad_input(path: Path?, problem: Str) -> BadInput {
  name = if path is some(named) { named.display() } else { "standard input" }
  BadInput { message: "{name}: {problem}" }
}

// Reads standard input if there's no path.
fn read_bytes(path: Path?) -> List<u8> { io.reader_or_stdin(path).read_all() }

fn read_text(path: Path?) -> Text {
  read_bytes(path).into_text() else fail bad_input(path, "this isn't text in UTF-8")
}

fn read_training(file: cli.File?) -> Text {
  if file is some(named) { return read_text(named.path()) }
  built_in_training.utf8() else panic("the built-in training text is UTF-8")
}

fn print(text: Str) { io.with_stdout(add => add(text)) }

fn print_ranks(training: Str, passage: Path?) {
  print(numbers.write(guesser.to_ranks(training, read_text(passage))))
}

fn print_rebuilt(training: Str, input: Path?) {
  bytes = read_bytes(input)
  ranks = numbers.read(bytes) catch e { fail bad_input(input, "{e}") }
  print(guesser.rebuild(training, ranks))
}

fn run(options: Options) {
  training = read_training(options.train)
  match options.command {
    :ranks(passage) => print_ranks(training, passage.path())
    :rebuild(ranks) => print_rebuilt(training, ranks.path())
  }
}

fn main() -> u8 {
  options = cli.read<Options>("nextletter") catch e { return cli.report(e) }
  run(options) catch failure {
    return match failure {
      BadInput(e) => io.report(1, "nextletter: {system.unquoted_line(e.message)}")
      io.Error(e) => io.report(2, "nextletter: {system.unquoted_line(e.unquoted())}")
    }
  }

  0
}
