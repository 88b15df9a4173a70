// The command line and the exit codes. The commands are in commands/, and no other code uses files.
import cli
import io
import system
import terminal
import ./commands/class { Games, print_class }
import ./commands/common { BadInput, read_training }
import ./commands/game_file { GameFile }
import ./commands/given { WholeNumber }
import ./commands/pack { print_unpacked, save_packed }
import ./commands/pack_output { PackOutput }
import ./commands/pipes { SharedPipe }
import ./commands/play { NotSaved, play }
import ./commands/ranks { print_ranks }
import ./commands/rebuild { print_rebuilt }
import ./guesser { Guesser }
import ./ranker
import ./rebuilder { Rebuilder }

// The plain guesser gives the same answers as the fast one, so no other claim would notice a
// command that used it. Outside the contest, it's only for the fast one to fall back on.
claim never uses Guesser.reveal except [play, print_class, ranker.each_block, Rebuilder.add]

// Nothing else changes a file, and each of these first looks at what it would replace.
claim never uses files except [files.read, PackOutput.save, GameFile.save]

// Stores a passage as the number of guesses that each letter took.
data Options {
  train: cli.File?,  // learn from this text, in place of the built-in English
  command: Command,
}

type Command =
  | play(passage: cli.File, PlayOptions)  // guess against the program, from a text or a packed file
  | class(passage: cli.File, game: Games)  // report on a class's saved games
  | pack(passage: cli.FileOrDash, PackOptions)  // compress a passage
  | unpack(packed: cli.FileOrDash)  // print the passage that a packed file holds
  | ranks(passage: cli.FileOrDash)  // print how many guesses each character takes
  | rebuild(ranks: cli.FileOrDash)  // print the passage that those numbers stand for

data PlayOptions {
  save: cli.File?,      // keep the game in this file, or carry on with the one that's there
  given: WholeNumber?,  // start a new game with the first N words already revealed
}

data PackOptions {
  out: cli.FileOrDash,  // where to save the packed passage
}

PlayOptions is cli.Cli { save as "--save FILE", given as "--given N" }
PackOptions is cli.Cli { out as "-o --out FILE" }
Options is cli.Cli { train as "-t --train FILE", command as "COMMAND" }

// Returns all that the command reads, with none for standard input.
fn Options.inputs(self) -> List<Path?> {
  var inputs: List<Path?> = match @command {
    // The keys come from standard input.
    :play(passage, PlayOptions { save: none, .. }) => [passage.path(), none]
    :play(passage, PlayOptions { save: some(game), .. }) => [passage.path(), none, game.path()]
    :class(passage, games) => ([passage] + games).map(file => some(file.path()))
    :pack(file, _) | :unpack(file) | :ranks(file) | :rebuild(file) => [file.path()]
  }

  if @train is some(file) { inputs.push(file.path()) }
  inputs
}

fn run(options: Options) {
  inputs = options.inputs()
  pipes.refuse_to_share(inputs)
  training = read_training(options.train)
  match options.command {
    :play(passage, PlayOptions { save, given }) =>
      play(training, passage.path(), save?.path(), given)
    :class(passage, games) => print_class(training, passage.path(), games)
    :pack(passage, PackOptions { out }) =>
      save_packed(training, passage.path(), PackOutput.new(out.path(), inputs))
    :unpack(file) => print_unpacked(training, file.path())
    :ranks(passage) => print_ranks(training, passage.path())
    :rebuild(ranks) => print_rebuilt(training, ranks.path())
  }
}

fn main() -> u8 {
  options = cli.read<Options>("nextletter") catch e { return cli.report(e) }
  run(options) catch failure {
    return match failure {
      BadInput(e) => io.report(1, "nextletter: {system.unquoted_line(e.message)}")
      SharedPipe(e) => io.report(2, "nextletter: {system.unquoted_line(e.message())}")
      io.Error(e) => io.report(2, "nextletter: {system.unquoted_line(e.unquoted())}")
      NotSaved(e) => io.report(
        2,
        "nextletter: the game wasn't saved: {system.unquoted_line(e.cause.unquoted())}",
      )
      system.FsError(e) => io.report(2, "nextletter: can't use the terminal: {e}")
      terminal.NoTerminal(e) => io.report(2, "nextletter: {e}")
    }
  }

  0
}
