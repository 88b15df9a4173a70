// A pipe can supply only one of a command's inputs, since whatever read it first would leave
// nothing for the other.
import io

pub data SharedPipe { name: Text }

pub fn SharedPipe.message(self) -> Text {
  "{@name} is a pipe, so it can supply only one of the training text, the command's input,"
    + " a game and play's keys"
}

// An input with no path is standard input. A file that's redirected to it is fine, since each name
// opens it afresh.
pub fn refuse_to_share(inputs: [Path?]) {
  var seen = List<io.Stat>()
  for input in inputs {
    path: Path = input else "/dev/stdin"
    pipe = pipe_at(path) else continue
    if seen.any(other => other.is_same_file(pipe)) {
      is_piped_in = pipe_at("/dev/stdin")?.is_same_file(pipe) == true
      fail SharedPipe { name: if is_piped_in { "standard input" } else { path.display() } }
    }

    seen.push(pipe)
  }
}

// A path that can't be looked at is reported in its turn, when it's read.
fn pipe_at(path: Path) -> io.Stat? {
  found = io.stat(path) catch _ { return none }
  if found?.kind == :pipe { found } else { none }
}
