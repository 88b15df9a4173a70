// `ranks` and `rebuild`.
import server/scenarios { CommandResult, run_command, write_file }
import ./lesson { passage }
import ./tool { refused, with_tool }

test "the printed ranks rebuild the passage" with scenarios {
  with_tool(() => {
    ranks = run_command("ranks passage").stdout
    expect ranks.words().count() == passage.char_count()
    expect run_command("rebuild -", input: ranks) == CommandResult { stdout: passage }
    expect run_command("ranks empty") == CommandResult {}
    expect run_command("rebuild empty") == CommandResult {}
  })
}

test "each line has 25 ranks, and a character that training lacked has a high one" with scenarios {
  with_tool(() => {
    write_file("cats.txt", "the cat sat. the cat ran. ")
    expect run_command("ranks - --train cats.txt", input: "The cat sat on the café mat.\n")
      == CommandResult {
        stdout: "93 11 1 1 1 1 1 1 2 1 1 2 115 8 4 4 1 1 1 1 1 109 234 1 116\n2 1 2 26\n",
      }
  })
}

test "the first word that isn't a rank is named by its position" with scenarios {
  with_tool(() => {
    expect run_command("rebuild -", input: "7 3 0 1\n")
      == refused(1, "standard input: item 3 isn't a whole number from 1 to 1,112,064")
  })
}

test "a long passage's ranks rebuild it, and one bad word at their end stops it all"
    with scenarios {
  with_tool(() => {
    long = passage.repeat(1200)
    ranks = run_command("ranks - -t cats", input: long).stdout
    expect run_command("rebuild - -t cats", input: ranks) == CommandResult { stdout: long }

    write_file("ranks", ranks + "x")
    expect run_command("rebuild ranks -t cats")
      == refused(1, "ranks: item {long.char_count() + 1} isn't a whole number from 1 to 1,112,064")
  })
}
