// These tests run the real main on a simulated machine.
import server/scenarios { CommandResult, run_command, write_file }

const passage = "“The cat,” I said, “sat on the MAT!”\r\n"

fn with_tool(scene: fn()) {
  scenarios.run(
    main,
    autostart: false,
    files: [("passage", passage), ("cats", "the cat sat. "), ("empty", "")],
    scene,
  )
}

fn refused(exit_code: u8, message: Str) -> CommandResult {
  CommandResult { exit_code, stderr: "nextletter: {message}\n" }
}

test "the printed ranks rebuild the passage" with scenarios {
  with_tool(() => {
    ranks = run_command("ranks passage").stdout
    expect ranks.words().count() == passage.char_count()
    expect run_command("rebuild -", input: ranks) == CommandResult { stdout: passage }
    expect run_command("ranks empty") == CommandResult {}
    expect run_command("rebuild empty") == CommandResult {}
  })
}

test "a teacher's training text replaces the built-in one" with scenarios {
  with_tool(() => {
    expect run_command("ranks - --train empty", input: "abab").stdout == "98 99 2 1\n"
    expect run_command("ranks - --train cats", input: "the cat").stdout.ends_with(" 1 1 1 1 1\n")
  })
}

test "input that can't be used is refused" with scenarios {
  with_tool(() => {
    write_file("latin", concat(["caf", [0xe9]]))
    expect run_command("ranks latin") == refused(1, "latin: this isn't text in UTF-8")
    expect run_command("ranks passage -t latin") == refused(1, "latin: this isn't text in UTF-8")
    expect run_command("ranks missing") == refused(2, "missing: no such file or folder")
    expect run_command("rebuild -", input: "1 0")
      == refused(1, "standard input: item 2 isn't a whole number from 1 to 1,112,064")
  })
}
