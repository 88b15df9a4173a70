// What a game's file brings back, and what it never replaces.
import codec
import server/scenarios {
  CommandResult, becomes_true, check_all_or_nothing, check_concurrent, read_file_bytes, run_command,
  start_command, write_file,
}
import ./lesson {
  Report, abes_keys, anns_keys, bens_first_keys, bens_last_keys, cys_keys, stormy_rebuilt, totals,
}
import ./tool { output_of, refused, with_tool }

test "scores and wrong keys carry over to the next sitting" with scenarios {
  with_tool(() => {
    first = Report.of(output_of("play lesson.txt --save ben.game", bens_first_keys))
    expect first.marks == """
                It was a dark and
      you       111211111412111111
      program   531111131223152411
      surprise  P        Y   P P
      """

    expect first.totals == totals(won: (8, 2), first_time: (15, 9), surprises: (1, 3))
    expect first.verdict == """
      An unfinished game has no winner. Your first guess supplied 83% of the letters.
      You stopped with 14 characters still hidden.
      """

    expect first.rebuilt == stormy_rebuilt(as_far_as: "It was a dark and ", size: "6 bytes")

    last = Report.of(output_of("play lesson.txt --save ben.game", bens_last_keys))
    expect last.marks == """
                It was a dark and stormy night.
      you       1112111114121111114111111111112
      program   5311111312231524112123++1+41113
      surprise  P        Y   P P  Y   PP PP
      """

    expect last.totals == totals(won: (15, 3), first_time: (26, 14), surprises: (2, 7))
    expect last.verdict == "You win! Your first guess supplied 83% of the letters."
    expect last.rebuilt == stormy_rebuilt()
  })
}

test "a game can be kept in another folder" with scenarios {
  with_tool(() => {
    report = Report.of(output_of("play year9/copy.txt --save year9/cy.r.game", cys_keys))
    expect report.marks == """
                It was a dark and stormy night.
      you       ?11211121?2211?111?331221?21114
      program   5311111312231524112123++1+41113
      surprise  B        Y   PYP  Y   PP BP   Y
      """

    expect report.totals == totals(won: (9, 9), first_time: (16, 14), surprises: (6, 7))
    expect report.verdict == "It's a draw. Your first guess supplied 51% of the letters."
    expect report.rebuilt == stormy_rebuilt()
  })
}

test "a sitting for each key gives the report that one sitting does" with scenarios {
  keys = "x\"\thex,X é£ 5!."
  with_tool(() => {
    write_file("lesson", " “The £ \r\n5.\n")
    expect run_command("pack lesson -t cats -o packed").exit_code == 0
    var typed = ""
    for at, key in keys.char_list() {
      typed.push_char(key)
      expect output_of("play {["lesson", "packed"][at % 2]} -t cats --save game", "{key}")
        == output_of("play lesson -t cats", typed)
    }
  })
}

// If this fails, games that have been saved already no longer open.
test "a game that an earlier build saved still carries on" with scenarios {
  hex = "894e4700b678e583f74a4e95b5cc1b2598cccc82a49189a36219c903187a64c1ee9f02e0c036cce01bcf1c5790"
  with_tool(() => {
    write_file("lesson", "a£ £b\n")
    write_file("game", codec.from_hex(hex) else panic("that's hex"))
    _ = output_of("play lesson --save game.new", "xa\tωz")
    expect run_command("class lesson game")
      == CommandResult { stdout: run_command("class lesson game.new").stdout }
    expect output_of("play lesson --save game", "zb") == output_of("play lesson", "xa\tωzb")
  })
}

test "a file that isn't this lesson's game is refused, and left as it was" with scenarios {
  with_tool(() => {
    _ = output_of("play lesson.txt --save abe.game", abes_keys)
    game = read_file_bytes("abe.game") else panic("it was just saved")
    write_file("short", game[..game.size - 1])
    expect run_command("pack lesson.txt -o packed").exit_code == 0
    refusals = [
      ("other.txt", "abe.game", "this game belongs to another passage"),
      (
        "lesson.txt -t other.txt",
        "abe.game",
        "this game needs the training text that it was played with (see --train)",
      ),
      ("lesson.txt", "short", "this saved game is damaged or incomplete"),
      ("lesson.txt", "empty", "this isn't a saved game"),
      ("lesson.txt", "lesson.txt", "this isn't a saved game"),
      ("packed", "packed", "this isn't a saved game"),
    ]

    for (lesson, file, reason) in refusals {
      before = read_file_bytes(file)
      expect run_command("play {lesson} --save {file}", input: "k and")
        == refused(1, "{file}: {reason}")
      expect run_command("class {lesson} {file} abe.game") == refused(1, "{file}: {reason}")
      expect run_command("class {lesson} abe.game {file}") == refused(1, "{file}: {reason}")
      expect read_file_bytes(file) == before
    }
  })
}

test "whatever fails, a game is replaced whole or not at all" with scenarios {
  with_tool(() => {
    _ = output_of("play cats -t empty --save game", "thx")

    // A finished game is only read, so a second run doesn't sync a save that was cut short.
    check_all_or_nothing(
      "play cats -t empty --save game",
      input: "e cat sat.",
      second_run_lasts: false,
    )
  })
}

test "two sittings at once don't lose each other's keys unnoticed" with scenarios {
  command = "play cats -t empty --save game"
  with_tool(() => {
    check_concurrent(command, command, busy: ["changed"], first_input: "the", second_input: "\t")
  })
}

test "a forgotten sitting doesn't replace a later one" with scenarios {
  with_tool(() => {
    forgotten = start_command("play lesson.txt --save ann.game")
    expect becomes_true(1s, () => read_file_bytes("ann.game") is not none)
    report = output_of("play lesson.txt --save ann.game", anns_keys)
    forgotten.close_input()
    expect forgotten.wait_for_exit(5s) == 2 and forgotten.stdout() == "No letters were played.\n"
    expect forgotten.stderr()
      == "nextletter: the game wasn't saved: ann.game: it has changed since it was read\n"
    expect output_of("play lesson.txt --save ann.game") == report
  })
}

test "a game whose file was taken away meanwhile is still saved" with scenarios {
  with_tool(() => {
    game = start_command("play lesson.txt --save ann.game")
    expect game.wait_for_exit(1s) is none
    scenarios.main_host().edit_disk(disk => { _ = disk.files.swap_remove("ann.game") })
    expect read_file_bytes("ann.game") is none
    game.type_text("it")
    game.close_input()
    expect game.wait_for_exit(5s) == 0
    expect output_of("play lesson.txt --save ann.game") == output_of("play lesson.txt", "it")
  })
}
