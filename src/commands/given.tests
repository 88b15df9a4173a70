import server/scenarios { CommandResult, read_file_bytes, run_command, write_file }
import ./lesson { Rebuilt, Report, abes_keys, passage, stormy_rebuilt, story, totals }
import ./tool { open_screen, output_of, refused, screen_of, with_tool }

test "the opening is revealed for free, and is in the ranks and the rebuilt text" with scenarios {
  with_tool(() => {
    report = Report.of(
      output_of("play lesson.txt --given 3 --save ann.game", "gdark and cwrstormy night.")
    )
    expect report.marks == """
                It was a dark and stormy night.
      you                2111111114111111111111
      program            2231524112123++1+41113
      surprise               P P  Y   PP PP
      """

    expect report.totals == totals(won: (12, 1), first_time: (20, 8), surprises: (1, 6))
    expect report.verdict == "You win! Your first guess supplied 90% of the letters."
    expect report.rebuilt == stormy_rebuilt()
  })
}

test "a perfect game after an opening only wins played letters" with scenarios {
  with_tool(() => {
    report =
      Report.of(output_of("play lesson.txt --given 3 --save ben.game", "dark and stormy night."))
    expect report.marks == """
                It was a dark and stormy night.
      you                1111111111111111111111
      program            2231524112123++1+41113
      surprise               P P      PP PP
      """

    expect report.totals == totals(won: (14, 0), first_time: (22, 8), surprises: (0, 6))
    expect report.verdict == "You win! Your first guess supplied 100% of the letters."
    expect report.rebuilt == stormy_rebuilt()
  })
}

test "a game that stops soon after its opening only scores what was played" with scenarios {
  with_tool(() => {
    report = Report.of(output_of("play lesson.txt --given 6 --save abe.game", "dni"))
    expect report.marks == """
                It was a dark and stormy ni
      you                                21
      program                            +4
      surprise                           PP
      """

    expect report.totals == totals(won: (2, 0), first_time: (1, 0), surprises: (0, 2))
    expect report.verdict == """
      An unfinished game has no winner. Your first guess supplied 50% of the letters.
      You stopped with 5 characters still hidden.
      """

    expect report.rebuilt
      == stormy_rebuilt(as_far_as: "It was a dark and stormy ni", size: "11 bytes")
  })
}

test "a lone sign or dash is one of the given words" with scenarios {
  with_tool(() => {
    write_file("lesson.txt", "  • “Come  in,”\r\n\r\nshe said — and we did.\n")
    report = Report.of(output_of("play lesson.txt --given 6", " band isthwe did."))
    expect report.marks == """
                • “Come in,”↵she said — and we did.
      you                               21115111111
      program                           +211332+436
      surprise                          P   Y  PP P
      """

    expect report.totals == totals(won: (8, 1), first_time: (9, 2), surprises: (1, 4))
    expect report.verdict == "You win! Your first guess supplied 81% of the letters."
    expect report.rebuilt == Rebuilt {
      ranks: """
        17 32 8227 2 30 49 1 1 1 2 29 16 1 8 4 76 21 50 1 24 10 1 3 8 1
        1 1 3 28 1 21 2 1 1 3 3 2 13 4 3 6 2
        """,
      size: "31 bytes",
      text: "  • “Come  in,”\r\n\r\nshe said — and we did.\n",
    }
  })
}

test "giving no words changes nothing, even if there's nothing to guess" with scenarios {
  with_tool(() => {
    report = Report.of(output_of("play lesson.txt --given 0", "tit was"))
    expect report.marks == """
                It was
      you       211111
      program   531111
      surprise  P
      """

    expect report.totals == totals(won: (2, 0), first_time: (5, 4), surprises: (0, 1))
    expect report.verdict == """
      An unfinished game has no winner. Your first guess supplied 83% of the letters.
      You stopped with 26 characters still hidden.
      """

    expect report.rebuilt == stormy_rebuilt(as_far_as: "It was", size: "2 bytes")

    write_file("sign", "£\n")
    expect output_of("play sign --given 0") == "No letters were played.\n"
  })
}

test "a number that leaves nothing to guess is refused, and nothing is saved" with scenarios {
  number = each("7", "8", "9223372036854775807", "99999999999999999999999")
  with_tool(() => {
    _ = output_of("play lesson.txt --save abe.game", abes_keys)
    before = read_file_bytes("abe.game")
    for save in ["", " --save new.game", " --save abe.game"] {
      expect run_command("play lesson.txt --given {number}{save}", input: "k")
        == refused(1, "lesson.txt: --given {number} leaves nothing to guess")
    }

    expect read_file_bytes("new.game") is none and read_file_bytes("abe.game") == before
  })
}

test "only a whole number of words can be given" with scenarios {
  with_tool(() => {
    for value in [" three", " -1", " +1", " 1.0", " 1e1", " 3x", " ٣", "=", ""] {
      result = run_command("play lesson.txt --given{value}")
      expect result.exit_code == 2 and result.stdout == "" and result.stderr.contains("--given")
    }
  })
}

test "words can be given from a packed passage, with its own training text" with scenarios {
  with_tool(() => {
    expect run_command("pack passage -t cats -o small").exit_code == 0
    report = output_of("play small -t cats --given 6", "the mat!\"")
    expect report.ends_with(passage)
      and report == output_of("play passage -t cats --given 6", "the mat!\"")
  })
}

test "a saved game keeps its opening without the option" with scenarios {
  with_tool(() => {
    first = Report.of(output_of("play lesson.txt --given 3 --save ben.game", "lovdayrk and cr"))
    expect first.marks == """
                It was a dark and
      you                412111111
      program            223152411
      surprise           Y   P P
      """

    expect first.totals == totals(won: (5, 1), first_time: (7, 3), surprises: (1, 2))
    expect first.verdict == """
      An unfinished game has no winner. Your first guess supplied 77% of the letters.
      You stopped with 14 characters still hidden.
      """

    expect first.rebuilt == stormy_rebuilt(as_far_as: "It was a dark and ", size: "6 bytes")

    last = Report.of(output_of("play lesson.txt --save ben.game", "rgs\tormy night,."))
    expect last.marks == """
                It was a dark and stormy night.
      you                4121111114?11111111112
      program            2231524112123++1+41113
      surprise           Y   P P  YY  PP PP
      """

    expect last.totals == totals(won: (12, 3), first_time: (17, 8), surprises: (3, 6))
    expect last.verdict == "You win! Your first guess supplied 77% of the letters."
    expect last.rebuilt == stormy_rebuilt()
  })
}

test "an opening alone isn't a played letter, but is saved" with scenarios {
  with_tool(() => {
    expect output_of("play lesson.txt --given 6 --save ann.game", "x")
      == "No letters were played.\n"
    expect output_of("class lesson.txt ann.game") == "No letters were played.\n"
    expect output_of("play lesson.txt --save ann.game", "n")
      == output_of("play lesson.txt --given 6", "xn")
  })
}

test "another number doesn't change a saved game's opening, and the student is told"
    with scenarios {
  (first, second) = (each(0, 3), each(0, 3, 5))
  with_tool(() => {
    _ = output_of("play lesson.txt --given {first} --save game", "\tx")
    expect run_command("play lesson.txt --given {second} --save game", input: "at")
      == CommandResult {
        stdout: run_command("play lesson.txt --given {first}", input: "\txat").stdout,
        stderr: if first == second {
          ""
        } else {
          "nextletter: this saved game keeps its own opening, so --given is ignored\n"
        },
      }
  })
}

test "a game that began on a packed passage carries on with its text, over several lines"
    with scenarios {
  with_tool(() => {
    write_file("story.txt", story)
    expect run_command("pack story.txt -o story.nl").exit_code == 0
    keys = "wman in wpossession of a lgood fzqxortune, mxy"
    first = Report.of(output_of("play story.nl --given 9 --save year9/ann.game", keys))
    expect first.marks == """
                It is a truth universally acknowledged, that a single man in
      you                                                             2111111
      program                                                         8142+41
      surprise                                                        P P PP

                possession of a good fortune,↵m
      you       2111111111111111211111411111111
      program   +411385211151141+3111+21994+91+
      surprise  PP   PP    P  P P    PY PPPPP P
      """

    expect first.totals == totals(won: (22, 1), first_time: (34, 15), surprises: (1, 18))
    expect first.verdict == """
      An unfinished game has no winner. Your first guess supplied 89% of the letters.
      You stopped with 26 characters still hidden.
      """

    expect first.rebuilt == Rebuilt {
      ranks: """
        7 3 1 2 1 1 1 1 3 5 2 2 1 1 21 1 11 11 1 4 5 18 3 1 3
        1 22 7 3 12 1 2 4 1 1 1 1 2 3 1 5 2 4 1 1 4 1 1 4 1
        1 1 1 1 8 1 4 2 11 4 1 21 4 1 1 3 8 5 2 1 1 1 5 1 1
        4 1 11 3 1 1 1 11 2 1 9 9 4 11 9 4 33
        """,
      size: "42 bytes",
      text: story.trim_suffix("ust be in want of a wife.\n") + "\n",
    }

    second = run_command(
      "play story.txt --given 2 --save year9/ann.game",
      input: "yzust be in\twant of a hlwife.more keys\t",
    )

    expect second.exit_code == 0 and second.stderr.contains("keeps its own opening")
    last = Report.of(second.stdout)
    expect last.marks == """
                It is a truth universally acknowledged, that a single man in
      you                                                             2111111
      program                                                         8142+41
      surprise                                                        P P PP

                possession of a good fortune,↵must be in want of a wife.
      you       2111111111111111211111411111111411111111?111111111131111
      program   +411385211151141+3111+21994+91++411111612813124212111+1+
      surprise  PP   PP    P  P P    PY PPPPP PBP     P YP    P      P P
      """

    expect last.totals == totals(won: (33, 3), first_time: (56, 28), surprises: (3, 25))
    expect last.verdict == "You win! Your first guess supplied 88% of the letters."
    expect last.rebuilt == Rebuilt {
      ranks: """
        7 3 1 2 1 1 1 1 3 5 2 2 1 1 21 1 11 11 1 4 5 18 3 1 3
        1 22 7 3 12 1 2 4 1 1 1 1 2 3 1 5 2 4 1 1 4 1 1 4 1
        1 1 1 1 8 1 4 2 11 4 1 21 4 1 1 3 8 5 2 1 1 1 5 1 1
        4 1 11 3 1 1 1 11 2 1 9 9 4 11 9 4 33 13 4 1 1 1 1 1 6
        1 2 8 1 3 1 2 4 2 1 2 1 1 1 10 1 11 2
        """,
      size: "51 bytes",
      text: story,
    }

    expect run_command("play story.txt --save year9", input: "it")
      == refused(2, "year9: it's a folder")
  })
}

test "in a terminal, an opening is followed by its question, in the next sitting too"
    with scenarios {
  with_tool(() => {
    for option in [" --given 2", ""] {
      game = open_screen("cats -t cats --save game{option}", showing: "What comes next?")
      expect screen_of(game).contains("the cat _\n")
      game.type_text("\u{1b}")
      expect game.wait_for_exit(5s) == 0
    }
  })
}
