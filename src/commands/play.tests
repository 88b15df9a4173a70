// A game's report. given.tests has the games with an opening.
import server/scenarios { CommandResult, run_command, write_file }
import ./lesson { Rebuilt, Report, abes_keys, anns_keys, garbling, passage, stormy_rebuilt, totals }
import ./tool { output_of, with_tool }

test "a contest ends with the marked passage, the score and the rebuilt text" with scenarios {
  with_tool(() => {
    write_file("lesson", "the cat ate.")
    expect run_command("play lesson -t cats", input: "the dbmrcat sa\te.").stdout == """
      Below each letter are the guesses it took: + is ten or more, and ? is giving up.
      A surprise took over 3: Y surprised you, P the program, and B both.

                the cat ate.
      you       111151112?11
      program   431111114185
      surprise  P   Y   PYPP

                        you  program
      Letters won         5        2
      Right first time    9        7
      Surprises           2        4

      You win! Your first guess supplied 75% of the letters.

      The program's ranks, in which capitals and accents count too:
      5 3 1 1 1 1 1 1 5 1 8 5

      They pack into 5 bytes. Rebuilt from them alone, the text is:
      the cat ate.

      """
  })
}

test "each wrong key adds one to its letter's count" with scenarios {
  with_tool(() => {
    report = Report.of(output_of("play lesson.txt --save ann.game", anns_keys))
    expect report.marks == """
                It was a dark and stormy night.
      you       2111111114111111114111111211113
      program   5311111312231524112123++1+41113
      surprise  P        Y   P P  Y   PP PP
      """

    expect report.totals == totals(won: (14, 2), first_time: (26, 14), surprises: (2, 7))
    expect report.verdict == "You win! Your first guess supplied 83% of the letters."
    expect report.rebuilt == stormy_rebuilt()
  })
}

test "a letter can surprise the student and not the program" with scenarios {
  with_tool(() => {
    report =
      Report.of(output_of("play lesson.txt --save cy.game", "it was a dark and stormy nizqxght."))
    expect report.marks == """
                It was a dark and stormy night.
      you       1111111111111111111111111114111
      program   5311111312231524112123++1+41113
      surprise  P            P P      PP PPY
      """

    expect report.totals == totals(won: (17, 1), first_time: (30, 14), surprises: (1, 7))
    expect report.verdict == "You win! Your first guess supplied 96% of the letters."
    expect report.rebuilt == stormy_rebuilt()
  })
}

test "giving up loses a letter, and is a surprise" with scenarios {
  with_tool(() => {
    report = Report.of(
      output_of("play lesson.txt --save ann.game", "\t\t \t\t\t a dark and stormy night.")
    )
    expect report.marks == """
                It was a dark and stormy night.
      you       ??1???1111111111111111111111111
      program   5311111312231524112123++1+41113
      surprise  BY YYY       P P      PP PP
      """

    expect report.totals == totals(won: (15, 5), first_time: (26, 14), surprises: (5, 7))
    expect report.verdict == "You win! Your first guess supplied 83% of the letters."
    expect report.rebuilt == stormy_rebuilt()
  })
}

test "the side that wins more letters wins the contest" with scenarios {
  with_tool(() => {
    write_file("lesson", "abab")
    expect run_command("play lesson -t empty", input: "abab").stdout.contains("You win!")
    expect run_command("play lesson -t empty", input: "\tbxab").stdout.contains("It's a draw.")
    expect run_command("play lesson -t empty", input: "\t\t\t\t").stdout
      .contains("The program wins.")
  })
}

test "a student who stops early isn't shown the rest" with scenarios {
  with_tool(() => {
    write_file("lesson", "the cat jumped")
    report = run_command("play lesson -t cats", input: "the cat xyz").stdout
    expect report.contains("You stopped with 6 characters still hidden.\n")
    expect report.ends_with("the text is:\nthe cat \n") and not report.contains("j")
    expect run_command("play lesson") == CommandResult { stdout: "No letters were played.\n" }
  })
}

test "a student who stops while ahead hasn't won" with scenarios {
  with_tool(() => {
    report = Report.of(output_of("play lesson.txt", "I"))
    expect report.marks == """
                I
      you       1
      program   5
      surprise  P
      """

    expect report.totals == totals(won: (1, 0), first_time: (1, 0), surprises: (0, 1))
    expect report.verdict == """
      An unfinished game has no winner. Your first guess supplied 100% of the letters.
      You stopped with 31 characters still hidden.
      """

    expect report.rebuilt == stormy_rebuilt(as_far_as: "I", size: "1 byte")
  })
}

test "nor has the program, when the student stops while behind" with scenarios {
  with_tool(() => {
    report = Report.of(output_of("play lesson.txt", "\t\t\t\t\t"))
    expect report.marks == """
                It wa
      you       ?????
      program   53111
      surprise  BYYYY
      """

    expect report.totals == totals(won: (0, 5), first_time: (0, 3), surprises: (5, 1))
    expect report.verdict == """
      An unfinished game has no winner. Your first guess supplied 0% of the letters.
      You stopped with 27 characters still hidden.
      """

    expect report.rebuilt == stormy_rebuilt(as_far_as: "It wa", size: "2 bytes")
  })
}

test "a game that stops inside a word is marked and rebuilt that far" with scenarios {
  with_tool(() => {
    report = Report.of(output_of("play lesson.txt --save abe.game", abes_keys))
    expect report.marks == """
                It was a dar
      you       111111111511
      program   531111131223
      surprise  P        Y
      """

    expect report.totals == totals(won: (5, 1), first_time: (11, 6), surprises: (1, 1))
    expect report.verdict == """
      An unfinished game has no winner. Your first guess supplied 91% of the letters.
      You stopped with 20 characters still hidden.
      """

    expect report.rebuilt == stormy_rebuilt(as_far_as: "It was a dar", size: "4 bytes")
  })
}

test "what's still hidden doesn't affect the report" with scenarios {
  keys = each("the cat ", "the cat xyz", "t\t\t\tca")
  with_tool(() => {
    write_file("one", "the cat sat up")
    write_file("other", "the cat Jümps!")
    expect run_command("play one -t cats", input: keys)
      == run_command("play other -t cats", input: keys)
  })
}

test "joined and crossed letters are typed with plain keys" with scenarios {
  with_tool(() => {
    lesson = "Œdipus saw the Straße, ﬂed to Łódź and Tromsø.\n"
    write_file("lesson", lesson)
    report =
      Report.of(output_of("play lesson", "odipus saw the strase, fed to lodz and tromseæ£ao."))
    expect report.marks == """
                Œdipus saw the Straße, ﬂed to Łódź and Tromsø.
      you       1111111111111111111111111111111111111111111131
      program   ++7++44933111119++36641+21111191++5+211++25+89
      surprise  PPPPPPPP       PPP PPP P      P PPPP   PP PPPP
      """

    expect report.totals == totals(won: (32, 0), first_time: (45, 14), surprises: (0, 26))
    expect report.verdict == "You win! Your first guess supplied 97% of the letters."
    expect report.rebuilt == Rebuilt {
      ranks: """
        343 25 7 15 11 4 4 9 3 3 1 1 1 1 1 45 17 11 3 229 6 4 1 62211 2
        1 1 1 1 1 328 251 21 384 5 21 2 1 1 42 12 2 5 10 257 9 2
        """,
      size: "41 bytes",
      text: lesson,
    }
  })
}

test "a pound sign is revealed without being guessed or scored" with scenarios {
  with_tool(() => {
    write_file("lesson", "The ﬁrst Cæsar paid £5.\n")
    report = Report.of(output_of("play lesson", "the frst casar paid 5."))
    expect report.marks == """
                The ﬁrst Cæsar paid £5.
      you       11111111111111111111 11
      program   31111+953+3++1++6231 ++
      surprise       PPP P PP PPP    PP
      """

    expect report.totals == totals(won: (16, 0), first_time: (22, 6), surprises: (0, 11))
    expect report.verdict == "You win! Your first guess supplied 100% of the letters."
    expect report.rebuilt == Rebuilt {
      ranks: "4 1 1 1 62210 11 9 5 3 49 236 11 18 1 15 16 6 2 3 1 170 55 11 2",
      size: "23 bytes",
      text: "The ﬁrst Cæsar paid £5.\n",
    }
  })
}

test "the spaces around signs are guessed, and trying a sign costs nothing" with scenarios {
  with_tool(() => {
    write_file("lesson", "• Turn 90° ± ½ ★\n")
    report = Report.of(output_of("play lesson", " £t°urn e90   "))
    expect report.marks == """
                • Turn 90° ± ½ ★
      you        11111121 1 1 1
      program    4+5233++ 3 2 1
      surprise   PPP   PP
      """

    expect report.totals == totals(won: (10, 0), first_time: (10, 1), surprises: (0, 5))
    expect report.verdict == "You win! Your first guess supplied 90% of the letters."
    expect report.rebuilt == Rebuilt {
      ranks: "8227 4 41 5 2 3 3 52 33 182 3 183 2 195 1 9734 23",
      size: "23 bytes",
      text: "• Turn 90° ± ½ ★\n",
    }
  })
}

test "the report shows a passage's control characters as pictures" with scenarios {
  with_tool(() => {
    write_file("lesson", garbling)
    report = Report.of(output_of("play lesson", "a[2jb c d e"))
    expect report.marks == """
                a[2Jb↵c↵d e
      you       11111111111
      program   2++++++4925
      surprise   PPPPPPPP P
      """

    expect report.totals == totals(won: (11, 0), first_time: (11, 0), surprises: (0, 9))
    expect report.verdict == "You win! Your first guess supplied 100% of the letters."
    expect report.rebuilt == Rebuilt {
      ranks: "16 90 122 104 61 18 76 13 132 47 21 37 73 6 30",
      size: "22 bytes",
      text: "a␛[2Jb␍c␡\r\nd\te\n",
    }
  })
}

test "a packed passage plays as its text does" with scenarios {
  with_tool(() => {
    expect run_command("pack passage -o small").exit_code == 0
    result = run_command("play small", input: passage)
    expect result.stdout.ends_with(passage)
      and result == run_command("play passage", input: passage)
  })
}
