// These tests run the real main on a simulated machine.
import codec
import file_details
import server/scenarios {
  CommandResult, becomes_true, check_all_or_nothing, check_concurrent, read_file, read_file_bytes,
  run_command, start_command, write_file,
}
import tasks
import unix { SignalKind }
import extra/tui
import ./commands/lesson { Rebuilt, Report, stormy, stormy_rebuilt, totals }
import ./played { spell }

const passage = "“The cat,” I said, “sat on the MAT!”\r\n"

fn with_tool(scene: fn()) {
  files: [(Str, [u8])] = [
    ("passage", passage),
    ("cats", "the cat sat. "),
    ("empty", ""),
    ("lesson.txt", stormy),
    ("year9/copy.txt", stormy),
    ("other.txt", "It was a dark and stormy light.\n"),
  ]

  scenarios.run(main, autostart: false, files: files, scene)
}

// Runs a command that has to succeed without a message.
fn output_of(arguments: Str, input: Str = "") -> Text {
  result = run_command(arguments, input: input)
  expect result.exit_code == 0 and result.stderr == ""
  result.stdout
}

fn refused(exit_code: u8, message: Str) -> CommandResult {
  CommandResult { exit_code, stderr: "nextletter: {message}\n" }
}

test "the printed ranks rebuild the passage" with scenarios {
  with_tool(() => {
    ranks = run_command("ranks passage").stdout
    expect ranks.words().count() == passage.char_count()
    expect run_command("rebuild -", input: ranks) == CommandResult { stdout: passage }
    expect run_command("ranks empty") == CommandResult {}
    expect run_command("rebuild empty") == CommandResult {}
  })
}

test "a long passage's ranks rebuild it, and one bad word at their end stops it all"
    with scenarios {
  with_tool(() => {
    long = passage.repeat(1200)
    ranks = run_command("ranks - -t cats", input: long).stdout
    expect run_command("rebuild - -t cats", input: ranks) == CommandResult { stdout: long }

    write_file("ranks", ranks + "x")
    expect run_command("rebuild ranks -t cats")
      == refused(1, "ranks: item {long.char_count() + 1} isn't a whole number from 1 to 1,112,064")
  })
}

test "a teacher's training text replaces the built-in one" with scenarios {
  with_tool(() => {
    expect run_command("ranks - --train empty", input: "abab").stdout == "98 99 2 1\n"
    expect run_command("ranks - --train cats", input: "the cat").stdout.ends_with(" 1 1 1 1 1\n")
  })
}

test "each line has 25 ranks, and a character that training lacked has a high one" with scenarios {
  with_tool(() => {
    write_file("cats.txt", "the cat sat. the cat ran. ")
    expect run_command("ranks - --train cats.txt", input: "The cat sat on the café mat.\n")
      == CommandResult {
        stdout: "93 11 1 1 1 1 1 1 2 1 1 2 115 8 4 4 1 1 1 1 1 109 234 1 116\n2 1 2 26\n",
      }
  })
}

test "the first word that isn't a rank is named by its position" with scenarios {
  with_tool(() => {
    expect run_command("rebuild -", input: "7 3 0 1\n")
      == refused(1, "standard input: item 3 isn't a whole number from 1 to 1,112,064")
  })
}

test "input that can't be used is refused" with scenarios {
  with_tool(() => {
    write_file("latin", concat(["caf", [0xe9]]))
    expect run_command("ranks latin") == refused(1, "latin: this isn't text in UTF-8")
    expect run_command("ranks passage -t latin") == refused(1, "latin: this isn't text in UTF-8")
    expect run_command("ranks missing") == refused(2, "missing: no such file or folder")
    expect run_command("rebuild -", input: "1 0")
      == refused(1, "standard input: item 2 isn't a whole number from 1 to 1,112,064")
  })
}

test "a packed file unpacks to the passage" with scenarios {
  with_tool(() => {
    expect run_command("pack passage -o small").exit_code == 0
    expect run_command("unpack small") == CommandResult { stdout: passage }
    expect run_command("pack empty -o small")
      == CommandResult { stderr: "Packed 0 characters from 0 bytes into 13.\n" }

    expect run_command("unpack small") == CommandResult {}
  })
}

// If this fails, files that have been packed already no longer unpack. A change to the guesser, the
// codes or the built-in training text needs a new format version.
test "a file that version 1 packed still unpacks" with scenarios {
  hex = "894e4c01cf1c5790a27c03653591282e8af4ba615444790d88419a5d9c8a19414c82f65ac0"
  with_tool(() => {
    write_file("small", codec.from_hex(hex) else panic("that's hex"))
    expect run_command("unpack small").stdout
      == "“It’s a long way to the sea,” she said — and smiled.\n"
  })
}

test "packing says how well the passage was guessed" with scenarios {
  with_tool(() => {
    expect run_command("pack - -o small -t empty", input: "abab").stderr == """
      Packed 4 characters from 4 bytes into 18.
      The first guess was right 25% of the time, and the ranks take 10.00 bits each.

      """
  })
}

const story =
  "It is a truth universally acknowledged, that a single man in possession of a good fortune,\n"
    + "must be in want of a wife.\n"

test "a file that was packed with the built-in training text needs that one" with scenarios {
  with_tool(() => {
    write_file("story.txt", story)
    write_file("cats.txt", "the cat sat. the cat ran. ")
    packing = run_command("pack story.txt -o story.nl")
    expect packing.exit_code == 0 and packing.stdout == ""
    expect packing.stderr.starts_with("Packed 118 characters")
    expect run_command("unpack story.nl") == CommandResult { stdout: story }
    expect run_command("unpack story.nl --train cats.txt")
      == refused(1, "story.nl: this needs the training text that it was packed with (see --train)")
  })
}

test "unpacking needs a packed file, and its training text" with scenarios {
  with_tool(() => {
    expect run_command("pack passage -o small -t cats").exit_code == 0
    expect run_command("unpack small -t cats") == CommandResult { stdout: passage }
    expect run_command("unpack small")
      == refused(1, "small: this needs the training text that it was packed with (see --train)")

    expect run_command("unpack passage") == refused(1, "passage: this isn't a packed passage")
  })
}

test "nothing of a damaged file is printed or played" with scenarios {
  with_tool(() => {
    expect run_command("pack passage -o small").exit_code == 0
    var file = read_file_bytes("small") else panic("it was just saved")
    file[8] ^= 1
    write_file("small", file)
    for command in ["unpack", "play"] {
      expect run_command("{command} small", input: passage)
        == refused(1, "small: this packed passage is damaged or incomplete")
    }
  })
}

test "packing doesn't replace the passage or the training text" with scenarios {
  with_tool(() => {
    for name in ["passage", "cats"] {
      expect run_command("pack passage -t cats -o ./{name}")
        == refused(1, "{name}: this is an input, so --out can't replace it")
    }

    expect read_file("passage") == passage and read_file("cats") == "the cat sat. "
  })
}

test "whatever fails, a packed file is saved whole or not at all" with scenarios {
  with_tool(() => check_all_or_nothing("pack passage -t cats -o small"))
}

test "a contest ends with the marked passage, the score and the rebuilt text" with scenarios {
  with_tool(() => {
    write_file("lesson", "the cat ate.")
    expect run_command("play lesson -t cats", input: "the dbmrcat sa\te.").stdout == """
      Below each letter are the guesses it took: + is ten or more, and ? is giving up.
      A surprise took over 3: Y surprised you, P the program, and B both.

                the cat ate.
      you       111151112?11
      program   431111114185
      surprise  P   Y   PYPP

                        you  program
      Letters won         5        2
      Right first time    9        7
      Surprises           2        4

      You win! Your first guess supplied 75% of the letters.

      The program's ranks, in which capitals and accents count too:
      5 3 1 1 1 1 1 1 5 1 8 5

      They pack into 5 bytes. Rebuilt from them alone, the text is:
      the cat ate.

      """
  })
}

test "joined and crossed letters are typed with plain keys" with scenarios {
  with_tool(() => {
    lesson = "Œdipus saw the Straße, ﬂed to Łódź and Tromsø.\n"
    write_file("lesson", lesson)
    report =
      Report.of(output_of("play lesson", "odipus saw the strase, fed to lodz and tromseæ£ao."))
    expect report.marks == """
                Œdipus saw the Straße, ﬂed to Łódź and Tromsø.
      you       1111111111111111111111111111111111111111111131
      program   ++7++44933111119++36641+21111191++5+211++25+89
      surprise  PPPPPPPP       PPP PPP P      P PPPP   PP PPPP
      """

    expect report.totals == totals(won: (32, 0), first_time: (45, 14), surprises: (0, 26))
    expect report.verdict == "You win! Your first guess supplied 97% of the letters."
    expect report.rebuilt == Rebuilt {
      ranks: """
        343 25 7 15 11 4 4 9 3 3 1 1 1 1 1 45 17 11 3 229 6 4 1 62211 2
        1 1 1 1 1 328 251 21 384 5 21 2 1 1 42 12 2 5 10 257 9 2
        """,
      size: "41 bytes",
      text: lesson,
    }
  })
}

test "a pound sign is revealed without being guessed or scored" with scenarios {
  with_tool(() => {
    write_file("lesson", "The ﬁrst Cæsar paid £5.\n")
    report = Report.of(output_of("play lesson", "the frst casar paid 5."))
    expect report.marks == """
                The ﬁrst Cæsar paid £5.
      you       11111111111111111111 11
      program   31111+953+3++1++6231 ++
      surprise       PPP P PP PPP    PP
      """

    expect report.totals == totals(won: (16, 0), first_time: (22, 6), surprises: (0, 11))
    expect report.verdict == "You win! Your first guess supplied 100% of the letters."
    expect report.rebuilt == Rebuilt {
      ranks: "4 1 1 1 62210 11 9 5 3 49 236 11 18 1 15 16 6 2 3 1 170 55 11 2",
      size: "23 bytes",
      text: "The ﬁrst Cæsar paid £5.\n",
    }
  })
}

test "the spaces around signs are guessed, and trying a sign costs nothing" with scenarios {
  with_tool(() => {
    write_file("lesson", "• Turn 90° ± ½ ★\n")
    report = Report.of(output_of("play lesson", " £t°urn e90   "))
    expect report.marks == """
                • Turn 90° ± ½ ★
      you        11111121 1 1 1
      program    4+5233++ 3 2 1
      surprise   PPP   PP
      """

    expect report.totals == totals(won: (10, 0), first_time: (10, 1), surprises: (0, 5))
    expect report.verdict == "You win! Your first guess supplied 90% of the letters."
    expect report.rebuilt == Rebuilt {
      ranks: "8227 4 41 5 2 3 3 52 33 182 3 183 2 195 1 9734 23",
      size: "23 bytes",
      text: "• Turn 90° ± ½ ★\n",
    }
  })
}

test "a student who stops early isn't shown the rest" with scenarios {
  with_tool(() => {
    write_file("lesson", "the cat jumped")
    report = run_command("play lesson -t cats", input: "the cat xyz").stdout
    expect report.contains("You stopped with 6 characters still hidden.\n")
    expect report.ends_with("the text is:\nthe cat \n") and not report.contains("j")
    expect run_command("play lesson") == CommandResult { stdout: "No letters were played.\n" }
  })
}

test "a student who stops while ahead hasn't won" with scenarios {
  with_tool(() => {
    report = Report.of(output_of("play lesson.txt", "I"))
    expect report.marks == """
                I
      you       1
      program   5
      surprise  P
      """

    expect report.totals == totals(won: (1, 0), first_time: (1, 0), surprises: (0, 1))
    expect report.verdict == """
      An unfinished game has no winner. Your first guess supplied 100% of the letters.
      You stopped with 31 characters still hidden.
      """

    expect report.rebuilt == stormy_rebuilt(as_far_as: "I", size: "1 byte")
  })
}

test "nor has the program, when the student stops while behind" with scenarios {
  with_tool(() => {
    report = Report.of(output_of("play lesson.txt", "\t\t\t\t\t"))
    expect report.marks == """
                It wa
      you       ?????
      program   53111
      surprise  BYYYY
      """

    expect report.totals == totals(won: (0, 5), first_time: (0, 3), surprises: (5, 1))
    expect report.verdict == """
      An unfinished game has no winner. Your first guess supplied 0% of the letters.
      You stopped with 27 characters still hidden.
      """

    expect report.rebuilt == stormy_rebuilt(as_far_as: "It wa", size: "2 bytes")
  })
}

test "what's still hidden doesn't affect the report" with scenarios {
  keys = each("the cat ", "the cat xyz", "t\t\t\tca")
  with_tool(() => {
    write_file("one", "the cat sat up")
    write_file("other", "the cat Jümps!")
    expect run_command("play one -t cats", input: keys)
      == run_command("play other -t cats", input: keys)
  })
}

test "the side that wins more letters wins the contest" with scenarios {
  with_tool(() => {
    write_file("lesson", "abab")
    expect run_command("play lesson -t empty", input: "abab").stdout.contains("You win!")
    expect run_command("play lesson -t empty", input: "\tbxab").stdout.contains("It's a draw.")
    expect run_command("play lesson -t empty", input: "\t\t\t\t").stdout
      .contains("The program wins.")
  })
}

const garbling = "a\u{1b}[2Jb\rc\u{7f}\r\nd\te\n"

test "the report shows a passage's control characters as pictures" with scenarios {
  with_tool(() => {
    write_file("lesson", garbling)
    report = Report.of(output_of("play lesson", "a[2jb c d e"))
    expect report.marks == """
                a[2Jb↵c↵d e
      you       11111111111
      program   2++++++4925
      surprise   PPPPPPPP P
      """

    expect report.totals == totals(won: (11, 0), first_time: (11, 0), surprises: (0, 9))
    expect report.verdict == "You win! Your first guess supplied 100% of the letters."
    expect report.rebuilt == Rebuilt {
      ranks: "16 90 122 104 61 18 76 13 132 47 21 37 73 6 30",
      size: "22 bytes",
      text: "a␛[2Jb␍c␡\r\nd\te\n",
    }
  })
}

test "unpack and rebuild give control characters back as they were" with scenarios {
  with_tool(() => {
    expect run_command("rebuild -", input: "16 90 122 104 61 18 76 13 132 47 21 37 73 6 30\n")
      == CommandResult { stdout: garbling }

    expect run_command("pack - -o small", input: garbling).exit_code == 0
    expect run_command("unpack small") == CommandResult { stdout: garbling }
  })
}

test "a packed passage plays as its text does" with scenarios {
  with_tool(() => {
    expect run_command("pack passage -o small").exit_code == 0
    result = run_command("play small", input: passage)
    expect result.stdout.ends_with(passage)
      and result == run_command("play passage", input: passage)
  })
}

test "a game in a terminal ends at the last letter, at Esc or at Ctrl-C" with scenarios {
  (keys, rebuilt) = each(("the\tcat", "the cat"), ("the c\u{1b}", "the c"), ("t\u{3}", "t"))
  with_tool(() => {
    write_file("lesson", "the cat")
    game = open_screen("lesson -t cats", showing: "How does the passage begin?")
    game.type_text(keys)
    expect game.wait_for_exit(5s) == 0
    expect game.terminal_output().lines().last() == rebuilt
  })
}

const anns_keys = "tit was a bcgdark and cwlstormy dnight,!."
const bens_first_keys = "it iwas a lovdayrk and cr"
const bens_last_keys = "rgstormy night,."
const cys_keys = "tha\tt iwas ta \teayrk n\tnd \tiptaeornmsy \taight,!?."
const abes_keys = "it was a ghtsdar"

test "each wrong key adds one to its letter's count" with scenarios {
  with_tool(() => {
    report = Report.of(output_of("play lesson.txt --save ann.game", anns_keys))
    expect report.marks == """
                It was a dark and stormy night.
      you       2111111114111111114111111211113
      program   5311111312231524112123++1+41113
      surprise  P        Y   P P  Y   PP PP
      """

    expect report.totals == totals(won: (14, 2), first_time: (26, 14), surprises: (2, 7))
    expect report.verdict == "You win! Your first guess supplied 83% of the letters."
    expect report.rebuilt == stormy_rebuilt()
  })
}

test "a game that stops inside a word is marked and rebuilt that far" with scenarios {
  with_tool(() => {
    report = Report.of(output_of("play lesson.txt --save abe.game", abes_keys))
    expect report.marks == """
                It was a dar
      you       111111111511
      program   531111131223
      surprise  P        Y
      """

    expect report.totals == totals(won: (5, 1), first_time: (11, 6), surprises: (1, 1))
    expect report.verdict == """
      An unfinished game has no winner. Your first guess supplied 91% of the letters.
      You stopped with 20 characters still hidden.
      """

    expect report.rebuilt == stormy_rebuilt(as_far_as: "It was a dar", size: "4 bytes")
  })
}

test "a perfect game after an opening only wins played letters" with scenarios {
  with_tool(() => {
    report =
      Report.of(output_of("play lesson.txt --given 3 --save ben.game", "dark and stormy night."))
    expect report.marks == """
                It was a dark and stormy night.
      you                1111111111111111111111
      program            2231524112123++1+41113
      surprise               P P      PP PP
      """

    expect report.totals == totals(won: (14, 0), first_time: (22, 8), surprises: (0, 6))
    expect report.verdict == "You win! Your first guess supplied 100% of the letters."
    expect report.rebuilt == stormy_rebuilt()
  })
}

test "a letter can surprise the student and not the program" with scenarios {
  with_tool(() => {
    report =
      Report.of(output_of("play lesson.txt --save cy.game", "it was a dark and stormy nizqxght."))
    expect report.marks == """
                It was a dark and stormy night.
      you       1111111111111111111111111114111
      program   5311111312231524112123++1+41113
      surprise  P            P P      PP PPY
      """

    expect report.totals == totals(won: (17, 1), first_time: (30, 14), surprises: (1, 7))
    expect report.verdict == "You win! Your first guess supplied 96% of the letters."
    expect report.rebuilt == stormy_rebuilt()
  })
}

test "giving up loses a letter, and is a surprise" with scenarios {
  with_tool(() => {
    report = Report.of(
      output_of("play lesson.txt --save ann.game", "\t\t \t\t\t a dark and stormy night.")
    )
    expect report.marks == """
                It was a dark and stormy night.
      you       ??1???1111111111111111111111111
      program   5311111312231524112123++1+41113
      surprise  BY YYY       P P      PP PP
      """

    expect report.totals == totals(won: (15, 5), first_time: (26, 14), surprises: (5, 7))
    expect report.verdict == "You win! Your first guess supplied 83% of the letters."
    expect report.rebuilt == stormy_rebuilt()
  })
}

test "a game that stops soon after its opening only scores what was played" with scenarios {
  with_tool(() => {
    report = Report.of(output_of("play lesson.txt --given 6 --save abe.game", "dni"))
    expect report.marks == """
                It was a dark and stormy ni
      you                                21
      program                            +4
      surprise                           PP
      """

    expect report.totals == totals(won: (2, 0), first_time: (1, 0), surprises: (0, 2))
    expect report.verdict == """
      An unfinished game has no winner. Your first guess supplied 50% of the letters.
      You stopped with 5 characters still hidden.
      """

    expect report.rebuilt
      == stormy_rebuilt(as_far_as: "It was a dark and stormy ni", size: "11 bytes")
  })
}

test "a finished game is kept, and then only prints its report" with scenarios {
  with_tool(() => {
    _ = output_of("play lesson.txt --save ann.game", anns_keys)

    // Its input is left open, so it would never end if it read keys.
    again = start_command("play lesson.txt --save ann.game")
    expect again.wait_for_exit(5s) == 0
    expect again.stdout() == run_command("play lesson.txt", input: anns_keys).stdout
  })
}

test "scores and wrong keys carry over to the next sitting" with scenarios {
  with_tool(() => {
    first = Report.of(output_of("play lesson.txt --save ben.game", bens_first_keys))
    expect first.marks == """
                It was a dark and
      you       111211111412111111
      program   531111131223152411
      surprise  P        Y   P P
      """

    expect first.totals == totals(won: (8, 2), first_time: (15, 9), surprises: (1, 3))
    expect first.verdict == """
      An unfinished game has no winner. Your first guess supplied 83% of the letters.
      You stopped with 14 characters still hidden.
      """

    expect first.rebuilt == stormy_rebuilt(as_far_as: "It was a dark and ", size: "6 bytes")

    last = Report.of(output_of("play lesson.txt --save ben.game", bens_last_keys))
    expect last.marks == """
                It was a dark and stormy night.
      you       1112111114121111114111111111112
      program   5311111312231524112123++1+41113
      surprise  P        Y   P P  Y   PP PP
      """

    expect last.totals == totals(won: (15, 3), first_time: (26, 14), surprises: (2, 7))
    expect last.verdict == "You win! Your first guess supplied 83% of the letters."
    expect last.rebuilt == stormy_rebuilt()
  })
}

test "a game can be kept in another folder" with scenarios {
  with_tool(() => {
    report = Report.of(output_of("play year9/copy.txt --save year9/cy.r.game", cys_keys))
    expect report.marks == """
                It was a dark and stormy night.
      you       ?11211121?2211?111?331221?21114
      program   5311111312231524112123++1+41113
      surprise  B        Y   PYP  Y   PP BP   Y
      """

    expect report.totals == totals(won: (9, 9), first_time: (16, 14), surprises: (6, 7))
    expect report.verdict == "It's a draw. Your first guess supplied 51% of the letters."
    expect report.rebuilt == stormy_rebuilt()
  })
}

test "a file that isn't this lesson's game is refused, and left as it was" with scenarios {
  with_tool(() => {
    _ = output_of("play lesson.txt --save abe.game", abes_keys)
    game = read_file_bytes("abe.game") else panic("it was just saved")
    write_file("short", game[..game.size - 1])
    expect run_command("pack lesson.txt -o packed").exit_code == 0
    refusals = [
      ("other.txt", "abe.game", "this game belongs to another passage"),
      (
        "lesson.txt -t other.txt",
        "abe.game",
        "this game needs the training text that it was played with (see --train)",
      ),
      ("lesson.txt", "short", "this saved game is damaged or incomplete"),
      ("lesson.txt", "empty", "this isn't a saved game"),
      ("lesson.txt", "lesson.txt", "this isn't a saved game"),
      ("packed", "packed", "this isn't a saved game"),
    ]

    for (lesson, file, reason) in refusals {
      before = read_file_bytes(file)
      expect run_command("play {lesson} --save {file}", input: "k and")
        == refused(1, "{file}: {reason}")
      expect run_command("class {lesson} {file} abe.game") == refused(1, "{file}: {reason}")
      expect run_command("class {lesson} abe.game {file}") == refused(1, "{file}: {reason}")
      expect read_file_bytes(file) == before
    }
  })
}

fn not_replaced(name: Str) -> CommandResult {
  refused(1, "{name}: this isn't a packed file, so --out can't replace it")
}

test "packing doesn't replace a saved game or another passage" with scenarios {
  name = each("ben.game", "other.txt")
  with_tool(() => {
    _ = output_of("play lesson.txt --given 3 --save ben.game", "dark and stormy night.")
    before = read_file_bytes(name)
    expect run_command("pack lesson.txt -o {name}") == not_replaced(name)
    expect read_file_bytes(name) == before
  })
}

test "packing replaces a file exactly if it's empty or begins as a packed one does" (
  pick: u8,
  rest: List<u8>,
) with scenarios {
  packed_start: [u8] = [0x89, 'N', 'L']
  contents = concat([packed_start[..Int(pick) % 4], rest])
  with_tool(() => {
    write_file("there", contents)
    result = run_command("pack cats -t empty -o there")
    if contents.is_empty() or contents.starts_with(packed_start) {
      expect result.exit_code == 0
      expect run_command("unpack there -t empty").stdout == "the cat sat. "
    } else {
      expect result == not_replaced("there") and read_file_bytes("there") == contents
    }
  })
}

test "packing doesn't replace a file that it can't read" with scenarios {
  with_tool(() => {
    scenarios.main_host().run_function(() => {
      file_details.chmod("cats", 0o200) catch e { panic("{e}") }
    })

    expect run_command("pack passage -o cats") == refused(2, "cats: access is denied")
    expect read_file("cats") == "the cat sat. "
  })
}

test "packing doesn't replace a game that was saved while it read its passage" with scenarios {
  with_tool(() => {
    packing = start_command("pack - -o game")
    expect packing.wait_for_exit(1s) is none
    report = output_of("play lesson.txt --save game", anns_keys)
    packing.close_input()
    expect packing.wait_for_exit(5s) == 1
    expect output_of("play lesson.txt --save game") == report
  })
}

test "a sitting for each key gives the report that one sitting does" with scenarios {
  keys = "x\"\thex,X é£ 5!."
  with_tool(() => {
    write_file("lesson", " “The £ \r\n5.\n")
    expect run_command("pack lesson -t cats -o packed").exit_code == 0
    var typed = ""
    for at, key in keys.char_list() {
      typed.push_char(key)
      expect output_of("play {["lesson", "packed"][at % 2]} -t cats --save game", "{key}")
        == output_of("play lesson -t cats", typed)
    }
  })
}

test "a game that can't be saved doesn't start" with scenarios {
  with_tool(() => {
    game = start_command("play lesson.txt --save year8/ann.game")
    expect game.wait_for_exit(5s) == 2 and game.stdout() == ""
    expect game.stderr() == "nextletter: year8/ann.game: no such file or folder\n"
  })
}

test "a folder is called one, wherever a file is needed" with scenarios {
  command = each(
    "play lesson.txt --save",
    "play lesson.txt -t",
    "play",
    "class lesson.txt",
    "pack lesson.txt -o",
    "pack -o small",
    "unpack",
    "ranks",
    "rebuild",
  )

  with_tool(() => {
    expect run_command("{command} year9") == refused(2, "year9: it's a folder")
  })
}

test "on a full disk, a game doesn't carry on, but a finished one still prints" with scenarios {
  with_tool(() => {
    report = output_of("play lesson.txt --save ann.game", anns_keys)
    _ = output_of("play lesson.txt --save abe.game", abes_keys)
    scenarios.main_host().edit_disk(disk => { disk.free_bytes = 0 })
    game = start_command("play lesson.txt --save abe.game")
    expect game.wait_for_exit(5s) == 2 and game.stdout() == ""
    expect output_of("play lesson.txt --save ann.game") == report
  })
}

test "a passage with nothing to guess still has a game" with scenarios {
  with_tool(() => {
    for _ in 0..2 {
      expect output_of("play empty --save game") == "No letters were played.\n"
    }

    expect read_file_bytes("game") is not none
  })
}

test "whatever fails, a game is replaced whole or not at all" with scenarios {
  with_tool(() => {
    _ = output_of("play cats -t empty --save game", "thx")

    // A finished game is only read, so a second run doesn't sync a save that was cut short.
    check_all_or_nothing(
      "play cats -t empty --save game",
      input: "e cat sat.",
      second_run_lasts: false,
    )
  })
}

test "two sittings at once don't lose each other's keys unnoticed" with scenarios {
  command = "play cats -t empty --save game"
  with_tool(() => {
    check_concurrent(command, command, busy: ["changed"], first_input: "the", second_input: "\t")
  })
}

test "a forgotten sitting doesn't replace a later one" with scenarios {
  with_tool(() => {
    forgotten = start_command("play lesson.txt --save ann.game")
    expect becomes_true(1s, () => read_file_bytes("ann.game") is not none)
    report = output_of("play lesson.txt --save ann.game", anns_keys)
    forgotten.close_input()
    expect forgotten.wait_for_exit(5s) == 2 and forgotten.stdout() == "No letters were played.\n"
    expect forgotten.stderr()
      == "nextletter: the game wasn't saved: ann.game: it has changed since it was read\n"
    expect output_of("play lesson.txt --save ann.game") == report
  })
}

test "a game whose file was taken away meanwhile is still saved" with scenarios {
  with_tool(() => {
    game = start_command("play lesson.txt --save ann.game")
    expect game.wait_for_exit(1s) is none
    scenarios.main_host().edit_disk(disk => { _ = disk.files.swap_remove("ann.game") })
    expect read_file_bytes("ann.game") is none
    game.type_text("it")
    game.close_input()
    expect game.wait_for_exit(5s) == 0
    expect output_of("play lesson.txt --save ann.game") == output_of("play lesson.txt", "it")
  })
}

// If this fails, games that have been saved already no longer open.
test "a game that an earlier build saved still carries on" with scenarios {
  hex = "894e4700b678e583f74a4e95b5cc1b2598cccc82a49189a36219c903187a64c1ee9f02e0c036cce01bcf1c5790"
  with_tool(() => {
    write_file("lesson", "a£ £b\n")
    write_file("game", codec.from_hex(hex) else panic("that's hex"))
    _ = output_of("play lesson --save game.new", "xa\tωz")
    expect run_command("class lesson game")
      == CommandResult { stdout: run_command("class lesson game.new").stdout }
    expect output_of("play lesson --save game", "zb") == output_of("play lesson", "xa\tωzb")
  })
}

type Stop = key(Text) | signal(SignalKind) | end_of_input

fn Stop.send_to(self, game: scenarios.HostProcess) {
  match self {
    :key(key) => game.type_text(key)
    :signal(signal) => game.signal(signal)
    :end_of_input => game.close_input()
  }
}

test "however a game in a terminal stops, the next screen carries on from there" with scenarios {
  stop = each(
    Stop.key("\u{1b}"),
    :key("\u{3}"),
    :end_of_input,
    :signal(:int),
    :signal(:term),
    :signal(:hup),
    :signal(:quit),
  )

  with_tool(() => {
    game = open_screen("cats -t cats --save game", showing: "How does the passage begin?")
    game.type_text("t\tezy")
    expect_shown(game, "Not: z y")
    before = screen_of(game)
    stop.send_to(game)
    expect game.wait_for_exit(5s) == if stop is :signal(signal) { signal.exit_code() } else { 0 }
    expect screen_of(open_screen("cats -t cats --save game", showing: before)) == before
  })
}

fn screen_of(game: scenarios.HostProcess) -> Text {
  var pane = tui.Pane.new(80, 24, 0)
  _ = pane.push(game.terminal_output().bytes)
  pane.frame(0).text()
}

// Starts a game in a terminal, and waits until its screen has this text.
fn open_screen(
  arguments: Str,
  showing: Str = "Revealed:",
  has_piped_output: Bool = false,
) -> scenarios.HostProcess {
  game = start_command("play {arguments}", has_piped_output: has_piped_output, has_terminal: true)
  expect_shown(game, showing)
  game
}

fn expect_shown(game: scenarios.HostProcess, text: Str) {
  expect becomes_true(1s, () => screen_of(game).contains(text))
}

// A stalled or busy screen can keep the program from doing anything more before it ends. A kill
// stands for all such endings here.
test "whenever a game in a terminal ends, its file has all that the screen has shown" (
  picks: List<u8>,
  pause_ms: u8,
) with scenarios {
  keys = spell(picks.first_items(8), "\tthe xyz").char_list()
  with_tool(() => {
    unsaved = open_screen("cats -t cats")
    var screens: List<Text> = [screen_of(unsaved)]
    for key in keys {
      unsaved.type_text("{key}")
      _ = tasks.sleep(1s)
      screens.push(screen_of(unsaved))
    }

    scenarios.main_host().set_disk_fault(:slow(20ms))
    game = open_screen("cats -t cats --save game")
    for key in keys {
      game.type_text("{key}")
      _ = tasks.sleep(Duration.from_ms(pause_ms))
    }

    game.signal(:kill)
    shown = screens.find(screen_of(game)) else panic("saving changed the screen")
    expect screens[shown..].has(screen_of(open_screen("cats -t cats --save game")))
  })
}

test "on a slow disk, keys share their saves, so the screen keeps up" with scenarios {
  with_tool(() => {
    game = open_screen("lesson.txt --save game")
    scenarios.main_host().set_disk_fault(:slow(200ms))
    for key in "it was a dark and stormy".chars {
      game.type_text("{key}")
      _ = tasks.sleep(100ms)
    }

    expect screen_of(game).contains("It was a dark")
    expect_shown(game, "stormy_")
  })
}

test "a save that fails during play, at any step, is made up for by the next" with scenarios {
  step = each(0..8)
  with_tool(() => {
    game = open_screen("lesson.txt --save game")
    scenarios.main_host().edit_disk(disk => { disk.failing_changes = [step] })
    game.type_text("it")
    expect_shown(game, "It_")

    scenarios.main_host().edit_disk(disk => { disk.failing_changes = [] })
    game.type_text(" was")
    expect_shown(game, "It was_")
    game.signal(:kill)
    expect output_of("play lesson.txt --save game") == output_of("play lesson.txt", "it was")
  })
}

fn move_folder() {
  scenarios.main_host().run_function(() => {
    io.rename("year9", "moved") catch e { panic("{e}") }
  })
}

test "a game whose folder has gone still prints its report" with scenarios {
  with_tool(() => {
    game = start_command("play lesson.txt --save year9/game")
    expect game.wait_for_exit(1s) is none
    move_folder()
    game.type_text(anns_keys)
    game.close_input()
    expect game.wait_for_exit(5s) == 2
    expect game.stdout() == run_command("play lesson.txt", input: anns_keys).stdout
    expect game.stderr()
      == "nextletter: the game wasn't saved: year9/game: no such file or folder\n"
  })
}

type Mishap = moved_folder | full_disk | failing_disk | other_sitting

test "whatever spoils the last save, and however play ends, the report is printed" with scenarios {
  mishap = each(Mishap.all)
  (stop, keys) = each(
    (Stop.key("ght."), "night."),
    (:key("\u{1b}"), "ni"),
    (:end_of_input, "ni"),
    (:signal(:term), "ni"),
  )

  with_tool(() => {
    arguments = "lesson.txt -t other.txt --given 6"
    game = open_screen(
      "{arguments} --save year9/game",
      showing: "What comes next?",
      has_piped_output: true,
    )
    match mishap {
      :moved_folder => move_folder()
      :full_disk => scenarios.main_host().set_disk_fault(:full)
      :failing_disk => scenarios.main_host().set_disk_fault(:error)
      :other_sitting => _ = output_of("play {arguments} --save year9/game", "x")
    }

    game.type_text("ni")
    expect_shown(game, "ni_")
    stop.send_to(game)
    expect game.wait_for_exit(5s) == 2
    expect game.stdout() == run_command("play {arguments}", input: keys).stdout
    expect game.terminal_output().contains("nextletter: the game wasn't saved: year9/game")
  })
}

test "a game that wasn't saved says so even if nobody is reading the report" with scenarios {
  with_tool(() => {
    game = start_command("play lesson.txt --save year9/game")
    expect game.wait_for_exit(1s) is none
    move_folder()
    game.close_output()
    game.close_input()
    expect game.wait_for_exit(5s) == 2 and game.stderr().contains("the game wasn't saved")
  })
}

test "a signal keeps the piped keys that have arrived whole" with scenarios {
  signal = each(SignalKind.int, :term, :hup, :quit)
  with_tool(() => {
    game = start_command("play cats -t cats --save game")
    game.type_bytes(concat(["thx", "é".bytes[..1]]))
    expect game.wait_for_exit(1s) is none
    game.signal(signal)
    expect game.wait_for_exit(5s) == signal.exit_code()
    expect output_of("play cats -t cats --save game", "e") == output_of("play cats -t cats", "thxe")
  })
}

test "a piped game ends at its last letter, though the pipe stays open" with scenarios {
  with_tool(() => {
    game = start_command("play lesson.txt")
    game.type_text(stormy)
    expect game.wait_for_exit(1s) == 0 and game.stdout().ends_with(stormy)
  })
}

test "however piped keys arrive, and whatever follows the last, the game ends there" (
  cuts: List<u8>,
  after: List<u8>,
  is_saved: Bool,
) with scenarios {
  keys = "ωth\t 猫👍càt sat."
  arguments = "cats -t empty{if is_saved { " --save game" } else { "" }}"
  with_tool(() => {
    game = start_command("play {arguments}")
    var sent = 0
    for cut in cuts.first_items(8).map(pick => Int(pick) % keys.size).sorted() {
      if cut > sent { game.type_bytes(keys.bytes[sent..cut]) }
      sent = cut
      expect game.wait_for_exit(1s) is none
    }

    game.type_bytes(concat([keys.bytes[sent..], after]))
    expect game.wait_for_exit(1s) == 0 and game.stderr() == ""
    expect game.stdout() == run_command("play cats -t empty", input: keys).stdout
    if is_saved {
      expect run_command("play {arguments}").stdout == game.stdout()
    }
  })
}

test "a passage with nothing to guess waits for no keys" with scenarios {
  save = each("", " --save game")
  with_tool(() => {
    expect start_command("play empty{save}").wait_for_exit(1s) == 0
  })
}

test "piped keys that are refused don't change the game" with scenarios {
  with_tool(() => {
    report = output_of("play cats -t cats --save game", "th")
    expect run_command("play cats -t cats --save game", input: concat(["e c", "é".bytes[..1]]))
      == refused(1, "standard input: this isn't text in UTF-8")

    expect output_of("play cats -t cats --save game") == report
  })
}

test "a class needs games that can be read, each with its own name" with scenarios {
  with_tool(() => {
    for file in ["ann.game", "year9/ann.old"] {
      _ = output_of("play lesson.txt --save {file}", "it")
    }

    expect run_command("class lesson.txt").exit_code == 2
    expect run_command("class lesson.txt ann.game ben.game")
      == refused(2, "ben.game: no such file or folder")

    expect run_command("class lesson.txt year9") == refused(2, "year9: it's a folder")
    for twin in ["ann.game", "year9/ann.old"] {
      expect run_command("class lesson.txt ann.game {twin}")
        == refused(1, "{twin}: another game already has the name ann")
    }
  })
}

test "a class's passage may be packed, and have its own training text" with scenarios {
  with_tool(() => {
    _ = output_of("play passage -t cats --save ann", passage)
    expect run_command("pack passage -t cats -o small").exit_code == 0
    result = run_command("class small ann --train cats")
    expect result.stdout.contains("1  ann      won")
    expect result == run_command("class -t cats passage ann")
  })
}

const class_legend = """
  Below each letter are the guesses it took: + is ten or more, and ? is giving up.
  A surprise took over 3: C surprised the class, P the program, and B both.
  The class's count is that of its middle student.


  """

test "the class's report has its marks, standings, shares and hardest words" with scenarios {
  with_tool(() => {
    _ = output_of("play lesson.txt --save ann.game", anns_keys)
    _ = output_of("play lesson.txt --save ben.game", bens_first_keys)
    _ = output_of("play lesson.txt --save ben.game", bens_last_keys)
    _ = output_of("play year9/copy.txt --save year9/cy.r.game", cys_keys)
    _ = output_of("play lesson.txt --save abe.game", abes_keys)
    expect output_of("class lesson.txt year9/cy.r.game ben.game abe.game ann.game")
      == class_legend + """
                  It was a dark and stormy night.
        class     2112111115121111114111111211113
        program   5311111312231524112123++1+41113
        surprise  P        C   P P  C   PP PP

        Place  Student  Result      Won  Lost  Right first time  Surprises
            1  ann      won          14     2               83%          2
            1  ben      won          15     3               83%          2
            3  cy.r     drew          9     9               51%          6
            -  abe      unfinished    5     1               91%          1

        The class's first guesses supplied 75% of the letters, and the program's 45%.

        Hardest words  Surprises
        dark                   4
        stormy                 3
        night.                 2
        It                     1
        and                    1

        """
  })
}

test "the class's report stops where its furthest game did, even inside a word" with scenarios {
  with_tool(() => {
    _ = output_of("play lesson.txt --save abe.game", abes_keys)
    expect output_of("class lesson.txt abe.game") == class_legend + """
                It was a dar
      class     111111111511
      program   531111131223
      surprise  P        C

      Place  Student  Result      Won  Lost  Right first time  Surprises
          -  abe      unfinished    5     1               91%          1

      The class's first guesses supplied 91% of the letters, and the program's 50%.

      Hardest words  Surprises
      dar                    1

      """
  })
}

test "the opening is revealed for free, and is in the ranks and the rebuilt text" with scenarios {
  with_tool(() => {
    report = Report.of(
      output_of("play lesson.txt --given 3 --save ann.game", "gdark and cwrstormy night.")
    )
    expect report.marks == """
                It was a dark and stormy night.
      you                2111111114111111111111
      program            2231524112123++1+41113
      surprise               P P  Y   PP PP
      """

    expect report.totals == totals(won: (12, 1), first_time: (20, 8), surprises: (1, 6))
    expect report.verdict == "You win! Your first guess supplied 90% of the letters."
    expect report.rebuilt == stormy_rebuilt()
  })
}

test "a saved game keeps its opening without the option" with scenarios {
  with_tool(() => {
    first = Report.of(output_of("play lesson.txt --given 3 --save ben.game", "lovdayrk and cr"))
    expect first.marks == """
                It was a dark and
      you                412111111
      program            223152411
      surprise           Y   P P
      """

    expect first.totals == totals(won: (5, 1), first_time: (7, 3), surprises: (1, 2))
    expect first.verdict == """
      An unfinished game has no winner. Your first guess supplied 77% of the letters.
      You stopped with 14 characters still hidden.
      """

    expect first.rebuilt == stormy_rebuilt(as_far_as: "It was a dark and ", size: "6 bytes")

    last = Report.of(output_of("play lesson.txt --save ben.game", "rgs\tormy night,."))
    expect last.marks == """
                It was a dark and stormy night.
      you                4121111114?11111111112
      program            2231524112123++1+41113
      surprise           Y   P P  YY  PP PP
      """

    expect last.totals == totals(won: (12, 3), first_time: (17, 8), surprises: (3, 6))
    expect last.verdict == "You win! Your first guess supplied 77% of the letters."
    expect last.rebuilt == stormy_rebuilt()
  })
}

test "the class's report draws the opening, and counts none of it" with scenarios {
  with_tool(() => {
    _ = output_of("play lesson.txt --given 3 --save ann.game", "gdark and cwrstormy night.")
    _ = output_of("play lesson.txt --given 3 --save ben.game", "lovdayrk and cr")
    _ = output_of("play lesson.txt --save ben.game", "rgs\tormy night,.")
    expect output_of("class lesson.txt ben.game ann.game") == class_legend + """
                It was a dark and stormy night.
      class              4121111114?11111111112
      program            2231524112123++1+41113
      surprise           C   P P  CC  PP PP

      Place  Student  Result  Won  Lost  Right first time  Surprises
          1  ann      won      12     1               90%          1
          2  ben      won      12     3               77%          3

      The class's first guesses supplied 84% of the letters, and the program's 36%.

      Hardest words  Surprises
      stormy                 3
      dark                   1

      """

    expect run_command("class lesson.txt ann.game --given 3").exit_code == 2
  })
}

test "places count only the letters that every finished game played" with scenarios {
  with_tool(() => {
    _ = output_of("play lesson.txt --given 3 --save ben.game", "dark and stormy night.")
    _ = output_of("play lesson.txt --save cy.game", "it was a dark and stormy nizqxght.")
    _ = output_of("play lesson.txt --save ann.game", "\t\t \t\t\t a dark and stormy night.")
    _ = output_of("play lesson.txt --given 6 --save abe.game", "dni")
    expect output_of("class lesson.txt cy.game ben.game abe.game ann.game") == class_legend + """
                It was a dark and stormy night.
      class     ??1???1111111111111111111111111
      program   5311111312231524112123++1+41113
      surprise  BC CCC       P P      PP PP

      Place  Student  Result      Won  Lost  Right first time  Surprises
          1  ann      won          15     5               83%          5
          1  ben      won          14     0              100%          0
          3  cy       won          17     1               96%          1
          -  abe      unfinished    2     0               50%          0
      Openings differ, so places count only the last 22 letters.

      The class's first guesses supplied 91% of the letters, and the program's 41%.

      Hardest words  Surprises
      was                    3
      It                     2
      night.                 1

      """

    expect output_of("class lesson.txt abe.game ann.game cy.game") == class_legend + """
                It was a dark and stormy night.
      class     ??1???1111111111111111111114111
      program   5311111312231524112123++1+41113
      surprise  BC CCC       P P      PP PPC

      Place  Student  Result      Won  Lost  Right first time  Surprises
          1  cy       won          17     1               96%          1
          2  ann      won          15     5               83%          5
          -  abe      unfinished    2     0               50%          0

      The class's first guesses supplied 89% of the letters, and the program's 43%.

      Hardest words  Surprises
      was                    3
      It                     2
      night.                 1

      """
  })
}

test "a lone sign or dash is one of the given words" with scenarios {
  with_tool(() => {
    write_file("lesson.txt", "  • “Come  in,”\r\n\r\nshe said — and we did.\n")
    report = Report.of(output_of("play lesson.txt --given 6", " band isthwe did."))
    expect report.marks == """
                • “Come in,”↵she said — and we did.
      you                               21115111111
      program                           +211332+436
      surprise                          P   Y  PP P
      """

    expect report.totals == totals(won: (8, 1), first_time: (9, 2), surprises: (1, 4))
    expect report.verdict == "You win! Your first guess supplied 81% of the letters."
    expect report.rebuilt == Rebuilt {
      ranks: """
        17 32 8227 2 30 49 1 1 1 2 29 16 1 8 4 76 21 50 1 24 10 1 3 8 1
        1 1 3 28 1 21 2 1 1 3 3 2 13 4 3 6 2
        """,
      size: "31 bytes",
      text: "  • “Come  in,”\r\n\r\nshe said — and we did.\n",
    }
  })
}

test "giving no words changes nothing, even if there's nothing to guess" with scenarios {
  with_tool(() => {
    report = Report.of(output_of("play lesson.txt --given 0", "tit was"))
    expect report.marks == """
                It was
      you       211111
      program   531111
      surprise  P
      """

    expect report.totals == totals(won: (2, 0), first_time: (5, 4), surprises: (0, 1))
    expect report.verdict == """
      An unfinished game has no winner. Your first guess supplied 83% of the letters.
      You stopped with 26 characters still hidden.
      """

    expect report.rebuilt == stormy_rebuilt(as_far_as: "It was", size: "2 bytes")

    write_file("sign", "£\n")
    expect output_of("play sign --given 0") == "No letters were played.\n"
  })
}

test "a number that leaves nothing to guess is refused, and nothing is saved" with scenarios {
  number = each("7", "8", "9223372036854775807", "99999999999999999999999")
  with_tool(() => {
    _ = output_of("play lesson.txt --save abe.game", abes_keys)
    before = read_file_bytes("abe.game")
    for save in ["", " --save new.game", " --save abe.game"] {
      expect run_command("play lesson.txt --given {number}{save}", input: "k")
        == refused(1, "lesson.txt: --given {number} leaves nothing to guess")
    }

    expect read_file_bytes("new.game") is none and read_file_bytes("abe.game") == before
  })
}

test "only a whole number of words can be given" with scenarios {
  with_tool(() => {
    for value in [" three", " -1", " +1", " 1.0", " 1e1", " 3x", " ٣", "=", ""] {
      result = run_command("play lesson.txt --given{value}")
      expect result.exit_code == 2 and result.stdout == "" and result.stderr.contains("--given")
    }
  })
}

test "an opening alone isn't a played letter, but is saved" with scenarios {
  with_tool(() => {
    expect output_of("play lesson.txt --given 6 --save ann.game", "x")
      == "No letters were played.\n"
    expect output_of("class lesson.txt ann.game") == "No letters were played.\n"
    expect output_of("play lesson.txt --save ann.game", "n")
      == output_of("play lesson.txt --given 6", "xn")
  })
}

test "another number doesn't change a saved game's opening, and the student is told"
    with scenarios {
  (first, second) = (each(0, 3), each(0, 3, 5))
  with_tool(() => {
    _ = output_of("play lesson.txt --given {first} --save game", "\tx")
    expect run_command("play lesson.txt --given {second} --save game", input: "at")
      == CommandResult {
        stdout: run_command("play lesson.txt --given {first}", input: "\txat").stdout,
        stderr: if first == second {
          ""
        } else {
          "nextletter: this saved game keeps its own opening, so --given is ignored\n"
        },
      }
  })
}

test "a game that began on a packed passage carries on with its text, over several lines"
    with scenarios {
  with_tool(() => {
    write_file("story.txt", story)
    expect run_command("pack story.txt -o story.nl").exit_code == 0
    keys = "wman in wpossession of a lgood fzqxortune, mxy"
    first = Report.of(output_of("play story.nl --given 9 --save year9/ann.game", keys))
    expect first.marks == """
                It is a truth universally acknowledged, that a single man in
      you                                                             2111111
      program                                                         8142+41
      surprise                                                        P P PP

                possession of a good fortune,↵m
      you       2111111111111111211111411111111
      program   +411385211151141+3111+21994+91+
      surprise  PP   PP    P  P P    PY PPPPP P
      """

    expect first.totals == totals(won: (22, 1), first_time: (34, 15), surprises: (1, 18))
    expect first.verdict == """
      An unfinished game has no winner. Your first guess supplied 89% of the letters.
      You stopped with 26 characters still hidden.
      """

    expect first.rebuilt == Rebuilt {
      ranks: """
        7 3 1 2 1 1 1 1 3 5 2 2 1 1 21 1 11 11 1 4 5 18 3 1 3
        1 22 7 3 12 1 2 4 1 1 1 1 2 3 1 5 2 4 1 1 4 1 1 4 1
        1 1 1 1 8 1 4 2 11 4 1 21 4 1 1 3 8 5 2 1 1 1 5 1 1
        4 1 11 3 1 1 1 11 2 1 9 9 4 11 9 4 33
        """,
      size: "42 bytes",
      text: story.trim_suffix("ust be in want of a wife.\n") + "\n",
    }

    second = run_command(
      "play story.txt --given 2 --save year9/ann.game",
      input: "yzust be in\twant of a hlwife.more keys\t",
    )

    expect second.exit_code == 0 and second.stderr.contains("keeps its own opening")
    last = Report.of(second.stdout)
    expect last.marks == """
                It is a truth universally acknowledged, that a single man in
      you                                                             2111111
      program                                                         8142+41
      surprise                                                        P P PP

                possession of a good fortune,↵must be in want of a wife.
      you       2111111111111111211111411111111411111111?111111111131111
      program   +411385211151141+3111+21994+91++411111612813124212111+1+
      surprise  PP   PP    P  P P    PY PPPPP PBP     P YP    P      P P
      """

    expect last.totals == totals(won: (33, 3), first_time: (56, 28), surprises: (3, 25))
    expect last.verdict == "You win! Your first guess supplied 88% of the letters."
    expect last.rebuilt == Rebuilt {
      ranks: """
        7 3 1 2 1 1 1 1 3 5 2 2 1 1 21 1 11 11 1 4 5 18 3 1 3
        1 22 7 3 12 1 2 4 1 1 1 1 2 3 1 5 2 4 1 1 4 1 1 4 1
        1 1 1 1 8 1 4 2 11 4 1 21 4 1 1 3 8 5 2 1 1 1 5 1 1
        4 1 11 3 1 1 1 11 2 1 9 9 4 11 9 4 33 13 4 1 1 1 1 1 6
        1 2 8 1 3 1 2 4 2 1 2 1 1 1 10 1 11 2
        """,
      size: "51 bytes",
      text: story,
    }

    expect run_command("play story.txt --save year9", input: "it")
      == refused(2, "year9: it's a folder")
  })
}

test "words can be given from a packed passage, with its own training text" with scenarios {
  with_tool(() => {
    expect run_command("pack passage -t cats -o small").exit_code == 0
    report = output_of("play small -t cats --given 6", "the mat!\"")
    expect report.ends_with(passage)
      and report == output_of("play passage -t cats --given 6", "the mat!\"")
  })
}

test "in a terminal, an opening is followed by its question, in the next sitting too"
    with scenarios {
  with_tool(() => {
    for option in [" --given 2", ""] {
      game = open_screen("cats -t cats --save game{option}", showing: "What comes next?")
      expect screen_of(game).contains("the cat _\n")
      game.type_text("\u{1b}")
      expect game.wait_for_exit(5s) == 0
    }
  })
}
