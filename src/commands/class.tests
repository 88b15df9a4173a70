import server/scenarios { run_command }
import ./lesson { abes_keys, anns_keys, bens_first_keys, bens_last_keys, cys_keys, passage }
import ./tool { output_of, refused, with_tool }

const class_legend = """
  Below each letter are the guesses it took: + is ten or more, and ? is giving up.
  A surprise took over 3: C surprised the class, P the program, and B both.
  The class's count is that of its middle student.


  """

test "the class's report has its marks, standings, shares and hardest words" with scenarios {
  with_tool(() => {
    _ = output_of("play lesson.txt --save ann.game", anns_keys)
    _ = output_of("play lesson.txt --save ben.game", bens_first_keys)
    _ = output_of("play lesson.txt --save ben.game", bens_last_keys)
    _ = output_of("play year9/copy.txt --save year9/cy.r.game", cys_keys)
    _ = output_of("play lesson.txt --save abe.game", abes_keys)
    expect output_of("class lesson.txt year9/cy.r.game ben.game abe.game ann.game")
      == class_legend + """
                  It was a dark and stormy night.
        class     2112111115121111114111111211113
        program   5311111312231524112123++1+41113
        surprise  P        C   P P  C   PP PP

        Place  Student  Result      Won  Lost  Right first time  Surprises
            1  ann      won          14     2               83%          2
            1  ben      won          15     3               83%          2
            3  cy.r     drew          9     9               51%          6
            -  abe      unfinished    5     1               91%          1

        The class's first guesses supplied 75% of the letters, and the program's 45%.

        Hardest words  Surprises
        dark                   4
        stormy                 3
        night.                 2
        It                     1
        and                    1

        """
  })
}

test "the class's report stops where its furthest game did, even inside a word" with scenarios {
  with_tool(() => {
    _ = output_of("play lesson.txt --save abe.game", abes_keys)
    expect output_of("class lesson.txt abe.game") == class_legend + """
                It was a dar
      class     111111111511
      program   531111131223
      surprise  P        C

      Place  Student  Result      Won  Lost  Right first time  Surprises
          -  abe      unfinished    5     1               91%          1

      The class's first guesses supplied 91% of the letters, and the program's 50%.

      Hardest words  Surprises
      dar                    1

      """
  })
}

test "the class's report draws the opening, and counts none of it" with scenarios {
  with_tool(() => {
    _ = output_of("play lesson.txt --given 3 --save ann.game", "gdark and cwrstormy night.")
    _ = output_of("play lesson.txt --given 3 --save ben.game", "lovdayrk and cr")
    _ = output_of("play lesson.txt --save ben.game", "rgs\tormy night,.")
    expect output_of("class lesson.txt ben.game ann.game") == class_legend + """
                It was a dark and stormy night.
      class              4121111114?11111111112
      program            2231524112123++1+41113
      surprise           C   P P  CC  PP PP

      Place  Student  Result  Won  Lost  Right first time  Surprises
          1  ann      won      12     1               90%          1
          2  ben      won      12     3               77%          3

      The class's first guesses supplied 84% of the letters, and the program's 36%.

      Hardest words  Surprises
      stormy                 3
      dark                   1

      """

    expect run_command("class lesson.txt ann.game --given 3").exit_code == 2
  })
}

test "places count only the letters that every finished game played" with scenarios {
  with_tool(() => {
    _ = output_of("play lesson.txt --given 3 --save ben.game", "dark and stormy night.")
    _ = output_of("play lesson.txt --save cy.game", "it was a dark and stormy nizqxght.")
    _ = output_of("play lesson.txt --save ann.game", "\t\t \t\t\t a dark and stormy night.")
    _ = output_of("play lesson.txt --given 6 --save abe.game", "dni")
    expect output_of("class lesson.txt cy.game ben.game abe.game ann.game") == class_legend + """
                It was a dark and stormy night.
      class     ??1???1111111111111111111111111
      program   5311111312231524112123++1+41113
      surprise  BC CCC       P P      PP PP

      Place  Student  Result      Won  Lost  Right first time  Surprises
          1  ann      won          15     5               83%          5
          1  ben      won          14     0              100%          0
          3  cy       won          17     1               96%          1
          -  abe      unfinished    2     0               50%          0
      Openings differ, so places count only the last 22 letters.

      The class's first guesses supplied 91% of the letters, and the program's 41%.

      Hardest words  Surprises
      was                    3
      It                     2
      night.                 1

      """

    expect output_of("class lesson.txt abe.game ann.game cy.game") == class_legend + """
                It was a dark and stormy night.
      class     ??1???1111111111111111111114111
      program   5311111312231524112123++1+41113
      surprise  BC CCC       P P      PP PPC

      Place  Student  Result      Won  Lost  Right first time  Surprises
          1  cy       won          17     1               96%          1
          2  ann      won          15     5               83%          5
          -  abe      unfinished    2     0               50%          0

      The class's first guesses supplied 89% of the letters, and the program's 43%.

      Hardest words  Surprises
      was                    3
      It                     2
      night.                 1

      """
  })
}

test "a class needs games that can be read, each with its own name" with scenarios {
  with_tool(() => {
    for file in ["ann.game", "year9/ann.old"] {
      _ = output_of("play lesson.txt --save {file}", "it")
    }

    expect run_command("class lesson.txt").exit_code == 2
    expect run_command("class lesson.txt ann.game ben.game")
      == refused(2, "ben.game: no such file or folder")

    expect run_command("class lesson.txt year9") == refused(2, "year9: it's a folder")
    for twin in ["ann.game", "year9/ann.old"] {
      expect run_command("class lesson.txt ann.game {twin}")
        == refused(1, "{twin}: another game already has the name ann")
    }
  })
}

test "a class's passage may be packed, and have its own training text" with scenarios {
  with_tool(() => {
    _ = output_of("play passage -t cats --save ann", passage)
    expect run_command("pack passage -t cats -o small").exit_code == 0
    result = run_command("class small ann --train cats")
    expect result.stdout.contains("1  ann      won")
    expect result == run_command("class -t cats passage ann")
  })
}
