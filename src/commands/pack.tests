import codec
import server/scenarios { CommandResult, run_command, write_file }
import ./lesson { passage, story }
import ./tool { refused, with_tool }

test "a packed file unpacks to the passage" with scenarios {
  with_tool(() => {
    expect run_command("pack passage -o small").exit_code == 0
    expect run_command("unpack small") == CommandResult { stdout: passage }
    expect run_command("pack empty -o small")
      == CommandResult { stderr: "Packed 0 characters from 0 bytes into 13.\n" }

    expect run_command("unpack small") == CommandResult {}
  })
}

// If this fails, files that have been packed already no longer unpack. A change to the guesser, the
// codes or the built-in training text needs a new format version.
test "a file that version 1 packed still unpacks" with scenarios {
  hex = "894e4c01cf1c5790a27c03653591282e8af4ba615444790d88419a5d9c8a19414c82f65ac0"
  with_tool(() => {
    write_file("small", codec.from_hex(hex) else panic("that's hex"))
    expect run_command("unpack small").stdout
      == "“It’s a long way to the sea,” she said — and smiled.\n"
  })
}

test "packing says how well the passage was guessed" with scenarios {
  with_tool(() => {
    expect run_command("pack - -o small -t empty", input: "abab").stderr == """
      Packed 4 characters from 4 bytes into 18.
      The first guess was right 25% of the time, and the ranks take 10.00 bits each.

      """
  })
}

test "unpacking needs a packed file, and its training text" with scenarios {
  with_tool(() => {
    expect run_command("pack passage -o small -t cats").exit_code == 0
    expect run_command("unpack small -t cats") == CommandResult { stdout: passage }
    expect run_command("unpack small")
      == refused(1, "small: this needs the training text that it was packed with (see --train)")

    expect run_command("unpack passage") == refused(1, "passage: this isn't a packed passage")
  })
}

test "a file that was packed with the built-in training text needs that one" with scenarios {
  with_tool(() => {
    write_file("story.txt", story)
    write_file("cats.txt", "the cat sat. the cat ran. ")
    packing = run_command("pack story.txt -o story.nl")
    expect packing.exit_code == 0 and packing.stdout == ""
    expect packing.stderr.starts_with("Packed 118 characters")
    expect run_command("unpack story.nl") == CommandResult { stdout: story }
    expect run_command("unpack story.nl --train cats.txt")
      == refused(1, "story.nl: this needs the training text that it was packed with (see --train)")
  })
}
