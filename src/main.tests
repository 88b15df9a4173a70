// These run the real main on a simulated machine, and try what all the commands share.
import server/scenarios { CommandResult, read_file_bytes, run_command, write_file }
import ./commands/lesson { garbling, passage }
import ./commands/tool { refused, with_tool }

test "a teacher's training text replaces the built-in one" with scenarios {
  with_tool(() => {
    expect run_command("ranks - --train empty", input: "abab").stdout == "98 99 2 1\n"
    expect run_command("ranks - --train cats", input: "the cat").stdout.ends_with(" 1 1 1 1 1\n")
  })
}

test "input that can't be used is refused" with scenarios {
  with_tool(() => {
    write_file("latin", concat(["caf", [0xe9]]))
    expect run_command("ranks latin") == refused(1, "latin: this isn't text in UTF-8")
    expect run_command("ranks passage -t latin") == refused(1, "latin: this isn't text in UTF-8")
    expect run_command("ranks missing") == refused(2, "missing: no such file or folder")
    expect run_command("rebuild -", input: "1 0")
      == refused(1, "standard input: item 2 isn't a whole number from 1 to 1,112,064")
  })
}

test "a folder is called one, wherever a file is needed" with scenarios {
  command = each(
    "play lesson.txt --save",
    "play lesson.txt -t",
    "play",
    "class lesson.txt",
    "pack lesson.txt -o",
    "pack -o small",
    "unpack",
    "ranks",
    "rebuild",
  )

  with_tool(() => {
    expect run_command("{command} year9") == refused(2, "year9: it's a folder")
  })
}

test "nothing of a damaged file is printed or played" with scenarios {
  with_tool(() => {
    expect run_command("pack passage -o small").exit_code == 0
    var file = read_file_bytes("small") else panic("it was just saved")
    file[8] ^= 1
    write_file("small", file)
    for command in ["unpack", "play"] {
      expect run_command("{command} small", input: passage)
        == refused(1, "small: this packed passage is damaged or incomplete")
    }
  })
}

test "unpack and rebuild give control characters back as they were" with scenarios {
  with_tool(() => {
    expect run_command("rebuild -", input: "16 90 122 104 61 18 76 13 132 47 21 37 73 6 30\n")
      == CommandResult { stdout: garbling }

    expect run_command("pack - -o small", input: garbling).exit_code == 0
    expect run_command("unpack small") == CommandResult { stdout: garbling }
  })
}
