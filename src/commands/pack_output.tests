import file_details
import server/scenarios {
  CommandResult, check_all_or_nothing, read_file, read_file_bytes, run_command, start_command,
  write_file,
}
import ./lesson { anns_keys, passage }
import ./tool { output_of, refused, with_tool }

fn not_replaced(name: Str) -> CommandResult {
  refused(1, "{name}: this isn't a packed file, so --out can't replace it")
}

test "packing doesn't replace the passage or the training text" with scenarios {
  with_tool(() => {
    for name in ["passage", "cats"] {
      expect run_command("pack passage -t cats -o ./{name}")
        == refused(1, "{name}: this is an input, so --out can't replace it")
    }

    expect read_file("passage") == passage and read_file("cats") == "the cat sat. "
  })
}

test "packing doesn't replace a saved game or another passage" with scenarios {
  name = each("ben.game", "other.txt")
  with_tool(() => {
    _ = output_of("play lesson.txt --given 3 --save ben.game", "dark and stormy night.")
    before = read_file_bytes(name)
    expect run_command("pack lesson.txt -o {name}") == not_replaced(name)
    expect read_file_bytes(name) == before
  })
}

test "packing replaces a file exactly if it's empty or begins as a packed one does" (
  pick: u8,
  rest: List<u8>,
) with scenarios {
  packed_start: [u8] = [0x89, 'N', 'L']
  contents = concat([packed_start[..Int(pick) % 4], rest])
  with_tool(() => {
    write_file("there", contents)
    result = run_command("pack cats -t empty -o there")
    if contents.is_empty() or contents.starts_with(packed_start) {
      expect result.exit_code == 0
      expect run_command("unpack there -t empty").stdout == "the cat sat. "
    } else {
      expect result == not_replaced("there") and read_file_bytes("there") == contents
    }
  })
}

test "packing doesn't replace a file that it can't read" with scenarios {
  with_tool(() => {
    scenarios.main_host().run_function(() => {
      file_details.chmod("cats", 0o200) catch e { panic("{e}") }
    })

    expect run_command("pack passage -o cats") == refused(2, "cats: access is denied")
    expect read_file("cats") == "the cat sat. "
  })
}

test "packing doesn't replace a game that was saved while it read its passage" with scenarios {
  with_tool(() => {
    packing = start_command("pack - -o game")
    expect packing.wait_for_exit(1s) is none
    report = output_of("play lesson.txt --save game", anns_keys)
    packing.close_input()
    expect packing.wait_for_exit(5s) == 1
    expect output_of("play lesson.txt --save game") == report
  })
}

test "whatever fails, a packed file is saved whole or not at all" with scenarios {
  with_tool(() => check_all_or_nothing("pack passage -t cats -o small"))
}
