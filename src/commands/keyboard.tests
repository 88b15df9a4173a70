import server/scenarios { run_command, start_command, write_file }
import ./lesson { stormy }
import ./tool { open_screen, with_tool }

test "a game in a terminal ends at the last letter, at Esc or at Ctrl-C" with scenarios {
  (keys, rebuilt) = each(("the\tcat", "the cat"), ("the c\u{1b}", "the c"), ("t\u{3}", "t"))
  with_tool(() => {
    write_file("lesson", "the cat")
    game = open_screen("lesson -t cats", showing: "How does the passage begin?")
    game.type_text(keys)
    expect game.wait_for_exit(5s) == 0
    expect game.terminal_output().lines().last() == rebuilt
  })
}

test "a piped game ends at its last letter, though the pipe stays open" with scenarios {
  with_tool(() => {
    game = start_command("play lesson.txt")
    game.type_text(stormy)
    expect game.wait_for_exit(1s) == 0 and game.stdout().ends_with(stormy)
  })
}

test "however piped keys arrive, and whatever follows the last, the game ends there" (
  cuts: List<u8>,
  after: List<u8>,
  is_saved: Bool,
) with scenarios {
  keys = "ωth\t 猫👍càt sat."
  arguments = "cats -t empty{if is_saved { " --save game" } else { "" }}"
  with_tool(() => {
    game = start_command("play {arguments}")
    var sent = 0
    for cut in cuts.first_items(8).map(pick => Int(pick) % keys.size).sorted() {
      if cut > sent { game.type_bytes(keys.bytes[sent..cut]) }
      sent = cut
      expect game.wait_for_exit(1s) is none
    }

    game.type_bytes(concat([keys.bytes[sent..], after]))
    expect game.wait_for_exit(1s) == 0 and game.stderr() == ""
    expect game.stdout() == run_command("play cats -t empty", input: keys).stdout
    if is_saved {
      expect run_command("play {arguments}").stdout == game.stdout()
    }
  })
}

test "a passage with nothing to guess waits for no keys" with scenarios {
  save = each("", " --save game")
  with_tool(() => {
    expect start_command("play empty{save}").wait_for_exit(1s) == 0
  })
}
