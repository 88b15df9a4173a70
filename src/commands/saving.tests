// These follow the order of the saves: before the first key, before each frame, and when play
// stops.
import io
import tasks
import server/scenarios { read_file_bytes, run_command, start_command }
import ../played { spell }
import ./lesson { abes_keys, anns_keys }
import ./tool { expect_shown, open_screen, output_of, refused, screen_of, with_tool }

test "a game that can't be saved doesn't start" with scenarios {
  with_tool(() => {
    game = start_command("play lesson.txt --save year8/ann.game")
    expect game.wait_for_exit(5s) == 2 and game.stdout() == ""
    expect game.stderr() == "nextletter: year8/ann.game: no such file or folder\n"
  })
}

test "on a full disk, a game doesn't carry on, but a finished one still prints" with scenarios {
  with_tool(() => {
    report = output_of("play lesson.txt --save ann.game", anns_keys)
    _ = output_of("play lesson.txt --save abe.game", abes_keys)
    scenarios.main_host().edit_disk(disk => { disk.free_bytes = 0 })
    game = start_command("play lesson.txt --save abe.game")
    expect game.wait_for_exit(5s) == 2 and game.stdout() == ""
    expect output_of("play lesson.txt --save ann.game") == report
  })
}

test "a passage with nothing to guess still has a game" with scenarios {
  with_tool(() => {
    for _ in 0..2 {
      expect output_of("play empty --save game") == "No letters were played.\n"
    }

    expect read_file_bytes("game") is not none
  })
}

test "a finished game is kept, and then only prints its report" with scenarios {
  with_tool(() => {
    _ = output_of("play lesson.txt --save ann.game", anns_keys)

    // Its input is left open, so it would never end if it read keys.
    again = start_command("play lesson.txt --save ann.game")
    expect again.wait_for_exit(5s) == 0
    expect again.stdout() == run_command("play lesson.txt", input: anns_keys).stdout
  })
}

// A stalled or busy screen can keep the program from doing anything more before it ends. A kill
// stands for all such endings here.
test "whenever a game in a terminal ends, its file has all that the screen has shown" (
  picks: List<u8>,
  pause_ms: u8,
) with scenarios {
  keys = spell(picks.first_items(8), "\tthe xyz").char_list()
  with_tool(() => {
    unsaved = open_screen("cats -t cats")
    var screens: List<Text> = [screen_of(unsaved)]
    for key in keys {
      unsaved.type_text("{key}")
      _ = tasks.sleep(1s)
      screens.push(screen_of(unsaved))
    }

    scenarios.main_host().set_disk_fault(:slow(20ms))
    game = open_screen("cats -t cats --save game")
    for key in keys {
      game.type_text("{key}")
      _ = tasks.sleep(Duration.from_ms(pause_ms))
    }

    game.signal(:kill)
    shown = screens.find(screen_of(game)) else panic("saving changed the screen")
    expect screens[shown..].has(screen_of(open_screen("cats -t cats --save game")))
  })
}

test "on a slow disk, keys share their saves, so the screen keeps up" with scenarios {
  with_tool(() => {
    game = open_screen("lesson.txt --save game")
    scenarios.main_host().set_disk_fault(:slow(200ms))
    for key in "it was a dark and stormy".chars {
      game.type_text("{key}")
      _ = tasks.sleep(100ms)
    }

    expect screen_of(game).contains("It was a dark")
    expect_shown(game, "stormy_")
  })
}

test "a save that fails during play, at any step, is made up for by the next" with scenarios {
  step = each(0..8)
  with_tool(() => {
    game = open_screen("lesson.txt --save game")
    scenarios.main_host().edit_disk(disk => { disk.failing_changes = [step] })
    game.type_text("it")
    expect_shown(game, "It_")

    scenarios.main_host().edit_disk(disk => { disk.failing_changes = [] })
    game.type_text(" was")
    expect_shown(game, "It was_")
    game.signal(:kill)
    expect output_of("play lesson.txt --save game") == output_of("play lesson.txt", "it was")
  })
}

type Stop = key(Text) | signal(SignalKind) | end_of_input

fn Stop.send_to(self, game: scenarios.HostProcess) {
  match self {
    :key(key) => game.type_text(key)
    :signal(signal) => game.signal(signal)
    :end_of_input => game.close_input()
  }
}

test "however a game in a terminal stops, the next screen carries on from there" with scenarios {
  stop = each(
    Stop.key("\u{1b}"),
    :key("\u{3}"),
    :end_of_input,
    :signal(:int),
    :signal(:term),
    :signal(:hup),
    :signal(:quit),
  )

  with_tool(() => {
    game = open_screen("cats -t cats --save game", showing: "How does the passage begin?")
    game.type_text("t\tezy")
    expect_shown(game, "Not: z y")
    before = screen_of(game)
    stop.send_to(game)
    expect game.wait_for_exit(5s) == if stop is :signal(signal) { signal.exit_code() } else { 0 }
    expect screen_of(open_screen("cats -t cats --save game", showing: before)) == before
  })
}

test "a signal keeps the piped keys that have arrived whole" with scenarios {
  signal = each(SignalKind.int, :term, :hup, :quit)
  with_tool(() => {
    game = start_command("play cats -t cats --save game")
    game.type_bytes(concat(["thx", "é".bytes[..1]]))
    expect game.wait_for_exit(1s) is none
    game.signal(signal)
    expect game.wait_for_exit(5s) == signal.exit_code()
    expect output_of("play cats -t cats --save game", "e") == output_of("play cats -t cats", "thxe")
  })
}

test "piped keys that are refused don't change the game" with scenarios {
  with_tool(() => {
    report = output_of("play cats -t cats --save game", "th")
    expect run_command("play cats -t cats --save game", input: concat(["e c", "é".bytes[..1]]))
      == refused(1, "standard input: this isn't text in UTF-8")

    expect output_of("play cats -t cats --save game") == report
  })
}

fn move_folder() {
  scenarios.main_host().run_function(() => {
    io.rename("year9", "moved") catch e { panic("{e}") }
  })
}

test "a game whose folder has gone still prints its report" with scenarios {
  with_tool(() => {
    game = start_command("play lesson.txt --save year9/game")
    expect game.wait_for_exit(1s) is none
    move_folder()
    game.type_text(anns_keys)
    game.close_input()
    expect game.wait_for_exit(5s) == 2
    expect game.stdout() == run_command("play lesson.txt", input: anns_keys).stdout
    expect game.stderr()
      == "nextletter: the game wasn't saved: year9/game: no such file or folder\n"
  })
}

type Mishap = moved_folder | full_disk | failing_disk | other_sitting

test "whatever spoils the last save, and however play ends, the report is printed" with scenarios {
  mishap = each(Mishap.all)
  (stop, keys) = each(
    (Stop.key("ght."), "night."),
    (:key("\u{1b}"), "ni"),
    (:end_of_input, "ni"),
    (:signal(:term), "ni"),
  )

  with_tool(() => {
    arguments = "lesson.txt -t other.txt --given 6"
    game = open_screen(
      "{arguments} --save year9/game",
      showing: "What comes next?",
      has_piped_output: true,
    )
    match mishap {
      :moved_folder => move_folder()
      :full_disk => scenarios.main_host().set_disk_fault(:full)
      :failing_disk => scenarios.main_host().set_disk_fault(:error)
      :other_sitting => _ = output_of("play {arguments} --save year9/game", "x")
    }

    game.type_text("ni")
    expect_shown(game, "ni_")
    stop.send_to(game)
    expect game.wait_for_exit(5s) == 2
    expect game.stdout() == run_command("play {arguments}", input: keys).stdout
    expect game.terminal_output().contains("nextletter: the game wasn't saved: year9/game")
  })
}

test "a game that wasn't saved says so even if nobody is reading the report" with scenarios {
  with_tool(() => {
    game = start_command("play lesson.txt --save year9/game")
    expect game.wait_for_exit(1s) is none
    move_folder()
    game.close_output()
    game.close_input()
    expect game.wait_for_exit(5s) == 2 and game.stderr().contains("the game wasn't saved")
  })
}
