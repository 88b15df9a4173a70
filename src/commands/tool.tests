// Runs the real main on a simulated machine, for the commands' tests.
import extra/tui
import server/scenarios { CommandResult, becomes_true, run_command, start_command }
import ../main
import ./lesson { passage, stormy }

pub fn with_tool(scene: fn()) {
  files: [(Str, [u8])] = [
    ("passage", passage),
    ("cats", "the cat sat. "),
    ("empty", ""),
    ("lesson.txt", stormy),
    ("year9/copy.txt", stormy),
    ("other.txt", "It was a dark and stormy light.\n"),
  ]

  scenarios.run(main.main, autostart: false, files: files, scene)
}

// Runs a command that has to succeed without a message.
pub fn output_of(arguments: Str, input: Str = "") -> Text {
  result = run_command(arguments, input: input)
  expect result.exit_code == 0 and result.stderr == ""
  result.stdout
}

pub fn refused(exit_code: u8, message: Str) -> CommandResult {
  CommandResult { exit_code, stderr: "nextletter: {message}\n" }
}

// Starts a game in a terminal, and waits until its screen has this text.
pub fn open_screen(
  arguments: Str,
  showing: Str = "Revealed:",
  has_piped_output: Bool = false,
) -> scenarios.HostProcess {
  game = start_command("play {arguments}", has_piped_output: has_piped_output, has_terminal: true)
  expect_shown(game, showing)
  game
}

pub fn expect_shown(game: scenarios.HostProcess, text: Str) {
  expect becomes_true(1s, () => screen_of(game).contains(text))
}

pub fn screen_of(game: scenarios.HostProcess) -> Text {
  var pane = tui.Pane.new(80, 24, 0)
  _ = pane.push(game.terminal_output().bytes)
  pane.frame(0).text()
}
