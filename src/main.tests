// These tests run the real main on a simulated machine, for what it does as a process. Those of
// the game's answers are in end_to_end/, by subject.
import server/scenarios { becomes_true, run_command, start_command }
import ./end_to_end/output { played }

pub fn with_game(scene: fn()) { scenarios.run(main, autostart: false, scene) }

fn shown_on_terminal(variables: Str) -> Text {
  process = start_command(variables, has_terminal: true)
  process.type_text("quit\n")
  expect process.wait_for_exit(1s) == 0
  process.terminal_output()
}

test "it answers each line as it arrives, and quit ends it" with scenarios {
  with_game(() => {
    process = start_command("")
    expect becomes_true(1s, () => process.stdout().contains("Next blank, a1"))
    process.type_text("help\n")
    expect becomes_true(1s, () => process.stdout().contains("A steal:"))
    process.type_text("quit\n3p\n")
    expect process.wait_for_exit(1s) == 0
    expect process.stdout().ends_with("The clubs go back in the bag.\n")
  })
}

test "it takes no arguments" with scenarios {
  with_game(() => {
    expect run_command("--help").stdout.contains("A timing puzzle")
    expect run_command("3").exit_code == 2
  })
}

test "clubs are in color on a terminal, and the columns stay lined up" with scenarios {
  with_game(() => {
    expect shown_on_terminal("TERM=xterm-256color")
      .contains("\u{1b}[38;5;196mred \u{1b}[0m \u{1b}[38;5;178mgold")
    expect shown_on_terminal("TERM=xterm").contains("\u{1b}[91mred  to Ben _A\u{1b}[0m")
    expect not shown_on_terminal("TERM=xterm NO_COLOR=1").contains("\u{1b}")
    expect not played("").contains("\u{1b}")
  })
}
