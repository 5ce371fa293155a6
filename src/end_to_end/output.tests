// Plays the game for a test, and returns what it prints, whole or cut down.
import server/scenarios { run_command }

// How the screen ends when a puzzle is won, and there's another after it.
pub const solved = """
  Solved! The clubs have changed owners, and both jugglers are steady.
  Type next for the next puzzle.

  """

// Returns all that the game prints for this input.
pub fn played(input: [u8]) -> Text {
  outcome = run_command("", input: input)
  expect outcome.exit_code == 0 and outcome.stderr == ""
  outcome.stdout
}

pub fn last_line(input: [u8]) -> Text {
  played(input).lines().last() else panic("nothing was printed")
}

// What the game says after its opening screen, apart from the empty lines, goals and charts.
pub fn screens_without_charts(input: Str) -> Text {
  var lines = List<Text>(), is_left_out = false
  for line in played(input).trim_prefix(played("")).lines() {
    if line.is_empty() or line.starts_with("Tip:") or line.starts_with("Tray:") {
      is_left_out = false
    }

    if line.starts_with("Goal:") or line.starts_with("Beat ") or line.starts_with("red ") {
      is_left_out = true
    }

    if not is_left_out and not line.is_empty() { lines.push(line) }
  }

  lines.join("\n")
}

// What the game says after its opening screen. Each drawing is cut down to one line, which has
// Ann's throws and then Ben's.
pub fn screens_as_throws(input: Str) -> Text {
  var lines = List<Text>(), rows = List<Text>(), is_drawing = false
  for line in played(input).trim_prefix(played("")).lines() {
    if line.is_empty() { is_drawing = true }
    if not is_drawing { lines.push(line) }
    if line.strip_prefix("    throws") is some(row) {
      rows.push(row.trim().trim_suffix("|").trim())
    }

    if ["Next blank", "Type "].any(last => line.starts_with(last)) {
      lines.push(replace(edit rows, []).join(" / "))
      is_drawing = false
    }
  }

  lines.join("\n")
}
