// Shows the open puzzle, and the list of them all.
part of game

const bow = "That's every puzzle. Ann and Ben take a bow, with each other's clubs."

pub fn Game.screen(self) -> List<Text> {
  claim result.size >= 2 and result[result.size - 2].starts_with("Solved!") == @board().wins()
  claim (result[result.size - 1] == bow)
    == (@board().wins() and every attempt in @attempts { attempt.was_solved })

  level = @levels[@current]
  goal = @board().puzzle.goal
  rehearsal = @board().rehearse()
  var lines: List<Text> = ["", "Puzzle {@current + 1} of {@levels.size}: {level.title}"]
  lines += commentary.goal_lines(goal)
  if level.tip is some(tip) { lines.push("Tip:  {tip}") }
  lines += [""] + chart.draw(@board(), rehearsal, @palette)
  lines += ["", commentary.tray_line(@board())]
  lines += commentary.verdict_lines(goal, rehearsal)
  match rehearsal.verdict {
    :waiting => {}
    :fault(_) | :unsteady(_) | :not_swapped(_) =>
      lines.push("Type undo or clear to try again, or hint if you're stuck.")
    :won => lines.push(@onward_line())
  }

  lines
}

fn Game.onward_line(self) -> Text {
  if @attempts.all(attempt => attempt.was_solved) {
    bow
  } else if @current + 1 < @attempts.size {
    "Type next for the next puzzle."
  } else {
    "Type list to see which puzzles are left."
  }
}

fn Game.list(self) -> List<Text> {
  claim result.size == @attempts.size and every position, attempt in @attempts {
    title = @levels[position].title
    result[position].ends_with(if attempt.was_solved { "{title} (solved)" } else { title })
  }

  // Whatever its title, a puzzle looks solved just when it is.
  claim every position, attempt in @attempts {
    result[position].lower_ascii().ends_with("(solved)") == attempt.was_solved
  }

  List.filled_by(@attempts.size, position => {
    cursor = if position == @current { ">" } else { " " }
    solved = if @attempts[position].was_solved { " (solved)" } else { "" }
    line = "{cursor}{"{position + 1}".pad_start(3)}  {@levels[position].title}{solved}"
    proof only_title_looks_solved(line, "{@levels[position].title}{solved}")
    line
  })
}

// The mark has no space in it, so it can't start before a title.
proof fn only_title_looks_solved(line: Str, title: Str) {
  require line.size > title.size, line.ends_with(title), line[line.size - title.size - 1] == ' '
  claim line.lower_ascii().ends_with("(solved)") == title.lower_ascii().ends_with("(solved)")
}
