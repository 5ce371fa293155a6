import random
import ./board { Puzzle }
import ./plays

test "no command makes the game panic" (commands: List<Command>) {
  var game = Game.new(:plain)
  for command in commands { expect not game.respond(command).is_empty() }
}

test "however the blanks are filled, the screen fits in 80 columns" (seed: u32) {
  var rng = random.new(seed), game = Game.new(:plain)
  _ = game.respond(:open(rng.between(1, levels.all.size)))
  for _ in 0..30 {
    // Undoing each fault lets the play reach the later beats.
    throw = rng.choice(game.board().tray()) else break
    lines = game.respond(:fill([throw]))
    expect lines.filter(line => line.size > 80) == []
    if game.board().rehearse().verdict is not :waiting { _ = game.respond(:undo) }
  }
}

fn typed(edit game: Game, line: Str) -> List<Text> {
  game.respond(commands.parse(line) else panic("not a command: {line}"))
}

fn solved_titles(edit game: Game) -> List<Text> {
  typed(edit game, "list").filter(line => line.ends_with("(solved)"))
}

test "no puzzle is solved at the start, or by a routine that doesn't win" {
  var game = Game.new(:plain)
  expect solved_titles(edit game) == []
  (level, throws, verdict) = each(
    (1, "3p", "Next blank"),
    (5, "3s", "Collision"),
    (1, "3 3p", "Not steady"),
    (2, "3p 3p 3 3", "Both are steady"),
  )
  _ = typed(edit game, "puzzle {level}")
  expect typed(edit game, throws).any(line => line.starts_with(verdict))
  expect solved_titles(edit game) == []
}

fn solve(edit game: Game, level: Int) -> List<Text> {
  puzzle = levels.all[level].puzzle
  var words = List<Text>()
  for turn, entry in solver.solutions(puzzle)[0].routine {
    if puzzle.given[turn] is none and entry is some(throw) { words.push(throw.notation()) }
  }

  _ = typed(edit game, "puzzle {level + 1}")
  typed(edit game, words.join(" "))
}

test "the jugglers bow when the last unsolved puzzle is won, and not before" {
  last = each(0, 5, 10)
  var game = Game.new(:plain)
  for level in 0..levels.all.size {
    if level != last { expect not solve(edit game, level).has(bow) }
  }

  expect solve(edit game, last).last() == bow
  expect not typed(edit game, "undo").has(bow)
  expect solved_titles(edit game).size == levels.all.size
}

// The model of a sitting keeps, for each puzzle, a stack of what its blanks have held. It's given
// lines as they're typed, and compared with what's printed.
type Pick = Int where 0 <= it <= 8

type Move =
  | fill(Pick, Pick?)
  | put(Pick, Pick)
  | empty(Pick)
  | pin(Pick)
  | unpin(Pick)
  | clear
  | undo
  | open(Pick)

data Blank { word: Text = "", is_pinned: Bool = false }

fn supply_word(puzzle: Puzzle, pick: Int) -> Text {
  puzzle.supply[pick % puzzle.supply.size].notation()
}

fn blank_addresses(puzzle: Puzzle) -> List<Text> {
  var addresses = List<Text>()
  for turn, entry in puzzle.given {
    if entry is none {
      addresses.push("{if turn % 2 == 0 { "a" } else { "b" }}{turn / 2 + 1}")
    }
  }

  addresses
}

// Returns the line to type, and what it asks the blanks to hold. That's none if they can't.
fn modeled(move: Move, puzzle: Puzzle, take held: List<Blank>) -> (Text, List<Blank>?) {
  addresses = blank_addresses(puzzle)
  match move {
    :fill(first, second) => {
      words = [some(first), second].filter_map(pick => pick).map(pick => supply_word(puzzle, pick))
      for word in words {
        at = held.find(Blank {}) else return (words.join(" "), none)
        held[at].word = word
      }

      (words.join(" "), held)
    }
    :put(blank, pick) => {
      at = blank % addresses.size
      held[at].word = supply_word(puzzle, pick)
      ("{addresses[at]} {held[at].word}", if held[at].is_pinned { none } else { held })
    }
    :empty(blank) => {
      at = blank % addresses.size
      held[at].word = ""
      ("clear {addresses[at]}", if held[at].is_pinned { none } else { held })
    }
    :pin(blank) => {
      at = blank % addresses.size
      held[at].is_pinned = true
      ("pin {addresses[at]}", if held[at].word == "" { none } else { held })
    }
    :unpin(blank) => {
      at = blank % addresses.size
      held[at].is_pinned = false
      ("unpin {addresses[at]}", held)
    }
    :clear => ("clear", held.map(blank => if blank.is_pinned { copy blank } else { Blank {} }))
    :undo => ("undo", none)
    :open(level) => ("puzzle {level + 1}", none)
  }
}

// What's left of the supply, or none if it doesn't have all of these.
fn left_over(puzzle: Puzzle, held: [Blank]) -> List<Text>? {
  var tray = puzzle.supply.map(throw => throw.notation())
  for blank in held {
    if blank.word != "" { _ = tray.remove(try tray.find(blank.word)) }
  }

  tray
}

// Reads what's between the brackets of both rows of throws, in reading order.
fn shown_in_blanks(screen: [Text]) -> List<Blank> {
  rows = screen.filter(line => line.starts_with("    throws"))
  var shown = List<Blank>()
  for column in 0..80 {
    for row in rows {
      if row.get(column) is some('[' | '<') {
        word = row[column + 1..column + 3].trim().replace("??", "")
        shown.push(Blank { word, is_pinned: row[column] == '<' })
      }
    }
  }

  shown
}

fn shown_in_tray(screen: [Text]) -> List<Text> {
  screen.filter_map(row => row.strip_prefix("Tray: ")).join("").words().map(word => copy word)
}

// Why clear alone is refused, or none if it isn't.
fn objection_to_clear(puzzle: Puzzle, held: [Blank]) -> Text? {
  if held.any(blank => blank.word != "" and not blank.is_pinned) { return none }
  address = blank_addresses(puzzle)[try held.find_where(blank => blank.is_pinned)]
  "Every throw of yours is pinned. To free one, name it, as in unpin {address}."
}

test "the blanks, the pins and the tray agree with a plain model of a sitting" (moves: List<Move>) {
  var game = Game.new(:plain), level = 0
  var stacks: List<List<List<Blank>>> =
    levels.all.map(each => [blank_addresses(each.puzzle).map(_ => Blank {})])
  for move in moves {
    if move is :open(other) { level = other }
    puzzle = levels.all[level].puzzle
    edit stack = stacks[level]
    (line, wanted) = modeled(move, puzzle, stack[stack.size - 1])
    objection = objection_to_clear(puzzle, stack[stack.size - 1])
    if move is :undo and stack.size > 1 { _ = stack.pop() }
    if wanted is some(held) and left_over(puzzle, held) is not none and stack.last() != held {
      stack.push(held)
    }

    answer = typed(edit game, line)
    screen = typed(edit game, "show")
    if move is :clear {
      expect answer.join("\n") == (objection else screen.join("\n"))
    }

    expect shown_in_blanks(screen) == stack[stack.size - 1]

    tray = left_over(puzzle, stack[stack.size - 1]) else panic("the model overdrew the tray")
    listed = shown_in_tray(screen)
    if tray.is_empty() {
      expect listed == ["empty"]
    } else {
      expect listed.sorted() == tray.sorted()
    }
  }
}

// Each thing that could truly be said against these throws, going by the screen alone.
fn true_objections(screen: [Text], words: [Text]) -> List<Text> {
  var objections = List<Text>()
  blanks = shown_in_blanks(screen).count(blank => blank.word == "")
  if blanks == 0 {
    objections.push("Every blank is filled. To change one, name it, as in a3 4p.")
  } else if words.size > blanks {
    objections.push("That's too many throws for {blanks.with_noun("blank", "blanks")}.")
  }

  for word in words {
    held = shown_in_tray(screen).count(each => each == word)
    if held == 0 {
      objections.push("There's no {word} in the tray.")
    } else if words.count(each => each == word) > held {
      objections.push("The tray has only {held.with_noun("copy", "copies")} of {word}.")
    }
  }

  objections
}

test "throws are refused just when there's a reason, and the reason is true" (seed: u32) {
  level = each(0..levels.all.size)
  var rng = random.new(seed), game = Game.new(:plain)
  _ = typed(edit game, "puzzle {level + 1}")
  for _ in 0..20 {
    words =
      List.filled_by(rng.between(1, 4), _ => supply_word(levels.all[level].puzzle, rng.below(9)))
    objections = true_objections(typed(edit game, "show"), words)
    answer = typed(edit game, words.join(" "))
    expect (answer.size == 1) == (objections.size > 0)
    if answer.size == 1 { expect objections.has(answer[0]) }
  }
}

test "typing just what the hints say wins every puzzle, from a wrong start, pinned or not" {
  level = each(0..levels.all.size)
  puzzle = levels.all[level].puzzle
  addresses = blank_addresses(puzzle)
  var game = Game.new(:plain)
  _ = typed(edit game, "puzzle {level + 1}")
  for at, address in addresses { _ = typed(edit game, "{address} {supply_word(puzzle, at)}") }
  pinned = addresses.first_items(each(0, addresses.size))
  for address in pinned { _ = typed(edit game, "pin {address}") }

  for _ in 0..2 * addresses.size + pinned.size {
    (_, some(line)) = typed(edit game, "hint")[0].lower_ascii().cut_text("type ") else break
    _ = typed(edit game, line)
  }

  expect typed(edit game, "hint") == ["This puzzle is solved already."]
  expect solved_titles(edit game).size == 1
}

test "pinning or unpinning changes nothing on the screen but that throw's brackets" (seed: u32) {
  var rng = random.new(seed), game = Game.new(:plain)
  _ = typed(edit game, "puzzle {rng.between(1, levels.all.size)}")
  for address in blank_addresses(game.board().puzzle) {
    throw = rng.choice(game.board().tray()) else panic("the tray has a throw for each blank")
    before = typed(edit game, "{address} {throw.notation()}")
    pinned = typed(edit game, "pin {address}")
    expect pinned.join("").count("<") == 1
    expect pinned.map(line => line.replace("<", "[").replace(">", "]")) == before
    expect typed(edit game, "unpin {address}") == before
  }
}

test "the screen shows the open puzzle, and the rehearsal of its own board" {
  level = each(0..levels.all.size)
  shown = levels.all[level]
  goal = shown.puzzle.goal
  var game = Game.new(:plain)
  _ = typed(edit game, "puzzle {level + 1}")
  for board in plays.boards_of(level).first_items(60) {
    var expected: List<Text> = ["", "Puzzle {level + 1} of 11: {shown.title}"]
    expected += commentary.goal_lines(goal)
      + ["Tip:  {shown.tip else panic("a built-in puzzle has a tip")}", ""]
    expected += chart.draw(board, board.rehearse(), :plain) + ["", commentary.tray_line(board)]
    expected += commentary.verdict_lines(goal, board.rehearse())
    expect game.change_to(board).first_items(expected.size) == expected
  }
}

test "a win offers the next puzzle, if there is one" {
  level = each(0..levels.all.size)
  var game = Game.new(:plain)
  expect (solve(edit game, level).last() == "Type next for the next puzzle.") == (level < 10)
}

test "a line with too many throws is told how many blanks there are" {
  var game = Game.new(:plain)
  _ = typed(edit game, "puzzle 5")
  expect typed(edit game, "1 3 3p 3s 4") == ["That's too many throws for 4 blanks."]
}

// Small puzzles that differ in one line each, and how each is won.
table Draft | body: Str | winning: Str {
  plain     | "clubs: 3 3\nswap: red lime\nann: _ 3\nben: 3 _\ntray: 2p 3 4p" | "4p 2p"
  new_tray  | "clubs: 3 3\nswap: red lime\nann: _ 3\nben: 3 _\ntray: 2p 4p 3" | "4p 2p"
  new_swap  | "clubs: 3 3\nswap: red\nann: _ 3\nben: 3 _\ntray: 2p 3 4p" | "4p 2p"
  new_row   | "clubs: 3 3\nswap: red lime\nann: _ _\nben: 3 _\ntray: 2p 3 4p" | "4p 3 2p"
  hopeless  | "clubs: 3 3\nswap: red lime\nann: _ 3\nben: 3 _\ntray: 3" | ""
}

type Name = one | two | three
data Written { name: Name, has_tip: Bool, draft: Draft }

fn Written.text(self) -> Text {
  "title: {@name.name}\n{if @has_tip { "tip: Look.\n" } else { "" }}{@draft.body}\n"
}

type Step = load(Written, Written?) | win(Name) | pin(Name) | clear(Name) | undo(Name)

// What's in a loaded puzzle's blanks. Only a1 is ever pinned, and it's the first in every draft.
type Stage = empty | filled | filled_and_pinned | only_pinned

table after(step: Step, stage: Stage) -> Stage {
  :win(_)   | :empty             => :filled
  :win(_)   | :only_pinned       => :filled_and_pinned
  :pin(_)   | :filled            => :filled_and_pinned
  :clear(_) | :filled            => :empty
  :clear(_) | :filled_and_pinned => :only_pinned
  _         | _                  => stage
}

// What the model knows of a loaded puzzle, with its stage at each point in its history.
data Shelved { written: Written, history: List<Stage> = [:empty], was_solved: Bool = false }

fn Shelved.stage(self) -> Stage { @history[@history.size - 1] }

fn load_both(edit game: Game, edit shelf: List<Shelved>, file: [Written]) {
  text = file.map(written => written.text()).join("")
  if file.any(written => written.draft is :hopeless)
      or Set.of(file.map(written => written.name)).size < file.size {
    before = game
    expect game.load(text) fails puzzle_file.Refusal.at_line(_, _)
    expect game == before
    return
  }

  var told = List<Text>()
  for written in file {
    if not shelf.any(kept => kept.written.name == written.name) { shelf.push(Shelved { written }) }
    place = shelf.find_where(kept => kept.written.name == written.name) else panic("it's there")
    told.push("Loaded puzzle {12 + place}: {written.name.name} (1 solution)")
    if shelf[place].written.draft != written.draft {
      shelf[place] = Shelved { written }
      told.push("Puzzle {12 + place} has changed, so it starts afresh.")
    }

    shelf[place].written = written
  }

  lines = game.load(text)
  first = shelf.find_where(kept => kept.written.name == file[0].name) else panic("it's there")
  expect lines == told + typed(edit game, "show")
  expect lines[told.size + 1].starts_with("Puzzle {12 + first} of")
}

fn play_both(edit game: Game, edit shelf: List<Shelved>, name: Name, step: Step) {
  place = shelf.find_where(kept => kept.written.name == name) else return
  edit kept = shelf[place]
  _ = typed(edit game, "puzzle {12 + place}")
  if step is :undo(_) {
    expect (typed(edit game, "undo") == ["There's nothing to undo."]) == (kept.history.size == 1)
    if kept.history.size > 1 { _ = kept.history.pop() }
    return
  }

  winning = kept.written.draft.winning
  _ = typed(edit game, match step {
    :win(_) => if kept.stage() is :only_pinned { winning.trim_prefix("4p ") } else { winning }
    :pin(_) => "pin a1"
    else => "clear"
  })

  next = after(step, kept.stage())
  if next != kept.stage() { kept.history.push(next) }
  if step is :win(_) { kept.was_solved = true }
}

test "loading and loading again agree with a plain model" (steps: List<Step>) {
  var game = Game.new(:plain), shelf = List<Shelved>()
  _ = typed(edit game, "3p")
  built_in = game.attempts
  for step in steps {
    match step {
      :load(first, second) =>
        load_both(edit game, edit shelf, [some(first), second].filter_map(each => each))
      :win(name) | :pin(name) | :clear(name) | :undo(name) =>
        play_both(edit game, edit shelf, name, step)
    }

    expect game.attempts[..11] == built_in
    listed = typed(edit game, "list")
    expect listed.size == 11 + shelf.size
    for place, kept in shelf {
      screen = typed(edit game, "puzzle {12 + place}")
      expect screen[1] == "Puzzle {12 + place} of {listed.size}: {kept.written.name.name}"
      expect screen.has("Tip:  Look.") == kept.written.has_tip
      expect screen.any(line => line.starts_with("Solved!"))
        == (kept.stage() is :filled | :filled_and_pinned)
      expect screen.join("").contains("<4p>") == (kept.stage() is :filled_and_pinned | :only_pinned)
      expect listed[11 + place].ends_with("(solved)") == kept.was_solved
    }
  }
}

test "a loaded puzzle counts toward the bow" {
  var game = Game.new(:plain)
  _ = game.load(Written { name: :one, has_tip: false, draft: :plain }.text())
  for level in 0..levels.all.size { expect not solve(edit game, level).has(bow) }
  _ = typed(edit game, "next")
  expect typed(edit game, "4p 2p").last() == bow

  _ = game.load(Written { name: :one, has_tip: false, draft: :new_tray }.text())
  expect not typed(edit game, "puzzle 1").has(bow)
}

test "a large count of solutions has no commas" {
  expect loaded_line(12, Entry { level: levels.all[0], solutions: 1200 })
    == "Loaded puzzle 12: Fair Trade (1200 solutions)"
}
