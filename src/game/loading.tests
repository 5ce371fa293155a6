// A plain model of loading, which keeps a shelf of the puzzles that have been loaded.
import ./player { solve, typed }

// Small puzzles that differ in one line each, and how each is won.
table Draft | body: Str | winning: Str {
  plain     | "clubs: 3 3\nswap: red lime\nann: _ 3\nben: 3 _\ntray: 2p 3 4p" | "4p 2p"
  new_tray  | "clubs: 3 3\nswap: red lime\nann: _ 3\nben: 3 _\ntray: 2p 4p 3" | "4p 2p"
  new_swap  | "clubs: 3 3\nswap: red\nann: _ 3\nben: 3 _\ntray: 2p 3 4p" | "4p 2p"
  new_row   | "clubs: 3 3\nswap: red lime\nann: _ _\nben: 3 _\ntray: 2p 3 4p" | "4p 3 2p"
  hopeless  | "clubs: 3 3\nswap: red lime\nann: _ 3\nben: 3 _\ntray: 3" | ""
}

type Name = one | two | three
data Written { name: Name, has_tip: Bool, draft: Draft }

fn Written.text(self) -> Text {
  "title: {@name.name}\n{if @has_tip { "tip: Look.\n" } else { "" }}{@draft.body}\n"
}

type Step = load(Written, Written?) | win(Name) | pin(Name) | clear(Name) | undo(Name)

// What's in a loaded puzzle's blanks. Only a1 is ever pinned, and it's the first in every draft.
type Stage = empty | filled | filled_and_pinned | only_pinned

table after(step: Step, stage: Stage) -> Stage {
  :win(_)   | :empty             => :filled
  :win(_)   | :only_pinned       => :filled_and_pinned
  :pin(_)   | :filled            => :filled_and_pinned
  :clear(_) | :filled            => :empty
  :clear(_) | :filled_and_pinned => :only_pinned
  _         | _                  => stage
}

// What the model knows of a loaded puzzle, with its stage at each point in its history.
data Shelved { written: Written, history: List<Stage> = [:empty], was_solved: Bool = false }

fn Shelved.stage(self) -> Stage { @history[@history.size - 1] }

fn load_both(edit game: Game, edit shelf: List<Shelved>, file: [Written]) {
  text = file.map(written => written.text()).join("")
  if file.any(written => written.draft is :hopeless)
      or Set.of(file.map(written => written.name)).size < file.size {
    before = game
    expect game.load(text) fails puzzle_file.Refusal.at_line(_, _)
    expect game == before
    return
  }

  var told = List<Text>()
  for written in file {
    if not shelf.any(kept => kept.written.name == written.name) { shelf.push(Shelved { written }) }
    place = shelf.find_where(kept => kept.written.name == written.name) else panic("it's there")
    told.push("Loaded puzzle {12 + place}: {written.name.name} (1 solution)")
    if shelf[place].written.draft != written.draft {
      shelf[place] = Shelved { written }
      told.push("Puzzle {12 + place} has changed, so it starts afresh.")
    }

    shelf[place].written = written
  }

  lines = game.load(text)
  first = shelf.find_where(kept => kept.written.name == file[0].name) else panic("it's there")
  expect lines == told + typed(edit game, "show")
  expect lines[told.size + 1].starts_with("Puzzle {12 + first} of")
}

fn play_both(edit game: Game, edit shelf: List<Shelved>, name: Name, step: Step) {
  place = shelf.find_where(kept => kept.written.name == name) else return
  edit kept = shelf[place]
  _ = typed(edit game, "puzzle {12 + place}")
  if step is :undo(_) {
    expect (typed(edit game, "undo") == ["There's nothing to undo."]) == (kept.history.size == 1)
    if kept.history.size > 1 { _ = kept.history.pop() }
    return
  }

  winning = kept.written.draft.winning
  _ = typed(edit game, match step {
    :win(_) => if kept.stage() is :only_pinned { winning.trim_prefix("4p ") } else { winning }
    :pin(_) => "pin a1"
    else => "clear"
  })

  next = after(step, kept.stage())
  if next != kept.stage() { kept.history.push(next) }
  if step is :win(_) { kept.was_solved = true }
}

test "loading and loading again agree with a plain model" (steps: List<Step>) {
  var game = Game.new(:plain), shelf = List<Shelved>()
  _ = typed(edit game, "3p")
  built_in = game.attempts
  for step in steps {
    match step {
      :load(first, second) =>
        load_both(edit game, edit shelf, [some(first), second].filter_map(each => each))
      :win(name) | :pin(name) | :clear(name) | :undo(name) =>
        play_both(edit game, edit shelf, name, step)
    }

    expect game.attempts[..11] == built_in
    listed = typed(edit game, "list")
    expect listed.size == 11 + shelf.size
    for place, kept in shelf {
      screen = typed(edit game, "puzzle {12 + place}")
      expect screen[1] == "Puzzle {12 + place} of {listed.size}: {kept.written.name.name}"
      expect screen.has("Tip:  Look.") == kept.written.has_tip
      expect screen.any(line => line.starts_with("Solved!"))
        == (kept.stage() is :filled | :filled_and_pinned)
      expect screen.join("").contains("<4p>") == (kept.stage() is :filled_and_pinned | :only_pinned)
      expect listed[11 + place].ends_with("(solved)") == kept.was_solved
    }
  }
}

test "a loaded puzzle counts toward the bow" {
  var game = Game.new(:plain)
  _ = game.load(Written { name: :one, has_tip: false, draft: :plain }.text())
  for level in 0..levels.all.size { expect not solve(edit game, level).has(bow) }
  _ = typed(edit game, "next")
  expect typed(edit game, "4p 2p").last() == bow

  _ = game.load(Written { name: :one, has_tip: false, draft: :new_tray }.text())
  expect not typed(edit game, "puzzle 1").has(bow)
}

test "a large count of solutions has no commas" {
  expect loaded_line(12, Entry { level: levels.all[0], solutions: 1200 })
    == "Loaded puzzle 12: Fair Trade (1200 solutions)"
}
