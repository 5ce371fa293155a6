import random

test "no command makes the game panic" (commands: List<Command>) {
  var game = Game.new(:plain)
  for command in commands { expect not game.respond(command).is_empty() }
}

test "however the blanks are filled, the screen fits in 80 columns" (seed: u32) {
  var rng = random.new(seed), game = Game.new(:plain)
  _ = game.respond(:open(rng.between(1, levels.all.size)))
  for _ in 0..30 {
    // Undoing each fault lets the play reach the later beats.
    throw = rng.choice(game.board().tray()) else break
    lines = game.respond(:fill([throw]))
    expect lines.filter(line => line.size > 80) == []
    if game.board().rehearse().verdict is not :waiting { _ = game.respond(:undo) }
  }
}
