import ./jugglers { Pattern }
import ./levels
import ./plays
import ./rehearsal { Goal }

// Draws a level with these throws in its first blanks.
fn drawn(level: Int, words: Str) -> Text {
  var board = Board.new(levels.all[level - 1].puzzle)
  for entry in levels.parse_entries(words) {
    board.set(board.first_blank() else panic("no blank is left"), entry)
  }

  draw(board, board.rehearse(), :plain).join("\n")
}

test "clubs are followed as far as the first blank" {
  expect drawn(5, "4 3p") == """
    Beat         1    2    3    4    5  | 6    7    8
    Hand         R    L    R    L    R  | L    R    L
    Ann catches red  gold pink blue red |gold  .    .
        throws  [4 ]  4    4    4    0  |
    Ben catches blue lime teal  .    .  | .    .    .
        throws  [3p] [??]  3   [  ]  3  |

    red  to Ben _A_.--'''''''''''--._A
    gold        ---.._A_.--'''''''''''--._A
    pink        --------.._A
    blue        _B_..--------.._A
    lime        ---.._B
    teal        --------.._B
    """
}

test "a steal cuts a flight short" {
  expect drawn(5, "4 3p 3 3s") == """
    Beat         1    2    3    4    5  | 6    7    8
    Hand         R    L    R    L    R  | L    R    L
    Ann catches red  gold pink blue  .  |gold pink blue
        throws  [4 ]  4    4    4    0  |
    Ben catches blue lime teal red  lime|teal red  lime
        throws  [3p] [3 ]  3   [3s]  3  |

    red  to Ben _A_.--''''''''''B*..--------.._B
    gold        ---.._A_.--'''''''''''--._A
    pink        --------.._A_.--'''''''''''--._A
    blue        _B_..--------.._A_.--'''''''''''--._A
    lime        ---.._B_..--------.._B_..--------.._B
    teal        --------.._B_..--------.._B
    """
}

test "a collision is marked in the table and in both clubs' flights" {
  expect drawn(5, "3s") == """
    Beat         1    2    3    4    5  | 6    7    8
    Hand         R    L    R    L    R  | L    R    L
    Ann catches BANG gold pink  .    .  | .    .    .
        throws  [3s]  4    4    4    0  |
                ^^^^
    Ben catches blue  .   teal  .    .  | .    .    .
        throws  [??] [  ]  3   [  ]  3  |

    red  to Ben _A!
    gold        ---.._A
    pink        --------.._A
    blue        _B
    lime        -A*!
    teal        --------.._B
    """
}

test "clubs that are stolen into a collision don't also collide in the partner's hand" {
  lines = drawn(9, "5p 4p 3 4 0 4s").lines()
  expect lines[2] == "Ann catches red  gold pink rust BANG  .  |pink  .    .    ."
  expect lines[5] == "Ben catches blue lime teal  .    .    .  |teal rust  .    ."
}

test "an unsteady ending is marked after the bar" {
  expect drawn(3, "4 3 3p 4p").lines()[2..7].join("\n") == """
    Ann catches red  gold pink red |gold  .   pink blue
        throws   3    3   [4 ] [3p]|
                                         ^^^^
    Ben catches blue lime teal blue|lime teal red   .
        throws   3    3   [3 ] [4p]|
    """
}

test "a drop is marked on the club that's dropped, and no other" {
  expect drawn(9, "0").lines()[8..].join("\n") == """
    red  to Ben _A!
    gold        ''--._A
    pink        '''''''--._A
    rust to Ben -'''''''''''--._A
    blue to Ann _B
    lime        ---.._B
    teal        --------.._B
    """
}

test "a high throw stays at the top of its arc" {
  expect drawn(11, "4p").lines()[11] == "blue to Ann _B_.--''''''''''''''''--._B"
}

// The tests below read a picture as a player would, and compare it with the rehearsal, which is
// proved. They find their own way around it, and call none of the chart's helpers.

// A beat's four characters in a row of the table.
fn cell(row: Str, beat: Int) -> Text {
  start = 7 + 5 * beat
  row.pad_end(start + 4)[start..start + 4].trim()
}

fn expected_catch(rehearsal: Rehearsal, hand: Hand) -> Text {
  var clubs = rehearsal.thrown.filter(flight => flight.from == hand).map(flight => flight.club)
  for flight in rehearsal.air.flights {
    end = if blamed(rehearsal).has(flight.club) { rehearsal.air.hand() } else { flight.to }
    if end == hand { clubs.push(flight.club) }
  }

  if clubs.size > 1 { "BANG" } else { clubs.first()?.name else "." }
}

fn expected_throw(board: Board, turn: Int) -> Text {
  entry = board.routine.get(turn) else return ""
  throw = entry else return if board.routine[..turn].has(none) { "[]" } else { "[??]" }
  if board.puzzle.given[turn] is none { "[{throw.notation()}]" } else { throw.notation() }
}

fn blamed(rehearsal: Rehearsal) -> List<Club> {
  match rehearsal.verdict {
    :fault(:collision(clubs)) => clubs
    :fault(:dropped(club)) => [club]
    else => []
  }
}

fn expect_true_table(board: Board, rehearsal: Rehearsal, table: [Text]) {
  rows = table.filter(row => not row.ends_with("^^^^"))
  expect rows.size == 6 and rows.all(row => row.find('|') == 11 + 5 * (board.routine.size / 2))

  last = rows[0].replace("|", " ").words().count() - 1
  expect rehearsal.air.flights.all(flight => flight.to.beat <= last)
  for beat in 1..=last {
    expect cell(rows[0], beat) == "{beat}"
    expect cell(rows[1], beat) == if beat % 2 == 1 { "R" } else { "L" }
    for who, juggler in Juggler.all {
      expect cell(rows[2 + 2 * who], beat) == expected_catch(rehearsal, Hand { juggler, beat })
      expect cell(rows[3 + 2 * who], beat).replace(" ", "")
        == expected_throw(board, 2 * (beat - 1) + who)
    }
  }

  var underlined = List<Hand>()
  for at, row in table {
    for beat in 1..=last {
      juggler = if table[max(at - 2, 0)].starts_with("Ann") { Juggler.ann } else { :ben }
      if cell(row, beat) == "^^^^" { underlined.push(Hand { juggler, beat }) }
    }
  }

  match rehearsal.verdict {
    :fault(_) => expect underlined == [rehearsal.air.hand()]
    :unsteady(hand) => expect underlined == [hand]
    else => expect underlined == []
  }
}

// Lists a lane's catches with their beats, as in "A1 B4* B7!".
fn read_lane(lane: Str) -> Text {
  var catches = ""
  for column in 12..lane.size {
    mark = lane[column..column + 1]
    match mark {
      "A" | "B" => {
        expect column % 5 == 3
        catches.add(" {mark}{(column - 8) / 5}")
      }
      "*" | "!" => catches.add(mark)
      else => expect "_.-'".contains(mark)
    }
  }

  catches
}

fn catch_word(hand: Hand, is_stolen: Bool) -> Text {
  " {if hand.juggler is :ann { "A" } else { "B" }}{hand.beat}{if is_stolen { "*" } else { "" }}"
}

fn expected_lane(board: Board, rehearsal: Rehearsal, last: Flight) -> Text {
  var catches = ""
  for flight in rehearsal.thrown.filter(flight => flight.club == last.club) {
    catches.add(catch_word(flight.from, board.routine[flight.from.turn()] is some(:steal(_))))
  }

  if not blamed(rehearsal).has(last.club) { return catches + catch_word(last.to, false) }
  hand = rehearsal.air.hand()
  catches + catch_word(hand, hand.juggler != last.to.juggler) + "!"
}

// Each catch in the table has a flight that ends there, and each flight's end is in the table.
fn expect_halves_agree(table: [Text], lanes: [Text]) {
  for row in table.filter(row => row.contains("catches")) {
    for beat in 1..=(row.size - 8) / 5 {
      landing = lanes.filter(lane => lane.get(8 + 5 * beat) == row[0])
      expect cell(row, beat) == match landing {
        [] => "."
        [lane] => lane[..4].trim()
        else => "BANG"
      }
    }
  }
}

fn expect_true_picture(board: Board) {
  rehearsal = board.rehearse()
  picture = draw(board, rehearsal, :plain)
  gap = picture.find("") else panic("a blank line follows the table")
  expect_true_table(board, rehearsal, picture[..gap])

  lanes = picture[gap + 1..]
  expect_halves_agree(picture[..gap], lanes)
  expect lanes.size == rehearsal.air.flights.size
  for at, flight in rehearsal.air.flights {
    club = flight.club
    errand = if club.first_owner is :ann { " to Ben" } else { " to Ann" }
    label = club.name.pad_end(4) + if board.puzzle.goal.named.has(club) { errand } else { "" }
    expect lanes[at].starts_with(label.pad_end(12))
    expect read_lane(lanes[at]) == expected_lane(board, rehearsal, flight)
  }
}

test "every rehearsal of every puzzle is drawn truly" {
  for board in plays.boards_of(each(0..levels.all.size)) { expect_true_picture(board) }
}

// The puzzles have no long tables, no high throws and only some of the patterns.
test "any long routine is drawn truly" (pattern: Pattern, named: Club, seed: u32) {
  growth = plays.Growth { tries: 100, throws_per_try: 1, highest: 9, max_beats: none }
  for board in plays.random_boards(Goal { pattern, named: [named] }, seed, growth) {
    expect_true_picture(board)
  }
}

test "each club keeps a color of its own, and color changes nothing else" {
  palette = each(ColorSupport.ansi16, :ansi256, :true_color)
  expect Set.of(Club.all.map(club => paint("", club, palette))).size == Club.all.size

  board = plays.boards_of(10).max_by(board => board.rehearse().thrown.size) else panic("no board")
  plain = draw(board, board.rehearse(), :plain)
  for at, line in draw(board, board.rehearse(), palette) {
    var bare = line
    for club in Club.all {
      (start, _) = paint("|", club, palette).cut('|')
      expect line.count(start + club.name) == plain[at].count(club.name)
      bare = bare.replace(start, "")
    }

    expect bare.replace("\u{1b}[0m", "").trim_end() == plain[at]
  }
}
