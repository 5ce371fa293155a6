// Draws a board as a table of beats, with each club's flights below it in the same columns.
import colors { ColorSupport }
import ./air { Flight }
import ./board { Board }
import ./jugglers { Club, Hand, Juggler }
import ./paint { paint }
import ./rehearsal { Rehearsal }
import ./rulebook

const label_width = 12
const beat_width = 5  // A cell has four characters, and then a gap.

type Chart { board: read Board, rehearsal: read Rehearsal, last_beat: Int, palette: ColorSupport }
  claim @rehearsal.is_of(@board.puzzle.goal.pattern, @board.routine)

// Whether the rulebook has this hand catch this club or, past where the rehearsal stopped, has the
// club due in it. A club that reaches the hand at fault goes no further.
spec fn Chart.reaches(self, club: Club, hand: Hand) -> Bool {
  pattern = @board.puzzle.goal.pattern
  turn = rulebook.turn_of(hand.juggler, hand.beat)
  stop = @rehearsal.air.turn
  if turn < stop or (turn == stop and @rehearsal.verdict is :fault(_)) {
    return rulebook.catches(club, pattern, @board.routine, turn)
  }

  if @rehearsal.verdict is :fault(_) and rulebook.catches(club, pattern, @board.routine, stop) {
    return false
  }

  rulebook.is_in_play(club, pattern)
    and rulebook.lands(rulebook.course_after(club, pattern, @board.routine, stop), turn)
}

pub fn draw(board: Board, rehearsal: Rehearsal, palette: ColorSupport) -> List<Text> {
  proved require rehearsal.is_of(board.puzzle.goal.pattern, board.routine)

  chart = Chart { board, rehearsal, last_beat: last_beat(board, rehearsal), palette }
  chart.table() + [""] + rehearsal.air.flights.map(flight => chart.lane(flight.club))
}

// The chart runs on past the table, to show the beats of the steady pattern and every landing.
fn last_beat(board: Board, rehearsal: Rehearsal) -> Int {
  pattern = board.puzzle.goal.pattern
  var last = board.puzzle.beats() + max(pattern.ann, pattern.ben)
  for flight in rehearsal.air.flights { last = max(last, flight.to.beat) }
  last
}

fn Chart.table(self) -> List<Text> {
  var lines: List<Text> = [
    @row("Beat", beat => " {beat}"),
    @row("Hand", beat => " {Hand { juggler: :ann, beat }.side()[..1].upper_ascii()}"),
  ]

  for juggler in Juggler.all {
    lines.push(@row("{juggler.title} catches", beat => @catch_cell(Hand { juggler, beat })))
    lines.push(@row("    throws", beat => @throw_cell(Hand { juggler, beat })))
    if @hand_in_trouble() is some(hand) and hand.juggler == juggler {
      lines.push(" ".repeat(label_width + (hand.beat - 1) * beat_width) + "^^^^")
    }
  }

  lines
}

// A bar marks the end of the table.
fn Chart.row(self, label: Str, cell: fn(Int) -> Text) -> Text {
  var line = label.pad_end(label_width)
  for beat in 1..=@last_beat {
    line.add(cell(beat).pad_end(beat_width - 1))
    line.add(if beat == @board.puzzle.beats() { "|" } else { " " })
  }

  line.trim_end()
}

fn Chart.hand_in_trouble(self) -> Hand? {
  match @rehearsal.verdict {
    :fault(_) => @rehearsal.air.hand()
    :unsteady(hand) => hand
    :waiting | :not_swapped(_) | :won => none
  }
}

// What the hand caught, or if the rehearsal didn't get past it, what's due there so far.
fn Chart.catch_cell(self, hand: Hand) -> Text {
  proved require hand.beat >= 1

  claim if every club: Club { not @reaches(club, hand) } { result == " ." }
  claim every club: Club {
    if @reaches(club, hand) {
      is_alone = every other: Club {
        if @reaches(other, hand) { other == club }
      }

      if is_alone { result == @club_cell(club) } else { result == "BANG" }
    }
  }

  if @rehearsal.thrown.first_where(flight => flight.from == hand) is some(flight) {
    return @club_cell(flight.club)
  }

  clubs = @last_seen_in(hand)

  // If there are several, the first two show that none is alone.
  prove if clubs.size > 1 { @reaches(clubs[0], hand) and @reaches(clubs[1], hand) }
  match clubs {
    [] => " ."
    [club] => @club_cell(club)
    else => "BANG"
  }
}

// The clubs whose flights end in this hand.
fn Chart.last_seen_in(self, hand: Hand) -> List<Club> {
  claim every i in 0..result.size, j in 0..i { result[i] != result[j] }
  claim every club: Club {
    result.has(club)
      == (rulebook.turn_of(hand.juggler, hand.beat) >= @rehearsal.air.turn and @reaches(club, hand))
  }

  @rehearsal.air.flights.filter(flight => @last_catcher(flight) == hand).map(flight => flight.club)
}

// This is padded first, since a color's codes would count toward its width.
fn Chart.club_cell(self, club: Club) -> Text {
  claim if @palette is :plain { result.starts_with(club.name) }

  paint(club.name.pad_end(beat_width - 1), club, @palette)
}

fn Chart.throw_cell(self, hand: Hand) -> Text {
  if hand.beat > @board.puzzle.beats() { return "" }
  if @board.puzzle.given[hand.turn()] is some(throw) { return " {throw.notation()}" }
  if @board.routine[hand.turn()] is some(throw) {
    notation = throw.notation().pad_end(2)
    return if @board.pins.has(hand) { "<{notation}>" } else { "[{notation}]" }
  }

  if @board.first_blank() == hand { "[??]" } else { "[  ]" }
}

// One club's flights, as arcs between the initials of the jugglers who catch it.
fn Chart.lane(self, club: Club) -> Text {
  flights = [air.first_flight(club, @board.puzzle.goal.pattern)]
    + @rehearsal.thrown.filter(flight => flight.club == club)
  var marks = ""
  for at, flight in flights {
    catcher = flights.get(at + 1)?.from else @last_catcher(flight)
    while marks.size < column_of(catcher) { marks.push(arc_mark(flight, marks.size)) }
    marks.add(catcher.juggler.title[..1])
    if catcher != flight.to { marks.add("*") }
  }

  if @is_in_fault(club) { marks.add("!") }
  paint(@lane_label(club).pad_end(label_width) + marks, club, @palette)
}

// A club is last seen where it's due, unless it was stolen into a collision.
fn Chart.last_catcher(self, flight: Flight) -> Hand {
  if @is_in_fault(flight.club) { @rehearsal.air.hand() } else { flight.to }
}

fn Chart.is_in_fault(self, club: Club) -> Bool {
  // A collision or a drop marks every club that reaches that hand, and nothing else is ever marked.
  claim result
    == (@rehearsal.verdict is :fault(:collision(_) | :dropped(_))
      and @reaches(club, @rehearsal.air.hand()))

  :fault(fault) = @rehearsal.verdict else return false
  match fault {
    :collision(clubs) => clubs.has(club)
    :dropped(dropped) => club == dropped
    :empty_hand | :nothing_to_steal => false
  }
}

fn Chart.lane_label(self, club: Club) -> Text {
  if not @board.puzzle.goal.named.has(club) { return club.name }
  "{club.name.pad_end(4)} to {club.first_owner.partner().title}"
}

// The column of the beat's number, counted from the end of the label.
fn column_of(hand: Hand) -> Int { (hand.beat - 1) * beat_width + 1 }

// A flight is a parabola, whose peak is as many steps high as the flight is beats long.
fn arc_mark(flight: Flight, column: Int) -> u8 {
  beats = flight.to.beat - flight.from.beat
  flown = column - column_of(flight.from)
  ahead = column_of(flight.to) - column
  mark_at_height(4 * flown * ahead / (beats * beat_width * beat_width))
}

table mark_at_height(steps: Int) -> u8 {
  0    => '_'
  1    => '.'
  2    => '-'
  else => '\''
}
