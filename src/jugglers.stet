// The two jugglers, their clubs, and the order in which their hands act.

pub table Juggler | title: Str {
  ann             | "Ann"
  ben             | "Ben"
}

pub fn Juggler.partner(self) -> Juggler {
  claim result != self

  if self is :ann { :ben } else { :ann }
}

// Each club starts with its first owner, who would catch it on `first_beat`.
pub table Club | first_owner: Juggler | first_beat: Int {
  red          | :ann                 | 1
  gold         | :ann                 | 2
  pink         | :ann                 | 3
  rust         | :ann                 | 4
  blue         | :ben                 | 1
  lime         | :ben                 | 2
  teal         | :ben                 | 3
  plum         | :ben                 | 4
}

pub type ClubCount = Int where 1 <= it <= 4  // Each juggler owns four colors.

// The steady pattern, in which a juggler with n clubs throws a plain n on every beat.
pub data Pattern { ann: ClubCount, ben: ClubCount }

pub fn Pattern.clubs_of(self, juggler: Juggler) -> ClubCount {
  if juggler is :ann { @ann } else { @ben }
}

// Ann's clubs, and then Ben's.
pub fn Pattern.clubs_in_play(self) -> List<Club> {
  Club.all.filter(club => club.first_beat <= @clubs_of(club.first_owner))
}

// One juggler's hand on one beat. The first beat is 1, and each juggler's hands alternate.
pub data Hand { juggler: Juggler, beat: Int }

// A routine lists its turns in reading order: Ann's first beat, Ben's first, Ann's second and so
// on.
pub fn Hand.of_turn(turn: Size) -> Hand {
  Hand { juggler: if turn % 2 == 0 { :ann } else { :ben }, beat: turn / 2 + 1 }
}

pub fn Hand.turn(self) -> Int { 2 * (@beat - 1) + Int(@juggler) }

pub fn Hand.side(self) -> Str {
  if @beat % 2 == 0 { "left" } else { "right" }
}

claim every turn: Size { Hand.of_turn(turn).turn() == turn }
