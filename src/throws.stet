// The notation for what one hand does on one beat.

// How many beats later a club lands. The notation has one digit for it.
pub type Height = Int where 1 <= it <= 9

pub type Throw =
  | rest           // 0: the hand stays empty
  | own(Height)    // 3: the thrower catches it
  | pass(Height)   // 3p: the partner catches it
  | steal(Height)  // 3s: snatch the partner's next club, and throw it to yourself

pub fn Throw.notation(self) -> Text {
  match self {
    :rest => "0"
    :own(height) => "{height}"
    :pass(height) => "{height}p"
    :steal(height) => "{height}s"
  }
}

pub fn parse(word: Str) -> Throw? {
  if word == "0" { return :rest }
  digit = try (try word.get(0)).to_digit(10)
  height = try Height.of(digit)
  match word[1..] {
    "" => :own(height)
    "p" => :pass(height)
    "s" => :steal(height)
    else => none
  }
}
