// Shows text in a club's color, on a terminal that can.
import colors { ColorSupport }
import ./jugglers { Club }

pub fn paint(text: Str, club: Club, palette: ColorSupport) -> Text {
  (basic, extended) = color_codes(club)
  match palette {
    :plain | :no_color => text
    :ansi16 => "\u{1b}[{basic}m{text}\u{1b}[0m"
    :ansi256 | :true_color => "\u{1b}[38;5;{extended}m{text}\u{1b}[0m"
  }
}

// A club's ANSI code among 16 colors, and its number among 256.
table color_codes(club: Club) -> (Int, Int) {
  :red  => (91, 196)
  :gold => (33, 178)
  :pink => (95, 211)
  :rust => (31, 166)
  :blue => (94, 33)
  :lime => (92, 76)
  :teal => (36, 37)
  :plum => (35, 134)
}
