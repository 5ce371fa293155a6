// The puzzles that several tests use.

pub const swap_shop = """
  title: Swap Shop
  tip: One pass is fast.
  clubs: 3 3
  swap: red lime
  ann: _ 3
  ben: 3 _
  tray: 2p 3 3p 4p

  """

pub const open_house = """
  title: Open House
  clubs: 3 3
  swap: red
  ann: _ _
  ben: _ _
  tray: 2p 3 3 3p 3p 4p

  """

// What list prints for the built-in puzzles, if none of them is open or solved.
pub const built_in_list = """
     1  Fair Trade
     2  Second Chance
     3  Fast and Slow
     4  Mind the Gap
     5  Stealing the Red Club
     6  Tit for Tat
     7  The Apprentice
     8  Two for Two
     9  Seven Up
    10  Clean Sweep
    11  Grand Larceny
  """

// One beat, with one club each.
pub fn smallest(title: Str) -> Text {
  "title: {title}\nclubs: 1 1\nswap: red\nann: _\nben: _\ntray: 1p 1p\n"
}
