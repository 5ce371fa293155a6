test parse {
  ""         => :show
  "  QUIT "  => :quit
  "3p"       => :change(:fill([:pass(3)]))
  "4P 0  3s" => :change(:fill([:pass(4), :rest, :steal(3)]))
  "b12 3"    => :change(:set(Hand { juggler: :ben, beat: 12 }, :own(3)))
  "clear A2" => :change(:set(Hand { juggler: :ann, beat: 2 }, none))
  "PIN A1"   => :change(:pin(Hand { juggler: :ann, beat: 1 }))
  "unpin b0" => :change(:unpin(Hand { juggler: :ben, beat: 0 }))
}

test file_to_load {
  "load a.txt"              => "a.txt"
  " LOAD\t My  Pack.txt \r" => "My  Pack.txt"
  "load load"               => "load"
  "load "                   => none
  "loader a.txt"            => none
  ""                        => none
}

test "anything else isn't a command" {
  expect parse(
    each(
      "juggle",
      "a3",
      "a 3",
      "c3 3",
      "a-1 3",
      "a3 3 3",
      "3 x",
      "clear 3",
      "pin",
      "unpin",
      "pin 3",
      "pin a1 b1",
      "é3 3",
      "a99999999999999999999 3",
    )
  ) is none
}
