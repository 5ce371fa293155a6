test parse {
  "0"  => :rest
  "3"  => :own(3)
  "4p" => :pass(4)
  "1s" => :steal(1)
}

test "other words aren't throws" {
  expect parse(each("", "p", "0p", "0s", "10", "-3", "3x", "3ps", "3 ", "é", "3é")) is none
}

test "a throw reads back as it was written" (throw: Throw) {
  expect parse(throw.notation()) == throw
}
