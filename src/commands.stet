// Reads what the player types.
import ./jugglers { Hand, Juggler }
import ./throws { Throw }

// A command that edits the open puzzle's board, and that undo can take back.
pub type Change =
  | fill(List<Throw>)  // the next blanks, in reading order
  | set(Hand, Throw?)
  | clear
  | pin(Hand)
  | unpin(Hand)

pub type Command =
  | change(Change)
  | undo
  | hint
  | list
  | open(Int)  // a puzzle, by its number
  | next
  | show
  | help
  | quit

// Reads `load FILE`. It isn't a Command, since it needs a file and not just the game.
pub fn file_to_load(line: Str) -> Str? {
  word = try line.words().first()
  file = line.trim()[word.size..].trim()
  if word.equals_no_case_ascii("load") and not file.is_empty() { file } else { none }
}

pub fn parse(line: Str) -> Command? {
  lowered = line.lower_ascii()
  words = lowered.words().list()
  match words {
    [] | ["show"] => :show
    ["help"] | ["?"] => :help
    ["quit"] | ["exit"] => :quit
    ["undo"] => :undo
    ["hint"] => :hint
    ["list"] => :list
    ["puzzle", number] => :open(try number.to_int())
    ["next"] => :next
    else => :change(try parse_change(words))
  }
}

fn parse_change(words: [Str]) -> Change? {
  match words {
    ["clear"] => :clear
    ["clear", address] => :set(try parse_hand(address), none)
    ["pin", address] => :pin(try parse_hand(address))
    ["unpin", address] => :unpin(try parse_hand(address))
    [address, word] if parse_hand(address) is some(hand) => :set(hand, try throws.parse(word))
    else => :fill(try parse_throws(words))
  }
}

// Reads an address such as a3, which is Ann's hand on beat 3.
fn parse_hand(word: Str) -> Hand? {
  juggler = try Juggler.all.first_where(juggler => word.starts_with(juggler.name[..1]))
  Hand { juggler, beat: try Int.of(try word[1..].parse_digits(10)) }
}

fn parse_throws(words: [Str]) -> List<Throw>? {
  var parsed = List<Throw>()
  for word in words { parsed.push(try throws.parse(word)) }
  parsed
}
