// Reads a line that the player typed.
import ./bells { Bells }

// The numbers are as the player typed them, and may not stand for any bobbin or floor.
pub type Command =
  | tie(Int, Bells)
  | untie(Int, Bells?)
  | undo
  | clear
  | check
  | guess(Int)
  | choices(Int)
  | hint
  | show
  | list_floors
  | go_to(Int)
  | help
  | quit

fn bells_in(words: [Str]) -> Bells? { Bells.parse(words.join("")) }

pub fn parse(line: Str) -> Command? {
  lowered = line.lower_ascii()
  words = lowered.words().list()
  match words {
    [] | ["show"] => :show
    ["undo"] => :undo
    ["clear"] => :clear
    ["check"] => :check
    ["choices", number] => :choices(try number.to_int())
    ["hint"] => :hint
    ["floors"] | ["floor"] => :list_floors
    ["floor", number] => :go_to(try number.to_int())
    ["help"] | ["?"] => :help
    ["quit"] | ["exit"] => :quit
    ["guess", number] | [number] => :guess(try number.to_int())
    ["untie", number] => :untie(try number.to_int(), none)
    ["untie", number, _, ..] => :untie(try number.to_int(), try bells_in(words[2..]))
    ["tie", number, _, ..] => :tie(try number.to_int(), try bells_in(words[2..]))
    [number, _, ..] => :tie(try number.to_int(), try bells_in(words[1..]))
  }
}

expect parse(each("tie 3 AC", " TIE  3 c a ", "3 ac")) == :tie(3, Bells { bits: 0b101 })
expect parse(each("guess 3", "3")) == :guess(3)
expect parse("untie 3") == :untie(3, none)
expect parse("untie 3 b") == :untie(3, Bells { bits: 0b10 })
expect parse(each("tie", "tie 3", "tie A 3", "3 AZ", "floor up", "quit now")) is none
