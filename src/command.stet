// Reads a line that the player typed.
import ./bells { Bells }
import ./floor { Kind }
import ./request { Grade, Shape }

// The numbers are as the player typed them, and may not stand for any bobbin or floor.
pub type Command =
  | tie(Int, Bells)
  | untie(Int, Bells?)
  | fill
  | undo
  | clear
  | check
  | guess(Int)
  | choices(Int)
  | hint
  | show
  | list_floors
  | go_to(Int)
  | draw(Shape, Int?)
  | draw_another
  | malformed_draw
  | help
  | quit

fn bells_in(words: [Str]) -> Bells? { Bells.parse(words.join("")) }

// Reads a number for `draw`. One that's too long for an Int is still a number, to be refused for
// its range, so the largest Int stands in for it.
fn number_in(word: Str) -> Int? {
  digits = word.strip_prefix("-") else word.trim_prefix("+")
  if digits.is_empty() or not digits.bytes.all(byte => byte.is_digit()) { return none }
  word.to_int() else Int.max_value()
}

// Reads "BOBBINS BELLS [sound|rusty] [easy|hard] [PATTERN]".
fn draw_in(words: [Str]) -> Command? {
  [bobbins, bells, ..] = words else return none
  var shape = Shape { bobbins: try number_in(bobbins), bells: try number_in(bells) }, at = 2
  if at < words.size and Kind.from_name(words[at]) is some(kind) {
    shape.kind = kind
    at += 1
  }

  if at < words.size and Grade.from_name(words[at]) is some(grade) {
    shape.grade = grade
    at += 1
  }

  match words[at..] {
    [] => :draw(shape, none)
    [pattern] => :draw(shape, try number_in(pattern))
    else => none
  }
}

pub fn parse(line: Str) -> Command? {
  lowered = line.lower_ascii()
  words = lowered.words().list()
  match words {
    [] | ["show"] => :show
    ["fill"] => :fill
    ["undo"] => :undo
    ["clear"] => :clear
    ["check"] => :check
    ["choices", number] => :choices(try number.to_int())
    ["hint"] => :hint
    ["floors"] | ["floor"] => :list_floors
    ["floor", number] => :go_to(try number.to_int())
    ["draw"] => :draw_another
    ["draw", ..] => draw_in(words[1..]) else Command.malformed_draw
    ["help"] | ["?"] => :help
    ["quit"] | ["exit"] => :quit
    ["guess", number] | [number] => :guess(try number.to_int())
    ["untie", number] => :untie(try number.to_int(), none)
    ["untie", number, _, ..] => :untie(try number.to_int(), try bells_in(words[2..]))
    ["tie", number, _, ..] => :tie(try number.to_int(), try bells_in(words[2..]))
    [number, _, ..] => :tie(try number.to_int(), try bells_in(words[1..]))
  }
}

expect parse(each("tie 3 AC", " TIE  3 c a ", "3 ac")) == :tie(3, Bells { bits: 0b101 })
expect parse(each("guess 3", "3")) == :guess(3)
expect parse("untie 3") == :untie(3, none)
expect parse("untie 3 b") == :untie(3, Bells { bits: 0b10 })
expect parse(each("fill", " FILL ")) == :fill
expect parse(each("fill 3", "fill A", "fill fill")) is none
expect parse(each("tie", "tie 3", "tie A 3", "3 AZ", "floor up", "quit now")) is none
