// Bells, and combinations of them. A combination stands for a bobbin's reach, for the bells that
// it's tied to, and for a ringing.

pub const max_bells = 8

// Players know bell 0 as A, bell 1 as B, and so on.
pub type Bell = Int where 0 <= it < max_bells

pub fn letter(bell: Bell) -> Char { Char(u8(Int('A') + bell)) }

// Bit n is set if the combination has bell n.
pub data Bells { bits: u8 }

pub const no_bells = Bells { bits: 0 }

pub fn Bells.only(bell: Bell) -> Bells {
  claim every other: Bell { result.has(other) == (other == bell) }

  Bells { bits: u8(1) << bell }
}

// All the bells of a floor that has `count` of them.
pub fn Bells.first(count: Size) -> Bells {
  require count <= max_bells

  claim every bell: Bell { result.has(bell) == (bell < count) }

  Bells { bits: u8((1 << count) - 1) }
}

pub fn Bells.has(self, bell: Bell) -> Bool { ((@bits >> bell) & 1) == 1 }

pub fn Bells.is_empty(self) -> Bool {
  claim result == every bell in 0..max_bells { not @has(bell) }

  @bits == 0
}

pub fn Bells.shared_with(self, other: Bells) -> Bells {
  claim every bell: Bell { result.has(bell) == (@has(bell) and other.has(bell)) }

  Bells { bits: @bits & other.bits }
}

pub fn Bells.along_with(self, other: Bells) -> Bells {
  claim every bell: Bell { result.has(bell) == (@has(bell) or other.has(bell)) }

  Bells { bits: @bits | other.bits }
}

pub fn Bells.without(self, other: Bells) -> Bells {
  claim every bell: Bell { result.has(bell) == (@has(bell) and not other.has(bell)) }

  Bells { bits: @bits & ~other.bits }
}

pub fn Bells.is_within(self, other: Bells) -> Bool {
  claim result == every bell in 0..max_bells {
    if @has(bell) { other.has(bell) }
  }

  @without(other).is_empty()
}

// The bell, if the combination has just one.
pub fn Bells.single(self) -> Bell? {
  claim every bell: Bell { (result == bell) == (self == Bells.only(bell)) }

  if @bits.is_power_of_two() { @bits.trailing_zeros() } else { none }
}

// A key that sorts combinations with the fewest bells first, and then in alphabetical order.
pub fn Bells.rank(self) -> (Int, u8) { (@bits.count_ones(), ~@bits.reverse_bits()) }

pub fn Bells.list(self) -> List<Bell> {
  claim every bell: Bell { result.has(bell) == @has(bell) }
  claim every at in 1..result.size { result[at - 1] < result[at] }

  var members = List<Bell>()
  for bell in 0..max_bells {
    if @has(bell) { members.push(bell) }
  }

  members
}

// Reads letters such as "AC" or "ca". Returns none if one of them isn't a bell's.
pub fn Bells.parse(letters: Str) -> Bells? {
  var bits: u8 = 0
  for byte in letters.upper_ascii().bytes {
    bits |= Bells.only(try Bell.of(Int(byte) - Int('A'))).bits
  }

  Bells { bits }
}

pub Bells is Shown {
  fn text(self) -> Text { @list().map(bell => "{letter(bell)}").join("") }
}

expect Bells.parse("caA")?.text() == "AC"
expect Bells.parse("") == no_bells
expect Bells.parse(each("I", "A1", "@", "é")) is none

test "a combination reads back from its letters" (bells: Bells) {
  expect Bells.parse("{bells}") == bells
}

test "combinations rank by their size, and then by their letters" (a: Bells, b: Bells) {
  expect (a.rank() < b.rank()) == ((a.list().size, "{a}") < (b.list().size, "{b}"))
}
