// What a player can ask `draw` for.
import ./floor { Kind }

pub const max_pattern = 999_999
pub const fewest_hard_bells = 5

pub type Grade = easy | hard

// A floor's size, kind and grade. The numbers are as the player typed them.
pub data Shape { bobbins: Int, bells: Int, kind: Kind = :sound, grade: Grade = :easy }

// All that settles a drawn floor.
pub data Request { shape: Shape, pattern: Int }

// What's out of range in a request. `bobbins` has the most that its bells allow.
pub type Objection = bells | bobbins(Int) | grade | pattern

table most_bobbins(kind: Kind, bells: Int) -> Int? {
  :sound | 3     => 7
  :sound | 4     => 15
  :sound | 5..=8 => 20
  :rusty | 6     => 10
  :rusty | 7     => 14
  :rusty | 8     => 20
  _      | _     => none
}

// The first reason not to draw a floor. With no pattern, the game picks one.
pub fn objection(shape: Shape, pattern: Int?) -> Objection? {
  most = most_bobbins(shape.kind, shape.bells) else return :bells
  if not shape.bells < shape.bobbins <= most { return :bobbins(most) }
  if shape.grade is :hard and shape.bells < fewest_hard_bells { return :grade }
  if pattern is some(number) and not 1 <= number <= max_pattern { return :pattern }
  none
}

// The command that asks for this floor.
pub fn Request.line(self) -> Text {
  "draw {@shape.bobbins} {@shape.bells} {@shape.kind.name} {@shape.grade.name} {@pattern}"
}
