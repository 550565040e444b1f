// A floor of the mill, which is one puzzle.
import ./bells { Bell, Bells, max_bells }

// A bobbin's place on its floor, counted from 0. Players count from 1.
pub type Bobbin = Size

// What a floor's bells are like. Any one of a rusty floor's may stick, and stay silent.
pub table Kind | title: Str | may_stick: Bool | fewest_bells: Int {
  sound        | "Sound"    | false           | 3
  rusty        | "Rusty"    | true            | 6
}

pub data Floor {
  name: Text,
  advice: Text,
  kind: Kind,
  limits: List<Size>,    // the most cords that each bell can carry
  reaches: List<Bells>,  // the bells that each bobbin can be tied to
} where limits.size <= max_bells, reaches.size > 0

pub fn Floor.bobbin_count(self) -> Size { @reaches.size }

// A bell that doesn't hang on this floor can't carry anything.
pub fn Floor.limit(self, bell: Bell) -> Size {
  if bell < @limits.size { @limits[bell] } else { 0 }
}

// The name and the advice are no part of the puzzle.
pub fn Floor.is_same_puzzle(self, other: Floor) -> Bool {
  @kind == other.kind and @limits == other.limits and @reaches == other.reaches
}

// Builds a floor from reaches that are written as in "AB BC ABC".
pub fn Floor.new(name: Str, advice: Str, kind: Kind, limits: [Size], reaches: Str) -> Floor {
  Floor {
    name,
    advice,
    kind,
    limits: copy limits,
    reaches: reaches.words().map(word => Bells.parse(word) else panic("a reach names only bells")),
  }
}
