// Short ways to write bells, designs and shapes in tests, and to read the game's replies. What's
// right is left to model.tests.
import ./bells { Bells, no_bells }
import ./design { Design }
import ./floor { Floor, Kind }
import ./request { Shape }

pub fn bells_of(letters: Str) -> Bells { Bells.parse(letters) else panic("not bells: {letters}") }

// Ties the bobbins in order, as in "AB - C", where a dash leaves one untied.
pub fn tied_as(floor: Floor, ties: Str) -> Design {
  var design = Design.new(floor)
  for bobbin, word in ties.words().list() {
    design.tie(bobbin, if word == "-" { no_bells } else { bells_of(word) })
  }

  design
}

// Writes the model's ties as `tied_as` reads them.
pub fn written(ties: [Text]) -> Text {
  ties.map(tied => if tied.is_empty() { "-" } else { tied[..] }).join(" ")
}

// A design's ties as the model has them.
pub fn ties_of(design: Design) -> List<Text> { design.ties.map(tied => "{tied}") }

// A design on a floor where reach and limits rule nothing out.
pub fn free_design(ties: Str, kind: Kind) -> Design {
  count = ties.words().count()
  tied_as(Floor.new("Test", "", kind, List.filled(8, count), "ABCDEFGH ".repeat(count)), ties)
}

// Every size, kind and grade that can be drawn, from the owner's table for 3 to 8 bells.
pub fn all_shapes() -> List<Shape> {
  var shapes = List<Shape>()
  for (kind, row) in [(Kind.sound, [7, 15, 20, 20, 20, 20]), (Kind.rusty, [0, 0, 0, 10, 14, 20])] {
    for bells in 3..=8 {
      for bobbins in bells + 1..=row[bells - 3] {
        shapes.push(Shape { bobbins, bells, kind, grade: :easy })
        if bells >= 5 { shapes.push(Shape { bobbins, bells, kind, grade: :hard }) }
      }
    }
  }

  shapes
}

// The letters that ring in a reply, as in "AC".
pub fn peal_in(reply: Str) -> Text {
  reply.lines()
    .filter(line => line.contains("(("))
    .join("")
    .words()
    .filter(word => word.size == 1)
    .join("")
}

// The chart in a reply that shows a floor.
pub fn chart_in(reply: Str) -> Text {
  reply.split_text("\n\n").get(1) else panic("no chart: {reply}")
}

// The pattern in a reply that shows a drawn floor.
pub fn pattern_in(reply: Str) -> Int {
  reply.words().get(3)?.trim_suffix(":").to_int() else panic("no pattern: {reply}")
}
