// Short ways to write bells and designs in tests.
import ./bells { Bells, no_bells }
import ./design { Design }
import ./floor { Floor }

pub fn bells_of(letters: Str) -> Bells { Bells.parse(letters) else panic("not bells: {letters}") }

// Ties the bobbins in order, as in "AB - C", where a dash leaves one untied.
pub fn tied_as(floor: Floor, ties: Str) -> Design {
  var design = Design.new(floor)
  for bobbin, word in ties.words().list() {
    design.tie(bobbin, if word == "-" { no_bells } else { bells_of(word) })
  }

  design
}
