// Ties the bobbins that have just one choice.
import ./design { Design }
import ./floor { Bobbin }
import ./solver { choices }

// Makes one round of ties, and returns the new design with the bobbins that were tied, in order.
// The choices all come from the design as it was, so one tie never leads to another.
pub fn fill(design: Design) -> (Design, List<Bobbin>) {
  var filled = design, newly_tied = List<Bobbin>()
  for bobbin, tied in design.ties {
    if not tied.is_empty() { continue }
    [only] = choices(design, bobbin) else continue

    // An earlier tie of this round may have taken the last place on a bell.
    filled.tie(bobbin, only) catch _ { continue }
    newly_tied.push(bobbin)
  }

  (filled, newly_tied)
}
