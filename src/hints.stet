// Suggests one step toward a design that passes.
import ./bells { Bells }
import ./design { Design }
import ./floor { Bobbin }
import ./solver { finish, fits, tightest }

pub type Hint = untie(Bobbin) | tie(Bobbin, Bells) | ready

pub fn hint(design: Design) -> Hint {
  if first_mistake(design) is some(bobbin) { return :untie(bobbin) }

  // The bobbin with the fewest choices is the one that the player could best have worked out.
  (bobbin, _) = tightest(design) else return :ready
  finished = finish(design) else panic("a design with no mistake can be finished")
  :tie(bobbin, finished.ties[bobbin])
}

// The first bobbin whose cords can't be part of a passing design, along with those before it.
fn first_mistake(design: Design) -> Bobbin? {
  var kept = Design(design.floor)
  for bobbin, tied in design.ties {
    if tied.is_empty() { continue }
    if not fits(kept, bobbin, tied) { return bobbin }
    kept.tie(bobbin, tied) catch _ { panic("cords that fit are never refused") }
    if finish(kept) is none { return bobbin }
  }

  none
}
