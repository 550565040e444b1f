// Suggests one step toward a design that passes.
import ./bells { Bells, no_bells }
import ./design { Design }
import ./floor { Bobbin }
import ./inspection { Break, can_happen, is_reliable }
import ./solver { completes, finish, fits, is_choice, passing_tie_is_choice, tightest }

pub type Hint = untie(Bobbin) | tie(Bobbin, Bells) | ready

// `passing` passes on the same floor, with the ties that `design` has on its first `count` bobbins.
pub spec fn keeps_first(passing: Design, design: Design, count: Int) -> Bool {
  is_reliable(passing) and passing.floor == design.floor and every bobbin, tied in design.ties {
    bobbin >= count or tied.is_empty() or passing.ties[bobbin] == tied
  }
}

pub spec fn can_keep_first(design: Design, count: Int) -> Bool {
  any passing: Design { keeps_first(passing, design, count) }
}

// The bobbin is tied, and can't stay as it is along with those before it. Those can stay, unless
// the floor has no solution at all.
pub spec fn is_first_mistake(design: Design, bobbin: Bobbin) -> Bool {
  bobbin < design.ties.size
    and not design.ties[bobbin].is_empty()
    and not can_keep_first(design, bobbin + 1)
    and if can_keep_first(design, 0) { can_keep_first(design, bobbin) }
}

pub fn hint(design: Design) -> Hint {
  // The player is told to untie exactly when no passing design leaves their ties as they are.
  claim (result is :untie(_)) == every passing: Design { not completes(passing, design) }
  claim if result is :untie(bobbin) { is_first_mistake(design, bobbin) }

  // A suggested tie is for an untied bobbin, and is part of a passing design with the player's.
  claim if result is :tie(bobbin, bells) {
    bobbin < design.ties.size
      and design.ties[bobbin].is_empty()
      and any passing: Design { completes(passing, design) and passing.ties[bobbin] == bells }
  }

  claim (result is :ready) == is_reliable(design)
  claim terminates

  if first_mistake(design) is some(bobbin) { return :untie(bobbin) }

  // The bobbin with the fewest choices is the one that the player could best have worked out.
  (bobbin, _) = tightest(design) else return :ready

  // That bobbin is untied and its break would go unheard, so the design doesn't pass yet.
  prove can_happen(design, Break { bobbin, fault: :all_ring })

  finished = finish(design, []) else panic("a design with no mistake can be finished")
  :tie(bobbin, finished.ties[bobbin])
}

// The first bobbin whose cords can't be part of a passing design, along with those before it.
fn first_mistake(design: Design) -> Bobbin? {
  claim if result is some(bobbin) { is_first_mistake(design, bobbin) }

  // A design with no ties has no mistake, even on a floor that can't be solved.
  claim if result is none
      and (can_keep_first(design, 0) or any tied in design.ties { not tied.is_empty() }) {
    can_keep_first(design, design.ties.size)
  }

  claim never panics except ["deep recursion"]

  var kept = Design(design.floor)
  for bobbin, tied in design.ties {
    invariant every other, its in kept.ties {
      its == if other < bobbin { design.ties[other] } else { no_bells }
    }

    invariant if can_keep_first(design, 0)
        or any done in 0..bobbin { not design.ties[done].is_empty() } {
      can_keep_first(design, bobbin)
    }

    prove every passing: Design {
      if keeps_first(passing, design, bobbin + 1) and not tied.is_empty() {
        is_choice(kept, bobbin, tied)
      }
    } by {
      passing_tie_is_choice(passing, kept, bobbin)
    }

    if tied.is_empty() { continue }
    if not fits(kept, bobbin, tied) { return bobbin }
    kept.tie(bobbin, tied) catch _ { panic("cords that fit are never refused") }
    prove every passing: Design {
      completes(passing, kept) == keeps_first(passing, design, bobbin + 1)
    }

    if finish(kept, []) is none { return bobbin }
  }

  none
}
