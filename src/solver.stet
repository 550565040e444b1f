// Finishes a design that the player has begun.
import ./bells { Bells, no_bells }
import ./choosing { passing_tie_is_choice, tightest }
import ./design { Design }
import ./floor { Floor }
import ./inspection { inspect }
import ./ringing { ringing }
import ./solutions { completes, is_only_solution, keeps }

// Ties the untied bobbins so that the design passes and keeps `cords`, or returns none if that
// can't be done. The bobbins that are tied already have to fit each other, or the search is slow to
// give up.
pub fn finish(design: Design, cords: [Bells]) -> Design? {
  require cords.size <= design.ties.size

  claim if result is some(finished) { completes(finished, design) and keeps(finished, cords) }
  claim if result is none {
    every passing: Design { not (completes(passing, design) and keeps(passing, cords)) }
  }

  claim terminates
  claim never panics except ["deep recursion"]
  decreases design.ties.count(tied => tied.is_empty())

  for bobbin, needed in cords {
    tied = design.ties[bobbin]
    if not tied.is_empty() and not needed.is_within(tied) { return none }
  }

  (bobbin, options) = tightest(design) else {
    return if inspect(design).is_empty() { design } else { none }
  }

  // Trying every option leaves out no passing design.
  prove every passing: Design {
    if completes(passing, design) { options.has(passing.ties[bobbin]) }
  } by {
    passing_tie_is_choice(passing, design, bobbin)
  }

  for at, wanted in options {
    invariant every passing: Design {
      if completes(passing, design) and keeps(passing, cords) {
        every tried in 0..at { passing.ties[bobbin] != options[tried] }
      }
    }

    var next = design
    next.tie(bobbin, wanted) catch _ { panic("a choice is never refused") }

    // A choice has at least one bell, so each call has one bobbin fewer to tie.
    prove ringing(wanted, :all_ring) != no_bells

    if finish(next, cords) is some(finished) { return finished }
  }

  none
}

pub spec fn is_only_if_known(only: Design?, floor: Floor) -> Bool {
  if only is some(solution) { solution.floor == floor and is_only_solution(solution) }
}

// Does what `finish` does, but with no search if the floor is known to have `only` one solution.
pub fn finish_knowing(only: Design?, design: Design, cords: [Bells]) -> Design? {
  require cords.size <= design.ties.size
  proved require is_only_if_known(only, design.floor)

  claim if result is some(finished) { completes(finished, design) and keeps(finished, cords) }
  claim if result is none {
    every passing: Design { not (completes(passing, design) and keeps(passing, cords)) }
  }

  solution = only else return finish(design, cords)
  for bobbin, tied in design.ties {
    if not tied.is_empty() and tied != solution.ties[bobbin] { return none }
  }

  for bobbin, needed in cords {
    if not needed.is_within(solution.ties[bobbin]) { return none }
  }

  solution
}
