// Finishes a design that the player has begun.
import ./bells { Bells, no_bells }
import ./choosing { passing_tie_is_choice, tightest }
import ./design { Design }
import ./floor { Floor }
import ./inspection { inspect }
import ./ringing { ringing }
import ./solutions { completes, is_only_solution, keeps }

// A way to finish designs. Searching works on any floor. If a floor is known to have just one
// solution, as a drawn floor is, then looking at that gives the same answers, and is always quick.
pub type Solver { only_solution: Design? }
  claim if @only_solution is some(solution) { is_only_solution(solution) }

pub fn Solver.by_search() -> Solver { Solver { only_solution: none } }

pub fn Solver.by_lookup(take solution: Design) -> Solver {
  proved require is_only_solution(solution)

  Solver { only_solution: solution }
}

pub spec fn Solver.works_on(self, floor: Floor) -> Bool {
  if @only_solution is some(solution) { solution.floor == floor }
}

// Ties the untied bobbins so that the design passes and keeps `cords`, or returns none if that
// can't be done.
pub fn Solver.finish(self, design: Design, cords: [Bells]) -> Design? {
  require cords.size <= design.ties.size
  proved require @works_on(design.floor)

  claim if result is some(finished) { completes(finished, design) and keeps(finished, cords) }
  claim if result is none {
    every passing: Design { not (completes(passing, design) and keeps(passing, cords)) }
  }

  solution = @only_solution else return search(design, cords)
  for bobbin, tied in design.ties {
    if not tied.is_empty() and tied != solution.ties[bobbin] { return none }
  }

  for bobbin, needed in cords {
    if not needed.is_within(solution.ties[bobbin]) { return none }
  }

  solution
}

// Finishes a design by trying each choice in turn. The bobbins that are tied already have to fit
// each other, or it's slow to give up.
pub fn search(design: Design, cords: [Bells]) -> Design? {
  require cords.size <= design.ties.size

  claim if result is some(finished) { completes(finished, design) and keeps(finished, cords) }
  claim if result is none {
    every passing: Design { not (completes(passing, design) and keeps(passing, cords)) }
  }

  claim terminates
  claim never panics except ["deep recursion"]
  decreases design.ties.count(tied => tied.is_empty())

  for bobbin, needed in cords {
    tied = design.ties[bobbin]
    if not tied.is_empty() and not needed.is_within(tied) { return none }
  }

  (bobbin, options) = tightest(design) else {
    return if inspect(design).is_empty() { design } else { none }
  }

  // Trying every option leaves out no passing design.
  prove every passing: Design {
    if completes(passing, design) { options.has(passing.ties[bobbin]) }
  } by {
    passing_tie_is_choice(passing, design, bobbin)
  }

  for at, wanted in options {
    invariant every passing: Design {
      if completes(passing, design) and keeps(passing, cords) {
        every tried in 0..at { passing.ties[bobbin] != options[tried] }
      }
    }

    var next = design
    next.tie(bobbin, wanted) catch _ { panic("a choice is never refused") }

    // A choice has at least one bell, so each call has one bobbin fewer to tie.
    prove ringing(wanted, :all_ring) != no_bells

    if search(next, cords) is some(finished) { return finished }
  }

  none
}
