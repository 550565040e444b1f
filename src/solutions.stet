// The terms in which claims compare a player's design with a solution, or design that passes.
import ./bells { Bells }
import ./design { Design }
import ./inspection { is_reliable }

// Each bobbin that's tied in `design` has the same bells in `whole`.
pub spec fn is_part_of(design: Design, whole: Design) -> Bool {
  design.floor == whole.floor
    and every bobbin, tied in design.ties { tied.is_empty() or whole.ties[bobbin] == tied }
}

// `passing` is a solution that leaves each tied bobbin of `design` exactly as it is.
pub spec fn completes(passing: Design, design: Design) -> Bool {
  is_reliable(passing) and is_part_of(design, passing)
}

// The design gives each bobbin the bells that `cords` has for it, with or without more. `cords` may
// stop short of the last bobbin.
pub spec fn keeps(design: Design, cords: [Bells]) -> Bool {
  cords.size <= design.ties.size
    and every bobbin, tied in cords { tied.is_within(design.ties[bobbin]) }
}

// `passing` is a solution that keeps the cords that `design` has on its first `count` bobbins.
pub spec fn keeps_first(passing: Design, design: Design, count: Size) -> Bool {
  is_reliable(passing)
    and passing.floor == design.floor
    and keeps(passing, design.ties.first_items(count))
}

// The design passes, and no other does on its floor.
pub spec fn is_only_solution(solution: Design) -> Bool {
  is_reliable(solution) and every passing: Design {
    if is_reliable(passing) and passing.floor == solution.floor { passing.ties == solution.ties }
  }
}
