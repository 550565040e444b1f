// Judges whether a floor is a good puzzle, and of the shape that was asked for.
import ./bells { Bell, Bells }
import ./choosing { choices, is_choice, is_forced, passing_tie_is_choice, tightest }
import ./design { Design }
import ./floor { Bobbin, Floor }
import ./inspection { inspect, is_reliable }
import ./request { Grade, Shape }
import ./solutions { completes, is_only_solution, is_part_of }

// The most designs, whole or partial, that it may take to rule out a second solution. This keeps
// drawing quick.
const max_steps = 150

// `design` is on the way to the solution, and no tie is forced.
pub spec fn is_stalled(solution: Design, design: Design) -> Bool {
  completes(solution, design)
    and every bobbin: Bobbin, bells: Bells { not is_forced(design, bobbin, bells) }
}

// A player who makes forced ties can stall on an easy floor only by finishing it. A hard floor
// stalls by halfway, and no order of forced ties gets past that (see `forced_tie_stays_within`).
pub spec fn has_grade(solution: Design, grade: Grade) -> Bool {
  opaque
  match grade {
    :easy => every design: Design {
      if is_stalled(solution, design) {
        every tied in design.ties { not tied.is_empty() }
      }
    }
    :hard => any design: Design {
      is_stalled(solution, design)
        and 2 * design.ties.count(tied => not tied.is_empty()) <= design.ties.size
    }
  }
}

pub spec fn is_as_asked(solution: Design, shape: Shape) -> Bool {
  is_only_solution(solution)
    and solution.floor.reaches.size == shape.bobbins
    and solution.floor.limits.size == shape.bells
    and solution.floor.kind == shape.kind
    and has_grade(solution, shape.grade)
    and every bell in 0..solution.floor.limits.size {
      solution.ties.count(tied => tied.has(bell)) > 0
    }
}

// Whether the design passes, and is the only one that does on a good puzzle of this shape.
pub fn suits(solution: Design, shape: Shape) -> Bool {
  claim if result { is_as_asked(solution, shape) }

  floor = solution.floor
  if floor.bobbin_count() != shape.bobbins or floor.limits.size != shape.bells { return false }
  if floor.kind != shape.kind { return false }
  for bell in 0..floor.limits.size {
    if solution.load(bell) == 0 { return false }
  }

  is_of_grade = match shape.grade {
    :easy => is_easy(floor)
    :hard => is_hard(floor)
  }

  is_of_grade and starts_open(floor) and inspect(solution).is_empty() and has_no_rival(solution)
}

// With no cords tied, at least half of the bobbins have two or more choices.
fn starts_open(floor: Floor) -> Bool {
  bare = Design(floor)
  var open = 0
  for bobbin in 0..floor.bobbin_count() {
    if choices(bare, bobbin).size >= 2 { open += 1 }
  }

  2 * open >= floor.bobbin_count()
}

pub fn is_easy(floor: Floor) -> Bool {
  claim every solution: Design {
    if result and solution.floor == floor { has_grade(solution, :easy) }
  }

  forced_ties(floor).ties.all(tied => not tied.is_empty())
}

fn is_hard(floor: Floor) -> Bool {
  claim every solution: Design {
    if result and solution.floor == floor and is_reliable(solution) { has_grade(solution, :hard) }
  }

  2 * forced_ties(floor).ties.count(tied => not tied.is_empty()) <= floor.bobbin_count()
}

// What a player gets by tying any bobbin that has just one choice, for as long as there is one.
fn forced_ties(floor: Floor) -> Design {
  claim result.floor == floor
  claim every solution: Design {
    if solution.floor == floor and is_reliable(solution) { is_stalled(solution, result) }
  }

  claim every solution: Design, stalled: Design {
    if solution.floor == floor and is_stalled(solution, stalled) { is_part_of(result, stalled) }
  }

  var design = Design(floor)
  while tightest(design) is some((bobbin, [only])) {
    invariant every solution: Design {
      if solution.floor == floor and is_reliable(solution) { completes(solution, design) }
    }

    invariant every solution: Design, stalled: Design {
      if solution.floor == floor and is_stalled(solution, stalled) { is_part_of(design, stalled) }
    }

    prove is_forced(design, bobbin, only)
    prove every solution: Design {
      if completes(solution, design) { solution.ties[bobbin] == only }
    } by {
      passing_tie_is_choice(solution, design, bobbin)
    }

    prove every solution: Design, stalled: Design {
      if solution.floor == floor and is_stalled(solution, stalled) { stalled.ties[bobbin] == only }
    } by {
      forced_tie_stays_within(solution, stalled, design, bobbin, only)
    }

    design.tie(bobbin, only) catch _ { panic("a choice is never refused") }
  }

  design
}

// Whether a short search shows that no other design passes.
pub fn has_no_rival(solution: Design) -> Bool {
  claim if result and is_reliable(solution) { is_only_solution(solution) }

  var steps_left: Size = max_steps
  leads_only_to(solution, Design(solution.floor), edit steps_left)
}

// Whether `design` can't be finished except as `solution`. Running out of steps counts as no.
fn leads_only_to(solution: Design, design: Design, edit steps_left: Size) -> Bool {
  claim if result {
    every passing: Design {
      if completes(passing, design) { passing.ties == solution.ties }
    }
  }

  if steps_left == 0 { return false }
  steps_left -= 1

  (bobbin, options) = tightest(design) else return design.ties == solution.ties
  prove every passing: Design {
    if completes(passing, design) { options.has(passing.ties[bobbin]) }
  } by {
    passing_tie_is_choice(passing, design, bobbin)
  }

  for at, wanted in options {
    invariant every passing: Design {
      if completes(passing, design) and passing.ties != solution.ties {
        every tried in 0..at { passing.ties[bobbin] != options[tried] }
      }
    }

    var next = design
    next.tie(bobbin, wanted) catch _ { panic("a choice is never refused") }
    if not leads_only_to(solution, next, edit steps_left) { return false }
  }

  true
}

// From part of a stalled design, a forced tie is one that the stalled design has too.
pub proof fn forced_tie_stays_within(
  solution: Design,
  stalled: Design,
  design: Design,
  bobbin: Bobbin,
  bells: Bells,
) {
  require is_stalled(solution, stalled),
    is_part_of(design, stalled),
    is_forced(design, bobbin, bells)

  claim stalled.ties[bobbin] == bells

  passing_tie_is_choice(solution, design, bobbin)
  passing_tie_is_choice(solution, stalled, bobbin)
  if stalled.ties[bobbin].is_empty() {
    // More cords can only take choices away.
    prove every bell: Bell { design.load(bell) <= stalled.load(bell) }
    prove every wanted: Bells {
      if is_choice(stalled, bobbin, wanted) { is_choice(design, bobbin, wanted) }
    }

    // So the tie would be forced in `stalled` as well, where none is.
    prove is_forced(stalled, bobbin, bells)
  }
}
