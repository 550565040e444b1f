// Finishes a design that the player has begun.
import ./bells { Bell, Bells, no_bells }
import ./design { Design }
import ./floor { Bobbin, Floor, Kind }
import ./inspection { Break, can_happen, inspect, is_reliable, sound_of }
import ./ringing { Fault, explain, mix_up, ringing }

// Whether the bobbin can be tied to these bells, and would then always be heard and never be
// mistaken for another bobbin that's tied.
pub spec fn is_choice(design: Design, bobbin: Bobbin, wanted: Bells) -> Bool {
  kind = design.floor.kind
  bobbin < design.ties.size
    and wanted.is_within(design.floor.reaches[bobbin])
    and (every bell: Bell {
      if wanted.has(bell) { design.has_room(bobbin, bell) }
    })
    and is_always_heard(wanted, kind)
    and every other, tied in design.ties {
      if other != bobbin { never_ring_alike(wanted, tied, kind) }
    }
}

pub spec fn is_always_heard(tied: Bells, kind: Kind) -> Bool {
  every fault: Fault {
    if fault.is_possible(kind) { ringing(tied, fault) != no_bells }
  }
}

pub spec fn never_ring_alike(first: Bells, second: Bells, kind: Kind) -> Bool {
  every a: Fault, b: Fault {
    if a.is_possible(kind) and b.is_possible(kind) { ringing(first, a) != ringing(second, b) }
  }
}

pub fn fits(design: Design, bobbin: Bobbin, wanted: Bells) -> Bool {
  require bobbin < design.ties.size

  claim result == is_choice(design, bobbin, wanted)

  kind = design.floor.kind
  if explain(wanted, no_bells, kind) is not none { return false }
  for other, tied in design.ties {
    if other != bobbin and mix_up(wanted, tied, kind) is not none { return false }
  }

  design.refusal(bobbin, wanted) is none
}

pub spec fn has_no_repeat(options: [Bells]) -> Bool {
  every first in 0..options.size, second in 0..first { options[first] != options[second] }
}

// Every combination that fits the bobbin as the other cords stand, with the fewest bells first.
pub fn choices(design: Design, bobbin: Bobbin) -> List<Bells> {
  require bobbin < design.ties.size

  claim every wanted: Bells { result.has(wanted) == is_choice(design, bobbin, wanted) }
  claim has_no_repeat(result)

  var found = List<Bells>()
  for bits in 0..256 {
    invariant every tried: Bells {
      found.has(tried) == (tried.bits < bits and is_choice(design, bobbin, tried))
    }

    wanted = Bells { bits: u8(bits) }
    if wanted.is_within(design.floor.reaches[bobbin]) and fits(design, bobbin, wanted) {
      found.push(wanted)
    }
  }

  found.sorted_by(wanted => wanted.rank())
}

pub spec fn has_two_choices(design: Design, bobbin: Bobbin) -> Bool {
  any a: Bells, b: Bells {
    a != b and is_choice(design, bobbin, a) and is_choice(design, bobbin, b)
  }
}

// The untied bobbin that has the fewest choices, with those choices.
pub fn tightest(design: Design) -> (Bobbin, List<Bells>)? {
  claim (result is none) == every tied in design.ties { not tied.is_empty() }
  claim if result is some((bobbin, options)) {
    bobbin < design.ties.size
      and design.ties[bobbin].is_empty()
      and every wanted: Bells { options.has(wanted) == is_choice(design, bobbin, wanted) }
  }

  // If it has more than one choice, then so has every untied bobbin.
  claim if result is some((_, options)) and options.size > 1 {
    every other, tied in design.ties {
      if tied.is_empty() { has_two_choices(design, other) }
    }
  }

  var best: (Bobbin, List<Bells>)? = none
  for bobbin, tied in design.ties {
    if not tied.is_empty() { continue }
    options = choices(design, bobbin)
    prove if options.size > 1 { has_two_choices(design, bobbin) } by {
      prove options[1] != options[0] and options.has(options[0]) and options.has(options[1])
    }

    if best is some((_, fewest)) and fewest.size <= options.size { continue }
    best = (bobbin, options)
  }

  best
}

// `passing` is a design for the same floor that passes, and each bobbin that's tied in `design` has
// exactly the same bells in it.
pub spec fn completes(passing: Design, design: Design) -> Bool {
  is_reliable(passing)
    and passing.floor == design.floor
    and every bobbin, tied in design.ties { tied.is_empty() or passing.ties[bobbin] == tied }
}

// The design gives each bobbin the bells that `cords` has for it, with or without more. `cords` may
// stop short of the last bobbin.
pub spec fn keeps(design: Design, cords: [Bells]) -> Bool {
  cords.size <= design.ties.size
    and every bobbin, tied in cords { tied.is_within(design.ties[bobbin]) }
}

// Ties the untied bobbins so that the design passes and keeps `cords`, or returns none if that
// can't be done. The bobbins that are tied already have to fit each other, or the search is slow to
// give up.
pub fn finish(design: Design, cords: [Bells]) -> Design? {
  require cords.size <= design.ties.size

  claim if result is some(finished) { completes(finished, design) and keeps(finished, cords) }
  claim if result is none {
    every passing: Design { not (completes(passing, design) and keeps(passing, cords)) }
  }

  claim terminates
  claim never panics except ["deep recursion"]
  decreases design.ties.count(tied => tied.is_empty())

  for bobbin, needed in cords {
    tied = design.ties[bobbin]
    if not tied.is_empty() and not needed.is_within(tied) { return none }
  }

  (bobbin, options) = tightest(design) else {
    return if inspect(design).is_empty() { design } else { none }
  }

  // Trying every option leaves out no passing design.
  prove every passing: Design {
    if completes(passing, design) { options.has(passing.ties[bobbin]) }
  } by {
    passing_tie_is_choice(passing, design, bobbin)
  }

  for at, wanted in options {
    invariant every passing: Design {
      if completes(passing, design) and keeps(passing, cords) {
        every tried in 0..at { passing.ties[bobbin] != options[tried] }
      }
    }

    var next = design
    next.tie(bobbin, wanted) catch _ { panic("a choice is never refused") }

    // A choice has at least one bell, so each call has one bobbin fewer to tie.
    prove ringing(wanted, :all_ring) != no_bells

    if finish(next, cords) is some(finished) { return finished }
  }

  none
}

// The design passes, and no other does on its floor.
pub spec fn is_only_solution(solution: Design) -> Bool {
  is_reliable(solution) and every passing: Design {
    if is_reliable(passing) and passing.floor == solution.floor { passing.ties == solution.ties }
  }
}

pub spec fn is_only_if_known(only: Design?, floor: Floor) -> Bool {
  if only is some(solution) { solution.floor == floor and is_only_solution(solution) }
}

// Does what `finish` does, but with no search if the floor is known to have `only` one solution.
pub fn finish_knowing(only: Design?, design: Design, cords: [Bells]) -> Design? {
  require cords.size <= design.ties.size
  proved require is_only_if_known(only, design.floor)

  claim if result is some(finished) { completes(finished, design) and keeps(finished, cords) }
  claim if result is none {
    every passing: Design { not (completes(passing, design) and keeps(passing, cords)) }
  }

  solution = only else return finish(design, cords)
  for bobbin, tied in design.ties {
    if not tied.is_empty() and tied != solution.ties[bobbin] { return none }
  }

  for bobbin, needed in cords {
    if not needed.is_within(solution.ties[bobbin]) { return none }
  }

  solution
}

// Whatever a bobbin has in a passing design is among its choices on the way there.
pub proof fn passing_tie_is_choice(passing: Design, design: Design, bobbin: Bobbin) {
  require completes(passing, design), bobbin < design.ties.size

  claim is_choice(design, bobbin, passing.ties[bobbin])

  wanted = passing.ties[bobbin]
  kind = design.floor.kind
  passing_tie_is_allowed(passing, design, bobbin)

  prove every other, tied in passing.ties {
    every fault: Fault {
      if fault.is_possible(kind) {
        can_happen(passing, Break { bobbin: other, fault })
          and sound_of(passing, Break { bobbin: other, fault }) == ringing(tied, fault)
          and ringing(tied, fault) != no_bells
      }
    }
  }

  prove every other, tied in passing.ties {
    if other != bobbin { never_ring_alike(wanted, tied, kind) }
  }
}

// If a design keeps all the player's cords, then any one of its ties is in reach and has room.
pub proof fn passing_tie_is_allowed(passing: Design, design: Design, bobbin: Bobbin) {
  require passing.floor == design.floor, keeps(passing, design.ties), bobbin < design.ties.size

  claim design.refusal(bobbin, passing.ties[bobbin]) is none

  wanted = passing.ties[bobbin]
  prove every bell: Bell {
    if wanted.has(bell) { design.has_room(bobbin, bell) }
  }
}
