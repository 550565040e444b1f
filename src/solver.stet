// Finishes a design that the player has begun.
import ./bells { Bell, Bells, no_bells }
import ./design { Design }
import ./floor { Bobbin }
import ./inspection { inspect, is_reliable }
import ./ringing { Fault, explain, mix_up, ringing }

// Whether the bobbin can be tied to these bells, and would then always be heard and never be
// mistaken for another bobbin that's tied.
pub spec fn is_choice(design: Design, bobbin: Bobbin, wanted: Bells) -> Bool {
  may_stick = design.floor.may_stick
  bobbin < design.ties.size
    and wanted.is_within(design.floor.reaches[bobbin])
    and (every bell: Bell {
      if wanted.has(bell) { design.has_room(bobbin, bell) }
    })
    and is_always_heard(wanted, may_stick)
    and every other, tied in design.ties {
      if other != bobbin { never_ring_alike(wanted, tied, may_stick) }
    }
}

pub spec fn is_always_heard(tied: Bells, may_stick: Bool) -> Bool {
  every fault: Fault {
    if fault.is_possible(may_stick) { ringing(tied, fault) != no_bells }
  }
}

pub spec fn never_ring_alike(first: Bells, second: Bells, may_stick: Bool) -> Bool {
  every a: Fault, b: Fault {
    if a.is_possible(may_stick) and b.is_possible(may_stick) {
      ringing(first, a) != ringing(second, b)
    }
  }
}

pub fn fits(design: Design, bobbin: Bobbin, wanted: Bells) -> Bool {
  require bobbin < design.ties.size

  claim result == is_choice(design, bobbin, wanted)

  may_stick = design.floor.may_stick
  if explain(wanted, no_bells, may_stick) is not none { return false }
  for other, tied in design.ties {
    invariant every done in 0..other {
      if done != bobbin { never_ring_alike(wanted, design.ties[done], may_stick) }
    }

    if other != bobbin and mix_up(wanted, tied, may_stick) is not none { return false }
  }

  design.refusal(bobbin, wanted) is none
}

// Every combination that fits the bobbin as the other cords stand, with the fewest bells first.
pub fn choices(design: Design, bobbin: Bobbin) -> List<Bells> {
  require bobbin < design.ties.size

  claim every wanted: Bells { result.has(wanted) == is_choice(design, bobbin, wanted) }

  var found = List<Bells>()
  for bits in 0..256 {
    invariant every tried: Bells {
      found.has(tried) == (tried.bits < bits and is_choice(design, bobbin, tried))
    }

    wanted = Bells { bits: u8(bits) }
    if wanted.is_within(design.floor.reaches[bobbin]) and fits(design, bobbin, wanted) {
      found.push(wanted)
    }
  }

  found.sorted_by(wanted => (wanted.list().size, wanted.list()))
}

// The untied bobbin that has the fewest choices, with those choices.
pub fn tightest(design: Design) -> (Bobbin, List<Bells>)? {
  var best: (Bobbin, List<Bells>)? = none
  for bobbin, tied in design.ties {
    if not tied.is_empty() { continue }
    options = choices(design, bobbin)
    if best is some((_, fewest)) and fewest.size <= options.size { continue }
    best = (bobbin, options)
  }

  best
}

// Ties the untied bobbins so that the design passes, or returns none if that can't be done. The
// bobbins that are tied already have to fit each other, or the search is slow to give up.
pub fn finish(design: Design) -> Design? {
  claim if result is some(finished) { is_reliable(finished) }

  (bobbin, options) = tightest(design) else {
    return if inspect(design).is_empty() { design } else { none }
  }

  for wanted in options {
    var next = design
    next.tie(bobbin, wanted) catch _ { panic("a choice is never refused") }
    if finish(next) is some(finished) { return finished }
  }

  none
}
