// A bobbin's choices: the combinations that it could have, as the other cords stand.
import ./bells { Bell, Bells, no_bells }
import ./design { Design }
import ./floor { Bobbin }
import ./inspection { Break, can_happen, sound_of }
import ./ringing { Fault, can_be_silent, is_always_heard, mix_up, never_ring_alike, ringing }
import ./solutions { completes, keeps }

// Whether the bobbin can be tied to these bells, and would then always be heard and never be
// mistaken for another bobbin that's tied.
pub spec fn is_choice(design: Design, bobbin: Bobbin, wanted: Bells) -> Bool {
  kind = design.floor.kind
  bobbin < design.ties.size
    and wanted.is_within(design.floor.reaches[bobbin])
    and (every bell: Bell {
      if wanted.has(bell) { design.has_room(bobbin, bell) }
    })
    and is_always_heard(wanted, kind)
    and every other, tied in design.ties {
      if other != bobbin { never_ring_alike(wanted, tied, kind) }
    }
}

// The bobbin is untied, and these bells are its one choice.
pub spec fn is_forced(design: Design, bobbin: Bobbin, bells: Bells) -> Bool {
  bobbin < design.ties.size
    and design.ties[bobbin].is_empty()
    and is_choice(design, bobbin, bells)
    and every wanted: Bells {
      if is_choice(design, bobbin, wanted) { wanted == bells }
    }
}

pub spec fn has_two_choices(design: Design, bobbin: Bobbin) -> Bool {
  any a: Bells, b: Bells {
    a != b and is_choice(design, bobbin, a) and is_choice(design, bobbin, b)
  }
}

pub fn fits(design: Design, bobbin: Bobbin, wanted: Bells) -> Bool {
  require bobbin < design.ties.size

  claim result == is_choice(design, bobbin, wanted)

  kind = design.floor.kind
  if can_be_silent(wanted, kind) { return false }
  for other, tied in design.ties {
    if other != bobbin and mix_up(wanted, tied, kind) is not none { return false }
  }

  design.refusal(bobbin, wanted) is none
}

pub spec fn has_no_repeat(options: [Bells]) -> Bool {
  every first in 0..options.size, second in 0..first { options[first] != options[second] }
}

// Every combination that fits the bobbin as the other cords stand, with the fewest bells first.
pub fn choices(design: Design, bobbin: Bobbin) -> List<Bells> {
  require bobbin < design.ties.size

  claim every wanted: Bells { result.has(wanted) == is_choice(design, bobbin, wanted) }
  claim has_no_repeat(result)

  var found = List<Bells>()
  for bits in 0..256 {
    invariant every tried: Bells {
      found.has(tried) == (tried.bits < bits and is_choice(design, bobbin, tried))
    }

    wanted = Bells { bits: u8(bits) }
    if wanted.is_within(design.floor.reaches[bobbin]) and fits(design, bobbin, wanted) {
      found.push(wanted)
    }
  }

  found.sorted_by(wanted => wanted.rank())
}

// The untied bobbin that has the fewest choices, with those choices.
pub fn tightest(design: Design) -> (Bobbin, List<Bells>)? {
  claim (result is none) == every tied in design.ties { not tied.is_empty() }
  claim if result is some((bobbin, options)) {
    bobbin < design.ties.size
      and design.ties[bobbin].is_empty()
      and every wanted: Bells { options.has(wanted) == is_choice(design, bobbin, wanted) }
  }

  // If it has more than one choice, then so has every untied bobbin.
  claim if result is some((_, options)) and options.size > 1 {
    every other, tied in design.ties {
      if tied.is_empty() { has_two_choices(design, other) }
    }
  }

  var best: (Bobbin, List<Bells>)? = none
  for bobbin, tied in design.ties {
    if not tied.is_empty() { continue }
    options = choices(design, bobbin)
    prove if options.size > 1 { has_two_choices(design, bobbin) } by {
      prove options[1] != options[0] and options.has(options[0]) and options.has(options[1])
    }

    if best is some((_, fewest)) and fewest.size <= options.size { continue }
    best = (bobbin, options)
  }

  best
}

// Whatever a bobbin has in a passing design is among its choices on the way there.
pub proof fn passing_tie_is_choice(passing: Design, design: Design, bobbin: Bobbin) {
  require completes(passing, design), bobbin < design.ties.size

  claim is_choice(design, bobbin, passing.ties[bobbin])

  wanted = passing.ties[bobbin]
  kind = design.floor.kind
  passing_tie_is_allowed(passing, design, bobbin)

  prove every other, tied in passing.ties {
    every fault: Fault {
      if fault.is_possible(kind) {
        can_happen(passing, Break { bobbin: other, fault })
          and sound_of(passing, Break { bobbin: other, fault }) == ringing(tied, fault)
          and ringing(tied, fault) != no_bells
      }
    }
  }

  prove every other, tied in passing.ties {
    if other != bobbin { never_ring_alike(wanted, tied, kind) }
  }
}

// If a design keeps all the player's cords, then any one of its ties is in reach and has room.
pub proof fn passing_tie_is_allowed(passing: Design, design: Design, bobbin: Bobbin) {
  require passing.floor == design.floor, keeps(passing, design.ties), bobbin < design.ties.size

  claim design.refusal(bobbin, passing.ties[bobbin]) is none

  wanted = passing.ties[bobbin]
  prove every bell: Bell {
    if wanted.has(bell) { design.has_room(bobbin, bell) }
  }
}
