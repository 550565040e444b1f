// Ties the bobbins that have just one choice.
import ./bells { Bell, Bells, no_bells }
import ./choosing { choices, is_forced, passing_tie_is_choice }
import ./design { Design }
import ./floor { Bobbin }
import ./ringing { ringing }
import ./solutions { completes }

// The bobbin is as it was, or else it was untied and now has the one choice that it had.
pub spec fn is_kept_or_forced(before: Design, after: Design, bobbin: Bobbin) -> Bool {
  bobbin < before.ties.size
    and bobbin < after.ties.size
    and (after.ties[bobbin] == before.ties[bobbin] or is_forced(before, bobbin, after.ties[bobbin]))
}

// One of these bells is at its limit.
pub spec fn has_full_bell(design: Design, bells: Bells) -> Bool {
  any bell: Bell {
    bells.has(bell) and design.load(bell) >= design.floor.limit(bell)
  }
}

// Only forced ties were made, and none was left out unless one of its bells has filled up.
pub spec fn is_one_round(before: Design, after: Design) -> Bool {
  after.floor == before.floor
    and (every bobbin in 0..before.ties.size { is_kept_or_forced(before, after, bobbin) })
    and every bobbin: Bobbin, bells: Bells {
      if is_forced(before, bobbin, bells) {
        after.ties[bobbin] == bells or has_full_bell(after, bells)
      }
    }
}

// `bobbins` has exactly those whose cords differ, once each and in order.
pub spec fn lists_changes(bobbins: [Bobbin], before: Design, after: Design) -> Bool {
  after.floor == before.floor
    and (every at in 1..bobbins.size { bobbins[at - 1] < bobbins[at] })
    and every bobbin: Bobbin {
      bobbins.has(bobbin)
        == (bobbin < before.ties.size and after.ties[bobbin] != before.ties[bobbin])
    }
}

// The bobbin had just one choice, and is still untied.
pub spec fn is_passed_over(before: Design, after: Design, bobbin: Bobbin) -> Bool {
  bobbin < after.ties.size
    and after.ties[bobbin].is_empty()
    and any bells: Bells { is_forced(before, bobbin, bells) }
}

// `bobbins` has exactly those that were passed over, once each and in order.
pub spec fn lists_passed_over(bobbins: [Bobbin], before: Design, after: Design) -> Bool {
  (every at in 1..bobbins.size { bobbins[at - 1] < bobbins[at] })
    and every bobbin: Bobbin { bobbins.has(bobbin) == is_passed_over(before, after, bobbin) }
}

pub spec fn has_forced_tie(design: Design) -> Bool {
  any bobbin: Bobbin, bells: Bells { is_forced(design, bobbin, bells) }
}

// The design after a round of ties, and what became of the bobbins that had just one choice.
pub data Round { filled: Design, newly_tied: List<Bobbin>, passed_over: List<Bobbin> }

// The choices all come from the design as it was, so one tie never leads to another.
pub fn fill(design: Design) -> Round {
  claim is_one_round(design, result.filled)
  claim lists_changes(result.newly_tied, design, result.filled)
  claim lists_passed_over(result.passed_over, design, result.filled)
  claim result.newly_tied.is_empty() == not has_forced_tie(design)

  // A player who could have finished from their ties still can, in all the same ways.
  claim every passing: Design {
    if completes(passing, design) { completes(passing, result.filled) }
  }

  var filled = design, newly_tied = List<Bobbin>(), passed_over = List<Bobbin>()
  for bobbin, tied in design.ties {
    // The bobbins so far have had their turn, and the rest are untouched.
    invariant every done in 0..bobbin { is_kept_or_forced(design, filled, done) }
    invariant every later in bobbin..design.ties.size { filled.ties[later] == design.ties[later] }
    invariant every done: Bobbin, bells: Bells {
      if done < bobbin and is_forced(design, done, bells) {
        not newly_tied.is_empty() and (filled.ties[done] == bells or has_full_bell(filled, bells))
      }
    }

    invariant if newly_tied.is_empty() { filled == design } else { has_forced_tie(design) }
    invariant every done: Bobbin {
      passed_over.has(done) == (done < bobbin and is_passed_over(design, filled, done))
    }

    if not tied.is_empty() { continue }
    options = choices(design, bobbin)
    prove if options.size > 1 {
      options[1] != options[0] and options.has(options[0]) and options.has(options[1])
    }

    [only] = options else continue
    prove is_forced(design, bobbin, only)
    prove ringing(only, :all_ring) != no_bells
    prove every passing: Design {
      if completes(passing, design) { passing.ties[bobbin] == only }
    } by {
      passing_tie_is_choice(passing, design, bobbin)
    }

    // An earlier tie of this round may have taken the last place on a bell.
    filled.tie(bobbin, only) catch _ {
      passed_over.push(bobbin)
      continue
    }

    newly_tied.push(bobbin)
  }

  Round { filled, newly_tied, passed_over }
}
