// Suggests one step toward a design that passes.
import ./bells { Bells, no_bells }
import ./choosing { fits, is_choice, passing_tie_is_allowed, passing_tie_is_choice, tightest }
import ./design { Design }
import ./floor { Bobbin }
import ./inspection { Break, can_happen, is_reliable }
import ./solutions { completes, keeps, keeps_first }
import ./solver { Solver }

// `tie` is for an untied bobbin. `extend` has the whole combination for one that lacks a cord.
pub type Hint = untie(Bobbin) | extend(Bobbin, Bells) | tie(Bobbin, Bells) | ready

pub spec fn can_keep_first(design: Design, count: Size) -> Bool {
  any passing: Design { keeps_first(passing, design, count) }
}

// The design can be made to pass by only adding cords.
pub spec fn can_keep_all(design: Design) -> Bool { can_keep_first(design, design.ties.size) }

// The bobbin is tied, and its cords can't be kept along with those before it. Those can be kept,
// unless the floor has no solution at all.
pub spec fn is_first_mistake(design: Design, bobbin: Bobbin) -> Bool {
  bobbin < design.ties.size
    and not design.ties[bobbin].is_empty()
    and not can_keep_first(design, bobbin + 1)
    and if can_keep_first(design, 0) { can_keep_first(design, bobbin) }
}

// `passing` keeps all the cords, and leaves the tied bobbins among the first `count` as they are.
pub spec fn leaves_first(passing: Design, design: Design, count: Size) -> Bool {
  keeps_first(passing, design, design.ties.size) and every bobbin, tied in design.ties {
    bobbin >= count or tied.is_empty() or passing.ties[bobbin] == tied
  }
}

// The bobbin is tied, and can't stay as it is along with those before it. They can stay as they are
// if it has `bells`.
pub spec fn is_first_lack(design: Design, bobbin: Bobbin, bells: Bells) -> Bool {
  bobbin < design.ties.size
    and not design.ties[bobbin].is_empty()
    and (every passing: Design { not leaves_first(passing, design, bobbin + 1) })
    and any passing: Design {
      leaves_first(passing, design, bobbin) and passing.ties[bobbin] == bells
    }
}

// The tie isn't refused, takes off no cord, and leaves a design that only needs cords added.
pub spec fn is_harmless(design: Design, bobbin: Bobbin, bells: Bells) -> Bool {
  bobbin < design.ties.size
    and design.refusal(bobbin, bells) is none
    and design.ties[bobbin].is_within(bells)
    and any passing: Design {
      is_reliable(passing)
        and passing.floor == design.floor
        and keeps(passing, design.ties.with_item_at(bobbin, bells))
    }
}

pub fn hint(design: Design, solver: Solver) -> Hint {
  proved require solver.works_on(design.floor)

  // The player is told to untie exactly when no passing design keeps all their cords.
  claim (result is :untie(_)) == not can_keep_all(design)
  claim if result is :untie(bobbin) { is_first_mistake(design, bobbin) }

  // A tied bobbin gets more cords exactly when the ties can be kept, but not all just as they are.
  claim (result is :extend(_, _))
    == (can_keep_all(design) and every passing: Design { not completes(passing, design) })
  claim if result is :extend(bobbin, bells) { is_first_lack(design, bobbin, bells) }

  // Any other tie is for an untied bobbin, and is part of a passing design with the player's.
  claim if result is :tie(bobbin, bells) {
    bobbin < design.ties.size
      and design.ties[bobbin].is_empty()
      and any passing: Design { completes(passing, design) and passing.ties[bobbin] == bells }
  }

  claim if result is :extend(bobbin, bells) | :tie(bobbin, bells) {
    is_harmless(design, bobbin, bells) and bells != design.ties[bobbin]
  }

  claim (result is :ready) == is_reliable(design)
  claim terminates

  prove every passing: Design, bobbin: Bobbin {
    if bobbin < design.ties.size and keeps_first(passing, design, design.ties.size) {
      design.refusal(bobbin, passing.ties[bobbin]) is none
    }
  } by {
    passing_tie_is_allowed(passing, design, bobbin)
  }

  if first_mistake(design, solver) is some(bobbin) { return :untie(bobbin) }
  if first_lack(design, solver) is some((bobbin, bells)) { return :extend(bobbin, bells) }

  // The bobbin with the fewest choices is the one that the player could best have worked out.
  (bobbin, _) = tightest(design) else return :ready

  // That bobbin is untied and its break would go unheard, so the design doesn't pass yet.
  prove can_happen(design, Break { bobbin, fault: :all_ring })

  finished = solver.finish(design, []) else panic("a design that lacks no cord can be finished")
  prove can_happen(finished, Break { bobbin, fault: :all_ring })

  :tie(bobbin, finished.ties[bobbin])
}

// The first bobbin whose cords can't be part of a passing design, along with those before it.
fn first_mistake(design: Design, solver: Solver) -> Bobbin? {
  proved require solver.works_on(design.floor)

  claim if result is some(bobbin) { is_first_mistake(design, bobbin) }

  // A design with no ties has no mistake, even on a floor that can't be solved.
  claim if result is none
      and (can_keep_first(design, 0) or any tied in design.ties { not tied.is_empty() }) {
    can_keep_first(design, design.ties.size)
  }

  claim never panics except ["deep recursion"]

  bare = Design(design.floor)
  for bobbin, tied in design.ties {
    invariant if can_keep_first(design, 0)
        or any done in 0..bobbin { not design.ties[done].is_empty() } {
      can_keep_first(design, bobbin)
    }

    if tied.is_empty() { continue }
    if solver.finish(bare, design.ties[..bobbin + 1]) is none { return bobbin }
  }

  none
}

// In a design with no mistake, the first tied bobbin that needs more cords, and all of its bells.
fn first_lack(design: Design, solver: Solver) -> (Bobbin, Bells)? {
  proved require solver.works_on(design.floor)

  claim if result is some((bobbin, bells)) {
    is_first_lack(design, bobbin, bells) and bells != design.ties[bobbin]
  }

  claim if result is none {
    any passing: Design { completes(passing, design) }
  }

  // `settled` has the ties that can stay as they are so far, as `example` shows.
  var settled = Design(design.floor)
  var example =
    solver.finish(settled, design.ties) else panic("a design with no mistake can be finished")
  for bobbin, tied in design.ties {
    invariant every other, its in settled.ties {
      its == if other < bobbin { design.ties[other] } else { no_bells }
    }

    invariant leaves_first(example, design, bobbin)

    prove every passing: Design {
      if leaves_first(passing, design, bobbin + 1) and not tied.is_empty() {
        is_choice(settled, bobbin, tied)
      }
    } by {
      passing_tie_is_choice(passing, settled, bobbin)
    }

    if tied.is_empty() { continue }
    if not fits(settled, bobbin, tied) { return (bobbin, example.ties[bobbin]) }
    settled.tie(bobbin, tied) catch _ { panic("cords that fit are never refused") }
    prove every passing: Design {
      (completes(passing, settled) and keeps(passing, design.ties))
        == leaves_first(passing, design, bobbin + 1)
    }

    example = solver.finish(settled, design.ties) else return (bobbin, example.ties[bobbin])
  }

  none
}

// `after` is what a player makes of `before` by doing as the hint says.
pub spec fn follows(before: Design, advice: Hint, after: Design) -> Bool {
  after.floor == before.floor and match advice {
    :untie(bobbin) =>
      bobbin < before.ties.size and after.ties == before.ties.with_item_at(bobbin, no_bells)
    :extend(bobbin, bells) | :tie(bobbin, bells) =>
      bobbin < before.ties.size and after.ties == before.ties.with_item_at(bobbin, bells)
    :ready => false
  }
}

// A loose bound on the hints that are still to come. They untie bobbins until the rest can be kept,
// and from then on each adds cords, which raises a bobbin's bits toward 255.
pub spec fn hints_left(design: Design) -> Int {
  if can_keep_all(design) {
    design.ties.sum(tied => 255 - Int(tied.bits))
  } else {
    255 * design.ties.size + design.ties.count(tied => not tied.is_empty())
  }
}

// Following the hints can't go on forever, so it ends at `ready`, with a design that passes.
pub proof fn hints_run_out(before: Design, solver: Solver, after: Design) {
  require solver.works_on(before.floor)

  claim if hint(before, solver) returns advice and follows(before, advice, after) {
    0 <= hints_left(after) < hints_left(before)
  }

  if hint(before, solver) returns advice and follows(before, advice, after) {
    prove 0 <= after.ties.sum(tied => 255 - Int(tied.bits)) <= 255 * after.ties.size
    match advice {
      // Untying is advised only while `hints_left` counts the tied bobbins.
      :untie(_) => { prove not can_keep_all(before) }
      :extend(bobbin, bells) | :tie(bobbin, bells) => {
        prove is_harmless(before, bobbin, bells)
        prove can_keep_all(after)
        prove before.ties[bobbin] != bells
        prove before.ties[bobbin].bits < bells.bits
      }
      :ready => {}
    }
  }
}
