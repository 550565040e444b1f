// The hunt for breaks that could sound alike, which decides whether a design passes.
import ./bells { Bells, no_bells }
import ./design { Design }
import ./floor { Bobbin }
import ./ringing { Fault, explain, mix_up, ringing }

// One thing that can happen in the mill: this bobbin's thread snaps, with the bells in this state.
pub data Break { bobbin: Bobbin, fault: Fault }

pub spec fn can_happen(design: Design, snap: Break) -> Bool {
  snap.bobbin < design.ties.size and snap.fault.is_possible(design.floor.kind)
}

pub fn sound_of(design: Design, snap: Break) -> Bells {
  require snap.bobbin < design.ties.size

  ringing(design.ties[snap.bobbin], snap.fault)
}

// What it takes to pass: every break rings something, and no two bobbins' breaks ring the same.
pub spec fn is_reliable(design: Design) -> Bool {
  (every snap: Break {
    if can_happen(design, snap) { sound_of(design, snap) != no_bells }
  })
    and every first: Break, second: Break {
      if can_happen(design, first)
          and can_happen(design, second)
          and first.bobbin != second.bobbin {
        sound_of(design, first) != sound_of(design, second)
      }
    }
}

// A reason to reject a design, given as breaks that the player can check by hand.
pub type Flaw = unheard(Break) | alike(Break, Break)

pub spec fn is_real(design: Design, flaw: Flaw) -> Bool {
  match flaw {
    :unheard(snap) => can_happen(design, snap) and sound_of(design, snap) == no_bells
    :alike(first, second) => can_happen(design, first)
      and can_happen(design, second)
      and first.bobbin != second.bobbin
      and sound_of(design, first) == sound_of(design, second)
  }
}

pub spec fn can_go_unheard(design: Design, bobbin: Bobbin) -> Bool {
  any fault: Fault { is_real(design, :unheard(Break { bobbin, fault })) }
}

// The two bobbins can ring the same bells. If they only share silence, each can go unheard.
pub spec fn can_ring_alike(design: Design, first: Bobbin, second: Bobbin) -> Bool {
  any a: Fault, b: Fault {
    is_real(design, :alike(Break { bobbin: first, fault: a }, Break { bobbin: second, fault: b }))
      and sound_of(design, Break { bobbin: first, fault: a }) != no_bells
  }
}

// What a rejection has to say of a bobbin: whether it can go unheard, and each later bobbin that
// it can ring like.
pub spec fn names_trouble(flaws: [Flaw], design: Design, bobbin: Bobbin) -> Bool {
  (if can_go_unheard(design, bobbin) { names_unheard(flaws, bobbin) })
    and every later in bobbin + 1..design.ties.size {
      if can_ring_alike(design, bobbin, later) { names_pair(flaws, bobbin, later) }
    }
}

pub spec fn names_unheard(flaws: [Flaw], bobbin: Bobbin) -> Bool {
  any flaw in flaws { flaw is :unheard(snap) and snap.bobbin == bobbin }
}

pub spec fn names_pair(flaws: [Flaw], first: Bobbin, second: Bobbin) -> Bool {
  any flaw in flaws {
    flaw is :alike(a, b) and a.bobbin == first and b.bobbin == second
  }
}

pub spec fn names_bobbin(flaws: [Flaw], bobbin: Bobbin) -> Bool {
  any flaw in flaws {
    match flaw {
      :unheard(snap) => snap.bobbin == bobbin
      :alike(first, second) => first.bobbin == bobbin or second.bobbin == bobbin
    }
  }
}

// Lists each bobbin that can go unheard, and each pair that can ring alike. The design passes if
// there are none.
pub fn inspect(design: Design) -> List<Flaw> {
  claim result.is_empty() == is_reliable(design)
  claim every flaw in result { is_real(design, flaw) }

  // No troublesome bobbin or pair is left out.
  claim every bobbin in 0..design.ties.size { names_trouble(result, design, bobbin) }

  // A player can rely on a bobbin that isn't named: its break can't be taken for any other.
  claim every snap: Break, other: Break {
    if is_real(design, :alike(snap, other)) { names_bobbin(result, snap.bobbin) }
  }

  var flaws = List<Flaw>()
  for bobbin in 0..design.ties.size {
    invariant every done in 0..bobbin { names_trouble(flaws, design, done) }

    flaws.append(flaws_of(design, bobbin))
  }

  flaws
}

fn flaws_of(design: Design, bobbin: Bobbin) -> List<Flaw> {
  require bobbin < design.ties.size

  claim every flaw in result { is_real(design, flaw) }
  claim names_trouble(result, design, bobbin)

  var flaws = List<Flaw>()
  if silence(design, bobbin) is some(flaw) { flaws.push(flaw) }
  for later in bobbin + 1..design.ties.size {
    invariant every done in bobbin + 1..later {
      if likeness(design, bobbin, done) is not none { names_pair(flaws, bobbin, done) }
    }

    if likeness(design, bobbin, later) is some(flaw) { flaws.push(flaw) }
  }

  flaws
}

fn silence(design: Design, bobbin: Bobbin) -> Flaw? {
  require bobbin < design.ties.size

  claim (result is not none) == can_go_unheard(design, bobbin)

  fault = try explain(design.ties[bobbin], no_bells, design.floor.kind)
  :unheard(Break { bobbin, fault })
}

fn likeness(design: Design, first: Bobbin, second: Bobbin) -> Flaw? {
  require first < second < design.ties.size

  claim (result is not none) == can_ring_alike(design, first, second)

  // With no bell in common they can only share silence, which is reported for each of them.
  if design.ties[first].shared_with(design.ties[second]).is_empty() { return none }
  (a, b) = try mix_up(design.ties[first], design.ties[second], design.floor.kind)
  :alike(Break { bobbin: first, fault: a }, Break { bobbin: second, fault: b })
}
