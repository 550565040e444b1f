// What's heard when a thread snaps, and what can be told from it.
import ./bells { Bell, Bells, no_bells }
import ./floor { Kind }

// The state of the bells at a break. At most one is stuck.
pub type Fault = all_ring | stuck(Bell)

pub fn Fault.is_possible(self, kind: Kind) -> Bool { kind is :rusty or self is :all_ring }

// The bells that ring when a bobbin that's tied to `tied` snaps.
pub fn ringing(tied: Bells, fault: Fault) -> Bells {
  claim every bell: Bell {
    result.has(bell) == (tied.has(bell) and fault != :stuck(bell))
  }

  match fault {
    :all_ring => tied
    :stuck(bell) => tied.without(Bells.only(bell))
  }
}

pub spec fn is_always_heard(tied: Bells, kind: Kind) -> Bool {
  every fault: Fault {
    if fault.is_possible(kind) { ringing(tied, fault) != no_bells }
  }
}

pub spec fn never_ring_alike(first: Bells, second: Bells, kind: Kind) -> Bool {
  every a: Fault, b: Fault {
    if a.is_possible(kind) and b.is_possible(kind) { ringing(first, a) != ringing(second, b) }
  }
}

// Finds a fault under which a bobbin that's tied to `tied` would ring exactly `heard`. It blames a
// stuck bell only if it has to.
pub fn explain(tied: Bells, heard: Bells, kind: Kind) -> Fault? {
  claim if result is some(fault) { fault.is_possible(kind) and ringing(tied, fault) == heard }

  claim if result is none {
    every fault: Fault {
      if fault.is_possible(kind) { ringing(tied, fault) != heard }
    }
  }

  if tied == heard { return :all_ring }
  if not kind.may_stick or not heard.is_within(tied) { return none }
  :stuck(try tied.without(heard).single())
}

// Whether a bobbin that's tied to `tied` could snap and ring nothing.
pub fn can_be_silent(tied: Bells, kind: Kind) -> Bool {
  claim result == not is_always_heard(tied, kind)

  explain(tied, no_bells, kind) is not none
}

// Finds a fault for each of two bobbins that makes them ring alike. Whoever listens doesn't know
// which bell is stuck, so the two faults may differ.
pub fn mix_up(first: Bells, second: Bells, kind: Kind) -> (Fault, Fault)? {
  claim if result is some((a, b)) {
    a.is_possible(kind) and b.is_possible(kind) and ringing(first, a) == ringing(second, b)
  }

  claim if result is none {
    every a: Fault, b: Fault {
      if a.is_possible(kind) and b.is_possible(kind) { ringing(first, a) != ringing(second, b) }
    }
  }

  // If they can ring alike at all, then each can ring just the bells that they share.
  shared = first.shared_with(second)
  (try explain(first, shared, kind), try explain(second, shared, kind))
}
