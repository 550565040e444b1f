// A break that's staged for the player to identify.
import random
import ./bells { Bells, no_bells }
import ./design { Design }
import ./floor { Bobbin }
import ./inspection { Break, can_happen, is_reliable, sound_of }
import ./ringing { Fault, explain }

pub type Drill { pub readonly design: Design, pub readonly snap: Break }
  // A drill is only ever held on a design that passes.
  claim is_reliable(@design)
  claim can_happen(@design, @snap)

// `revealed` is a bobbin that was just given away as an answer, and so is passed over.
pub fn stage(design: Design, edit rng: random.Rng, revealed: Bobbin? = none) -> Drill {
  proved require is_reliable(design)
  claim result.design == design
  claim if design.ties.size > 1 { revealed != result.snap.bobbin }

  // A bell that's staged as stuck is one that should have rung.
  claim if result.snap.fault is :stuck(bell) { design.ties[result.snap.bobbin].has(bell) }

  count = design.ties.size
  bobbin = if revealed is some(last) and count > 1 {
    (last + 1 + rng.below(count - 1)) % count
  } else {
    rng.below(count)
  }

  // A stuck bell is the point of the harder floors, so it's usually one that should have rung.
  var fault = Fault.all_ring
  if design.floor.kind.may_stick and rng.below(4) > 0 {
    fault = :stuck(rng.choice(design.ties[bobbin].list()) else panic("every bobbin is tied"))
  }

  Drill { design, snap: Break { bobbin, fault } }
}

pub fn Drill.heard(self) -> Bells {
  claim result != no_bells

  // The player is never told afterward that a bell they heard was stuck.
  claim if @snap.fault is :stuck(bell) { not result.has(bell) }

  sound_of(@design, @snap)
}

pub fn Drill.accepts(self, guess: Bobbin) -> Bool {
  require guess < @design.ties.size

  // Nobody is marked wrong for a bobbin that could have rung that way, or right for one that
  // couldn't.
  claim result == (explain(@design.ties[guess], @heard(), @design.floor.kind) is not none)

  spec reason = explain(@design.ties[guess], @heard(), @design.floor.kind)
  prove if reason is some(fault) { can_happen(@design, Break { bobbin: guess, fault }) }

  guess == @snap.bobbin
}
