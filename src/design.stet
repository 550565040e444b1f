// The cords that a player has tied on one floor. Only this module can change them.
import ./bells { Bell, Bells, max_bells, no_bells }
import ./floor { Bobbin, Floor }

// `ties` has the bells that each bobbin is tied to.
pub type Design { pub readonly floor: Floor, pub readonly ties: List<Bells> }
  claim @ties.size == @floor.reaches.size
  // No cord goes to a bell that's out of reach.
  claim every bobbin, tied in @ties { tied.is_within(@floor.reaches[bobbin]) }
  // No bell carries more cords than its limit. This reads the floor's own list, so that a slip in
  // `Floor.limit` can't change the rule along with the code.
  claim every bell: Bell {
    @ties.count(tied => tied.has(bell))
      <= if bell < @floor.limits.size { @floor.limits[bell] } else { 0 }
  }

// Why a bobbin can't be tied as the player asked, and the bells at fault.
pub type Refusal = out_of_reach(Bells) | full(Bells)

pub fn Design.new(take floor: Floor) -> Design {
  claim result.floor == old floor
  claim every tied in result.ties { tied == no_bells }

  ties = List.filled(floor.bobbin_count(), no_bells)
  Design { floor, ties }
}

// The number of cords on a bell.
pub fn Design.load(self, bell: Bell) -> Size { @ties.count(tied => tied.has(bell)) }

// Whether the bobbin could have a cord on this bell, as far as the bell's limit goes.
pub fn Design.has_room(self, bobbin: Bobbin, bell: Bell) -> Bool {
  require bobbin < @ties.size

  claim never panics

  @ties[bobbin].has(bell) or @load(bell) < @floor.limit(bell)
}

pub fn Design.refusal(self, bobbin: Bobbin, wanted: Bells) -> Refusal? {
  require bobbin < @ties.size

  spec reach = @floor.reaches[bobbin]
  claim (result is none)
    == (wanted.is_within(reach) and every bell: Bell {
      if wanted.has(bell) { @has_room(bobbin, bell) }
    })

  // A refusal names at least one bell, and exactly those that have the trouble that it speaks of.
  claim if result is some(:out_of_reach(named)) {
    not named.is_empty() and every bell: Bell {
      named.has(bell) == (wanted.has(bell) and not reach.has(bell))
    }
  }

  // The player is never sent to make room for a tie that would still be out of reach.
  claim if result is some(:full(_)) { wanted.is_within(reach) }
  claim if result is some(:full(named)) {
    not named.is_empty() and every bell: Bell {
      named.has(bell) == (wanted.has(bell) and not @has_room(bobbin, bell))
    }
  }

  too_far = wanted.without(@floor.reaches[bobbin])
  if not too_far.is_empty() { return :out_of_reach(too_far) }

  var full = wanted
  for bell in 0..max_bells {
    invariant every other: Bell {
      full.has(other) == (wanted.has(other) and not (other < bell and @has_room(bobbin, other)))
    }

    if wanted.has(bell) and @has_room(bobbin, bell) { full = full.without(Bells.only(bell)) }
  }

  if full.is_empty() { none } else { :full(full) }
}

// Ties a bobbin to just these bells, in place of those that it had.
pub fn Design.tie(edit self, bobbin: Bobbin, wanted: Bells) fails Refusal {
  require bobbin < @ties.size

  claim fails == ((old self).refusal(bobbin, wanted) is not none)
  claim if fails { identical(self, old self) } else { @ties[bobbin] == wanted }
  claim @floor == old @floor
  claim every other, tied in old @ties {
    if other != bobbin { @ties[other] == tied }
  }

  if @refusal(bobbin, wanted) is some(reason) { fail reason }
  @ties[bobbin] = wanted
}
