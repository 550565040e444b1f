// Draws a fresh floor. It picks a solution, and hides it by widening the bobbins' reaches.
//
// Players share floors by their patterns, so a request has to go on giving the same floor. Any
// change to the steps or the constants here, or to those in grading.stet, would redraw them all. So
// would reordering the cases of Kind or Grade.
import random
import ./bells { Bell, Bells }
import ./design { Design }
import ./floor { Bobbin, Floor }
import ./grading { has_no_rival, is_as_asked, is_easy, suits }
import ./request { Grade, Request, Shape, objection }
import ./ringing { can_be_silent, mix_up }
import ./view

// The most bells that a bobbin can reach besides those of the solution.
const max_decoys = 2

// A drawn floor is kept as its one solution.
pub type Drawn { pub readonly request: Request, pub readonly solution: Design }
  claim is_as_asked(@solution, @request.shape)

pub fn draw(request: Request) -> Drawn {
  require objection(request.shape, request.pattern) is none

  claim result.request == request

  shape = request.shape
  var rng = random.stream(request.pattern, stream_of(shape))
  loop {
    ties = pick_ties(shape, edit rng) else continue
    floor = widened(snug_floor(request, ties), ties, shape.grade, edit rng)
    solution = design_on(floor, ties)
    if suits(solution, shape) { return Drawn { request, solution } }
  }
}

// Each shape has its own stream of random numbers, so that the floors that share a pattern are
// unrelated. The bells, the kind and the grade each fit in one decimal digit, so no two shapes get
// the same number.
fn stream_of(shape: Shape) -> Int {
  1000 * shape.bobbins + 100 * shape.bells + 10 * Int(shape.kind) + Int(shape.grade)
}

// Picks ties that pass, or returns none if the combinations run out. No tie has a cord to spare,
// since taking that off would make a second solution.
fn pick_ties(shape: Shape, edit rng: random.Rng) -> List<Bells>? {
  // `free` has each combination that's always heard, and can't ring like a tie that's been picked.
  var free = List.filled_by(1 << shape.bells, bits => Bells { bits: u8(bits) })
  free.retain(bells => not can_be_silent(bells, shape.kind))

  var ties = List<Bells>(), idle = Bells.first(shape.bells)
  for _ in 0..shape.bobbins {
    lean = free.filter(bells => not free.any(part => part != bells and part.is_within(bells)))

    // Every bell has to be used, so the idle ones come first.
    fresh = lean.filter(bells => not bells.shared_with(idle).is_empty())
    pool = if fresh.is_empty() { lean } else { fresh }
    if pool.is_empty() { return none }

    picked = pool[rng.below(pool.size)]
    ties.push(picked)
    idle = idle.without(picked)
    free.retain(bells => mix_up(bells, picked, shape.kind) is none)
  }

  rng.shuffle(edit ties)
  ties
}

// A floor with just enough reach and room for these ties.
fn snug_floor(request: Request, ties: [Bells]) -> Floor {
  Floor {
    name: view.pattern_name(request),
    advice: view.pattern_advice(request),
    kind: request.shape.kind,
    limits: List.filled_by(request.shape.bells, bell => ties.count(tied => tied.has(bell))),
    reaches: copy ties,
  }
}

// Brings more bells into reach, one at a time, as long as the ties stay the only solution, and an
// easy floor stays easy.
fn widened(take floor: Floor, ties: [Bells], grade: Grade, edit rng: random.Rng) -> Floor {
  for (bobbin, bell) in decoys(ties, floor.limits.size, edit rng) {
    reach = floor.reaches[bobbin]
    if reach.without(ties[bobbin]).list().size == max_decoys { continue }

    floor.reaches[bobbin] = reach.along_with(Bells.only(bell))
    is_fair = match grade {
      :easy => is_easy(floor)
      :hard => has_no_rival(design_on(floor, ties))
    }

    if not is_fair { floor.reaches[bobbin] = reach }
  }

  floor
}

// Each bobbin with each bell that it isn't tied to. Bobbins with few bells are the likeliest to
// have just one choice, so they come first, and a hard floor takes fewer tries.
fn decoys(ties: [Bells], bell_count: Size, edit rng: random.Rng) -> List<(Bobbin, Bell)> {
  var found = List<(Bobbin, Bell)>()
  for bobbin, tied in ties {
    for bell in 0..bell_count {
      if not tied.has(bell) { found.push((bobbin, bell)) }
    }
  }

  rng.shuffle(edit found)
  found.sorted_by(((bobbin, _)) => ties[bobbin].list().size)
}

fn design_on(floor: Floor, ties: [Bells]) -> Design {
  var design = Design(floor)
  for bobbin, tied in ties {
    design.tie(bobbin, tied) catch _ { panic("the floor was made to fit these ties") }
  }

  design
}
