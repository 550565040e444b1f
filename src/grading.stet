// Judges whether a floor is a good puzzle, and of the shape that was asked for.
import ./design { Design }
import ./floor { Floor }
import ./inspection { inspect }
import ./request { Shape }
import ./solver { choices, tightest }

// The most designs, whole or partial, that it may take to rule out a second solution. This keeps
// drawing quick.
const max_steps = 150

// Whether the design passes, and is the only one that does on a good puzzle of this shape.
pub fn suits(solution: Design, shape: Shape) -> Bool {
  floor = solution.floor
  if floor.bobbin_count() != shape.bobbins or floor.limits.size != shape.bells { return false }
  if floor.may_stick != shape.kind.may_stick { return false }
  for bell in 0..floor.limits.size {
    if solution.load(bell) == 0 { return false }
  }

  is_of_grade = match shape.grade {
    :easy => is_easy(floor)
    :hard => is_hard(floor)
  }

  is_of_grade and starts_open(floor) and inspect(solution).is_empty() and has_no_rival(solution)
}

// With no cords tied, at least half of the bobbins have two or more choices.
fn starts_open(floor: Floor) -> Bool {
  bare = Design(floor)
  var open = 0
  for bobbin in 0..floor.bobbin_count() {
    if choices(bare, bobbin).size >= 2 { open += 1 }
  }

  2 * open >= floor.bobbin_count()
}

pub fn is_easy(floor: Floor) -> Bool { forced_ties(floor).ties.all(tied => not tied.is_empty()) }

fn is_hard(floor: Floor) -> Bool {
  2 * forced_ties(floor).ties.count(tied => not tied.is_empty()) <= floor.bobbin_count()
}

// What a player gets by tying any bobbin that has just one choice, for as long as there is one.
fn forced_ties(floor: Floor) -> Design {
  var design = Design(floor)
  while tightest(design) is some((bobbin, [only])) {
    design.tie(bobbin, only) catch _ { panic("a choice is never refused") }
  }

  design
}

// Whether a short search shows that no other design passes.
pub fn has_no_rival(solution: Design) -> Bool {
  var steps_left: Size = max_steps
  leads_only_to(solution, Design(solution.floor), edit steps_left)
}

// Whether `design` can't be finished except as `solution`. Running out of steps counts as no.
fn leads_only_to(solution: Design, design: Design, edit steps_left: Size) -> Bool {
  if steps_left == 0 { return false }
  steps_left -= 1

  (bobbin, options) = tightest(design) else return design.ties == solution.ties
  for wanted in options {
    var next = design
    next.tie(bobbin, wanted) catch _ { panic("a choice is never refused") }
    if not leads_only_to(solution, next, edit steps_left) { return false }
  }

  true
}
