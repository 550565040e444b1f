import random
import ./drawing
import ./floor { Floor, Kind }
import ./helpers { all_shapes, bells_of, tied_as, ties_of }
import ./mill
import ./model { ModelFloor, model_passes }
import ./request { Request }
import ./view

test "a hint builds on the player's cords, and undoes them only at a dead end" {
  floor = Floor("Test", "", :sound, [2, 2], "AB AB A")
  solver = Solver.by_search()
  expect hint(tied_as(floor, "AB - -"), solver) == :tie(2, bells_of("A"))
  expect hint(tied_as(floor, "AB - A"), solver) == :tie(1, bells_of("B"))
  expect hint(tied_as(floor, "AB B A"), solver) == :ready
  expect hint(tied_as(floor, "A - -"), solver) == :extend(0, bells_of("AB"))
  expect hint(tied_as(floor, "B B -"), solver) == :extend(1, bells_of("AB"))
  expect hint(tied_as(floor, "A A -"), solver) == :untie(1)
}

test "following the hints leads from any tangle to a pass" (level: u8, tangle: List<(u8, Bells)>) {
  set_time_limit(120s)
  floor = mill.floors[Int(level) % mill.floors.size]
  var design = Design(floor)
  for (number, bells) in tangle {
    bobbin = Int(number) % floor.bobbin_count()
    wanted = bells.shared_with(floor.reaches[bobbin])
    if design.refusal(bobbin, wanted) is none { design.tie(bobbin, wanted) }
  }

  // At worst, each bobbin is untied once and tied once.
  for _ in 0..2 * floor.bobbin_count() {
    match hint(design, Solver.by_search()) {
      :untie(bobbin) => design.tie(bobbin, no_bells)
      :extend(bobbin, bells) | :tie(bobbin, bells) => design.tie(bobbin, bells)
      :ready => break
    }
  }

  expect model_passes(ties_of(design), floor.kind)
}

// Four bobbins and five bells. Bells that may stick call for more cords and a longer reach.
fn small_floor(edit rng: random.Rng, kind: Kind) -> Floor {
  extra = if kind is :rusty { 1 } else { 0 }
  var limits = List<Size>(), reaches = List<Bells>()
  for _ in 0..5 { limits.push(rng.between(1, 2) + extra) }
  for _ in 0..4 {
    reach = rng.sample(["A", "B", "C", "D", "E"], rng.between(2, 3) + extra)
    reaches.push(bells_of(reach.join("")))
  }

  Floor { name: "Test", advice: "", kind, limits, reaches }
}

// Whether the solution has the same ties, apart from untied bobbins.
fn agrees(solution: [Text], ties: [Text]) -> Bool {
  for bobbin, tied in ties {
    if not tied.is_empty() and tied != solution[bobbin] { return false }
  }

  true
}

// Gets a hint, and expects it to be one that the model allows.
fn checked_hint(design: Design, solutions: [List<Text>], solver: Solver) -> Hint {
  modeled = ModelFloor { ..ModelFloor(design.floor), ties: ties_of(design) }
  given = hint(design, solver)
  expect modeled.hints(solutions).has(view.hint(given))
  given
}

test "on the mill's floors, each hint on the way from a rough start to a pass is the model's" {
  set_time_limit(120s)
  follow_checked_hints(mill.floors[each(0..mill.floors.size)], Solver.by_search())
}

test "on drawn floors, each hint on the way from a rough start to a pass is the model's" {
  set_time_limit(120s)
  drawn = drawing.draw(Request { shape: all_shapes()[7 * each(0..=24)], pattern: 2 })
  follow_checked_hints(drawn.solution.floor, Solver.by_lookup(drawn.solution))
}

fn follow_checked_hints(floor: Floor, solver: Solver) {
  solutions = ModelFloor(floor).solutions()
  var rng = random.new(1)
  for strays in 0..3 {
    // The start has about half of a solution's cords, and then up to two ties from nowhere.
    var design = Design(floor)
    for bobbin, tied in solutions[rng.below(solutions.size)] {
      design.tie(bobbin, some_of(edit rng, bells_of(tied)))
    }

    for _ in 0..strays {
      bobbin = rng.below(floor.bobbin_count())
      wanted = some_of(edit rng, floor.reaches[bobbin])
      if design.refusal(bobbin, wanted) is none { design.tie(bobbin, wanted) }
    }

    for _ in 0..=2 * floor.bobbin_count() {
      match checked_hint(design, solutions, solver) {
        :untie(bobbin) => design.tie(bobbin, no_bells)
        :extend(bobbin, bells) | :tie(bobbin, bells) => design.tie(bobbin, bells)
        :ready => break
      }
    }

    expect solutions.has(ties_of(design))
  }
}

fn some_of(edit rng: random.Rng, bells: Bells) -> Bells {
  bells.shared_with(Bells { bits: u8(rng.below(256)) })
}

test "hints and finishing agree with a list of all a small floor's solutions" (
  seed: Int,
  kind: Kind,
) {
  var rng = random.new(seed)
  floor = small_floor(edit rng, kind)
  solutions = ModelFloor(floor).solutions()
  solver = Solver.by_search()
  var design = Design(floor)
  expect (solver.finish(design, []) is none) == solutions.is_empty()
  if solutions.is_empty() { return }

  for _ in 0..12 {
    // Ties come from different solutions or from nowhere, so many are dead ends that look right.
    bobbin = rng.below(4)
    wanted = if rng.below(4) == 0 {
      Bells { bits: u8(rng.below(32)) }.shared_with(floor.reaches[bobbin])
    } else {
      bells_of(solutions[rng.below(solutions.size)][bobbin])
    }

    if design.refusal(bobbin, wanted) is none { design.tie(bobbin, wanted) }
    ties = ties_of(design)
    left = solutions.filter(solution => agrees(solution, ties))
    match solver.finish(design, []) {
      some(finished) => expect finished.floor == floor and left.has(ties_of(finished))
      none => expect left.is_empty()
    }

    _ = checked_hint(design, solutions, solver)
  }
}

test "most of the small floors can be solved, so that their hints are tried" {
  kind = each(Kind.all)
  var rng = random.new(1), solvable = 0
  for _ in 0..100 {
    if not ModelFloor(small_floor(edit rng, kind)).solutions().is_empty() { solvable += 1 }
  }

  expect solvable > 50
}
