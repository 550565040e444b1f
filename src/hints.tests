import random
import ./floor { Floor }
import ./helpers { bells_of, model_passes, tied_as }
import ./mill
import ./model { ModelFloor }

test "a hint builds on the player's cords, and undoes them only at a dead end" {
  floor = Floor("Test", "", false, [2, 2], "AB AB A")
  expect hint(tied_as(floor, "AB - -")) == :tie(2, bells_of("A"))
  expect hint(tied_as(floor, "AB - A")) == :tie(1, bells_of("B"))
  expect hint(tied_as(floor, "AB B A")) == :ready
  expect hint(tied_as(floor, "A - -")) == :untie(0)
  expect hint(tied_as(floor, "B B -")) == :untie(1)
}

test "following the hints leads from any tangle to a pass" (level: u8, tangle: List<(u8, Bells)>) {
  set_time_limit(120s)
  floor = mill.floors[Int(level) % mill.floors.size]
  var design = Design(floor)
  for (number, bells) in tangle {
    bobbin = Int(number) % floor.bobbin_count()
    wanted = bells.shared_with(floor.reaches[bobbin])
    if design.refusal(bobbin, wanted) is none { design.tie(bobbin, wanted) }
  }

  // At worst, each bobbin is untied once and tied once.
  for _ in 0..2 * floor.bobbin_count() {
    match hint(design) {
      :untie(bobbin) => design.tie(bobbin, no_bells)
      :tie(bobbin, bells) => design.tie(bobbin, bells)
      :ready => break
    }
  }

  expect model_passes(design.ties.map(tied => "{tied}"), floor.may_stick)
}

// Four bobbins and five bells. Bells that may stick call for more cords and a longer reach.
fn small_floor(edit rng: random.Rng, may_stick: Bool) -> Floor {
  extra = if may_stick { 1 } else { 0 }
  var limits = List<Size>(), reaches = List<Bells>()
  for _ in 0..5 { limits.push(rng.between(1, 2) + extra) }
  for _ in 0..4 {
    reach = rng.sample(["A", "B", "C", "D", "E"], rng.between(2, 3) + extra)
    reaches.push(bells_of(reach.join("")))
  }

  Floor { name: "Test", advice: "", may_stick, limits, reaches }
}

// Whether the solution has the same ties on the first `count` bobbins, apart from untied ones.
fn agrees(solution: [Text], ties: [Text], count: Size) -> Bool {
  for bobbin, tied in ties[..count] {
    if not tied.is_empty() and tied != solution[bobbin] { return false }
  }

  true
}

test "hints and finishing agree with a list of all a small floor's solutions" (
  seed: Int,
  may_stick: Bool,
) {
  var rng = random.new(seed)
  floor = small_floor(edit rng, may_stick)
  solutions = ModelFloor(floor).solutions()
  var design = Design(floor)
  expect (finish(design, []) is none) == solutions.is_empty()
  if solutions.is_empty() { return }

  for _ in 0..12 {
    // Ties come from different solutions or from nowhere, so many are dead ends that look right.
    bobbin = rng.below(4)
    wanted = if rng.below(4) == 0 {
      Bells { bits: u8(rng.below(32)) }.shared_with(floor.reaches[bobbin])
    } else {
      bells_of(solutions[rng.below(solutions.size)][bobbin])
    }

    if design.refusal(bobbin, wanted) is none { design.tie(bobbin, wanted) }
    ties = design.ties.map(tied => "{tied}")
    left = solutions.filter(solution => agrees(solution, ties, 4))
    match finish(design, []) {
      some(finished) =>
        expect finished.floor == floor and left.has(finished.ties.map(tied => "{tied}"))
      none => expect left.is_empty()
    }

    match hint(design) {
      :untie(mistake) => {
        expect solutions.any(solution => agrees(solution, ties, mistake))
        expect not solutions.any(solution => agrees(solution, ties, mistake + 1))
      }
      :tie(next, bells) =>
        expect ties[next] == "" and left.any(solution => solution[next] == "{bells}")
      :ready => expect solutions.has(ties)
    }
  }
}

test "most of the small floors can be solved, so that their hints are tried" {
  may_stick = each(false, true)
  var rng = random.new(1), solvable = 0
  for _ in 0..100 {
    if not ModelFloor(small_floor(edit rng, may_stick)).solutions().is_empty() { solvable += 1 }
  }

  expect solvable > 50
}
