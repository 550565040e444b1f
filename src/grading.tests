import ./helpers { tied_as }
import ./mill
import ./model { ModelFloor }
import ./solver { search }

fn sound_design(limits: [Size], reaches: Str, ties: Str) -> Design {
  tied_as(Floor("Test", "", :sound, limits, reaches), ties)
}

const four_by_three = Shape { bobbins: 4, bells: 3 }

test "a floor suits its own size, kind and grade, and no other" {
  solution = sound_design([2, 2, 1], "A B AB AC", "A B AB C")
  expect suits(solution, four_by_three)
  expect not suits(solution, Shape { ..four_by_three, bobbins: 5 })
  expect not suits(solution, Shape { ..four_by_three, bells: 4 })
  expect not suits(solution, Shape { ..four_by_three, kind: :rusty })
  expect not suits(solution, Shape { ..four_by_three, grade: :hard })
}

test "a floor is turned down for a second solution, too few choices or an idle bell" {
  expect not suits(sound_design([2, 2, 1], "A AB AB AC", "A B AB C"), four_by_three)
  expect not suits(sound_design([2, 2, 1], "A B AB C", "A B AB C"), four_by_three)
  expect not suits(sound_design([3, 3, 3, 1], "A B C AB AC BC", "A B C AB AC BC"), Shape {
    bobbins: 6,
    bells: 4,
  })
}

test "a hard floor has one solution, and forces no more than half of its ties" {
  hard = Shape { bobbins: 6, bells: 5, grade: :hard }
  half = sound_design([2, 2, 1, 1, 1], "A B E AC BD ABC", "A B E C D AB")
  expect "{forced_ties(half.floor).ties}" == "[A, B, E, , , ]"
  expect suits(half, hard)

  twofold = sound_design([2, 2, 1, 1, 1], "A B E ABC BD ABC", "A B E C D AB")
  expect is_hard(twofold.floor) and not suits(twofold, hard)

  between = Floor("Test", "", :sound, [2, 2, 1, 1, 1], "A B E AC D ABC")
  expect not is_hard(between) and not is_easy(between)
}

test "a second solution is found on just those of the mill's floors that have one" {
  floor = mill.floors[each(0..mill.floors.size)]
  solution = search(Design(floor), []) else panic("no solution")
  var steps: Size = 10_000  // The Great Hall takes more than a drawn floor may.
  expect leads_only_to(solution, Design(floor), edit steps)
    == (ModelFloor(floor).solutions().size == 1)
}

test "a search that runs out of steps doesn't vouch for the solution" {
  solution = sound_design([2, 2, 1], "A B AB AC", "A B AB C")
  var steps: Size = each(0..=5)
  is_enough = steps == 5
  expect leads_only_to(solution, Design(solution.floor), edit steps) == is_enough
}
