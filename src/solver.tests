import ./floor { Floor }
import ./helpers { bells_of, tied_as, ties_of }
import ./mill
import ./model { model_passes }

test "finishing keeps the player's cords, or else gives up" {
  floor = Floor("Test", "", :sound, [2, 2], "AB AB A")
  expect "{search(tied_as(floor, "AB - -"), [])?.ties else []}" == "[AB, B, A]"
  expect search(tied_as(floor, "A - -"), []) is none
}

test "finishing adds to the cords that it's told to keep, but not to a bobbin that's tied" {
  floor = Floor("Test", "", :sound, [2, 2], "AB AB A")
  a = bells_of("A")
  expect "{search(Design(floor), [a])?.ties else []}" == "[AB, B, A]"
  expect "{search(Design(floor), [no_bells, a])?.ties else []}" == "[B, AB, A]"
  expect search(Design(floor), [a, a]) is none
  expect search(tied_as(floor, "B - -"), [a]) is none
}

test "every floor can be solved" {
  floor = mill.floors[each(0..mill.floors.size)]
  solved = search(Design(floor), []) else panic("{floor.name} has no solution")
  expect model_passes(ties_of(solved), floor.kind)
}
