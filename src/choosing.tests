import ./floor { Floor }
import ./helpers { tied_as }

test "choices leave out what's too far, too heavy, too quiet or too like another bobbin" {
  sound = Floor("Test", "", :sound, [2, 1, 2], "AB ABC")
  expect "{choices(tied_as(sound, "A -"), 1)}" == "[B, C, AB, AC, BC, ABC]"
  expect "{choices(tied_as(sound, "B C"), 1)}" == "[A, C, AC]"

  rusty = Floor("Test", "", :rusty, [2, 2, 2, 2], "AB ABCD")
  expect "{choices(tied_as(rusty, "AB -"), 1)}" == "[CD, ACD, BCD, ABCD]"
}
