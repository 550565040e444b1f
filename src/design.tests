import ./helpers { bells_of, tied_as }

fn small_floor() -> Floor { Floor.new("Test", "", :sound, [1, 2, 0], "AB AB ABC") }

test "a tie replaces the bobbin's cords, and frees the bells that it leaves" {
  var design = tied_as(small_floor(), "A B -")
  design.tie(0, bells_of("B"))
  design.tie(2, bells_of("A"))
  expect "{design.ties}" == "[B, B, A]"
}

test "a bobbin can keep its cord on a full bell" {
  var design = tied_as(small_floor(), "A - -")
  design.tie(0, bells_of("AB"))
  expect design.load(0) == 1 and design.load(1) == 1
}

test "a refusal names every bell at fault, and changes nothing" {
  var design = tied_as(small_floor(), "A B -")
  expect design.refusal(1, bells_of("BCH")) == :out_of_reach(bells_of("CH"))
  expect design.refusal(2, bells_of("ABC")) == :full(bells_of("AC"))
  expect design.tie(1, bells_of("AB")) fails :full(_)
  expect design.ties == tied_as(small_floor(), "A B -").ties
}
