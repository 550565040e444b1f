import ./helpers { bells_of }

fn mix_up_of(first: Str, second: Str, may_stick: Bool) -> (Fault, Fault)? {
  mix_up(bells_of(first), bells_of(second), may_stick)
}

test "with sound bells, only the same combination rings alike" {
  expect mix_up_of("AB", "AB", false) == (:all_ring, :all_ring)
  expect mix_up_of("AB", each("A", "AC", "ABC"), false) is none
}

test "a stuck bell hides one extra bell on either side" {
  expect mix_up_of("ABC", "AB", true) == (:stuck(2), :all_ring)
  expect mix_up_of("AB", "AH", true) == (:stuck(1), :stuck(7))
}

test "a stuck bell can't hide two" {
  expect mix_up_of("AB", each("CD", "ACD", "ABCD"), true) is none
}
