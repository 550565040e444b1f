import ./helpers { bells_of }

fn mix_up_of(first: Str, second: Str, kind: Kind) -> (Fault, Fault)? {
  mix_up(bells_of(first), bells_of(second), kind)
}

test "with sound bells, only the same combination rings alike" {
  expect mix_up_of("AB", "AB", :sound) == (:all_ring, :all_ring)
  expect mix_up_of("AB", each("A", "AC", "ABC"), :sound) is none
}

test "a stuck bell hides one extra bell on either side" {
  expect mix_up_of("ABC", "AB", :rusty) == (:stuck(2), :all_ring)
  expect mix_up_of("AB", "AH", :rusty) == (:stuck(1), :stuck(7))
}

test "a stuck bell can't hide two" {
  expect mix_up_of("AB", each("CD", "ACD", "ABCD"), :rusty) is none
}
