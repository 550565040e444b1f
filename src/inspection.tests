import ./floor { Kind }
import ./helpers { free_design, written }
import ./model { model_passes, model_sounds }

fn snap(bobbin: Bobbin, fault: Fault = :all_ring) -> Break { Break { bobbin, fault } }

test "the same design passes with sound bells, and fails if one may stick" {
  expect inspect(free_design("AB AC", :sound)) == []
  expect inspect(free_design("AB AC", :rusty)) == [:alike(snap(0, :stuck(1)), snap(1, :stuck(2)))]
}

test "a break that rings nothing is a flaw, even if no other is like it" {
  expect inspect(free_design("A -", :sound)) == [:unheard(snap(1))]
  expect inspect(free_design("BC A", :rusty)) == [:unheard(snap(1, :stuck(0)))]
}

test "a bobbin that can go unheard is also named with each one that it can ring like" {
  expect inspect(free_design("AB A AB", :rusty)) == [
    :alike(snap(0, :stuck(1)), snap(1)),
    :alike(snap(0), snap(2)),
    :unheard(snap(1, :stuck(0))),
    :alike(snap(1), snap(2, :stuck(1))),
  ]
}

test "bobbins that share only silence aren't listed as a pair" {
  expect inspect(free_design("A B -", :rusty))
    == [:unheard(snap(0, :stuck(0))), :unheard(snap(1, :stuck(1))), :unheard(snap(2))]
}

test "every pair that rings alike is listed" {
  expect inspect(free_design("A B A A", :sound))
    == [:alike(snap(0), snap(2)), :alike(snap(0), snap(3)), :alike(snap(2), snap(3))]
}

test "the verdict is the model's" (first: Bells, rest: List<Bells>, kind: Kind) {
  ties = (rest + [first]).map(tied => "{tied}")
  expect inspect(free_design(written(ties), kind)).is_empty() == model_passes(ties, kind)
}

// With only four bells, most designs have several flaws.
type FourBells = u8 where 1 <= it <= 15

test "no troublesome bobbin is left out" (first: FourBells, rest: List<FourBells>, kind: Kind) {
  ties = (rest + [first]).map(bits => "{Bells { bits }}")
  sounds = ties.map(tied => model_sounds(tied, kind))
  var expected = List<List<Int>>()
  for a, mine in sounds {
    if mine.has("") { expected.push([a]) }
    for b, theirs in sounds {
      if a < b and mine.any(sound => sound != "" and theirs.has(sound)) { expected.push([a, b]) }
    }
  }

  var named = List<List<Int>>()
  for flaw in inspect(free_design(ties.join(" "), kind)) {
    match flaw {
      :unheard(one) => named.push([one.bobbin])
      :alike(one, other) => named.push([one.bobbin, other.bobbin])
    }
  }

  expect named == expected
}
