import ./helpers { all_shapes }
import ./model { ModelFloor, letters_of }
import ./request { max_pattern }

// Holds a drawn floor against the model.
fn expect_good_puzzle(shape: Shape, pattern: Int) {
  floor = ModelFloor(draw(Request { shape, pattern }).solution.floor)
  bells = "ABCDEFGH"[..shape.bells]
  expect floor.reaches.size == shape.bobbins and floor.limits.size == shape.bells
  expect floor.kind == shape.kind
  expect letters_of(floor.reaches.join("")).all(bell => bells.contains(bell))

  solutions = floor.solutions()
  expect solutions.size == 1
  expect letters_of(bells).all(bell => solutions[0].join("").contains(bell))

  counts = List.filled_by(shape.bobbins, bobbin => floor.choices(bobbin).size)
  expect 2 * counts.count(count => count >= 2) >= shape.bobbins
  match shape.grade {
    :easy => expect floor.forced_ties() == solutions[0]
    :hard => expect 2 * floor.forced_ties().count(tied => tied != "") <= shape.bobbins
  }
}

test "every size, kind and grade gets a good puzzle" {
  set_time_limit(120s)
  shapes = all_shapes()
  expect_good_puzzle(shapes[each(0..shapes.size)], 1)
}

type Pattern = Int where 1 <= it <= max_pattern

test "any pattern gets a good puzzle" (which: u8, pattern: Pattern) {
  set_time_limit(120s)
  shapes = all_shapes()
  expect_good_puzzle(shapes[Int(which) % shapes.size], pattern)
}

test "no two shapes share a stream of random numbers" {
  shapes = all_shapes()
  expect Set.of(shapes.map(shape => stream_of(shape))).size == shapes.size
}
