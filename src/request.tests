import ./helpers { all_shapes }

test "exactly the sizes in the owner's table are allowed" {
  var allowed = List<Shape>()
  for kind in Kind.all {
    for bells in -1..=10 {
      for bobbins in -1..=22 {
        for grade in Grade.all {
          shape = Shape { bobbins, bells, kind, grade }
          if objection(shape, none) is none { allowed.push(shape) }
        }
      }
    }
  }

  expect allowed == all_shapes()
}

test "the objection is to the first of bells, bobbins, grade and pattern" {
  expect objection(Shape { bobbins: 30, bells: 2, grade: :hard }, 0) == :bells
  expect objection(Shape { bobbins: 30, bells: 4, grade: :hard }, 0) == :bobbins(15)
  expect objection(Shape { bobbins: 10, bells: 4, grade: :hard }, 0) == :grade
  expect objection(Shape { bobbins: 10, bells: 4 }, each(-1, 0, 1_000_000)) == :pattern
  expect objection(Shape { bobbins: 10, bells: 4 }, each(1, 999_999)) is none
}
