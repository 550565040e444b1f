import ./model { ModelFloor }

test "the model finds as many solutions as a separate solver did" {
  expect floors.map(floor => ModelFloor(floor).solutions().size) == [20, 4, 9, 8, 2, 1, 1, 1]
}
