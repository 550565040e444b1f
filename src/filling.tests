import ./floor { Floor, Kind }
import ./helpers { tied_as, ties_of, written }
import ./model { model_designs }

fn after_fill(floor: Floor, ties: Str) -> Text {
  written(ties_of(fill(tied_as(floor, ties)).filled))
}

test "a bobbin that comes down to one choice waits for the next round" {
  floor = Floor("Test", "", :sound, [1, 1], "A AB")
  expect after_fill(floor, "- -") == "A -"
  expect after_fill(floor, "A -") == "A B"
}

test "a tied bobbin stays as it is, even if its one choice is another combination" {
  expect after_fill(Floor("Test", "", :rusty, [1, 1], "AB"), "A") == "A"
}

test "ties that ring alike are both made" {
  expect after_fill(Floor("Test", "", :sound, [2], "A A"), "- -") == "A A"
}

test "the last place on a bell goes to the first bobbin, and the round goes on" {
  floor = Floor("Test", "", :rusty, [1, 1, 1, 1], "AB BC CD")
  expect after_fill(floor, "- - -") == "AB - CD"
  expect after_fill(floor, "AB - CD") == "AB - CD"
}

test "a fill is the model's, for every design on a crowded floor" {
  floor = Floor("Test", "", each(Kind.all), [2, each(1, 2), 2], "AB BC ABC B BC")
  for model in model_designs(floor) {
    Round { filled, newly_tied, .. } = fill(tied_as(floor, written(model.ties)))
    expected = model.filled()
    expect ties_of(filled) == expected
    expect newly_tied == [0, 1, 2, 3, 4].filter(it => expected[it] != model.ties[it])
  }
}
