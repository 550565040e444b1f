import ../floor { Kind }
import ../helpers { chart_in, tied_as, written }
import ../model { model_designs }

const none_to_fill = "No untied bobbin has just one choice."

test "each fill ties one round, and each undo takes one back" {
  first = reply_to("floor 4; 1 A; 7 C; 16 D; 18 E")
  second = reply_to("floor 4; 1 A; 7 C; 16 D; 18 E; 3 AC; 12 CD; 17 CE")
  var game = Game(1)
  bare = chart_in(game.play("floor 4"))
  expect game.play("fill") == "Tied 1 to A, 7 to C, 16 to D and 18 to E.\n\n{first}"
  expect game.play("fill") == "Tied 3 to AC, 12 to CD and 17 to CE.\n\n{second}"
  expect game.play("fill") == none_to_fill
  expect game.play("undo") == first
  expect game.play("undo") == bare
  expect game.play("undo") == view.nothing_to_undo
}

test "undoing a fill leaves the player's own ties" {
  var game = Game(1)
  own = game.play("floor 3; 1 A")
  expect game.play("fill") == "Tied 10 to D.\n\n{reply_to("floor 3; 1 A; 10 D")}"
  expect game.play("FILL") == "Tied 5 to AD.\n\n{reply_to("floor 3; 1 A; 10 D; 5 AD")}"
  expect game.play("undo; undo") == own
}

test "fill allows for a bell that may stick" {
  expect reply_to("floor 5; fill").starts_with("Tied 1 to AB and 7 to EF.\n\n")
  expect reply_to("floor 5; fill; fill").starts_with("Tied 4 to ADF and 5 to BCF.\n\n")
}

test "fill leaves two bobbins that ring alike for check" {
  var game = Game(1)
  expect game.play("floor 2; 2 A; 6 C; fill").starts_with("Tied 4 to AC and 7 to AC.\n\n")
  expect game.play("check").starts_with("The design is rejected.\n  Bobbins 4 and 7 both ring AC.")
}

test "a fill that ties nothing adds no step to undo, and leaves the break waiting" {
  var game = Game(1)
  expect game.play("fill") == none_to_fill
  expect game.play("undo") == "There's nothing to undo on this floor."

  answer = game.culprit(game.play("{first_floor_solved}; check"))
  expect game.play("fill") == none_to_fill
  expect game.play("fill 3") == `I didn't follow that. Try "tie 1 AB", or "help".`
  expect game.play("{answer}").contains("The Winding Shed is cleared!")
}

test "fills finish an easy drawn floor" {
  var game = Game(1)
  expect game.play("draw 12 5 4071; fill").starts_with("Tied 4 to B, 9 to E and 12 to D.\n\n")
  for _ in 2..=6 { expect game.play("fill").starts_with("Tied ") }
  expect game.play("fill").starts_with("Tied 1 to AD.\n\n")
  expect game.play("check").starts_with(view.passed)
}

test "fill doesn't overload a bell, and names the bobbin that it left without room" {
  var game = Game(1)
  own = game.play("1 B; 3 C")
  expect game.play("choices 4") == "Bobbin 4 could have: BC"
  expect game.play("choices 5") == "Bobbin 5 could have: BC"
  expect game.play("fill")
    == "Tied 4 to BC.\nThat left no room for bobbin 5.\n\n{reply_to("1 B; 3 C; 4 BC")}"
  expect game.play("choices 5").starts_with("Nothing fits bobbin 5.")
  expect game.play("fill") == none_to_fill
  expect game.play("undo") == own
}

test "fill names several bobbins that it left without room, in order" {
  expect reply_to("floor 5; 1 AB; 3 AC; 6 BD; fill")
    .starts_with("Tied 2 to ABCD and 7 to EF.\nThat left no room for bobbins 4 and 5.\n\n")
}

test "fill doesn't name a bobbin that had two choices" {
  expect reply_to("3 AB; 4 B; choices 5") == "Bobbin 5 could have: C BC"
  expect reply_to("3 AB; 4 B; fill")
    .starts_with("Tied 1 to A.\nThat left no room for bobbin 2.\n\n")
}

// Some of these fills leave three bobbins without room.
test "the reply to fill is the model's, for every design on a crowded floor" {
  floor = Floor("Test", "", each(Kind.all), [2, each(1, 2), 2], "AB BC ABC B BC AB")
  var game = Game(1)
  for model in model_designs(floor) {
    game.floors[0] = Progress { design: tied_as(floor, written(model.ties)) }
    expect game.respond("fill") == model.fill_reply()
  }
}
