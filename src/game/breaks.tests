import ../helpers { pattern_in, peal_in }

const offer = `Type "draw" for a fresh floor, or "quit".`

test "a rejection names each pair that rings alike, and each untied bobbin" {
  expect reply_to("1 AB; 3 AB; 4 C; check") == """
    The design is rejected.
      Bobbins 1 and 3 both ring AB.
      No bell is tied to bobbins 2 and 5.
    """
}

test "a rejection names the bells that would have to stick" {
  expect reply_to("floor 5; 1 AB; 2 CD; 3 ABE; 4 AF; 5 C; 6 BDF; check") == """
    The design is rejected.
      Bobbins 1 and 3 (ABE with E stuck) both ring AB.
      Bobbins 1 (AB with B stuck) and 4 (AF with F stuck) both ring A.
      Bobbins 2 (CD with D stuck) and 5 both ring C.
      Bobbin 5 (C with C stuck) rings nothing.
      No bell is tied to bobbin 7.
    """
}

test "a rejection names a pair that rings alike, even if one of them can also go unheard" {
  expect reply_to("floor 5; 1 AB; 2 CD; 3 A; 4 ADF; 5 BCF; 6 BDE; 7 EF; check") == """
    The design is rejected.
      Bobbins 1 (AB with B stuck) and 3 both ring A.
      Bobbin 3 (A with A stuck) rings nothing.
    """
}

test "a design with no flaws passes" {
  expect reply_to("{first_floor_solved}; check").starts_with("The design passes")
}

test "a staged break stays until it's answered" (seed: Int) {
  var game = Game(seed)
  heard = peal_in(game.play("{first_floor_solved}; check"))
  _ = game.play(each("guess 6", "1 A", "1 C", "floor 1", "nonsense"))
  expect peal_in(game.play(each("check", "show"))) == heard
}

test "a blank line shows the floor, along with the break that's waiting" {
  var game = Game(7)
  alarm = game.play("{first_floor_solved}; check")
  expect alarm.starts_with("The design passes") and peal_in(alarm) == "BC"

  shown = game.play("show")
  expect peal_in(shown) == "BC"
  expect game.respond("") == shown
  expect game.respond("   ") == shown
  expect game.play("4").starts_with("Yes, it was bobbin 4. The Winding Shed is cleared!")
}

test "there's nothing to guess before a pass, or after the cords or the floor change" {
  expect reply_to("check; 1") == view.no_drill
  expect reply_to("{first_floor_solved}; check; untie 1").starts_with(view.drill_called_off)
  expect reply_to("{first_floor_solved}; check; {each("untie 1", "floor 2")}; 1") == view.no_drill
}

test "a wrong answer is explained, and another break is staged" (seed: Int) {
  var game = Game(seed)
  alarm = game.play("{first_floor_solved}; check")
  answer = game.culprit(alarm)
  wrong = answer % 5 + 1
  reply = game.play("guess {wrong}")
  expect reply.starts_with(
    "No. Bobbin {wrong} is tied to {game.design().ties[wrong - 1]}, so it can't ring "
      + "{peal_in(alarm)}.\nIt was bobbin {answer}. Listen again."
  )
  expect not game.floors[0].is_cleared
  expect game.culprit(reply) != answer
  expect game.play("{game.culprit(reply)}").starts_with("Yes")
}

test "a wrong answer on a rusty floor is told which bell was stuck" {
  var game = Game(7)
  expect peal_in(game.play("floor 5; 1 AB; 2 CD; 3 ACE; 4 ADF; 5 BCF; 6 BDE; 7 EF; check")) == "BC"

  second = game.play("1")
  expect second.contains("It was bobbin 5 (BCF with F stuck). Listen again.")
  expect peal_in(second) == "AD"

  third = game.play("1")
  expect third.contains("It was bobbin 4 (ADF with F stuck). Listen again.")
  expect peal_in(third) == "BCF"
}

test "a right answer clears the floor, and leads to the next" (seed: Int) {
  var game = Game(seed)
  answer = game.culprit(game.play("{first_floor_solved}; check"))
  expect game.play("{answer}")
    .starts_with("Yes, it was bobbin {answer}. The Winding Shed is cleared!\n\nFloor 2, ")
  expect game.play("floors").starts_with("  [x] 1")
}

test "a right guess on a drawn floor clears it, and stays there" {
  var game = Game(1)
  _ = game.play("draw 20 8 rusty 5")
  expect game.tie_forced() == 20
  alarm = game.play("check")
  expect alarm.starts_with(view.passed)
  expect game.play("{game.culprit(alarm)}").ends_with("Pattern 5 is cleared!\n\n{offer}")

  marks = game.play("floors").lines().map(line => "{line[..5]}")
  expect marks.size == 9 and marks[..8].all(mark => mark == "  [ ]") and marks[8] == "> [x]"
}

test "the finale comes when every floor is cleared, whichever the player starts on" {
  var game = Game(1)
  _ = game.play("floor {each(1, 6)}")
  for _ in 1..mill.floors.size { expect not game.win().contains(view.finale) }
  expect game.win().ends_with("{view.finale}\n\n{offer}") and not game.is_over
}

test "moving on and the finale pass over drawn floors" {
  var game = Game(1)
  _ = game.play("draw 12 5 1; floor 8")
  for next in 1..=7 { expect game.win().contains("is cleared!\n\nFloor {next}, ") }
  expect game.win().ends_with("The Mule Loft is cleared!\n\n{view.finale}\n\n{offer}")
  expect game.play("floors").contains("  [ ] 9")

  shown = game.play("draw")
  expect shown.starts_with(
    "Floor 10, Pattern {pattern_in(shown)}: 13 bobbins, 7 bells, any one of which may stick.\n"
      + "One design passes. Keep tying"
  )
}

test "winning a floor of a cleared mill gives the finale again, and stays there" {
  var game = Game(1)
  for _ in 1..=8 { _ = game.win() }
  answer = game.culprit(game.play("floor 3; check"))
  expect game.play("{answer}")
    .ends_with("The Roving Gallery is cleared!\n\n{view.finale}\n\n{offer}")

  marks = game.play("floors").lines().map(line => "{line[..5]}")
  expect marks == ["  [x]", "  [x]", "> [x]", "  [x]", "  [x]", "  [x]", "  [x]", "  [x]"]
}
