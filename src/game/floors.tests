test "each floor's opening fits 80 columns" {
  expect reply_to("floor {each(1..=mill.floors.size)}").lines().all(line => line.size <= 80)
}

test "floor 3 says how scarce its cords are" {
  expect reply_to("floor 3") == """
    Floor 3, The Roving Gallery: 10 bobbins, 4 sound bells.
    Cords are scarce here.
    Ten bobbins need at least sixteen, and the bells can carry only seventeen.

        bell   A  B  C  D
           1   .
           2   .  .
           3   .  .  .
           4   .  .     .
           5   .        .
           6      .  .
           7      .     .
           8      .  .  .
           9         .  .
          10            .
       cords   0  0  0  0
       limit   4  4  5  4
    """
}

test "each floor keeps its cords while the player is away" {
  expect reply_to("1 AB; floor 2; 1 B; floor 1") == reply_to("1 AB; show")
  expect reply_to("floor 5; floors").contains("\n> [ ] 5  The Damp Cellar")
}

test "the list of floors keeps its columns as the numbers get longer" {
  var game = Game(1)
  expect game.play("draw 4 3 1; floors").lines()[7..].join("\n") == """
      [ ] 8  The Great Hall      20 bobbins, 8 bells, any one of which may stick
    > [ ] 9  Pattern 1           4 bobbins, 3 sound bells
    """
  expect game.play("draw 7 6 rusty 999999; floors").lines()[7..].join("\n") == """
      [ ]  8  The Great Hall      20 bobbins, 8 bells, any one of which may stick
      [ ]  9  Pattern 1           4 bobbins, 3 sound bells
    > [ ] 10  Pattern 999999      7 bobbins, 6 bells, any one of which may stick
    """

  lines = game.play("draw 4 3;".repeat(90) + "floors").lines().map(line => "{line}")
  expect lines[0].starts_with("  [ ]   1  The") and lines[99].starts_with("> [ ] 100  Pattern")
}
