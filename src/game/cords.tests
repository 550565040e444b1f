import ../helpers { chart_in }

test "the chart shows cords, reach, loads and limits" {
  expect reply_to("tie 1 AB; 3 abc; untie 3 A; 5 C; untie 5") + "\n" == """
        bell   A  B  C
           1   A  B
           2   .  .
           3   .  B  C
           4      .  .
           5      .  .
       cords   1  2  1
       limit   2  3  2

    """
}

test "a refused tie names the bobbins and the bells" {
  expect reply_to("1 ACH") == "Bobbin 1 can't reach bells C and H. It reaches only bells A and B."
  expect reply_to("1 A; 2 AB; 4 C; 5 BC; 3 ABC") == """
    Bell A has no room for bobbin 3. It's at its limit, with bobbins 1 and 2.
    Bell C has no room for bobbin 3. It's at its limit, with bobbins 4 and 5.
    """
}

test "a refused tie leaves the old cords" {
  expect reply_to("1 A; 2 A; 3 B; 3 AC; show") == reply_to("1 A; 2 A; 3 B; show")
}

test "untying a bell that the bobbin doesn't have isn't refused, and is no step to undo" {
  var game = Game(1)
  left = game.play("3 ABC; untie 3 c a")
  expect left == reply_to("3 B")
  expect game.play("untie 3 H") == left
  expect game.play("undo") == reply_to("3 ABC")
  expect game.play("undo") == chart_in(reply_to("show"))
  expect game.play("undo") == "There's nothing to undo on this floor."
}

test "undo takes back ties and clears, and skips what changed nothing" {
  expect reply_to("1 A; 2 B; clear; show") == reply_to("show")
  expect reply_to("1 A; 2 B; clear; undo") == reply_to("1 A; 2 B")
  expect reply_to("1 A; 2 B; 2 B; 2 C; undo") == reply_to("1 A")
  expect reply_to("1 A; undo; undo") == view.nothing_to_undo
}

test "each floor has its own undo, which calls off a staged break" {
  expect reply_to("1 A; floor 2; undo") == view.nothing_to_undo
  expect reply_to("1 A; 2 B; floor 2; 1 B; floor 1; undo") == reply_to("1 A")
  expect reply_to("{first_floor_solved}; check; {each("undo", "clear")}; 1") == view.no_drill
}
