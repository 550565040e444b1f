import ../helpers { all_shapes, chart_in, pattern_in, peal_in }

test "a drawn floor is the same whatever the seed, and whatever was drawn before" {
  shown = reply_to("draw 12 5 4071")
  expect shown == """
    Floor 9, Pattern 4071: 12 bobbins, 5 sound bells.
    One design passes. Keep tying a bobbin that has just one choice.
    To play it again, type "draw 12 5 sound easy 4071".

        bell   A  B  C  D  E
           1   .  .  .  .
           2   .  .        .
           3            .  .
           4      .
           5      .        .
           6         .     .
           7      .  .  .  .
           8      .     .  .
           9               .
          10   .  .  .     .
          11      .  .     .
          12            .
       cords   0  0  0  0  0
       limit   3  4  4  5  3
    """

  var other = Game(2)
  expect other.play("draw 7 6 rusty 1; DRAW 12 5 Sound Easy 4071")
    == shown.replace("Floor 9", "Floor 10")
}

test "a sign or leading zeros make no difference to a draw" {
  var game = Game(1)
  shown = game.play("draw +12 05 004071")
  expect shown.starts_with("Floor 9, ")
  expect shown.lines().has(`To play it again, type "draw 12 5 sound easy 4071".`)
  expect game.play("draw 12 5 4071") == shown
  expect game.play("floor 10") == "There's no floor 10. They run from 1 to 9."
}

test "a refused draw says why, changes nothing and leaves the break waiting" {
  form = `Try "draw 12 5", or "draw 10 6 rusty hard".`
  patterns = "Patterns run from 1 to 999999."
  var game = Game(1)
  answer = game.culprit(game.play("{first_floor_solved}; check"))
  before = copy game.floors
  for (line, refusal) in [
    ("draw 12", form),
    ("draw 12 5 wet", form),
    ("draw hard", form),
    ("draw 12 6 hard rusty", form),
    ("draw 12 5 7 easy", form),
    ("draw 12 5 easy easy", form),
    ("draw 30 9 1 2", form),
    ("draw 12 5 1.5", form),
    ("draw 12 -", form),
    ("draw 30 9", "Sound floors have 3 to 8 bells."),
    ("draw 3 2", "Sound floors have 3 to 8 bells."),
    ("draw 12 99999999999999999999", "Sound floors have 3 to 8 bells."),
    ("draw 6 5 rusty", "Rusty floors have 6 to 8 bells."),
    ("draw 16 4 hard", "With 4 sound bells, draw 5 to 15 bobbins."),
    ("draw 7 7 rusty", "With 7 rusty bells, draw 8 to 14 bobbins."),
    ("draw -99999999999999999999 3", "With 3 sound bells, draw 4 to 7 bobbins."),
    ("draw 10 4 hard 0", "A hard floor needs at least 5 bells."),
    ("draw 10 4 1000000", patterns),
    ("draw 10 4 -1", patterns),
    ("draw 10 4 99999999999999999999", patterns),
  ] {
    expect game.play(line) == refusal
  }

  expect game.floors == before
  expect game.play("{answer}").contains("The Winding Shed is cleared!")
}

test "the line for playing a floor again reads back as its request" {
  pattern = each(1, 5, 10, 4071, 999_999)
  for shape in all_shapes() {
    expect command.parse(Request { shape, pattern }.line()) == :draw(shape, pattern)
  }
}

test "the line for playing a floor again brings it in this visit, and in another" (seed: Int) {
  var game = Game(seed)
  shown = game.play(each("draw", "draw 6 5 hard", "draw 7 6 rusty", "draw 7 6 rusty hard"))
  line = shown.split('"').get(1) else panic("no line in quotes")
  expect game.play("floor 2; {line}") == shown
  expect reply_to(line) == shown
}

test "drawing a floor that the visit has goes back to it" {
  var game = Game(1)
  bare = chart_in(game.play("draw 7 3 9"))
  tied = game.follow_hint()
  shown = game.play("floor 2; draw 7 3 sound easy 9")
  expect shown.starts_with("Floor 9, Pattern 9:") and chart_in(shown) == tied and tied != bare
  expect game.play("undo") == bare
  expect game.play("floor 10") == "There's no floor 10. They run from 1 to 9."
}

test "drawing the floor that the player is on leaves its break waiting" {
  var game = Game(1)
  _ = game.play("draw 7 3 9")
  expect game.tie_forced() == 7
  shown = game.play("check; floor 9")
  expect peal_in(shown) != "" and game.play("draw 7 3 9") == shown
}

test "the same pattern with another size, kind or grade is another floor" {
  other = each("9 6", "8 7", "8 6 rusty", "8 6 hard")
  expect reply_to("draw 8 6 1; draw {other} 1").starts_with("Floor 10, Pattern 1:")
}

test "a plain draw calls off the break, and leaves the cords" {
  var game = Game(1)
  shown = game.play("{first_floor_solved}; check; draw")
  expect shown.starts_with("Floor 9, ")
    and shown == reply_to("draw 5 3 sound easy {pattern_in(shown)}")
  expect game.play("floor 1") == reply_to("{first_floor_solved}; show")
}

test "a plain draw on one of the mill's floors gives an easy one of its size and kind" {
  sizes = ["5 3", "7 3", "10 4", "18 5", "7 6 rusty", "10 6 rusty", "13 7 rusty", "20 8 rusty"]
  level = each(0..mill.floors.size)
  shown = reply_to("floor {level + 1}; draw")
  expect shown == reply_to("draw {sizes[level]} easy {pattern_in(shown)}")
}

test "hints finish a hard floor where counting stops, and a plain draw brings another" {
  var game = Game(1)
  _ = game.play("draw 10 6 rusty hard 2")
  expect game.tie_forced() <= 5
  for _ in 0..10 { _ = game.follow_hint() }
  expect game.play("check").starts_with(view.passed)

  shown = game.play("draw")
  pattern = pattern_in(shown)
  expect pattern != 2
  expect shown.lines()[..3].join("\n") == """
    Floor 10, Pattern {pattern}: 10 bobbins, 6 bells, any one of which may stick.
    One design passes, and it takes more than counting choices to find it.
    To play it again, type "draw 10 6 rusty hard {pattern}".
    """
}
