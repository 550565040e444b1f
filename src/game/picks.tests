import ../helpers { chart_in, pattern_in }

// The pattern that's due for a floor of 4 bobbins and 3 bells, in a visit that has these patterns
// and charts. `rng` gives the seed's picks.
fn model_pick(patterns: [Int], charts: Set<Text>, edit rng: random.Rng) -> Int {
  var picks = 0
  loop {
    pattern = 1 + rng.below(999_999)
    if patterns.has(pattern) { continue }

    picks += 1
    floor = drawing.draw(Request { shape: Shape { bobbins: 4, bells: 3 }, pattern }).solution.floor
    if picks == 100 or not charts.has(view.chart(Design(floor))) { return pattern }
  }
}

test "a seed repeats the picks, whatever breaks were staged" {
  shown = reply_to("draw; draw")
  expect reply_to("{first_floor_solved}; check; draw; draw 30 9; draw") == shown
  var other = Game(2)
  expect other.play("draw; draw") != shown
}

test "a seed gives the same picks in every version" {
  var game = Game(34)
  expect game.play("draw 4 3").starts_with("Floor 9, Pattern 42821:")
  expect game.play("draw").starts_with("Floor 10, Pattern 128939:")
  expect game.play("draw").starts_with("Floor 11, Pattern 351314:")
}

test "the game doesn't pick a pattern that the visit has used, even for another size" {
  first_pick = pattern_in(reply_to("draw 5 3"))
  expect pattern_in(reply_to("draw {each(5, 6)} 3 {first_pick}; draw 5 3")) != first_pick
}

test "picking finds the last unused pattern, and still ends when there's none" (seed: Int) {
  var rng = random.new(seed)
  expect pick_unused(Set.of([1, 2, 4]), 4, edit rng) == 3
  expect 1 <= pick_unused(Set.of([1, 2, 3, 4]), 4, edit rng) <= 4
}

test "the game passes over a pick that gives the puzzle that the player is on" {
  var game = Game(34)
  ninth = game.play("draw 4 3")
  tenth = game.play("draw")
  expect tenth.starts_with("Floor 10, Pattern 128939:")

  shown = game.play("draw")
  expect chart_in(shown) != chart_in(ninth) and chart_in(shown) != chart_in(tenth)
  expect shown.starts_with("Floor 11, ") and pattern_in(shown) != 753088
  expect game.play("floors").lines().size == 11
}

test "a hundred draws of the smallest size give a hundred puzzles" {
  var game = Game(each(1..=20)), charts = Set<Text>()
  for number in 9..=108 {
    shown = game.play("draw 4 3")
    expect shown.starts_with("Floor {number}, ")
    charts.add(chart_in(shown))
  }

  expect charts.size == 100
}

test "a draw takes the first pick that's a new puzzle, or the 100th once they run out" {
  seed = each(1, 34)
  var game = Game(seed), rng = random.stream(seed, 1)
  var patterns = List<Int>(), charts = Set<Text>()
  for number in 9..=308 {
    pattern = model_pick(patterns, charts, edit rng)
    shown = game.play(if seed == 1 or number == 9 { "draw 4 3" } else { "draw" })
    expect shown == reply_to("draw 4 3 {pattern}").replace("Floor 9,", "Floor {number},")
    patterns.push(pattern)
    charts.add(chart_in(shown))
  }

  expect charts.size < 300
}

test "a puzzle that the player asked for is a repeat too, whatever they've done on it" {
  var game = Game(34)
  _ = game.play("draw 4 3")
  twin = chart_in(game.play("draw 4 3 753088"))
  _ = game.play(each("fill", "floor 1"))
  if each(false, true) { _ = game.win() }

  // The next pick is 128939, which gives that puzzle.
  expect chart_in(game.play("draw 4 3")) != twin
}

// No pattern is known to give one of the mill's own puzzles, so this puts a drawn one among them.
test "one of the mill's floors is a repeat if its kind, reaches and limits are all the same" {
  var scout = Game(1), game = Game(1)
  first = scout.play("draw 8 6")
  var floor = Floor { ..scout.design().floor, name: "Test", advice: "" }
  difference = each("none", "kind", "reach", "limit")
  if difference == "kind" { floor.kind = :rusty }
  if difference == "reach" { floor.reaches[7] = Bells { bits: floor.reaches[7].bits ^ 1 } }
  if difference == "limit" { floor.limits[5] += 1 }

  game.floors[each(0, 7)] = Progress { design: Design(floor) }
  expect (game.play("draw 8 6") != first) == (difference == "none")
}

test "a pattern that the player gives is never passed over" {
  var game = Game(1)
  chart = view.chart(Design(Floor("", "", :sound, [2, 2, 1], "B ABC A AB")))
  for (number, pattern) in [(9, 1), (10, 25)] {
    shown = game.play("draw 4 3 {pattern}")
    expect shown.starts_with("Floor {number}, Pattern {pattern}:") and chart_in(shown) == chart
  }
}
