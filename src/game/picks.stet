// Picking a pattern, for a `draw` that doesn't give one.
part of game

// The most patterns that one `draw` tries, since a small size can run out of puzzles.
const max_picks = 100

// Picks patterns until one gives a puzzle that the visit doesn't have, or the picks run out.
fn Game.draw_fresh(edit self, shape: Shape) -> Drawn {
  claim if is_repeat(old self, result.solution.floor) { drew_only_repeats(old self) }

  used = Set.of(@floors.filter_map(progress => progress.drawn?.request.pattern))
  var picks = 0
  loop {
    pattern = pick_unused(used, max_pattern, edit @pattern_rng)
    drawn = drawing.draw(Request { shape, pattern })
    picks += 1
    if picks == max_picks or not @has_puzzle(drawn.solution.floor) { return drawn }
  }
}

fn Game.has_puzzle(self, floor: Floor) -> Bool {
  @floors.any(progress => progress.design.floor.is_same_puzzle(floor))
}

// Picks a number from 1 to `most` that isn't used, unless they all are.
fn pick_unused(used: Set<Int>, most: Int, edit rng: random.Rng) -> Int {
  loop {
    picked = 1 + rng.below(most)
    if not used.has(picked) or used.size >= most { return picked }
  }
}
