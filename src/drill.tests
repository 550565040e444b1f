import ./helpers { free_design, model_sounds }

const rusty_ties = "AB CD ACE ADF BCF BDE EF"

test "the one bobbin that's accepted is the one that the model hears" (seed: Int) {
  var rng = random.new(seed)
  drill = stage(free_design(rusty_ties, true), edit rng)
  for bobbin, tied in rusty_ties.words().list() {
    expect drill.accepts(bobbin) == model_sounds(tied, true).has("{drill.heard()}")
  }
}

// The different ringings in many drills on one design.
fn ringings(ties: Str, may_stick: Bool) -> List<Text> {
  var rng = random.new(1), heard = Set<Text>()
  for _ in 0..500 {
    heard.add("{stage(free_design(ties, may_stick), edit rng).heard()}")
  }

  heard.keys().sorted()
}

test "any break may be staged, and a bell sticks only where it's allowed to" {
  expect ringings("AB CD", false) == ["AB", "CD"]
  expect ringings("AB CD", true) == ["A", "AB", "B", "C", "CD", "D"]
}
