import ./floor { Kind }
import ./helpers { free_design }
import ./model { model_sounds }

const rusty_ties = "AB CD ACE ADF BCF BDE EF"

test "the one bobbin that's accepted is the one that the model hears" (seed: Int) {
  var rng = random.new(seed)
  drill = stage(free_design(rusty_ties, :rusty), edit rng)
  for bobbin, tied in rusty_ties.words().list() {
    expect drill.accepts(bobbin) == model_sounds(tied, :rusty).has("{drill.heard()}")
  }
}

// The different ringings in many drills on one design.
fn ringings(ties: Str, kind: Kind) -> List<Text> {
  var rng = random.new(1), heard = Set<Text>()
  for _ in 0..500 {
    heard.add("{stage(free_design(ties, kind), edit rng).heard()}")
  }

  heard.keys().sorted()
}

test "any break may be staged, and a bell sticks only where it's allowed to" {
  expect ringings("AB CD", :sound) == ["AB", "CD"]
  expect ringings("AB CD", :rusty) == ["A", "AB", "B", "C", "CD", "D"]
}

// Stages 12,000 drills, and counts each ringing.
fn tally(ties: Str, kind: Kind, revealed: Bobbin?) -> Map<Text, Int> {
  design = free_design(ties, kind)
  var rng = random.new(1), counts = Map<Text, Int>()
  for _ in 0..12_000 {
    counts.increment("{stage(design, edit rng, revealed).heard()}")
  }

  counts
}

// Chance moves such a count by about 50. If two in three stuck, or four in five, it would be off
// by 600 or more.
fn is_about(count: Int?, expected: Int) -> Bool { ((count else 0) - expected).abs() < 200 }

test "three staged breaks in four have one of the bobbin's own bells stuck" {
  counts = tally("AB CD EFGH", :rusty, revealed: each<Bobbin?>(none, 0, 2))
  with_all_ringing = ["AB", "CD", "EFGH"].sum(whole => counts.get(whole) else 0)
  expect is_about(12_000 - with_all_ringing, 9_000)
}

test "no bobbin is favored" {
  sound = tally("A B C", :sound, revealed: none)
  expect is_about(sound.get(each("A", "B", "C")), 4_000)
}

test "after an answer is revealed, the other bobbins share the breaks" {
  counts = tally("A B C", :sound, revealed: 1)
  expect is_about(counts.get("A"), 6_000) and is_about(counts.get("C"), 6_000)
}

test "each of a bobbin's bells sticks as often as the others" {
  counts = tally("ABC", :rusty, revealed: 0)
  expect ["AB", "AC", "BC"].all(heard => is_about(counts.get(heard), 3_000))
}
