import random
import ./helpers { free_design, written }
import ./inspection { inspect }
import ./model { model_rejection }

fn expect_true_rejection(ties: [Bells], may_stick: Bool) {
  letters = ties.map(tied => "{tied}")
  design = free_design(written(letters), may_stick)
  expect rejection(design, inspect(design)) == model_rejection(letters, may_stick)
}

test "the rejection is the model's, for every design of three bobbins and four bells" {
  may_stick = each(false, true)
  for code in 0..16 * 16 * 16 {
    ties = [code % 16, code / 16 % 16, code / 256].map(bits => Bells { bits: u8(bits) })
    expect_true_rejection(ties, may_stick)
  }
}

// The bobbins share a few of the eight bells, so that many of them ring alike.
test "the rejection is the model's, for a design as large as the largest floor" (
  seed: Int,
  used: Bells,
  may_stick: Bool,
) {
  var rng = random.new(seed)
  ties = rng.bytes(20).map(bits => Bells { bits: bits & used.bits })
  expect_true_rejection(ties, may_stick)
}
