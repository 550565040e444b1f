import random
import ./floor { Kind }
import ./helpers { free_design, written }
import ./inspection { inspect }
import ./model { model_rejection }

fn expect_true_rejection(ties: [Bells], kind: Kind) {
  letters = ties.map(tied => "{tied}")
  design = free_design(written(letters), kind)
  expect rejection(design, inspect(design)) == model_rejection(letters, kind)
}

test "the rejection is the model's, for every design of three bobbins and four bells" {
  kind = each(Kind.all)
  for code in 0..16 * 16 * 16 {
    ties = [code % 16, code / 16 % 16, code / 256].map(bits => Bells { bits: u8(bits) })
    expect_true_rejection(ties, kind)
  }
}

// The bobbins share a few of the eight bells, so that many of them ring alike.
test "the rejection is the model's, for a design as large as the largest floor" (
  seed: Int,
  used: Bells,
  kind: Kind,
) {
  var rng = random.new(seed)
  ties = rng.bytes(20).map(bits => Bells { bits: bits & used.bits })
  expect_true_rejection(ties, kind)
}
