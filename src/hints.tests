import ./bells { no_bells }
import ./floor { Floor }
import ./helpers { bells_of, model_passes, tied_as }
import ./mill

test "a hint builds on the player's cords, and undoes them only at a dead end" {
  floor = Floor("Test", "", false, [2, 2], "AB AB A")
  expect hint(tied_as(floor, "AB - -")) == :tie(2, bells_of("A"))
  expect hint(tied_as(floor, "AB - A")) == :tie(1, bells_of("B"))
  expect hint(tied_as(floor, "AB B A")) == :ready
  expect hint(tied_as(floor, "A - -")) == :untie(0)
  expect hint(tied_as(floor, "B B -")) == :untie(1)
}

test "following the hints leads from any tangle to a pass" (level: u8, tangle: List<(u8, Bells)>) {
  set_time_limit(120s)
  floor = mill.floors[Int(level) % mill.floors.size]
  var design = Design(floor)
  for (number, bells) in tangle {
    bobbin = Int(number) % floor.bobbin_count()
    wanted = bells.shared_with(floor.reaches[bobbin])
    if design.refusal(bobbin, wanted) is none { design.tie(bobbin, wanted) }
  }

  // At worst, each bobbin is untied once and tied once.
  for _ in 0..2 * floor.bobbin_count() {
    match hint(design) {
      :untie(bobbin) => design.tie(bobbin, no_bells)
      :tie(bobbin, bells) => design.tie(bobbin, bells)
      :ready => break
    }
  }

  expect model_passes(design.ties.map(tied => "{tied}"), floor.may_stick)
}
