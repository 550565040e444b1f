import ./model { ModelFloor, combinations_of, letters_of, model_passes, model_sounds }

test "every floor has more bobbins than bells, and they reach only its own bells" {
  floor = floors[each(0..floors.size)]
  expect floor.bobbin_count() > floor.limits.size
  expect floor.reaches.all(reach => reach.list().all(bell => bell < floor.limits.size))
}

test "the model finds as many solutions as a separate solver did" {
  expect floors.map(floor => ModelFloor(floor).solutions().size) == [20, 4, 9, 8, 2, 1, 1, 1]
}

// Whether the rule holds for every two combinations of the floor's bells that are always heard.
fn holds_for_any_two(floor: ModelFloor, rule: fn(Str, Str) -> Bool) -> Bool {
  heard = combinations_of("ABCDEFGH"[..floor.limits.size])
    .filter(tied => model_passes([tied], floor.kind))
  heard.all(first => heard.all(second => rule(first, second)))
}

// How many bells `first` has that `second` lacks.
fn extra_bells(first: Str, second: Str) -> Size {
  letters_of(first).count(bell => not second.contains(bell))
}

// Whether what a player would take from a sentence of advice is so. A new sentence needs a new arm.
fn is_true(sentence: Str, floor: ModelFloor) -> Bool {
  solutions = floor.solutions()
  bobbins = floor.reaches.size
  bells = floor.limits.size
  needed = solutions.map(ties => ties.sum(tied => tied.size)).min() else panic("no solution")
  room = floor.limits.sum()
  match sentence {
    "Give each bobbin a combination of its own" =>
      holds_for_any_two(floor, (a, b) => model_passes([a, b], floor.kind) == (a != b))
    "Two bells together count as a new sound" => model_passes(["A", "B", "AB"], floor.kind)
    "Three bells make only seven combinations" => bells == 3
    "Start with the bobbins that have the least reach" => {
      least = floor.reaches.find_min_by(reach => reach.size) else panic("no bobbins")
      solutions.all(ties => ties[least] == solutions[0][least])
    }
    "Cords are scarce here" => room - needed <= 1
    "Ten bobbins need at least sixteen, and the bells can carry only seventeen" =>
      bobbins == 10 and needed == 16 and room == 17
    "Eighteen bobbins share five bells" => bobbins == 18 and bells == 5
    "Every cord that you waste will be missed at the far end" => needed == room
    "Rust has set in" => floor.kind is :rusty
    "AB and AC can now both ring just A, and ABC can pass for AB" => ["AB", "AC"].all(
      tied => model_sounds(tied, floor.kind).has("A")
    ) and model_sounds("ABC", floor.kind).has("AB")
    "Two bobbins are safe together if one of them has two bells that the other lacks" =>
      holds_for_any_two(floor, (a, b) => extra_bells(a, b) < 2 or model_passes([a, b], floor.kind))
    "Pairs are cheap, but no two pairs can share a bell" =>
      model_passes(["AB", "CD"], floor.kind) and not model_passes(["AB", "AC"], floor.kind)
    "Some bobbins will need four" => solutions.all(ties => ties.count(tied => tied.size == 4) > 1)
    "Twenty bobbins, eight rusty bells, and not one cord to spare" =>
      bobbins == 20 and bells == 8 and floor.kind is :rusty and needed == room
    else => panic("nothing checks this advice: {sentence}")
  }
}

test "every sentence of advice is true of its floor" {
  floor = floors[each(0..floors.size)]
  sentences = floor.advice.trim_suffix(".").split('.').map(sentence => sentence.trim())
  expect sentences.filter(sentence => not is_true(sentence, ModelFloor(floor))) == []
}
