// A plain model of what the game should print. It works on letters, and calls none of the game's
// code. `ties` has each bobbin's bells in alphabetical order, and is "" for one that's untied.
import ./floor { Floor, Kind }

const alphabet = "ABCDEFGH"

// All that might be heard when a bobbin that's tied to these bells snaps.
pub fn model_sounds(tied: Str, kind: Kind) -> List<Text> {
  var sounds: List<Text> = [tied]
  if kind is :rusty {
    for silent in tied.chars { sounds.push(tied.replace("{silent}", "")) }
  }

  sounds
}

pub fn model_passes(ties: [Text], kind: Kind) -> Bool {
  var heard = Set<Text>()
  for tied in ties {
    for sound in model_sounds(tied, kind) {
      if sound.is_empty() or heard.has(sound) { return false }
      heard.add(sound)
    }
  }

  true
}

// The one bobbin that can ring like that.
pub fn model_culprit(ties: [Text], kind: Kind, heard: Str) -> Size {
  sounds = ties.map(tied => model_sounds(tied, kind))
  expect sounds.count(its => its.has(heard)) == 1
  sounds.find_where(its => its.has(heard)) else panic("no bobbin can ring {heard}")
}

// A floor, and the cords that are on it.
pub data ModelFloor { kind: Kind, limits: List<Size>, reaches: List<Text>, ties: List<Text> }

pub fn ModelFloor.new(floor: Floor) -> ModelFloor {
  ModelFloor {
    kind: floor.kind,
    limits: floor.limits,
    reaches: floor.reaches.map(reach => "{reach}"),
    ties: floor.reaches.map(_ => ""),
  }
}

pub fn ModelFloor.with_tie(self, bobbin: Size, wanted: Str) -> ModelFloor {
  var changed = self
  changed.ties[bobbin] = wanted
  changed
}

pub fn ModelFloor.chart(self) -> Text {
  var rows: List<Text> = ["    bell "]
  for bobbin in 0..@ties.size { rows.push("{bobbin + 1} ".pad_start(9)) }
  rows.append(["   cords ", "   limit "])
  for at, limit in @limits {
    bell = alphabet[at..at + 1]
    rows[0].add("  {bell}")
    for bobbin, tied in @ties {
      untied = if @reaches[bobbin].contains(bell) { "  ." } else { "   " }
      rows[bobbin + 1].add(if tied.contains(bell) { "  {bell}" } else { untied })
    }

    rows[@ties.size + 1].add("{@ties.count(tied => tied.contains(bell))}".pad_start(3))
    rows[@ties.size + 2].add("{limit}".pad_start(3))
  }

  rows.map(row => row.trim_end()).join("\n")
}

// Returns why the bobbin can't have these bells, or none if it can.
pub fn ModelFloor.refusal(self, bobbin: Size, wanted: Str) -> Text? {
  reach = @reaches[bobbin]
  too_far = letters_of(wanted).filter(bell => not reach.contains(bell))
  if not too_far.is_empty() {
    return "Bobbin {bobbin + 1} can't reach {model_names("bell", too_far)}. "
      + "It reaches only {model_names("bell", letters_of(reach))}."
  }

  var lines = List<Text>()
  for at, limit in @limits {
    bell = alphabet[at..at + 1]
    var others = List<Text>()
    for other, tied in @ties {
      if other != bobbin and tied.contains(bell) { others.push("{other + 1}") }
    }

    if wanted.contains(bell) and others.size >= limit {
      lines.push(
        "Bell {bell} has no room for bobbin {bobbin + 1}. "
          + "It's at its limit, with {model_names("bobbin", others)}."
      )
    }
  }

  if lines.is_empty() { none } else { lines.join("\n") }
}

// What the bobbin could be tied to, with the fewest bells first, and then in alphabetical order.
pub fn ModelFloor.choices(self, bobbin: Size) -> List<Text> {
  var taken: List<Text> = [""]
  for other, tied in @ties {
    if other != bobbin { taken.append(model_sounds(tied, @kind)) }
  }

  combinations_of(@reaches[bobbin])
    .filter(wanted => not model_sounds(wanted, @kind).any(sound => taken.has(sound)))
    .filter(wanted => @refusal(bobbin, wanted) is none)
    .sorted_by(wanted => (wanted.size, wanted[..]))
}

// The ties of a player who keeps tying a bobbin that has just one choice. This player starts from
// the last bobbin, where the game starts from the first.
pub fn ModelFloor.forced_ties(self) -> List<Text> {
  for bobbin in reverse 0..@ties.size {
    if @ties[bobbin].is_empty() and @choices(bobbin) is [only] {
      return @with_tie(bobbin, only).forced_ties()
    }
  }

  @ties
}

// The ties of a player who asks for every untied bobbin's choices, and only then types a tie for
// each that had just one. A bell that has filled up refuses a tie, as it always does.
pub fn ModelFloor.filled(self) -> List<Text> {
  var noted = List<(Size, Text)>()
  for bobbin, tied in @ties {
    if tied.is_empty() and @choices(bobbin) is [only] { noted.push((bobbin, only)) }
  }

  var now = copy self
  for (bobbin, wanted) in noted {
    if now.refusal(bobbin, wanted) is none { now = now.with_tie(bobbin, wanted) }
  }

  now.ties
}

// The reply to `fill`, which accounts once for each untied bobbin that has just one choice.
pub fn ModelFloor.fill_reply(self) -> Text {
  ties = @filled()
  var made = List<Text>(), left = List<Text>()
  for bobbin, tied in @ties {
    if not tied.is_empty() or @choices(bobbin).size != 1 { continue }
    if ties[bobbin].is_empty() {
      left.push("{bobbin + 1}")
    } else {
      made.push("{bobbin + 1} to {ties[bobbin]}")
    }
  }

  if made.is_empty() and left.is_empty() { return "No untied bobbin has just one choice." }

  var reply = "Tied {model_list(made)}.\n"
  if not left.is_empty() {
    reply.add("That left no room for {model_names("bobbin", left)}.\n")
  }

  "{reply}\n{ModelFloor { ..self, ties }.chart()}"
}

// Every set of cords that the floor allows.
pub fn model_designs(floor: Floor) -> List<ModelFloor> {
  var designs: List<ModelFloor> = [ModelFloor(floor)]
  for bobbin, reach in floor.reaches {
    designs = designs.flat_map(
      model => combinations_of("{reach}")
        .filter(wanted => model.refusal(bobbin, wanted) is none)
        .map(wanted => model.with_tie(bobbin, wanted))
    )
  }

  designs
}

// Every passing design for the floor.
pub fn ModelFloor.solutions(self) -> List<List<Text>> {
  @solutions_among(@reaches.map(reach => combinations_of(reach)), [])
}

// `options` has the combinations that each bobbin may still have, and those that are `settled` have
// one. Settling the bobbin with the fewest next makes this quick enough for the mill's own floors.
fn ModelFloor.solutions_among(self, options: [List<Text>], settled: [Int]) -> List<List<Text>> {
  bobbins = List.filled_by(options.size, bobbin => bobbin)
  next = bobbins.filter(it => not settled.has(it)).min_by(it => options[it].size)
    else return [options.map(its => its[0])]

  var found = List<List<Text>>()
  for wanted in options[next] {
    ties = settled.map(bobbin => options[bobbin][0]) + [wanted]
    if not model_passes(ties, @kind) or not @carries(ties) { continue }

    var left = options.map(its => its.filter(other => model_passes([wanted, other], @kind)))
    left[next] = [wanted]
    found.append(@solutions_among(left, settled + [next]))
  }

  found
}

// Every hint that would be right for the current ties, given all of the floor's solutions.
pub fn ModelFloor.hints(self, solutions: [List<Text>]) -> List<Text> {
  var left = copy solutions
  for bobbin, tied in @ties {
    left.retain(solution => letters_of(tied).all(bell => solution[bobbin].contains(bell)))
    if left.is_empty() {
      return [
        "The overseer frowns. These ties can't all stay as they are. Untie bobbin {bobbin + 1}.",
      ]
    }
  }

  for bobbin, tied in @ties {
    if tied.is_empty() { continue }
    if not left.any(solution => solution[bobbin] == tied) {
      return left.map(
        solution => "The overseer nods. That's a start. Tie bobbin {bobbin + 1} to {solution[bobbin]}."
      )
    }

    left.retain(solution => solution[bobbin] == tied)
  }

  untied = List.filled_by(@ties.size, bobbin => bobbin).filter(bobbin => @ties[bobbin].is_empty())
  next = untied.min_by(bobbin => @choices(bobbin).size)
    else return [`The overseer has nothing to add. Type "check".`]

  good = @choices(next).filter(wanted => left.any(solution => solution[next] == wanted))
  ["The overseer nods. Tie bobbin {next + 1} to {good[0]}."]
}

fn ModelFloor.carries(self, ties: [Text]) -> Bool {
  for at, limit in @limits {
    if ties.count(tied => tied.contains(alphabet[at..at + 1])) > limit { return false }
  }

  true
}

pub fn combinations_of(bells: Str) -> List<Text> {
  var found: List<Text> = [""]
  for bell in letters_of(bells) { found.append(found.map(rest => rest + bell)) }
  found
}

pub fn letters_of(bells: Str) -> List<Text> { bells.char_list().map(bell => "{bell}") }

// Names things as in "bell A" or "bobbins 1, 2 and 3".
fn model_names(noun: Str, names: [Text]) -> Text {
  (if names.size == 1 { "{noun} " } else { "{noun}s " }) + model_list(names)
}

fn model_list(names: [Text]) -> Text {
  var text = ""
  for at, name in names {
    if at > 0 {
      text.add(if at == names.size - 1 { " and " } else { ", " })
    }

    text.add(name)
  }

  text
}

// Names a bobbin, along with the bell that has to stick for it to ring `sound`.
pub fn model_break(ties: [Text], bobbin: Size, sound: Str) -> Text {
  for bell in ties[bobbin].chars {
    if not sound.contains("{bell}") { return "{bobbin + 1} ({ties[bobbin]} with {bell} stuck)" }
  }

  "{bobbin + 1}"
}

pub fn model_rejection(ties: [Text], kind: Kind) -> Text {
  sounds = ties.map(tied => model_sounds(tied, kind))
  var text = "The design is rejected.", untied = List<Text>()
  for a, mine in sounds {
    if ties[a].is_empty() {
      untied.push("{a + 1}")
    } else if mine.has("") {
      text.add("\n  Bobbin {model_break(ties, a, "")} rings nothing.")
    }

    for b, theirs in sounds {
      if b <= a { continue }
      sound = mine.first_where(it => not it.is_empty() and theirs.has(it)) else continue
      text.add("\n  Bobbins {model_break(ties, a, sound)} and {model_break(ties, b, sound)} ")
      text.add("both ring {sound}.")
    }
  }

  if not untied.is_empty() {
    text.add("\n  No bell is tied to {model_names("bobbin", untied)}.")
  }

  text
}
