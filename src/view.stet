// All the words and charts that the player sees. Each function returns whole lines, with no
// newline after the last.
import ./bells { Bell, Bells, letter, max_bells }
import ./design { Design, Refusal }
import ./drill { Drill }
import ./floor { Bobbin, Floor }
import ./hints { Hint }
import ./inspection { Break, Flaw, sound_of }
import ./request { Objection, Request, Shape, fewest_hard_bells, max_pattern }

pub const welcome = """
  WHICH THREAD SNAPPED

  When a thread snaps, its bobbin pulls every bell that it's tied to. Tie the
  bobbins so that the ringing alone tells you which one it was.

  Type "tie 1 AB" to tie bobbin 1 to bells A and B, "check" when you're ready,
  and "help" for the rest.
  """

pub const farewell = "The mill falls quiet."

pub const help = """
  tie 3 AB    Tie bobbin 3 to bells A and B, and no others. "3 AB" will do.
  untie 3     Take off bobbin 3's cords. "untie 3 B" takes off just one.
  fill        Tie each untied bobbin that has just one choice, as things stand.
  clear       Take off every cord on this floor.
  undo        Take back the last change on this floor.
  check       Hunt for two breaks that could sound alike.
  guess 3     Name the bobbin that snapped, once a break is staged. "3" will do.
  choices 3   List the combinations that bobbin 3 could have, as things stand.
  hint        Ask the overseer for one step.
  show        Show this floor again.
  floors      List the floors. "floor 5" goes to the fifth.
  draw 12 5   Draw a fresh floor with 12 bobbins and 5 bells, and go there.
  draw        Draw a fresh floor of this one's size, kind and grade.
  quit        Leave the mill. Nothing is saved.

  In the chart, a letter is a cord, a dot is a bell within reach, and a gap is a
  bell that's too far away.

  Each "fill" is one round, which one "undo" takes back. It looks no deeper than
  "choices". It goes in bobbin order, and skips a tie that no longer has room.
  It takes every tied bobbin as finished. If one still lacks a cord, a tie that
  "fill" makes may have to come off again.

  The full form is "draw BOBBINS BELLS [sound|rusty] [easy|hard] [PATTERN]". The
  defaults are sound and easy. On a rusty floor, any one bell may stick. A hard
  floor takes more than counting choices, and needs at least 5 bells. A pattern,
  from 1 to 999999, brings the same floor in every visit.

  There are always more bobbins than bells. The most bobbins are:

      bells   3   4   5   6   7   8
      sound   7  15  20  20  20  20
      rusty              10  14  20
  """

pub const nothing_to_undo = "There's nothing to undo on this floor."
pub const not_understood = `I didn't follow that. Try "tie 1 AB", or "help".`

pub fn no_such(noun: Str, number: Int, count: Size) -> Text {
  "There's no {noun} {number}. They run from 1 to {count}."
}

pub const malformed_draw = `Try "draw 12 5", or "draw 10 6 rusty hard".`

pub fn objection(shape: Shape, reason: Objection) -> Text {
  kind = shape.kind
  match reason {
    :bells => "{kind.title} floors have {kind.fewest_bells} to {max_bells} bells."
    :bobbins(most) =>
      "With {shape.bells} {kind.name} bells, draw {shape.bells + 1} to {most} bobbins."
    :grade => "A hard floor needs at least {fewest_hard_bells} bells."
    :pattern => "Patterns run from 1 to {max_pattern}."
  }
}

// Joins words as in "1, 2 and 3".
fn listed(words: [Text]) -> Text {
  if words.size < 2 { return words.join("") }
  "{words[..words.size - 1].join(", ")} and {words[words.size - 1]}"
}

fn named(noun: Str, names: [Text]) -> Text {
  "{noun}{if names.size == 1 { "" } else { "s" }} {listed(names)}"
}

fn named_bells(bells: Bells) -> Text { named("bell", bells.list().map(bell => "{letter(bell)}")) }

fn named_bobbins(bobbins: [Bobbin]) -> Text {
  named("bobbin", bobbins.map(bobbin => "{bobbin + 1}"))
}

fn summary(floor: Floor) -> Text {
  bells = if floor.kind.may_stick { "bells, any one of which may stick" } else { "sound bells" }
  "{floor.bobbin_count()} bobbins, {floor.limits.size} {bells}"
}

pub fn heading(level: Size, floor: Floor) -> Text {
  "Floor {level + 1}, {floor.name}: {summary(floor)}.\n{floor.advice}"
}

pub fn pattern_name(request: Request) -> Text { "Pattern {request.pattern}" }

pub fn pattern_advice(request: Request) -> Text {
  advice = match request.shape.grade {
    :easy => "One design passes. Keep tying a bobbin that has just one choice."
    :hard => "One design passes, and it takes more than counting choices to find it."
  }

  "{advice}\nTo play it again, type \"{request.line()}\"."
}

// One line in a list of `count` floors.
pub fn floor_entry(
  level: Size,
  count: Size,
  floor: Floor,
  is_current: Bool,
  is_cleared: Bool,
) -> Text {
  pointer = if is_current { ">" } else { " " }
  tick = if is_cleared { "[x]" } else { "[ ]" }
  number = "{level + 1}".pad_start("{count}".size)
  "{pointer} {tick} {number}  {floor.name.pad_end(20)}{summary(floor)}"
}

fn chart_row(label: Str, floor: Floor, cell: fn(Bell) -> Text) -> Text {
  var row = label.pad_start(8) + " "
  for bell in 0..floor.limits.size { row.add(cell(bell).pad_start(3)) }
  row.trim_end()
}

pub fn chart(design: Design) -> Text {
  floor = design.floor
  var rows: List<Text> = [chart_row("bell", floor, bell => "{letter(bell)}")]
  for bobbin, tied in design.ties {
    reach = floor.reaches[bobbin]
    rows.push(chart_row("{bobbin + 1}", floor, bell => {
      if tied.has(bell) { "{letter(bell)}" } else if reach.has(bell) { "." } else { "" }
    }))
  }

  rows.push(chart_row("cords", floor, bell => "{design.load(bell)}"))
  rows.push(chart_row("limit", floor, bell => "{floor.limit(bell)}"))
  rows.join("\n")
}

pub fn refusal(design: Design, bobbin: Bobbin, reason: Refusal) -> Text {
  match reason {
    :out_of_reach(bells) => {
      reach = design.floor.reaches[bobbin]
      "Bobbin {bobbin + 1} can't reach {named_bells(bells)}. It reaches only {named_bells(reach)}."
    }
    :full(bells) => bells.list().map(bell => full_bell(design, bobbin, bell)).join("\n")
  }
}

fn full_bell(design: Design, bobbin: Bobbin, bell: Bell) -> Text {
  var carried = List<Bobbin>()
  for other, tied in design.ties {
    if tied.has(bell) { carried.push(other) }
  }

  "Bell {letter(bell)} has no room for bobbin {bobbin + 1}. "
    + "It's at its limit, with {named_bobbins(carried)}."
}

// Describes a break, as in "3" or "3 (ABC with B stuck)".
fn described(design: Design, snap: Break) -> Text {
  match snap.fault {
    :all_ring => "{snap.bobbin + 1}"
    :stuck(bell) => "{snap.bobbin + 1} ({design.ties[snap.bobbin]} with {letter(bell)} stuck)"
  }
}

pub fn rejection(design: Design, flaws: [Flaw]) -> Text {
  var lines: List<Text> = ["The design is rejected."], untied = List<Bobbin>()
  for flaw in flaws {
    match flaw {
      :unheard(snap) if design.ties[snap.bobbin].is_empty() => untied.push(snap.bobbin)
      :unheard(snap) => lines.push("Bobbin {described(design, snap)} rings nothing.")
      :alike(first, second) => lines.push(
        "Bobbins {described(design, first)} and {described(design, second)} "
          + "both ring {sound_of(design, first)}."
      )
    }
  }

  if not untied.is_empty() { lines.push("No bell is tied to {named_bobbins(untied)}.") }
  lines.join("\n  ")
}

pub const passed = "The design passes: every break is heard, and no two can sound alike."

pub const no_drill = `No thread has snapped. Once "check" passes your design, one will.`
pub const drill_called_off = "The cords have changed, so the staged break is called off."

pub const finale = """
  That was the last floor. From the cellar to the Great Hall, no thread can snap
  without giving its name. The mill is yours.
  """

pub const offer_to_draw = `Type "draw" for a fresh floor, or "quit".`

pub fn alarm(drill: Drill) -> Text {
  peal = drill.heard().list().map(bell => "(( {letter(bell)} ))").join("  ")
  "The spindles hum... SNAP!\n\n    {peal}\n\nWhich bobbin was it? Type its number."
}

pub fn right_guess(drill: Drill) -> Text {
  "Yes, it was bobbin {described(drill.design, drill.snap)}. {drill.design.floor.name} is cleared!"
}

pub fn wrong_guess(drill: Drill, guess: Bobbin) -> Text {
  "No. Bobbin {guess + 1} is tied to {drill.design.ties[guess]}, so it can't ring "
    + "{drill.heard()}.\nIt was bobbin {described(drill.design, drill.snap)}. Listen again."
}

pub fn choices(bobbin: Bobbin, options: [Bells]) -> Text {
  if options.is_empty() {
    return "Nothing fits bobbin {bobbin + 1}. Another bobbin will have to give way."
  }

  "Bobbin {bobbin + 1} could have: {options.map(bells => "{bells}").join(" ")}"
}

pub const nothing_to_fill = "No untied bobbin has just one choice."

pub fn fill_report(design: Design, tied: [Bobbin], passed_over: [Bobbin]) -> Text {
  made = "Tied {listed(tied.map(bobbin => "{bobbin + 1} to {design.ties[bobbin]}"))}."
  if passed_over.is_empty() { return made }
  "{made}\nThat left no room for {named_bobbins(passed_over)}."
}

pub fn hint(advice: Hint) -> Text {
  match advice {
    :untie(bobbin) =>
      "The overseer frowns. These ties can't all stay as they are. Untie bobbin {bobbin + 1}."
    :extend(bobbin, bells) =>
      "The overseer nods. That's a start. Tie bobbin {bobbin + 1} to {bells}."
    :tie(bobbin, bells) => "The overseer nods. Tie bobbin {bobbin + 1} to {bells}."
    :ready => `The overseer has nothing to add. Type "check".`
  }
}
