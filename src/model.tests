// A plain model of what the game should print. It works on letters, and calls none of the game's
// code. `ties` has each bobbin's bells in alphabetical order, and is "" for one that's untied.
import ./helpers { model_sounds }

// Names things as in "bell A" or "bobbins 1, 2 and 3".
fn model_names(noun: Str, names: [Text]) -> Text {
  var text = if names.size == 1 { "{noun} " } else { "{noun}s " }
  for at, name in names {
    if at > 0 {
      text.add(if at == names.size - 1 { " and " } else { ", " })
    }

    text.add(name)
  }

  text
}

// Names a bobbin, along with the bell that has to stick for it to ring `sound`.
pub fn model_break(ties: [Text], bobbin: Size, sound: Str) -> Text {
  for bell in ties[bobbin].chars {
    if not sound.contains("{bell}") { return "{bobbin + 1} ({ties[bobbin]} with {bell} stuck)" }
  }

  "{bobbin + 1}"
}

pub fn model_rejection(ties: [Text], may_stick: Bool) -> Text {
  sounds = ties.map(tied => model_sounds(tied, may_stick))
  var text = "The design is rejected.", untied = List<Text>()
  for a, mine in sounds {
    if ties[a].is_empty() {
      untied.push("{a + 1}")
    } else if mine.has("") {
      text.add("\n  Bobbin {model_break(ties, a, "")} rings nothing.")
    }

    for b, theirs in sounds {
      if b <= a or mine.has("") or theirs.has("") { continue }
      sound = mine.first_where(it => theirs.has(it)) else continue
      text.add("\n  Bobbins {model_break(ties, a, sound)} and {model_break(ties, b, sound)} ")
      text.add("both ring {sound}.")
    }
  }

  if not untied.is_empty() {
    text.add("\n  No bell is tied to {model_names("bobbin", untied)}.")
  }

  text
}
