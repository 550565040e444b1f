// Checking a design, staging a break, and answering it.
part of game

fn Game.check(edit self) -> Text {
  claim answers_check(old self, self, result)

  flaws = inspect(@design())
  if not flaws.is_empty() { return view.rejection(@design(), flaws) }

  // Checking again repeats the break that's waiting.
  alarm = if @drill is some(staged) { view.alarm(staged) } else { @stage_break(none) }
  "{view.passed}\n\n{alarm}"
}

fn Game.stage_break(edit self, revealed: Bobbin?) -> Text {
  proved require is_reliable(@design())

  staged = stage(@floors[@level].design, edit @rng, revealed)
  @drill = staged
  view.alarm(staged)
}

fn Game.guess(edit self, bobbin: Bobbin) -> Text {
  claim clears_only(old self, self, old @drill is some(held) and held.snap.bobbin == bobbin)
  claim if old @drill is some(held) and held.snap.bobbin != bobbin { restages(old self, self) }
  claim keeps_cords(old self, self, false)

  staged = @drill.take() else return view.no_drill
  if not staged.accepts(bobbin) {
    return "{view.wrong_guess(staged, bobbin)}\n\n{@stage_break(staged.snap.bobbin)}"
  }

  @floors[@level].is_cleared = true
  "{view.right_guess(staged)}\n\n{@move_on()}"
}

// From one of the mill's own floors, goes up to the next of them that isn't cleared, starting again
// from the bottom if need be.
fn Game.move_on(edit self) -> Text {
  if @floors[@level].drawn is not none { return view.offer_to_draw }

  for step in 1..mill.floors.size {
    level = (@level + step) % mill.floors.size
    if not @floors[level].is_cleared { return @go_to(level) }
  }

  "{view.finale}\n\n{view.offer_to_draw}"
}
