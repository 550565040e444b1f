// The commands that advise the player, and change nothing.
part of game

fn Game.choices(self, bobbin: Bobbin) -> Text {
  require bobbin < @design().ties.size

  view.choices(bobbin, choosing.choices(@design(), bobbin))
}

fn Game.hint(self) -> Text { view.hint(hints.hint(@design(), @floors[@level].solver())) }

fn Progress.solver(self) -> Solver {
  if @drawn is some(drawn) { Solver.by_lookup(drawn.solution) } else { Solver.by_search() }
}
