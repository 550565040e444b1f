// Changing the cords, and taking a change back.
part of game

fn Game.tie(edit self, bobbin: Bobbin, wanted: Bells) -> Text {
  require bobbin < @design().ties.size

  claim ties_as_asked(old self, self, bobbin, wanted)

  var changed = copy @design()
  changed.tie(bobbin, wanted) catch reason { return view.refusal(@design(), bobbin, reason) }
  @change(changed)
}

// Takes off the cords to these bells, or all of the bobbin's if none are named.
fn Game.untie(edit self, bobbin: Bobbin, bells: Bells?) -> Text {
  require bobbin < @design().ties.size

  tied = @design().ties[bobbin]
  @tie(bobbin, tied.without(bells else tied))
}

fn Game.change(edit self, take changed: Design) -> Text {
  proved require changed.floor == @design().floor

  claim @level == old @level and @design() == old changed
  claim if old (changed != @design()) { @history() == old @history() + [old @design()] }
  claim if old @drill is none { result == view.chart(@design()) }

  if changed == @design() { return view.chart(changed) }

  @floors[@level].earlier.push(@floors[@level].design)
  @adopt(changed)
}

fn Game.undo(edit self) -> Text {
  claim undoes_one_step(old self, self)

  previous = @floors[@level].earlier.pop() else return view.nothing_to_undo
  @adopt(previous)
}

// Every change to the cords goes through here.
fn Game.adopt(edit self, take changed: Design) -> Text {
  proved require changed.floor == @design().floor

  notice = if @drill.take() is none { "" } else { "{view.drill_called_off}\n\n" }
  @floors[@level].design = changed
  notice + view.chart(@design())
}
