// Showing floors, and moving between them.
part of game

fn Game.show(self) -> Text {
  shown = "{view.heading(@level, @design().floor)}\n\n{view.chart(@design())}"
  if @drill is some(staged) { "{shown}\n\n{view.alarm(staged)}" } else { shown }
}

fn Game.list_floors(self) -> Text {
  var lines = List<Text>()
  for level, progress in @floors {
    floor = progress.design.floor
    lines.push(view.floor_entry(level, @floors.size, floor, level == @level, progress.is_cleared))
  }

  lines.join("\n")
}

fn Game.go_to(edit self, level: Size) -> Text {
  require level < @floors.size

  if level != @level { @drill = none }
  @level = level
  @show()
}
