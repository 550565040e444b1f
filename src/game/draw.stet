// The `draw` command. Its floors are made in drawing.stet.
part of game

fn Game.draw(edit self, shape: Shape, pattern: Int?) -> Text {
  claim draws_as_asked(old self, self, shape, pattern)
  claim if pattern is none { adds_no_repeat(old self, self) }

  if objection(shape, pattern) is some(reason) { return view.objection(shape, reason) }

  if pattern is some(given) {
    request = Request { shape, pattern: given }
    return @go_to(@level_of(request) else @add_floor(drawing.draw(request)))
  }

  // The visit can have this request already only if it has used every pattern.
  drawn = @draw_fresh(shape)
  @go_to(@level_of(drawn.request) else @add_floor(drawn))
}

fn Game.level_of(self, request: Request) -> Size? {
  @floors.find_where(progress => progress.drawn?.request == request)
}

// Returns the new floor's level.
fn Game.add_floor(edit self, take drawn: Drawn) -> Size {
  proved require is_replayable(drawn)

  @floors.push(Progress { design: Design(drawn.solution.floor), drawn })
  @floors.size - 1
}

// The mill's own floors count as easy.
fn Progress.shape(self) -> Shape {
  if @drawn is some(drawn) { return drawn.request.shape }

  floor = @design.floor
  Shape { bobbins: floor.bobbin_count(), bells: floor.limits.size, kind: floor.kind, grade: :easy }
}
