// The `draw` command. Its floors are made in drawing.stet.
part of game

fn Game.draw(edit self, shape: Shape, pattern: Int?) -> Text {
  claim draws_as_asked(old self, self, shape, pattern)
  claim if pattern is none { adds_no_repeat(old self, self) }
  claim keeps_cords(old self, self, false)

  if objection(shape, pattern) is some(reason) { return view.objection(shape, reason) }

  // Picking a pattern draws its floor. A given one is drawn only if the visit doesn't have it.
  (request, picked): (Request, Drawn?) = if pattern is some(given) {
    (Request { shape, pattern: given }, none)
  } else {
    fresh = @draw_fresh(shape)
    (fresh.request, fresh)
  }

  // The visit can have a picked request already only if it has used every pattern.
  @go_to(@level_of(request) else @add_floor(picked else drawing.draw(request)))
}

fn Game.level_of(self, request: Request) -> Size? {
  @floors.find_where(progress => progress.drawn?.request == request)
}

// Returns the new floor's level.
fn Game.add_floor(edit self, take drawn: Drawn) -> Size {
  proved require is_replayable(drawn)

  @floors.push(Progress { design: Design(drawn.solution.floor), drawn })
  @floors.size - 1
}

// The mill's own floors count as easy.
fn Progress.shape(self) -> Shape {
  if @drawn is some(drawn) { return drawn.request.shape }

  floor = @design.floor
  Shape { bobbins: floor.bobbin_count(), bells: floor.limits.size, kind: floor.kind, grade: :easy }
}
