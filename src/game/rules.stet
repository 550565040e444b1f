// The rules that the claims on Game name. Some look like the game's own code, and are kept apart
// from it so that one slip can't change both.
part of game

spec fn is_about_cords(typed: Command) -> Bool {
  typed is :tie(_, _) | :untie(_, _) | :fill | :undo | :clear
}

// Every floor has the same cords as before, apart from the player's if `may_retie`.
spec fn keeps_cords(before: Game, after: Game, may_retie: Bool) -> Bool {
  after.floors.size >= before.floors.size and every level, was in before.floors {
    (may_retie and level == before.level) or after.floors[level].design == was.design
  }
}

// The player stays on their floor, where the bobbin gets exactly these bells unless that's refused.
spec fn ties_as_asked(before: Game, after: Game, bobbin: Int, wanted: Bells) -> Bool {
  design = before.design()
  if 0 <= bobbin < design.ties.size and design.refusal(bobbin, wanted) is none {
    after.level == before.level and after.design().ties == design.ties.with_item_at(bobbin, wanted)
  } else {
    identical(after, before)
  }
}

spec fn Game.history(self) -> [Design] { @floors[@level].earlier }

// The latest step on the player's floor is taken back, if there is one, and no other.
spec fn undoes_one_step(before: Game, after: Game) -> Bool {
  after.level == before.level
    and if before.history().is_empty() {
      after.design() == before.design() and after.history().is_empty()
    } else {
      after.history() + [after.design()] == before.history()
    }
}

// If any tie is forced, one round of them is made, as a single step to undo, and the reply is made
// from the bobbins that changed and those that were passed over. Otherwise nothing changes.
spec fn answers_fill(before: Game, after: Game, reply: Str) -> Bool {
  design = before.design()
  filled = after.design()
  if has_forced_tie(design) {
    after.level == before.level
      and filled != design
      and is_one_round(design, filled)
      and after.history() == before.history() + [design]
      and any tied: List<Bobbin>, passed_over: List<Bobbin> {
        lists_changes(tied, design, filled)
          and lists_passed_over(passed_over, design, filled)
          and reply == "{view.fill_report(filled, tied, passed_over)}\n\n{view.chart(filled)}"
      }
  } else {
    identical(after, before) and reply == view.nothing_to_fill
  }
}

// A design that passes gets its break, which is the one that was waiting if there was one. Any
// other design gets a rejection with all of its flaws.
spec fn answers_check(before: Game, after: Game, reply: Str) -> Bool {
  design = before.design()
  after.level == before.level and after.design() == design and match after.drill {
    some(staged) => is_reliable(design)
      and (before.drill is none or before.drill == staged)
      and reply == "{view.passed}\n\n{view.alarm(staged)}"
    none => not is_reliable(design) and reply == view.rejection(design, inspect(design))
  }
}

// The command names the bobbin whose break is staged. A Drill's design always passes.
spec fn is_right_answer(game: Game, typed: Command) -> Bool {
  typed is :guess(number) and game.drill is some(staged) and number == staged.snap.bobbin + 1
}

// The command names one of the floor's other bobbins.
spec fn is_wrong_answer(game: Game, typed: Command) -> Bool {
  typed is :guess(number)
    and game.drill is some(staged)
    and 1 <= number <= staged.design.ties.size
    and number != staged.snap.bobbin + 1
}

// The same floors are cleared as before, along with the player's if `is_won`.
spec fn clears_only(before: Game, after: Game, is_won: Bool) -> Bool {
  after.floors.size >= before.floors.size and every level, now in after.floors {
    now.is_cleared
      == ((level < before.floors.size and before.floors[level].is_cleared)
        or (is_won and level == before.level))
  }
}

// A wrong guess stages another break on the same cords, at a different bobbin.
spec fn restages(before: Game, after: Game) -> Bool {
  before.drill is some(missed)
    and after.drill is some(staged)
    and after.level == before.level
    and staged.design == missed.design
    and (staged.snap.bobbin != missed.snap.bobbin or missed.design.ties.size == 1)
}

spec fn is_draw(typed: Command) -> Bool { typed is :draw(_, _) | :draw_another }

spec fn gives_pattern(typed: Command) -> Bool { typed is :draw(_, some(_)) }

// The floor's request is one that isn't refused, and nothing else decides the floor.
spec fn is_replayable(drawn: Drawn) -> Bool {
  objection(drawn.request.shape, drawn.request.pattern) is none
    and if drawing.draw(drawn.request) returns again { again == drawn }
}

// A refusal changes nothing. Otherwise the player is on a floor that was drawn from their request.
spec fn draws_as_asked(before: Game, after: Game, shape: Shape, pattern: Int?) -> Bool {
  if objection(shape, pattern) is none {
    after.floors[after.level].drawn is some(drawn)
      and drawn.request.shape == shape
      and (pattern is none or pattern == drawn.request.pattern)
  } else {
    identical(after, before)
  }
}

// Some floor of the visit has this one's kind, reaches and limits.
spec fn is_repeat(game: Game, floor: Floor) -> Bool {
  any progress in game.floors {
    had = progress.design.floor
    had.kind == floor.kind and had.reaches == floor.reaches and had.limits == floor.limits
  }
}

// This call drew 100 floors, and the visit had all of their puzzles.
spec fn drew_only_repeats(game: Game) -> Bool {
  drawing.draw.calls.size == 100
    and every drawing.draw(_) returned drawn { is_repeat(game, drawn.solution.floor) }
}

// At most one floor is added, and it's a new puzzle unless 100 were drawn and all were repeats.
spec fn adds_no_repeat(before: Game, after: Game) -> Bool {
  if after.floors.size != before.floors.size {
    after.floors.size == before.floors.size + 1
      and after.level == before.floors.size
      and if is_repeat(before, after.design().floor) { drew_only_repeats(before) }
  }
}
