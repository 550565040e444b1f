// A visit to the mill: takes the player's lines, and returns the replies. The parts carry out the
// commands, and game/rules.stet defines what the claims say.
part game/cords, game/fill, game/breaks, game/advice, game/floors, game/picks, game/draw, game/rules

import random
import ./bells { Bells, no_bells }
import ./choosing
import ./command { Command }
import ./design { Design, Refusal }
import ./drawing { Drawn }
import ./drill { Drill, stage }
import ./filling { Round, has_forced_tie, is_one_round, lists_changes, lists_passed_over }
import ./floor { Bobbin, Floor }
import ./hints
import ./inspection { Break, can_happen, inspect, is_reliable }
import ./mill
import ./request { Request, Shape, max_pattern, objection }
import ./solver { Solver }
import ./view

// How far the player has got with one floor. `earlier` has the designs that undo goes back to.
type Progress {
  design: Design,
  earlier: List<Design> = [],
  is_cleared: Bool = false,
  drawn: Drawn? = none,  // none for the mill's own floors
}
  claim every undone in @earlier { undone.floor == @design.floor }
  claim if @drawn is some(drawn) { drawn.solution.floor == @design.floor }
  claim if @drawn is some(drawn) { is_replayable(drawn) }

pub type Game {
  floors: List<Progress>,
  level: Size = 0,       // the floor that the player is on
  drill: Drill? = none,  // the break that's waiting to be identified
  rng: random.Rng,       // stages the breaks
  pattern_rng: random.Rng,
  pub readonly is_over: Bool = false,
} where level < floors.size
  // The mill's own floors come first, and all the rest are drawn.
  claim @floors.size >= mill.floors.size
    and every level, progress in @floors { (progress.drawn is none) == (level < mill.floors.size) }
  // A staged break is always about the cords that the player sees.
  claim if @drill is some(staged) { staged.design == @floors[@level].design }
  // Nothing changes a floor's reaches or limits, or whether its bells may stick.
  claim every method {
    @floors.size >= old @floors.size
      and every level, was in old @floors { @floors[level].design.floor == was.design.floor }
  }
  // Nothing changes the cords of a floor that the player isn't on.
  claim every method { keeps_cords(old self, self, true) }
  // Only a guess changes which floors are cleared.
  claim every method except [respond, obey, guess] { clears_only(old self, self, false) }

// The player gave a number that isn't from 1 to `count`.
type NoSuch { noun: Text, number: Int, count: Size }

// Turns a number that counts from 1 into an index.
fn index_of(noun: Str, number: Int, count: Size) -> Size {
  if not 1 <= number <= count { fail NoSuch { noun, number, count } }
  number - 1
}

pub fn Game.new(seed: Int) -> Game {
  claim result.floors.size == mill.floors.size and every level, progress in result.floors {
    progress.design.floor == mill.floors[level] and not progress.is_cleared
  }

  claim result.drill is none and not result.is_over

  Game {
    floors: mill.floors.map(floor => Progress { design: Design(floor) }),
    rng: random.new(seed),
    pattern_rng: random.stream(seed, 1),
  }
}

pub fn Game.opening(self) -> Text { "{view.welcome}\n\n{@show()}" }

pub fn Game.respond(edit self, line: Str) -> Text {
  spec said = command.parse(line)

  // The right answer clears the floor that the player is on, and nothing else clears any.
  claim clears_only(old self, self, said is some(it) and is_right_answer(old self, it))
  claim if said is some(it) and is_wrong_answer(old self, it) { restages(old self, self) }
  claim if said == :check { answers_check(old self, self, result) }

  // The player's work is never lost to a command that isn't about it, or on a floor they're not on.
  claim keeps_cords(old self, self, said is some(it) and is_about_cords(it))
  claim if said is some(:tie(number, bells)) { ties_as_asked(old self, self, number - 1, bells) }
  claim if said == :fill { answers_fill(old self, self, result) }
  claim if said == :undo { undoes_one_step(old self, self) }

  // Only `draw` adds a floor.
  claim @floors.size == old @floors.size or (said is some(it) and is_draw(it))
  claim if said is some(:draw(shape, pattern)) { draws_as_asked(old self, self, shape, pattern) }
  claim (said is some(it) and gives_pattern(it)) or adds_no_repeat(old self, self)
  claim if said == :malformed_draw { identical(self, old self) }

  claim @is_over == (old @is_over or said == :quit)

  typed = command.parse(line) else return view.not_understood
  @obey(typed) catch e { view.no_such(e.noun, e.number, e.count) }
}

fn Game.obey(edit self, typed: Command) -> Text {
  match typed {
    :tie(number, bells) => @tie(@bobbin(number), bells)
    :untie(number, bells) => @untie(@bobbin(number), bells)
    :fill => @fill()
    :undo => @undo()
    :clear => @change(Design(@design().floor))
    :check => @check()
    :guess(number) => @guess(@bobbin(number))
    :choices(number) => @choices(@bobbin(number))
    :hint => @hint()
    :show => @show()
    :list_floors => @list_floors()
    :go_to(number) => @go_to(index_of("floor", number, @floors.size))
    :draw(shape, pattern) => @draw(shape, pattern)
    :draw_another => @draw(@floors[@level].shape(), none)
    :malformed_draw => view.malformed_draw
    :help => view.help
    :quit => {
      @is_over = true
      view.farewell
    }
  }
}

fn Game.design(self) -> read Design { @floors[@level].design }

fn Game.bobbin(self, number: Int) -> Bobbin { index_of("bobbin", number, @design().ties.size) }
