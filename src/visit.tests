// Plays long random visits to the mill, and compares every reply with the model's. The referee
// knows only what's typed and what's printed.
import random
import ./drawing
import ./floor { Floor }
import ./game { Game }
import ./helpers { all_shapes, peal_in }
import ./mill
import ./model { ModelFloor, letters_of, model_break, model_culprit, model_passes, model_rejection }
import ./request { Request }
import ./view

const solutions: List<Text> = [
  "A B AB C BC",
  "B A ABC C AB BC AC",
  "A B AC AB AD C BD BC CD D",
  "A B AC AB AD AE C BD BCD ADE BC CD BE DE CDE D CE E",
  "AB CD ACE ADF BCF BDE EF",
  "ABC AE ACDE CD BDE ABEF BCDF ADF CEF BF",
  "ABE BCD AD ACDE ABCG ABDF BF AFG DEG CEF BEFG CG CDFG",
  "BC AE ABCE BDE ABG ADF BCDF ABDH CDG ACH CEF BEFG ADEG DH AFGH DEFH BCGH BFH EGH FG",
]

// A break that's waiting for an answer, and the one bobbin that can ring like that.
data Alarm { heard: Text, culprit: Size }

fn Alarm.words(self) -> Text {
  peal = letters_of(@heard).map(bell => "(( {bell} ))").join("  ")
  "The spindles hum... SNAP!\n\n    {peal}\n\nWhich bobbin was it? Type its number."
}

// A floor that was asked for, and the solution that the model finds for it.
data Asked { request: Request, floor: Floor, solution: Text }

// One floor of the visit. `earlier` has the ties that undo goes back to, with the latest last.
data Visited { floor: ModelFloor, earlier: List<List<Text>> = [], is_cleared: Bool = false }

type Referee {
  game: Game,
  floors: List<Visited>,
  drawn: List<Asked> = [],  // floors 9 and up
  level: Size = 0,
  alarm: Alarm? = none,
}

fn Referee.new(seed: Int) -> Referee {
  floors = mill.floors.map(floor => Visited { floor: ModelFloor(floor) })
  Referee { game: Game(seed), floors }
}

fn Referee.plan(self) -> read Floor {
  if @level < 8 { mill.floors[@level] } else { @drawn[@level - 8].floor }
}

fn Referee.solution(self) -> Text {
  if @level < 8 { solutions[@level] } else { @drawn[@level - 8].solution }
}

fn Referee.is_mill_cleared(self) -> Bool { @floors[..8].all(visited => visited.is_cleared) }

fn Referee.floor(self) -> read ModelFloor { @floors[@level].floor }

// Puts these ties on the floor as a step to undo, unless it has them already.
fn Referee.retie(edit self, take ties: List<Text>) {
  edit visited = @floors[@level]
  if ties != visited.floor.ties { visited.earlier.push(replace(edit visited.floor.ties, ties)) }
}

// Reads the new break that a reply ends with.
fn Referee.listen(edit self, reply: Str) -> Alarm {
  heard = peal_in(reply)
  alarm = Alarm { heard, culprit: model_culprit(@floor().ties, @floor().kind, heard) }
  @alarm = alarm
  alarm
}

// The reply after a change to the cords.
fn Referee.changed(edit self) -> Text {
  notice = if @alarm.take() is none { "" } else { "{view.drill_called_off}\n\n" }
  notice + @floor().chart()
}

fn Referee.expect_ties(edit self, line: Str, take ties: List<Text>) {
  if ties == @floor().ties {
    expect @game.respond(line) == @floor().chart()
  } else {
    @retie(ties)
    expect @game.respond(line) == @changed()
  }
}

fn Referee.tie(edit self, line: Str, bobbin: Size, wanted: Str) {
  if @floor().refusal(bobbin, wanted) is some(refusal) {
    expect @game.respond(line) == refusal
  } else {
    @expect_ties(line, @floor().with_tie(bobbin, wanted).ties)
  }
}

fn Referee.fill(edit self) {
  expect @game.respond("fill") == @floor().fill_reply()
  @retie(@floor().filled())
}

fn Referee.clear(edit self) { @expect_ties("clear", @floor().ties.map(_ => "")) }

fn Referee.undo(edit self) {
  if @floors[@level].earlier.pop() is some(ties) {
    @floors[@level].floor.ties = ties
    expect @game.respond("undo") == @changed()
  } else {
    expect @game.respond("undo") == view.nothing_to_undo
  }
}

fn Referee.solve(edit self) {
  @clear()
  for bobbin, tied in @solution().words().list() { @tie("{bobbin + 1} {tied}", bobbin, tied) }
  @check()
  expect @alarm is not none
}

fn Referee.check(edit self) {
  reply = @game.respond("check")
  if model_passes(@floor().ties, @floor().kind) {
    alarm = if @alarm is some(waiting) { waiting } else { @listen(reply) }
    expect reply == "{view.passed}\n\n{alarm.words()}"
  } else {
    expect reply == model_rejection(@floor().ties, @floor().kind)
  }
}

fn Referee.shown(self) -> Text {
  shown = "{view.heading(@level, @plan())}\n\n{@floor().chart()}"
  if @alarm is some(alarm) { "{shown}\n\n{alarm.words()}" } else { shown }
}

fn Referee.go_to(edit self, level: Size) {
  if level != @level { @alarm = none }
  @level = level
  expect @game.respond("floor {level + 1}") == @shown()
}

fn Referee.draw(edit self, request: Request) {
  level = 8 + (@drawn.find_where(asked => asked.request == request) else @drawn.size)
  if level == @floors.size {
    floor = drawing.draw(request).solution.floor
    @floors.push(Visited { floor: ModelFloor(floor) })
    @drawn.push(Asked { request, floor, solution: ModelFloor(floor).solutions()[0].join(" ") })
  }

  if level != @level { @alarm = none }
  @level = level
  expect @game.respond(request.line()) == @shown()
}

fn Referee.guess(edit self, bobbin: Size) {
  reply = @game.respond("guess {bobbin + 1}")
  alarm = @alarm.take() else {
    expect reply == view.no_drill
    return
  }

  ties = @floor().ties
  answer = model_break(ties, alarm.culprit, alarm.heard)
  if bobbin != alarm.culprit {
    next = @listen(reply)
    expect next.culprit != alarm.culprit
    expect reply
      == "No. Bobbin {bobbin + 1} is tied to {ties[bobbin]}, so it can't ring {alarm.heard}.\n"
        + "It was bobbin {answer}. Listen again.\n\n{next.words()}"
    return
  }

  praise = "Yes, it was bobbin {answer}. {@plan().name} is cleared!"
  @floors[@level].is_cleared = true
  if @level >= 8 {
    expect reply == "{praise}\n\n{view.offer_to_draw}"
  } else if @is_mill_cleared() {
    expect reply == "{praise}\n\n{view.finale}\n\n{view.offer_to_draw}"
  } else {
    while @floors[@level].is_cleared { @level = (@level + 1) % 8 }
    expect reply == "{praise}\n\n{@shown()}"
  }
}

fn Referee.list_floors(edit self) {
  lines = @game.respond("floors").lines().map(line => "{line}")
  expect lines.size == @floors.size
  for level, line in lines {
    expect line.starts_with(">") == (level == @level)
    number = "{level + 1}".pad_start(if @floors.size < 10 { 1 } else { 2 })
    expect line.contains("[x] {number}") == @floors[level].is_cleared
  }
}

fn Referee.ask_choices(edit self, bobbin: Size) {
  choices = @floor().choices(bobbin)
  expect @game.respond("choices {bobbin + 1}")
    == if choices.is_empty() {
      "Nothing fits bobbin {bobbin + 1}. Another bobbin will have to give way."
    } else {
      "Bobbin {bobbin + 1} could have: {choices.join(" ")}"
    }
}

// Listing a floor's solutions is too slow to do in every visit, so a hint is held against one.
// Returns the bobbin that it names, and the bells that it would leave there.
fn Referee.ask_hint(edit self) -> (Size, Text)? {
  reply = @game.respond("hint")
  ties = @floor().ties
  known = @solution().words().map(word => "{word}")
  words = reply.trim_suffix(".").words().list()
  match words {
    [.., "Untie", "bobbin", number] => {
      bobbin = (number.to_int() else panic("not a bobbin")) - 1
      expect ties[bobbin] != ""
      expect List
        .filled_by(bobbin + 1, at => at)
        .any(at => letters_of(ties[at]).any(bell => not known[at].contains(bell)))
      (bobbin, "")
    }
    [.., "start.", "Tie", "bobbin", number, "to", bells] => {
      bobbin = (number.to_int() else panic("not a bobbin")) - 1
      expect 0 < ties[bobbin].size < bells.size and @floor().refusal(bobbin, bells) is none
      expect letters_of(ties[bobbin]).all(bell => bells.contains(bell))
      (bobbin, "{bells}")
    }
    [.., "Tie", "bobbin", number, "to", bells] => {
      bobbin = (number.to_int() else panic("not a bobbin")) - 1
      expect ties[bobbin] == "" and @floor().choices(bobbin).has(bells)
      (bobbin, "{bells}")
    }
    else => {
      expect reply == `The overseer has nothing to add. Type "check".`
      expect model_passes(ties, @floor().kind)
      none
    }
  }
}

fn Referee.follow_hint(edit self) {
  match @ask_hint() {
    some((bobbin, "")) => @tie("untie {bobbin + 1}", bobbin, "")
    some((bobbin, bells)) => @tie("tie {bobbin + 1} {bells}", bobbin, bells)
    none => @check()
  }
}

// Gives each command that takes a number one that's this far past the last, or else 0.
fn Referee.miscount(edit self, excess: Size) {
  bobbins = @floor().reaches.size
  bobbin = if excess == 0 { 0 } else { bobbins + excess }
  for line in ["tie {bobbin} A", "untie {bobbin}", "guess {bobbin}", "choices {bobbin}"] {
    expect @game.respond(line) == "There's no bobbin {bobbin}. They run from 1 to {bobbins}."
  }

  floor = if excess == 0 { 0 } else { @floors.size + excess }
  expect @game.respond("floor {floor}")
    == "There's no floor {floor}. They run from 1 to {@floors.size}."
}

fn Referee.play_one(edit self, edit rng: random.Rng) {
  bobbin = rng.below(@floor().reaches.size)
  near = letters_of(@floor().reaches[bobbin]).filter(_ => rng.below(3) > 0).join("")
  any_bells = letters_of("ABCDEFGH").filter(_ => rng.below(3) == 0).join("")
  match rng.below(36) {
    0..=7 if not near.is_empty() => @tie("tie {bobbin + 1} {near}", bobbin, near)
    8 if not any_bells.is_empty() => @tie("tie {bobbin + 1} {any_bells}", bobbin, any_bells)
    9 if not any_bells.is_empty() => {
      left = letters_of(@floor().ties[bobbin]).filter(bell => not any_bells.contains(bell))
      @tie("untie {bobbin + 1} {any_bells}", bobbin, left.join(""))
    }
    10 => @tie("untie {bobbin + 1}", bobbin, "")
    11 => @clear()
    12 | 13 => @undo()
    14 | 15 => @check()
    16 => @solve()
    17 => @go_to(rng.below(@floors.size))
    18 | 19 => @guess(bobbin)
    20 => @guess(@alarm?.culprit else bobbin)
    21 => @list_floors()
    22..=24 => @ask_choices(bobbin)
    25 => _ = @ask_hint()
    // There are only twenty of these, so that some are asked for twice.
    26 | 27 => {
      shapes = all_shapes().filter(shape => shape.bobbins == 8 and shape.bells > 4)
      @draw(Request { shape: shapes[rng.below(shapes.size)], pattern: 1 + rng.below(2) })
    }
    28..=31 => @fill()
    32 => @follow_hint()
    33 => @miscount(rng.below(5))
    else => {
      // None of these changes anything, as the next `show` will tell.
      idle = ["help", "guess 21", "tie", "tie 1", "fill 1", "draw 9", "draw 9 9"]
      expect not @game.respond(idle[rng.below(idle.size)]).is_empty()
    }
  }
}

test "every reply in a whole visit is the model's" (seed: Int) {
  set_time_limit(120s)
  var rng = random.new(seed)
  var referee = Referee(seed)
  var turn = 0
  while not referee.is_mill_cleared() {
    turn += 1
    referee.play_one(edit rng)
    expect referee.game.respond("show") == referee.shown()

    // Chance alone would seldom reach the end, so a floor is won now and then.
    if turn % 20 == 0 {
      referee.solve()
      referee.guess(referee.alarm?.culprit else panic("a solution gets its break"))
    }

    expect not referee.game.is_over
  }
}

test "three breaks in four have a stuck bell, whether a check or a wrong guess stages them" {
  var referee = Referee(1)
  referee.go_to(4)
  referee.solve()
  is_by_guess = each(false, true)
  var stuck = 0
  for _ in 0..2_000 {
    alarm = referee.alarm else panic("a break is always waiting")
    if alarm.heard != referee.floor().ties[alarm.culprit] { stuck += 1 }
    if is_by_guess {
      referee.guess((alarm.culprit + 1) % referee.floor().reaches.size)
    } else {
      referee.clear()
      referee.undo()
      referee.check()
    }
  }

  // Chance moves the count by about 20.
  expect 1_440 < stuck < 1_560
}
