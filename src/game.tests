// The helpers that the tests in game/ share, and then the tests of numbers and of `help`.
import ./helpers { peal_in, ties_of }
import ./model { model_culprit }

const first_floor_solved = "1 A; 2 AB; 3 B; 4 BC; 5 C"

// Plays the lines, which are separated by semicolons, and returns the last reply.
fn Game.play(edit self, lines: Str) -> Text {
  var reply = ""
  for line in lines.split(';') { reply = @respond(line) }
  reply
}

fn reply_to(lines: Str) -> Text {
  var game = Game(1)
  game.play(lines)
}

// Works out the answer as a player would, from the printed ringing and the cords.
fn Game.culprit(self, reply: Str) -> Int {
  1 + model_culprit(ties_of(@design()), @design().floor.kind, peal_in(reply))
}

// Types what a hint would say to, and returns the reply.
fn Game.follow_hint(edit self) -> Text {
  match hints.hint(@design(), Solver.by_search()) {
    :untie(bobbin) => @play("untie {bobbin + 1}")
    :extend(bobbin, bells) | :tie(bobbin, bells) => @play("tie {bobbin + 1} {bells}")
    :ready => @play("check")
  }
}

// Keeps tying a bobbin for which `choices` lists one combination, and returns how many it tied.
fn Game.tie_forced(edit self) -> Int {
  for bobbin, tied in copy @design().ties {
    listed = @play("choices {bobbin + 1}")
    if tied.is_empty() and listed.words().list() is [.., "have:", only] {
      _ = @play("{bobbin + 1} {only}")
      return 1 + @tie_forced()
    }
  }

  0
}

// Follows the hints from no cords, and returns the reply to the right guess.
fn Game.win(edit self) -> Text {
  while hints.hint(@design(), Solver.by_search()) is :tie(bobbin, bells) {
    _ = @play("{bobbin + 1} {bells}")
  }

  answer = @culprit(@play("check"))
  @play("{answer}")
}

test "numbers are checked" {
  expect reply_to("tie 6 A") == "There's no bobbin 6. They run from 1 to 5."
  expect reply_to("untie 0") == "There's no bobbin 0. They run from 1 to 5."
  expect reply_to("floor 9") == "There's no floor 9. They run from 1 to 8."
  expect reply_to("floor -9223372036854775808").starts_with("There's no floor -9")
  expect reply_to("tie 99999999999999999999 A") == view.not_understood
}

test "help and floors each have a second spelling" {
  expect reply_to("?") == reply_to("help")
  expect reply_to("floor") == reply_to("floors")
}

test "the help and the widest drawn floor fit 80 columns" {
  expect reply_to(each("help", "draw 20 8 rusty hard 999999")).lines().all(line => line.size <= 80)
}

test "the help explains fill" {
  expect reply_to("help").contains("\nfill        Tie each untied bobbin that has just one choice")
}

test "the help warns that fill takes a partly tied bobbin as finished" {
  var game = Game(1)
  expect game.play("floor 2; 2 A; 6 C; hint").contains("That's a start.")
  expect game.play("fill")
    == "Tied 4 to AC and 7 to AC.\n\n{reply_to("floor 2; 2 A; 6 C; 4 AC; 7 AC")}"
  expect game.play("hint").ends_with("Untie bobbin 7.")

  warning = "It takes every tied bobbin as finished. "
    + `If one still lacks a cord, a tie that "fill" makes may have to come off again.`
  paragraphs = game.play("help").split_text("\n\n").map(lines => lines.replace("\n", " "))
  expect paragraphs.any(it => it.starts_with(`Each "fill"`) and it.ends_with(warning))
}

test "the help gives the form of draw, and the most bobbins that it allows" {
  help = reply_to("help")
  expect help.contains("draw BOBBINS BELLS [sound|rusty] [easy|hard] [PATTERN]")

  kind = each("sound", "rusty")
  var row = "    {kind}"
  for bells in 3..=8 {
    refusal = reply_to("draw 99 {bells} {kind}")
    row.add(
      if refusal.words().list() is [.., most, "bobbins."] { most.pad_start(4) } else { "    " }
    )
  }

  expect help.lines().has(row)
}
