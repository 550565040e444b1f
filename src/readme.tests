import ./game { Game }

const readme: Str = embed "../README.md"

// Each text block has the lines that are typed, and then the reply to the last of them.
test "the example in README.md runs as shown, and clears the first floor" {
  expect readme.contains("tmp/main --seed 7\n")
  var game = Game(7), reply = game.opening()
  for rest in readme.split_text("```text\n").list()[1..] {
    lines = rest.cut_text("\n```").0.lines()
    for line in lines {
      if line.strip_prefix("> ") is some(typed) { reply = game.respond(typed) }
    }

    expect lines.filter(line => not line.starts_with("> ")).join("\n") == reply
  }

  expect reply.contains("The Winding Shed is cleared!")
}
