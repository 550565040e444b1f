// A visit to the mill: takes the player's lines, and returns the replies.
import ./bells { Bells, no_bells }
import ./command { Command }
import ./design { Design, Refusal }
import ./floor { Bobbin }
import ./inspection { inspect }
import ./mill
import ./view

// `designs` has one design for each floor, and `level` is the floor that the player is on.
pub type Game { designs: List<Design>, level: Size = 0, pub readonly is_over: Bool = false }
  where level < designs.size

// The player gave a number that isn't from 1 to `count`.
type NoSuch { noun: Text, number: Int, count: Size }

// Turns a number that counts from 1 into an index.
fn index_of(noun: Str, number: Int, count: Size) -> Size {
  if not 1 <= number <= count { fail NoSuch { noun, number, count } }
  number - 1
}

pub fn Game.new() -> Game { Game { designs: mill.floors.map(floor => Design(floor)) } }

pub fn Game.opening(self) -> Text { "{view.welcome}\n\n{@show()}" }

pub fn Game.respond(edit self, line: Str) -> Text {
  typed = command.parse(line) else return view.not_understood
  @obey(typed) catch e { view.no_such(e.noun, e.number, e.count) }
}

fn Game.obey(edit self, typed: Command) -> Text {
  match typed {
    :tie(number, bells) => @tie(@bobbin(number), bells)
    :untie(number, bells) => {
      bobbin = @bobbin(number)
      tied = @design().ties[bobbin]
      @tie(bobbin, tied.without(bells else tied))
    }
    :check => @check()
    :show => @show()
    :list_floors => @list_floors()
    :go_to(number) => @go_to(index_of("floor", number, @designs.size))
    :help => view.help
    :quit => {
      @is_over = true
      "The mill falls quiet."
    }
  }
}

fn Game.design(self) -> read Design { @designs[@level] }

fn Game.bobbin(self, number: Int) -> Bobbin { index_of("bobbin", number, @design().ties.size) }

fn Game.show(self) -> Text {
  "{view.heading(@level, @design().floor)}\n\n{view.chart(@design())}"
}

fn Game.list_floors(self) -> Text {
  var lines = List<Text>()
  for level, design in @designs {
    lines.push(view.floor_entry(level, design.floor, level == @level))
  }

  lines.join("\n")
}

fn Game.go_to(edit self, level: Size) -> Text {
  require level < @designs.size

  @level = level
  @show()
}

fn Game.tie(edit self, bobbin: Bobbin, wanted: Bells) -> Text {
  var changed = copy @design()
  changed.tie(bobbin, wanted) catch reason { return view.refusal(@design(), bobbin, reason) }
  @designs[@level] = changed
  view.chart(@design())
}

fn Game.check(self) -> Text {
  flaws = inspect(@design())
  if flaws.is_empty() { view.passed } else { view.rejection(@design(), flaws) }
}
