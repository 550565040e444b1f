# Which Thread Snapped

A terminal puzzle. A mill has far more bobbins than alarm bells. Tie each bobbin to some of the bells in its reach, so that the ringing alone tells you which thread snapped. Bells carry only so many cords, and on the last four of the eight floors any one bell may stay silent.

The game hunts for two breaks that could sound alike. Once there are none, it snaps a thread, and you clear the floor by naming the bobbin. For practice, or once the eight are done, it draws fresh floors.

## Playing

    stet build
    tmp/main

`tmp/main --seed 7` stages the same breaks and picks the same patterns each time. Nothing is saved, but every floor is open from the start.

| Type | To |
|-|-|
| `tie 3 AB`, or `3 AB` | tie bobbin 3 to bells A and B, and no others |
| `fill` | tie each untied bobbin that has just one choice |
| `untie 3`, `untie 3 B`, `clear`, `undo` | take cords off, or take a change back |
| `check` | have the design inspected, and a break staged if it passes |
| `guess 3`, or `3` | name the bobbin that snapped |
| `choices 3`, `hint` | see what a bobbin could have, or be told one step |
| `draw 12 5`, `draw` | go to a fresh floor of that size, or to one like this floor |
| `show`, `floors`, `floor 5`, `help`, `quit` | look and move around |

After `floor 5`, `1 AB`, `2 CD`, `3 ABE` and `4 AF`, the chart looks like this. A letter is a cord, and a dot is a bell within reach.

        bell   A  B  C  D  E  F
           1   A  B
           2   .  .  C  D
           3   A  B  .     E
           4   A        .     F
           5      .  .        .
           6      .     .  .  .
           7               .  .
       cords   3  2  1  1  1  1
       limit   3  3  3  3  4  4

Then `check` says:

    The design is rejected.
      Bobbins 1 and 3 (ABE with E stuck) both ring AB.
      Bobbins 1 (AB with B stuck) and 4 (AF with F stuck) both ring A.
      No bell is tied to bobbins 5, 6 and 7.

## Tying the obvious ones

`fill` ties each untied bobbin for which `choices` lists just one combination at that moment. On floor 4 it says this, and then shows the chart:

    Tied 1 to A, 7 to C, 16 to D and 18 to E.

That's one round, which one `undo` takes back. A bobbin that comes down to one choice because of those ties waits for the next `fill`. It doesn't ask whether the design can still pass, and leaves two bobbins that ring alike for `check`. If no untied bobbin has just one choice, it says so and changes nothing.

`fill` takes every tied bobbin as finished. If one still lacks a cord, a tie that `fill` makes may have to come off again.

A bell's limit still holds. The ties are made in bobbin order, and if they use up a bell's room, a later bobbin that needed that bell stays untied, and the reply names it. On floor 1, after `1 B` and `3 C`, it says:

    Tied 4 to BC.
    That left no room for bobbin 5.

## Drawing a floor

    draw BOBBINS BELLS [sound|rusty] [easy|hard] [PATTERN]

This makes a floor on which exactly one design passes, and moves there. The defaults are `sound` and `easy`. Plain `draw` asks for a new pattern with the current floor's size, kind and grade, and the mill's own eight count as easy.

- On a **rusty** floor, any one bell may stick.
- You can finish an **easy** floor by always tying a bobbin for which `choices` lists just one combination. On a **hard** floor, which needs at least 5 bells, that ties at most half of the bobbins.
- A **pattern** is a number from 1 to 999999, and the game picks one if you don't. The same size, kind, grade and pattern give the same floor in every visit, so you can share one. Each drawn floor shows the line that brings it.

When the game picks the pattern, it passes over one that gives the same puzzle as any floor of your visit, the mill's eight included. Two floors are the same puzzle if they have the same kind, the same reach for each bobbin and the same limit for each bell. A small size can run out of puzzles, so one `draw` tries at most 100 picks, and takes the last if all are repeats. A pattern that you give is never passed over.

There are always more bobbins than bells. The most bobbins are:

| Bells | 3 | 4 | 5 | 6 | 7 | 8 |
|-|-|-|-|-|-|-|
| sound | 7 | 15 | 20 | 20 | 20 | 20 |
| rusty | | | | 10 | 14 | 20 |

## What's proved

These rules are about what the game decides. Reading what you type, and putting each decision into words and charts, are only tested. The rules hold whenever the game answers, but it isn't proved that it always does.

**Passing and rejection**
- The inspection finds no flaw exactly when every break rings something and no two bobbins' breaks can ring alike, whichever bell sticks in each.
- Every flaw that it finds is real: those bobbins, with those bells stuck, do ring alike or ring nothing.
- It leaves nothing out. It lists every bobbin that can go unheard, and every pair that can ring the same bells. A bobbin that it doesn't name can't be taken for any other.
- `check` gives a passing design its break, and repeats one that's waiting. Any other design gets no break, and a rejection that's made from the whole list of flaws.

**Cords**
- No bell ever carries more cords than its limit, and no cord goes to a bell that's out of reach. No command changes a floor's limits, its reaches or whether its bells may stick.
- A tie is refused exactly when a bell is out of reach or has no room. The refusal has exactly the bells that are out of reach, or if there are none, those that are full. A refused tie changes nothing, and any other gives the bobbin that the player named exactly those bells, and changes no other cords.
- Only `tie`, `untie`, `fill`, `undo` and `clear` change any cords, and only on the floor that the player is on.

**Filling**
- `fill` never changes a tied bobbin. It gives an untied one only the combination that was its one choice when `fill` was typed.
- It ties every bobbin that had just one choice, unless a bell of that choice ends up at its limit. If there's any such bobbin, it ties at least one. If there's none, it says so and changes nothing at all.
- Two lists of bobbins are picked out for its reply: exactly those that it tied, and exactly those that had just one choice and are still untied. Each is in order, and no bobbin comes twice.
- If a `fill` ties anything, an `undo` straight after it takes back all of those ties, and nothing more. `undo` always takes back just the latest step. That other commands lose none of those steps is only tested.
- If a design could be finished without changing any tied bobbin, it still can after a `fill`, in all the same ways. If a tied bobbin still lacks a cord, `fill` may make a tie that has to come off again.

**Breaks and guesses**
- A break is staged only on a design that passes, and it's always about the current floor's cords. A bell that's staged as stuck is one of the bobbin's own, and stays silent.
- A guess is accepted exactly when that bobbin could have made the ringing, and only one bobbin can.
- The right answer to a staged break clears the player's floor. Nothing else clears a floor, and a cleared floor stays cleared.
- A wrong guess stages another break on the same cords, at a different bobbin if the floor has more than one.

**Help**
- The choices for a bobbin are exactly the combinations that are in reach, have room, are always heard and can't ring like another bobbin.
- The search behind a hint always ends, and finds a passing design with the cords in question exactly when there is one.
- A hint says to untie exactly when no passing design keeps all the player's cords, with or without more. On a floor that can be solved, it then names the first bobbin whose cords can't be kept along with those before it.
- A hint adds to a tied bobbin exactly when the cords can all be kept, but the tied bobbins can't all stay just as they are. It names the first that can't stay along with those before it. The bells come from a passing design that keeps all the cords, and leaves the earlier tied bobbins as they are.
- Any other tie that it suggests is for an untied bobbin, and is part of a passing design that leaves every tied bobbin as it is.
- A tie that a hint suggests is never refused, takes off no cord, and leaves a design that can be finished by only adding cords.
- Following the hints can't go on forever, and a hint has nothing to add exactly when the design passes.

**Drawn floors**
- Exactly one design passes on a drawn floor, and it uses every bell. The floor is of the size, kind and grade that were asked for. Starting from no cords, the grade holds in whatever order a player ties the bobbins that have one choice. All this is checked on every draw: the game throws candidates away until one passes a check, and it's the check that's proved right.
- A `draw` that gives a size is either refused, and changes nothing, or puts the player on a floor of that size, kind and grade, with the pattern if one was given. Nothing but the size, kind, grade and pattern decides the floor.
- A `draw` with no pattern adds at most one floor, and puts the player on it. That floor is a puzzle that the visit didn't have, unless the game drew exactly 100 floors for that `draw` and all were repeats. That it does add a floor, and that it's the first new puzzle or else the last of the 100, is only tested.
- Only `draw` adds a floor, and a new floor isn't cleared. No command but `quit` ends the game.

The proofs take a few short definitions from the code: which bells a combination has (`Bells.has`), whether a bell has room (`Design.has_room`, `Design.load` and `Floor.limit`), whether one may stick (`Fault.is_possible`), what a break rings (`sound_of`) and which cords are the player's (`Game.design`). A slip in one would change the rule along with the game, so the tests compare the game with a separate model.

## What's only tested

- Reading commands, and putting everything into words and charts. The printed rejection is compared with the model's on every design of three bobbins and four bells, and on random ones of twenty bobbins.
- That `untie`, `choices` and `hint` act on the bobbin and the cords that the player means, and that the reply to a refused tie names the right bobbins and bells. Also which other commands add a step to undo, `clear`, moving between floors, when a break is called off, the finale, and that the game ends with its input. src/visit.tests plays random visits to their end, and checks the replies against the model.
- That the last place on a bell goes to the first bobbin of a `fill` that needs it. The ties and the printed reply are compared with the model's for every design on a few small, crowded floors, and in the random visits.
- That a rejection lists no flaw twice, and no pair that shares only silence.
- The order of the choices, which untied bobbin a hint picks, which combination it gives if several would do, and that it comes quickly.
- That each of the eight floors can be solved, so that there's always a hint to give, and that its advice is true. Each sentence of advice is checked against the floor and a list of all its solutions.
- That drawing finds a floor at all, and within a second, and that a hint there comes within half a second. test/drawing.py times some patterns of every size, kind and grade. A hint on a drawn floor looks at the one solution, and doesn't search.
- That at least half of a drawn floor's bobbins start with two or more choices, which is also checked on every draw, and that patterns 1 to 100 give at least 90 charts. slow/variety.py tries that for every size, and is run by hand.
- That a floor's line for playing it again reads back as the same request, and that the charts stay the same from one version to the next. Also which requests are refused, which pattern the game picks, what plain `draw` asks for, and that asking again for one of the visit's floors goes back to it.
- That three staged breaks in four have a stuck bell, and that no bobbin or bell is favored. These are counted over thousands of breaks.

## What's checked at run time

Indexes and arithmetic that the compiler can't show to be safe are checked as the game runs. So are three assumptions: that a floor has a solution for a hint to suggest a tie from, that a staged bobbin has a bell to stick, and that the ties that are tried in drawing a floor or working out a hint aren't refused. If such a check failed, the game would stop.
