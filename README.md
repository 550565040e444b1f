# Which Thread Snapped

This is a puzzle for the terminal, about designing an alarm that can't be misheard. A mill has far more bobbins than alarm bells. When a thread snaps, its bobbin rings every bell that it's tied to. Your job is to tie the bobbins so that the ringing alone tells you which thread snapped.

Each bobbin reaches only some of the bells, and each bell carries only so many cords. The mill has eight floors. On the first four the bells are *sound*, and always ring. On the last four they are *rusty*, and any one of them may stick and stay silent. The game can also draw fresh floors for you.

## Your first floor

Build the game and start it. The seed is optional. It makes the game snap the same threads and draw the same floors each time, so you'll see just what's shown here.

```sh
stet build
tmp/main --seed 7
```

```text
WHICH THREAD SNAPPED

When a thread snaps, its bobbin pulls every bell that it's tied to. Tie the
bobbins so that the ringing alone tells you which one it was.

Type "tie 1 AB" to tie bobbin 1 to bells A and B, "check" when you're ready,
and "help" for the rest.

Floor 1, The Winding Shed: 5 bobbins, 3 sound bells.
Give each bobbin a combination of its own.
Two bells together count as a new sound.

    bell   A  B  C
       1   .  .
       2   .  .
       3   .  .  .
       4      .  .
       5      .  .
   cords   0  0  0
   limit   2  3  2
```

Each numbered row is a bobbin. A dot is a bell within its reach, and a letter will be a cord. Type the lines that are marked with `>`, without the mark. The game prints the chart after each tie, and only the last is shown here.

```text
> 1 A
> 2 AB
> 3 B
> 4 C
> 5 C
    bell   A  B  C
       1   A  .
       2   A  B
       3   .  B  .
       4      .  C
       5      .  C
   cords   2  2  2
   limit   2  3  2
```

These cords are your *design*. Ask the game to hunt for two breaks that could sound alike.

```text
> check
The design is rejected.
  Bobbins 4 and 5 both ring C.
```

Bell B has room for one more cord, so give it to bobbin 4.

```text
> 4 BC
    bell   A  B  C
       1   A  .
       2   A  B
       3   .  B  .
       4      B  C
       5      .  C
   cords   2  3  2
   limit   2  3  2
```

Now the design passes, and the game stages a break.

```text
> check
The design passes: every break is heard, and no two can sound alike.

The spindles hum... SNAP!

    (( B ))  (( C ))

Which bobbin was it? Type its number.
```

Only bobbin 4 rings B and C. Naming it clears the floor, and takes you to the next.

```text
> 4
Yes, it was bobbin 4. The Winding Shed is cleared!

Floor 2, The Carding Room: 7 bobbins, 3 sound bells.
Three bells make only seven combinations.
Start with the bobbins that have the least reach.

    bell   A  B  C
       1   .  .
       2   .
       3   .  .  .
       4   .     .
       5   .  .
       6      .  .
       7   .     .
   cords   0  0  0
   limit   4  4  4
```

## Commands

| Type | To |
|-|-|
| `tie 3 AB`, or `3 AB` | tie bobbin 3 to bells A and B, and no others |
| `untie 3 B`, `untie 3`, `clear` | take off one cord, all of a bobbin's, or all of the floor's |
| `undo` | take back the last change on this floor |
| `check` | have the design inspected, and a break staged if it passes |
| `guess 3`, or `3` | name the bobbin that snapped |
| `choices 3` | list the combinations that bobbin 3 could have, as the other cords stand |
| `hint` | be told one step toward a design that passes |
| `fill` | tie each untied bobbin that has just one choice |
| `show`, `floors`, `floor 5` | see this floor again, list the floors, or go to one |
| `draw 12 5`, `draw` | go to a fresh floor of 12 bobbins and 5 bells, or to one like this floor |
| `help` or `?`, `quit` or `exit` | read the instructions, or leave |

The game ends when you quit or the input ends. Nothing is saved, but every floor is open from the start.

Each `fill` is one round, so a bobbin that comes down to one choice because of its ties waits for the next `fill`. It goes in bobbin order, and if it uses up a bell's room, it names the later bobbins that it had to leave untied. It doesn't ask whether the design can still pass, and it leaves two bobbins that ring alike for `check`. It also takes every tied bobbin as finished. If one still lacks a cord, a tie that `fill` makes may have to come off again.

## Drawing a floor

    draw BOBBINS BELLS [sound|rusty] [easy|hard] [PATTERN]

This makes a floor on which exactly one design passes, and takes you there. The default kind is `sound`, and the default grade is `easy`. Plain `draw` asks for a new floor of the current one's size, kind and grade, and the mill's own eight count as easy.

You can finish an *easy* floor by always tying a bobbin that has just one choice. On a *hard* floor, which needs at least 5 bells, that ties at most half of the bobbins.

A *pattern* is a number from 1 to 999999. The same size, kind, grade and pattern give the same floor in every visit, so you can share the line that a drawn floor shows for playing it again. If you give no pattern, the game picks one. It passes over a pick whose puzzle has the same kind, reaches and limits as any floor of your visit, the mill's eight included. A small size can run out of puzzles, so it tries at most 100 picks, and takes the last if all are repeats. A pattern that you give is never passed over.

Every floor has more bobbins than bells. This table gives the most bobbins that you can ask for.

| Bells | 3 | 4 | 5 | 6 | 7 | 8 |
|-|-|-|-|-|-|-|
| sound | 7 | 15 | 20 | 20 | 20 | 20 |
| rusty | | | | 10 | 14 | 20 |

## What's proved

`stet prove --thorough` proves these rules about what the game decides. They hold whenever the game answers, but it isn't proved that it always does.

- Your design passes exactly when every break is heard and no two bobbins can ring alike, whichever bell sticks on a rusty floor. Every flaw in a rejection is real, and none is left out.
- No bell carries more cords than its limit, and no cord goes to a bell that's out of reach. A bobbin is refused a tie for just those two reasons. Only `tie`, `untie`, `fill`, `undo` and `clear` change your cords, and only on the floor that you're on.
- A break is staged only on a design that passes, and just one bobbin fits its ringing. Naming that bobbin clears the floor for the rest of your visit, and nothing else does. A wrong guess stages another break.
- A bobbin's choices are exactly the combinations that are in reach, have room, are always heard and can't ring like another bobbin.
- If an untied bobbin has just one choice, `fill` makes that tie, unless one of its bells fills up. It changes no other bobbin. An `undo` straight after its ties takes back just those ties.
- A hint tells you to untie exactly when no passing design keeps all your cords. A tie that it suggests is never refused, takes off no cord, and leaves a design that you can finish. Following the hints can't go on forever, and they have nothing to add exactly when your design passes.
- A drawn floor has exactly one passing design, which uses every bell, and is of the size, kind and grade that you asked for. This is checked on every draw: the game throws floors away until one passes a check, and it's the check that's proved right. Nothing but the size, kind, grade and pattern decides the floor.
- If the game picks the pattern, any floor that it adds is a new puzzle, unless all 100 picks were repeats.

The proofs take a few short definitions from the game itself, such as what a break rings and whether a bell has room. A slip in one would change the rule along with the game, so the tests also compare the game with a separate model.

## What's only tested

`stet test --thorough --scripts` tests the rest, by examples such as the one above and by random visits.

- The game reads what you type, acts on the bobbin and the cords that you mean, and puts each decision into the right words and charts. A rejection lists no flaw twice.
- `untie`, `clear`, moving between floors, calling off a break and the finale work as they should, and no other command loses a step that you could undo.
- Each of the eight floors can be solved, so there's always a hint to give, and each floor's advice is true.
- Where several answers would do, the game gives the intended one. That covers the order of the choices, which tie a hint suggests, which bobbin gets the last place on a bell in a `fill`, and which pattern is picked.
- `draw` refuses the right requests, and finds a floor for any other, or goes back to it if you have it already. Plain `draw` asks for a floor like yours. The line that you share brings the same floor from one version to the next.
- A floor is drawn within a second, and a hint comes within half a second. Only some patterns and cords are timed.
- Drawn floors vary, and at least half of their bobbins start with two or more choices. The test of variety for every size is slow/variety.py, which is run by hand.
- Staged breaks favor no bobbin or bell, and three in four on a rusty floor have a stuck bell.

Arithmetic and lookups that the compiler can't show to be safe are checked as the game runs. So are a few assumptions, such as that a floor has a solution for a hint to come from. If such a check failed, the game would stop.
