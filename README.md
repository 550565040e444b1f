# Which Thread Snapped

A terminal puzzle. A mill has far more bobbins than alarm bells. Tie each bobbin to some of the bells in its reach, so that the ringing alone tells you which thread snapped. Bells carry only so many cords, and on the last four of the eight floors any one bell may stay silent.

The game hunts for two breaks that could sound alike. Once there are none, it snaps a thread, and you clear the floor by naming the bobbin.

## Playing

    stet build
    tmp/main

`tmp/main --seed 7` stages the same breaks each time. Nothing is saved, but every floor is open from the start.

| Type | To |
|-|-|
| `tie 3 AB`, or `3 AB` | tie bobbin 3 to bells A and B, and no others |
| `untie 3`, `untie 3 B`, `clear`, `undo` | take cords off, or take a change back |
| `check` | have the design inspected, and a break staged if it passes |
| `guess 3`, or `3` | name the bobbin that snapped |
| `choices 3`, `hint` | see what a bobbin could have, or be told one step |
| `show`, `floors`, `floor 5`, `help`, `quit` | look and move around |

After `floor 5`, `1 AB`, `2 CD`, `3 ABE` and `4 AF`, the chart looks like this. A letter is a cord, and a dot is a bell within reach.

        bell   A  B  C  D  E  F
           1   A  B
           2   .  .  C  D
           3   A  B  .     E
           4   A        .     F
           5      .  .        .
           6      .     .  .  .
           7               .  .
       cords   3  2  1  1  1  1
       limit   3  3  3  3  4  4

Then `check` says:

    The design is rejected.
      Bobbins 1 and 3 (ABE with E stuck) both ring AB.
      Bobbins 1 (AB with B stuck) and 4 (AF with F stuck) both ring A.
      No bell is tied to bobbins 5, 6 and 7.

## What's proved

- The inspection finds no flaw exactly when every break rings something and no two bobbins' breaks can ring alike, whichever bell sticks in each.
- Every flaw that it finds is real: those bobbins, with those bells stuck, do ring alike or ring nothing.
- No bell ever carries more cords than its limit, and no cord goes to a bell that's out of reach. A refused tie changes nothing.
- A break is staged only on a design that passes, and it's always about the current floor's cords. A guess is accepted exactly when that bobbin could have made the ringing, and only one bobbin can.

## What's only tested

- That a rejection leaves out no troublesome bobbin, and that a refused tie names the right bobbins and bells.
- Reading commands, and turning verdicts, flaws and ringings into words and charts.
- That every floor can be solved, that `choices` is right, and that following the hints leads to a pass.
- Undo, and clearing and moving between floors.

Indexes and arithmetic that the compiler can't show to be safe are checked at run time.
