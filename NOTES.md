# Notes

## Open questions about the spec
- **May a break ring nothing at all?** The spec only forbids two breaks that sound alike, which would let one bobbin go untied. Silence sounds like a mill that's running well, so such a design is rejected. Where a bell may stick, every bobbin therefore needs at least two bells.
- **Does the listener know which bell is stuck?** Taken as no. Two breaks sound alike even if it takes a different stuck bell for each, as with AB (B stuck) and AC (C stuck).
- **Can two threads snap at once?** Taken as no. A break is one thread.
- **How many is "far more bobbins than bells"?** Every floor has more, but floor 5 has only 7 bobbins to 6 bells, and floor 1 has 5 to 3. They're kept small because each brings in a rule. The alternative is larger floors there.
- **Should a hint add a missing cord?** It keeps a bobbin's bells exactly or not at all, so on floor 5 after `1 A` it says to untie bobbin 1, whose answer is AB. The alternative is to suggest AB at once.
- **Should a wrong guess cost anything?** Taken as no. Once a design passes, a player can clear the floor by repeating one number, or get another break by leaving the floor and coming back. The alternative is to ask for several right answers in a row.

## Rules that must always hold
1. My design passes only if no two different breaks can ring alike, whichever bell sticks, and no break can go unheard.
2. If my design is that good, it passes.
3. Every rejection names the troublesome bobbins and bells, and what it says of them is true.
4. No bell carries more cords than its limit, and no cord goes to a bell that's out of reach.
5. A break is staged only on a design that passes, and its ringing fits exactly one bobbin, which is the answer that's accepted.
6. Every floor can be solved.

## Other rules that a player would notice
- A tie that's out of reach or over a limit is refused whole, and at once. A tie that rings like another is allowed until `check`.
- A rejection lists each bobbin that can go unheard, and each pair that can ring the same bells. Two bobbins that share only silence aren't listed as a pair.
- Where bells may stick, three staged breaks in four have one of the bobbin's own bells stuck.
- A staged break stays the same until it's answered. Changing the cords or the floor calls it off.
- A wrong guess reveals the answer, and stages a break at a different bobbin. There's no penalty.
- A right guess moves to the next floor that isn't cleared, going round to the first. The game ends when all are cleared, on `quit`, or when the input ends.
- Each floor keeps its own cords and its own undo history for the whole visit. A cleared floor stays cleared.
- A hint keeps the player's ties if any passing design has exactly those bells on those bobbins. Otherwise it names the first bobbin that can't stay as it is along with those before it, even if that bobbin only lacks a cord.
- Commands and bells may be in either case, and an empty line shows the floor again.
