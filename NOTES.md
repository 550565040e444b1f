# Notes

## Open questions about the spec
None.

## Rules that must always hold
1. My design passes only if no two different breaks can ring alike, whichever bell sticks, and no break can go unheard.
2. If my design is that good, it passes.
3. Every rejection names the troublesome bobbins and bells, and what it says of them is true.
4. No bell carries more cords than its limit, and no cord goes to a bell that's out of reach.
5. A break is staged only on a design that passes, and its ringing fits exactly one bobbin, which is the answer that's accepted.
6. Every floor can be solved.
7. I'm told to untie exactly when no passing design keeps all my cords. A design *keeps* a bobbin's cords if it gives that bobbin those bells, with or without more.
8. A tie that a hint suggests is never refused, takes off none of my cords, and leaves a design that I can finish by only adding cords.
9. Following the hints, from any cords, ends in a design that passes.
10. A floor's advice is true of that floor.
11. Every drawn floor has exactly one design that passes, and is of the size, kind and grade that I asked for.
12. The line that a floor gives for playing it again always brings me that same floor, even if I shared it from an earlier version.
13. Every request that isn't refused gets its floor within a second, and a hint there comes within half a second, whatever my cords.
14. `fill` never changes a bobbin that's already tied, and gives a bobbin only the one combination that `choices` listed for it.
15. The reply to `fill` names each untied bobbin that had just one choice exactly once: with its new bells if it was tied, and as left without room if it wasn't. It names no other bobbin.
16. One `undo` takes back the whole of a `fill`, and nothing more.
17. A floor whose pattern the game picks is a puzzle that my visit doesn't have yet, unless 100 picks in a row were repeats.

## Other rules that a player would notice
- A break that can ring nothing is rejected. Where a bell may stick, every bobbin therefore needs at least two bells.
- The listener doesn't know which bell is stuck. Two breaks sound alike even if it takes a different stuck bell for each, as with AB (B stuck) and AC (C stuck).
- One thread snaps at a time.
- Every floor has more bobbins than bells. Some have only a few more, since the small floors teach the rules.
- A tie that's out of reach or over a limit is refused whole, and at once. A tie that rings like another is allowed until `check`.
- A rejection lists each bobbin that can go unheard, and each pair that can ring the same bells. Two bobbins that share only silence aren't listed as a pair.
- Where bells may stick, three staged breaks in four have one of the bobbin's own bells stuck.
- A staged break stays the same until it's answered. Changing the cords or the floor calls it off.
- A wrong guess reveals the answer, and stages a break at a different bobbin. It costs nothing, since the design is the puzzle.
- A right guess on one of the mill's eight floors moves to the next of those eight that isn't cleared, going round to the first. If none is left, the player stays and gets the finale, each time. A right guess on a drawn floor stays there. Whenever the player stays, the reply ends by offering `draw` or `quit`.
- The game ends only on `quit`, or when the input ends.
- Each floor keeps its own cords and its own undo history for the whole visit. A cleared floor stays cleared.
- If some passing design has exactly the player's bells on every tied bobbin, a hint ties the untied bobbin that has the fewest choices, or says to `check` if there's none.
- Otherwise, if some passing designs keep all the player's cords, a hint adds cords. It names the first tied bobbin that none of them leaves exactly as it is along with the tied bobbins before it. It gives that bobbin's whole combination, from one of them that leaves those earlier bobbins as they are.
- Otherwise a hint says to untie the first bobbin whose cords no passing design keeps along with the cords of those before it.
- A hint changes nothing, and comes with no wait that a player would notice. The same cords always get the same hint.
- `fill` makes one round of ties, from the choices as they stood when it was typed. It doesn't ask whether the design can still pass, and two of its ties that ring alike are left for `check`.
- A `fill` that finds nothing to tie changes nothing. It adds no step to undo, and leaves a staged break waiting.
- Commands and bells may be in either case, and an empty line shows the floor again.
- A drawn floor's one design uses every bell. With no cords tied, at least half of its bobbins have two or more choices.
- On a drawn floor, the design fills every bell to its limit, and each bobbin reaches at most two bells more than it needs.
- Drawn floors are numbered from 9. Asking for one that the visit already has is the same as going to it by `floor`.
- With five bells or more, patterns 1 to 100 give at least 90 different charts.
- A pattern that the game picks is one that no floor of this visit has, of any size, kind or grade. Only a visit that has used all 999999 gets one again, and if it has that very floor, it goes back there. The picks and the staged breaks don't affect each other.
- A pattern that a floor already has doesn't count as one of a `draw`'s 100 picks. One that was passed over belongs to no floor, so it can be picked again, or asked for.
- A refused `draw` changes nothing, and leaves a staged break waiting. It's told the first thing that's wrong, out of its form, bells, bobbins, grade and pattern. The words have to come in order. Any whole number fits the form, even a negative or a huge one, and is then refused for its range.
