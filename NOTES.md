# Notes

## Open questions about the spec
None.

## Rules that must always hold
1. My design passes exactly when no break can go unheard and no two different breaks can ring alike, whichever bell sticks.
2. Every rejection names the troublesome bobbins and bells, and what it says of them is true.
3. No bell carries more cords than its limit, and no cord goes to a bell that's out of reach.
4. A break is staged only on a design that passes, and its ringing fits exactly one bobbin, which is the answer that's accepted.
5. Every floor can be solved, and its advice is true of it.
6. Following the hints, from any cords, ends in a design that passes. I'm told to untie exactly when no passing design *keeps* all my cords, that is, gives each bobbin its bells, with or without more. A tie that a hint suggests is never refused, takes off none of my cords, and leaves a design that I can finish by only adding cords.
7. `fill` changes only untied bobbins, and gives each only the one combination that `choices` listed for it. Its reply names each untied bobbin that had just one choice exactly once, with its new bells or as left without room, and names no other. One `undo` takes back the whole of it, and nothing more.
8. Every drawn floor has exactly one design that passes, and is of the size, kind and grade that I asked for.
9. The line that a floor gives for playing it again always brings me that same floor, even if I shared it from an earlier version.
10. Every request that isn't refused gets its floor within a second, and a hint there comes within half a second, whatever my cords.
11. A floor whose pattern the game picks is a puzzle that my visit doesn't have yet, unless 100 picks in a row were repeats.

## Other rules that a player would notice
- Commands and bells may be in either case. A blank line is the same as `show`, and `floor` with no number is the same as `floors`.
- A tie that's out of reach or over a limit is refused whole, and at once, for its reach if both are wrong. A tie that rings like another is allowed until `check`. Untying a cord that isn't there is never refused.
- Each floor keeps its own cords and its own steps to undo for the whole visit. A command that changes no cords adds no step.
- One thread snaps at a time, and the listener doesn't know which bell is stuck. Two breaks sound alike even if it takes a different stuck bell for each, as with AB (B stuck) and AC (C stuck).
- A rejection lists each bobbin that can go unheard, and each pair that can ring the same bells, once. Two bobbins that share only silence aren't listed as a pair.
- Where bells may stick, three staged breaks in four have one of the bobbin's own bells stuck.
- A staged break stays the same until it's answered. Only changing the cords or the floor calls it off.
- A wrong guess reveals the answer, and the next break is at a different bobbin. It costs nothing, since the design is the puzzle.
- A right guess on one of the mill's eight floors moves to the next of those eight that isn't cleared, going round to the first. If none is left, the player stays and gets the finale, each time. A right guess on a drawn floor stays there. Whenever the player stays, the reply ends by offering `draw` or `quit`.
- A hint changes nothing, comes with no wait that a player would notice, and is always the same for the same cords. It's the first of these that applies:
  - If some passing design has exactly the player's bells on every tied bobbin, it ties the untied bobbin that has the fewest choices as one of those does, or says to `check` if there's none.
  - If some passing designs keep all the player's cords, it names the first tied bobbin that none of them leaves exactly as it is along with the tied bobbins before it. It gives that bobbin's whole combination, from one of them that leaves those earlier bobbins as they are.
  - Otherwise it says to untie the first bobbin whose cords no passing design keeps along with the cords of those before it.
- A drawn floor's design fills every bell to its limit, and each bobbin reaches at most two bells more than it needs. With no cords tied, at least half of the bobbins have two or more choices.
- Drawn floors are numbered from 9. Asking for one that the visit already has is the same as going to it by `floor`.
- With five bells or more, patterns 1 to 100 give at least 90 different charts.
- The game skips a pattern that any floor of the visit has, of any size, kind or grade, and doesn't count it among a `draw`'s 100 picks. One that was passed over as a repeat belongs to no floor, so it can be picked again. Only a visit that has used all 999999 gets a used one, and if it has that very floor, it goes back there. The picks and the staged breaks don't affect each other.
- A refused `draw` changes nothing. It's told the first thing that's wrong, out of its form, bells, bobbins, grade and pattern. The words have to come in order. Any whole number fits the form, even a negative or a huge one, and is then refused for its range.
