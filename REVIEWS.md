# Reviews

## 2027-01-07, of ed84d0d

**No bug found.**

### What I tried
All of this was on the program that `stet build` makes.
- 240,000 random turns in 60 visits, against a separate model that lists each floor's solutions. It checked ties, refusals, rejections, choices, hints, `fill`, `undo`, `clear`, guesses, breaks that are called off, moving between floors and the finale. They agreed throughout.
- The 1,356 floors that those visits drew. Each had one solution, the grade that it gave, and two or more choices for at least half of its bobbins. slow/variety.py passes too.
- 53,500 draws with random patterns, over every size, kind and grade. The slowest took 0.25 s. A search for the cords that give the slowest hint, on floors 4, 6, 7 and 8, reached 0.02 s.
- Getting work back after `clear` and after leaving a floor, drawing the same floor twice, and 100,000 ties followed by as many undos (under a second, and 36 MB).
- Huge, negative and signed numbers, tabs, CR LF, NUL, bytes that aren't UTF-8, a 50 MB line, no last newline, a bad seed, and the game piped into itself.

### For the owner to decide
These are known gaps, and not bugs.
1. **`fill` can skip a bobbin without saying so.** On floor 1, after `1 B` and `3 C`, `choices` lists just BC for both 4 and 5. `fill` says only "Tied 4 to BC.", since bell C is then full. A second `fill` says "No untied bobbin has just one choice.", and neither reply tells the player that nothing now fits bobbin 5. Should the reply name it? This is the open question in NOTES.md.
2. **`fill` can turn a good start into a dead end, if a tied bobbin still lacks a cord.** On floor 2, after `2 A` and `6 C`, `hint` says "That's a start. Tie bobbin 6 to BC." If the player types `fill` instead, it ties both 4 and 7 to AC, and `hint` then says to untie bobbin 7. The ticket asks for those ties, and one `undo` takes them back. Should `help` warn that `fill` treats a partly tied bobbin as finished?
3. **`quit` drops the whole visit without asking.** `help` and README.md do say that nothing is saved, but a half-finished floor of 20 bobbins has to be typed in again. Is that as it should be?

## 2027-01-08, of 50194c5

**No bug found.** The code is the same as in the review above, so I looked where that one didn't.

### What I tried
All of this was on the program that `stet build` makes.
- Every set of cords that floors 1 and 2 and two small drawn floors allow. On floors 3 to 8 and five larger drawn floors, every lone tie, and every solution with one bobbin changed in every way. On each of these 20,553 designs, `hint`, `choices` for each bobbin, `check`, `fill` and the `undo` after it agreed with a new, separate model. The slowest hint took 0.012 s.
- 400 patterns in a row for each of the 169 sizes, kinds and grades, and then 36,000 more for three of the slowest. The slowest draw took 0.27 s, and the times fall off too fast for any pattern to be likely to reach a second.
- A visit that drew 10,000 floors (under 2 s, and 10 MB). No pattern came twice, asking again for the first, a middle and the last went back to each, and `floors` stayed lined up at 10, 100, 1,000 and 10,000.
- A real terminal: a paste of several lines, an arrow key, resizing, stopping and resuming, Ctrl-D in the middle of a line, Ctrl-C and hanging up. Also 11 minutes each of no typing, of Ctrl-S and of a reader that had stalled, after which play went on.
- Input that's closed, a folder or non-blocking, and output to a full disk.
- The largest and smallest seeds. With a seed, drawing doesn't change the staged breaks, nor they the patterns. With none, 100 visits got 100 different patterns.
- Near misses of commands, such as `1AB`, `undo 2`, `clear 1` and `untie 1 H`, and the advice of all eight floors, read against the rules.

### For the owner to decide
This isn't a bug, since variety is promised only from five bells up. The three questions above are still open.
1. **On the smallest size, a "fresh" floor is often one that the player has already had.** `draw 4 3 1` and `draw 4 3 25` show the same chart, as two floors. 10,000 plain `draw`s of that size gave just 144 charts, and three runs of 20 in four had a repeat. It's rarer at the other sizes with three or four bells, and I saw none with five or more. Should plain `draw` pass over a chart that the visit already has, while there are others?
