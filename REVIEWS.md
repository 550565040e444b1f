# Reviews

## 2027-01-07, of ed84d0d

**No bug found.**

### What I tried
All of this was on the program that `stet build` makes.
- 240,000 random turns in 60 visits, against a separate model that lists each floor's solutions. It checked ties, refusals, rejections, choices, hints, `fill`, `undo`, `clear`, guesses, breaks that are called off, moving between floors and the finale. They agreed throughout.
- The 1,356 floors that those visits drew. Each had one solution, the grade that it gave, and two or more choices for at least half of its bobbins. slow/variety.py passes too.
- 53,500 draws with random patterns, over every size, kind and grade. The slowest took 0.25 s. A search for the cords that give the slowest hint, on floors 4, 6, 7 and 8, reached 0.02 s.
- Getting work back after `clear` and after leaving a floor, drawing the same floor twice, and 100,000 ties followed by as many undos (under a second, and 36 MB).
- Huge, negative and signed numbers, tabs, CR LF, NUL, bytes that aren't UTF-8, a 50 MB line, no last newline, a bad seed, and the game piped into itself.

### For the owner to decide
These are known gaps, and not bugs.
1. **`fill` can skip a bobbin without saying so.** On floor 1, after `1 B` and `3 C`, `choices` lists just BC for both 4 and 5. `fill` says only "Tied 4 to BC.", since bell C is then full. A second `fill` says "No untied bobbin has just one choice.", and neither reply tells the player that nothing now fits bobbin 5. Should the reply name it? This is the open question in NOTES.md.
2. **`fill` can turn a good start into a dead end, if a tied bobbin still lacks a cord.** On floor 2, after `2 A` and `6 C`, `hint` says "That's a start. Tie bobbin 6 to BC." If the player types `fill` instead, it ties both 4 and 7 to AC, and `hint` then says to untie bobbin 7. The ticket asks for those ties, and one `undo` takes them back. Should `help` warn that `fill` treats a partly tied bobbin as finished?
3. **`quit` drops the whole visit without asking.** `help` and README.md do say that nothing is saved, but a half-finished floor of 20 bobbins has to be typed in again. Is that as it should be?
