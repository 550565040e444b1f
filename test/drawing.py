#!/usr/bin/env python3
"""Draws floors of every size, kind and grade in the built game, and times them and their hints.

The time limits are for an optimized build, which `stet test --thorough --scripts` makes. Without
--thorough the game is some eight times slower, and the slowest draw is close to its limit.
"""
import hashlib
import re
import time

from harness import Game, shapes

game = Game()


def timed(line, until="limit", seconds=1):
    began = time.monotonic()
    reply = game.say(line, until)
    assert time.monotonic() - began < seconds, f"{line!r} took too long"
    return reply


def chart(request):
    return timed(f"draw {request}").split("\n\n")[-1]


def hint():
    return re.search(r"Tie bobbin (\d+) to (\w+)", timed("hint", "The overseer", seconds=0.5))


game.read_until("limit")

# Players share floors by their patterns, so a change to this digest breaks what they've shared.
charts = [
    chart(f"{shape} {pattern}") for shape in shapes() for pattern in [1, 2, 100, 4071, 999_999]
]
digest = hashlib.sha256("".join(charts).encode()).hexdigest()[:16]
assert digest == "1a3f6ee6fe033784", digest

# The fewest bobbins leave the least room to differ. slow/variety.py tries every size.
for size in ["6 5", "7 5", "7 6", "8 7", "9 8", "7 6 rusty", "8 7 rusty", "9 8 rusty"]:
    for grade in ["easy", "hard"]:
        assert len({chart(f"{size} {grade} {pattern}") for pattern in range(1, 101)}) >= 90

# This size has fewer than 300 puzzles, so the later draws use up all of their picks.
picked = [re.search(r"Floor (\d+), Pattern (\d+)", timed("draw 4 3")) for _ in range(300)]
assert [int(pick[1]) - int(picked[0][1]) for pick in picked] == list(range(300))
assert len({pick[2] for pick in picked}) == 300

# These were the slowest to draw of patterns 1 to 1500. Each gets hints from no cords to all, and
# then with a cord missing from one bobbin after another.
for request in ["20 8 rusty hard 611", "20 5 hard 1287", "20 8 hard 1026"]:
    chart(request)
    steps = []
    while step := hint():
        timed(f"tie {step[1]} {step[2]}")
        steps.append(step)

    assert len(steps) == 20
    for step in steps:
        timed(f"untie {step[1]} {step[2][0]}")
        assert hint()

# An easy floor is one that fills alone can finish, however large it is.
for request in ["20 5 7", "20 8 7", "20 8 rusty 7"]:
    chart(request)
    tied = []
    while len(tied) < 20:
        made = re.findall(r"(\d+) to [A-H]+", timed("fill", ("limit", "No untied")))
        assert made, f"fill stalled on {request}"
        tied += made

    assert sorted(map(int, tied)) == list(range(1, 21))
    assert "The design passes" in timed("check", ("Which bobbin", "The design is rejected"))

timed("quit", "The mill falls quiet.")
assert game.process.wait(10) == 0
