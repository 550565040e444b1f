#!/usr/bin/env python3
"""Plays the built game through pipes, knowing only what it prints, and then gives it huge input."""
import re
import subprocess

from harness import PROGRAM, Game


def sounds(tied, may_stick):
    return {tied} | ({tied.replace(bell, "") for bell in tied} if may_stick else set())


game = Game()
for floor in range(1, 9):
    chart = game.read_until("limit")
    heading = next(line for line in chart.splitlines() if line.startswith(f"Floor {floor},"))
    may_stick = "may stick" in heading
    while step := re.search(r"Tie bobbin (\d+) to (\w+)", game.say("hint", "The overseer")):
        chart = game.say(f"tie {step[1]} {step[2]}", "limit")

    rows = [line.split() for line in chart.splitlines() if re.match(r" +\d", line)]
    ties = {row[0]: "".join(row[1:]).replace(".", "") for row in rows}
    for bell, limit in zip("ABCDEFGH", chart.splitlines()[-1].split()[1:]):
        assert sum(bell in tied for tied in ties.values()) <= int(limit)

    possible = [sound for tied in ties.values() for sound in sounds(tied, may_stick)]
    assert "" not in possible and len(set(possible)) == len(possible)

    heard = "".join(re.findall(r"\(\( (\w) \)\)", game.say("check", "Which bobbin")))
    [culprit] = [bobbin for bobbin, tied in ties.items() if heard in sounds(tied, may_stick)]
    game.say(culprit, f"Yes, it was bobbin {culprit}")

assert "The mill is yours" in game.read_until('Type "draw" for a fresh floor, or "quit".')
game.say("draw", "Floor 9, Pattern")
game.say("quit", "The mill falls quiet.")
assert game.process.wait(10) == 0

# A hint searches once or twice for each tied bobbin, so these are among the slowest cords for it.
# The time limit allows each hint a fifth of a second, which is over ten times what it needs.
rough = "BC E CE E G AD BDF AD CD H C EFG D DH AFH DF GH FH EGH F".split()
lines = "floor 8\n" + "".join(f"{n} {tied}\n" for n, tied in enumerate(rough, 1)) + "hint\n" * 100
ran = subprocess.run([PROGRAM], input=lines, capture_output=True, text=True, timeout=20, check=True)
assert ran.stdout.count("That's a start. Tie bobbin 2 to AE.") == 100

# A very long game on the largest floor, and then a very long line.
lines = "floor 8\n" + "2 AB\n2 AD\ncheck\n" * 10_000 + "2 " + "A " * 2_000_000 + "\nquit\n"
ran = subprocess.run([PROGRAM], input=lines, capture_output=True, text=True, timeout=60, check=True)
assert ran.stdout.count("The design is rejected.") == 10_000
assert ran.stdout.endswith("The mill falls quiet.\n\n")
