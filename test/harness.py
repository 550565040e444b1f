"""What the scripts in test/ and slow/ share: a way to talk to the built game, and its sizes."""
import os
import subprocess

PROGRAM = os.environ["PROGRAM"]

# The owner's table, by kind and number of bells.
MOST_BOBBINS = {
    "sound": {3: 7, 4: 15, 5: 20, 6: 20, 7: 20, 8: 20},
    "rusty": {6: 10, 7: 14, 8: 20},
}


def shapes(fewest_bells=3):
    """Lists every size, kind and grade that can be drawn, as in "12 5 sound easy"."""
    return [
        f"{bobbins} {bells} {kind} {grade}"
        for kind, row in MOST_BOBBINS.items()
        for bells, most in row.items()
        if bells >= fewest_bells
        for bobbins in range(bells + 1, most + 1)
        for grade in (["easy", "hard"] if bells >= 5 else ["easy"])
    ]


class Game:
    """One visit to the mill, played a line at a time through pipes."""

    def __init__(self):
        self.process = subprocess.Popen(
            [PROGRAM], stdin=subprocess.PIPE, stdout=subprocess.PIPE, text=True
        )

    def read_until(self, start):
        """Returns the text up to and including the first line that begins with `start`."""
        lines = []
        while not lines or not lines[-1].strip().startswith(start):
            lines.append(self.process.stdout.readline())
            assert lines[-1], f"the game ended before {start!r}: {lines}"
        return "".join(lines)

    def say(self, line, until):
        self.process.stdin.write(line + "\n")
        self.process.stdin.flush()
        return self.read_until(until)
