#!/usr/bin/env python3
"""Checks that patterns 1 to 100 give 90 charts, for every size, kind and grade from five bells up.

This takes too long for the gate. Run it as `PROGRAM=tmp/main slow/variety.py`.
"""
import os
import re
import subprocess

MOST_BOBBINS = {"sound": {5: 20, 6: 20, 7: 20, 8: 20}, "rusty": {6: 10, 7: 14, 8: 20}}

for kind, row in MOST_BOBBINS.items():
    for bells, most in row.items():
        for bobbins in range(bells + 1, most + 1):
            for grade in ["easy", "hard"]:
                shape = f"{bobbins} {bells} {kind} {grade}"
                lines = "".join(f"draw {shape} {pattern}\n" for pattern in range(1, 101))
                shown = subprocess.check_output([os.environ["PROGRAM"]], input=lines, text=True)
                charts = re.findall(r"^    bell .*?limit[ \d]+$", shown, re.M | re.S)[1:]
                assert len(charts) == 100 and len(set(charts)) >= 90, shape
