#!/usr/bin/env python3
"""Checks that patterns 1 to 100 give 90 charts, for every size, kind and grade from five bells up.

This takes too long for the gate. Run it as `PROGRAM=tmp/main slow/variety.py`.
"""
import pathlib
import re
import subprocess
import sys

sys.path.append(str(pathlib.Path(__file__).resolve().parent.parent / "test"))
from harness import PROGRAM, shapes

for shape in shapes(fewest_bells=5):
    lines = "".join(f"draw {shape} {pattern}\n" for pattern in range(1, 101))
    shown = subprocess.check_output([PROGRAM], input=lines, text=True)
    charts = re.findall(r"^    bell .*?limit[ \d]+$", shown, re.M | re.S)[1:]
    assert len(charts) == 100 and len(set(charts)) >= 90, shape
