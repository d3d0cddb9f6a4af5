#!/usr/bin/env python3
"""Runs the built program on long, fast runs of hand and stick, in which every stroke needs its line."""
import pathlib

from helpers import demo
from helpers.runs import labeled_run

RUNS = [(0.06, 200, "gin tàn"), (0.055, 200, "gin tàn"), (0.075, 240, "gin tàn pax tàn")]

demo.write_session(pathlib.Path("."), 1)
for gap, count, names in RUNS:
    for name, described in labeled_run(1, gap, count, names.split()):
        assert name in described.split(), (gap, names, name, described)
