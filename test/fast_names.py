#!/usr/bin/env python3
"""Runs the built program on long runs of gin and pin, in which neither may get the other's name."""
import pathlib

from helpers import demo
from helpers.runs import labeled_run

demo.write_session(pathlib.Path("."), 1)
for seed, gap in [(3, 0.084), (1, 0.068)]:
    strokes = labeled_run(seed, gap, 200, ["gin", "pin"])
    for name, described in strokes:
        assert described == name or {name, "(uncertain)"} <= set(described.split()), (gap, name, described)
    assert sum(described == name for name, described in strokes) >= 130, gap

assert all(described == name for name, described in labeled_run(1, 0.125, 100, ["gin", "pin"]))
