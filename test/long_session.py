#!/usr/bin/env python3
"""Runs the built program on ten minutes of playing, and compares its report with what was played."""
import pathlib

from helpers import demo
from helpers.program import SVG, report, staffs_of

REPETITIONS = 500

played = demo.write_session(pathlib.Path("."), REPETITIONS)
sections = report("examples", "phrase.wav", "--marks", "marks.txt", "--chart", "c.svg")
_, strokes, repetitions, places = (section.rows() for section in sections)

assert len(strokes) == len(played), (len(strokes), len(played))
for (time, name), row in zip(played, strokes):
    assert abs(float(row[0]) - time) <= 0.002 and row[2:] == [name], (time, name, row)

assert [row[3] for row in repetitions] == [str(len(demo.PHRASE))] * REPETITIONS
assert len(places) == len(demo.PHRASE), places
for (place, name, _), row in zip(demo.PHRASE, places):
    # Timing that's even over 20 ms has a standard deviation of 5.8 ms.
    assert abs(float(row[0]) - 100 * place) < 0.15 and row[2] == "6", row
    assert row[4:] == [f"{REPETITIONS}/{REPETITIONS}", name, f"×{REPETITIONS}"], row

dots = [dot for staff in staffs_of("c.svg") for dot in staff.iter(f"{SVG}circle")]
assert len(dots) == len(played) + len(places), len(dots)
