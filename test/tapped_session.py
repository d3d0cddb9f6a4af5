#!/usr/bin/env python3
"""Moves a long session's tapped marks, and reads back the report and the chart."""
import pathlib
import random

from helpers import demo
from helpers.program import SVG, report, staffs_of


def report_with(marks, *options):
    pathlib.Path("marks.txt").write_text("\n".join(marks))
    return report("examples", "phrase.wav", "--marks", "marks.txt", *options)


demo.write_session(pathlib.Path("."), 100)
rng = random.Random(1)
beats = pathlib.Path("marks.txt").read_text().split()
taps = [f"{float(beat) + rng.uniform(-0.085, 0.085):.3f}" for beat in beats]
plain = report_with(taps)[1]
gins = [time for time, _, name in plain.rows() if name == "gin"]

# These regions touch, so about half of the starts move back past the end before them.
regions = [f"{start}\t{end}" for start, end in zip(taps, taps[1:])]
for marks, expected in [
    (taps, ["Marks: 100 of 101 on gin", f"  Left at {taps[-1]} s."]),
    (regions, ["Marks: 100 of 100 on gin"]),
]:
    _, listed, moved, repetitions, places = report_with(marks, "--opens-with", " gin ", "--chart", "c.svg")
    assert listed == plain and moved.lines == expected, moved
    assert [(row[1], row[3]) for row in repetitions.rows()] == [(time, "6") for time in gins], repetitions
    first = places.rows()[0]
    assert first[:3] == ["0.0", "0", "0"] and first[4:] == ["100/100", "gin", "×100"], first

    _, *staffs = staffs_of("c.svg")
    assert [staff.find(f"{SVG}text[@font-size='10']").text for staff in staffs] == [f"{time} s" for time in gins]
    tooltips = [title.text for staff in staffs for title in staff.iter(f"{SVG}title")]
    assert tooltips == [f"{name} at {time} s" for time, _, name in plain.rows()]
