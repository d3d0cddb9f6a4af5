#!/usr/bin/env python3
"""Corrects most lines of a long session, in no order, and reads back the list and the chart."""
import pathlib
import random

from helpers import demo
from helpers.program import SVG, report, staffs_of

SESSION = ["examples", "phrase.wav", "--marks", "marks.txt"]

demo.write_session(pathlib.Path("."), 100)

# No gin is dropped, so the strongest stroke stays, and so does every strength.
fixes, expected = [], []
for time, strength, name in report(*SESSION)[1].strokes():
    if name == "pax":
        fixes.append(f"{float(time) - 0.019:.3f} drop")
        expected.append([time, "-", "(dropped by hand)"])
    elif name == "pin":
        fixes.append(f"{float(time) + 0.019:.3f} name ta\u0300n")
        expected.append([time, strength, "tàn (named by hand)"])
    else:
        expected.append([time, strength, name])
    if name == "gin":
        later = f"{float(time) + 0.006:.3f}"
        fixes.append(f"{later} add 40 pax")
        expected.append([later, "40", "pax (added by hand)"])

random.Random(1).shuffle(fixes)
pathlib.Path("fix.txt").write_text("\n".join(fixes), encoding="utf-8")
_, counts, listed, repetitions, places = report(*SESSION, "--corrections", "fix.txt", "--chart", "c.svg")
assert counts.lines == ["Corrections: 100 named, 100 added, 200 dropped"], counts
assert listed.heading == "Strokes: 500, with 0 uncertain" and listed.strokes() == expected, listed
assert repetitions.heading == "Repetitions: 100, with 0 strokes outside them", repetitions.heading
tallies = [row.split("100/100  ")[1] for row in places.body]
assert tallies == [f"{name} ×100" for name in ["gin", "pax", "tàn", "tàn", "tàn"]], places

average, *staffs = staffs_of("c.svg")
assert [dot[1].tag for dot in average.findall(f"{SVG}g")] == [f"{SVG}circle"] * 5
assert [(title.text, shape.tag) for staff in staffs for title, shape in staff.findall(f"{SVG}g")] == [
    (f"{words} at {time} s", SVG + ("rect" if "added" in words else "circle"))
    for time, strength, words in expected
    if strength != "-"
]
