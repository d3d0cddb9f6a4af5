#!/usr/bin/env python3
"""Corrects most lines of a long session, in no order, and reads back the list and the chart."""
import os
import pathlib
import random
import subprocess
from xml.etree import ElementTree

from helpers import demo

SVG = "{http://www.w3.org/2000/svg}"


def paragraphs(*options):
    command = [os.environ["PROGRAM"], "examples", "phrase.wav", "--marks", "marks.txt", *options]
    report = subprocess.run(command, check=True, stdout=subprocess.PIPE, encoding="utf-8").stdout
    return [paragraph.splitlines() for paragraph in report.split("\n\n")]


def rows(paragraph):
    return [line.split(maxsplit=2) for line in paragraph[2:]]


demo.write_session(pathlib.Path("."), 100)

# No gin is dropped, so the strongest stroke stays, and so does every strength.
fixes, expected = [], []
for time, strength, name in rows(paragraphs()[1]):
    if name == "pax":
        fixes.append(f"{float(time) - 0.019:.3f} drop")
        expected.append([time, "-", "(dropped by hand)"])
    elif name == "pin":
        fixes.append(f"{float(time) + 0.019:.3f} name ta\u0300n")
        expected.append([time, strength, "tàn (named by hand)"])
    else:
        expected.append([time, strength, name])
    if name == "gin":
        later = f"{float(time) + 0.006:.3f}"
        fixes.append(f"{later} add 40 pax")
        expected.append([later, "40", "pax (added by hand)"])

random.Random(1).shuffle(fixes)
pathlib.Path("fix.txt").write_text("\n".join(fixes), encoding="utf-8")
_, counts, listed, repetitions, places = paragraphs("--corrections", "fix.txt", "--chart", "c.svg")
assert counts == ["Corrections: 100 named, 100 added, 200 dropped"], counts
assert listed[0] == "Strokes: 500, with 0 uncertain" and rows(listed) == expected, listed
assert repetitions[0] == "Repetitions: 100, with 0 strokes outside them", repetitions[0]
tallies = [row.split("100/100  ")[1] for row in places[2:]]
assert tallies == [f"{name} ×100" for name in ["gin", "pax", "tàn", "tàn", "tàn"]], places

average, *staffs = ElementTree.parse("c.svg").findall(f"{SVG}g")
assert [dot[1].tag for dot in average.findall(f"{SVG}g")] == [f"{SVG}circle"] * 5
assert [(title.text, shape.tag) for staff in staffs for title, shape in staff.findall(f"{SVG}g")] == [
    (f"{words} at {time} s", SVG + ("rect" if "added" in words else "circle"))
    for time, strength, words in expected
    if strength != "-"
]
