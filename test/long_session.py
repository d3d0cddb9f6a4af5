#!/usr/bin/env python3
"""Runs the built program on ten minutes of playing, and compares its report with what was played."""
import os
import pathlib
import subprocess
from xml.etree import ElementTree

from helpers import demo

REPETITIONS = 500

played = demo.write_session(pathlib.Path("."), REPETITIONS)
command = [os.environ["PROGRAM"], "examples", "phrase.wav", "--marks", "marks.txt", "--chart", "c.svg"]
report = subprocess.run(command, check=True, stdout=subprocess.PIPE, encoding="utf-8").stdout
_, strokes, repetitions, places = (
    [line.split() for line in section.splitlines()[2:]] for section in report.split("\n\n")
)

assert len(strokes) == len(played), (len(strokes), len(played))
for (time, name), row in zip(played, strokes):
    assert abs(float(row[0]) - time) <= 0.002 and row[2:] == [name], (time, name, row)

assert [row[3] for row in repetitions] == [str(len(demo.PHRASE))] * REPETITIONS
assert len(places) == len(demo.PHRASE), places
for (place, name, _), row in zip(demo.PHRASE, places):
    # Timing that's even over 20 ms has a standard deviation of 5.8 ms.
    assert abs(float(row[0]) - 100 * place) < 0.15 and row[2] == "6", row
    assert row[4:] == [f"{REPETITIONS}/{REPETITIONS}", name, f"×{REPETITIONS}"], row

dots = ElementTree.parse("c.svg").findall(".//{http://www.w3.org/2000/svg}circle")
assert len(dots) == len(played) + len(places), len(dots)
