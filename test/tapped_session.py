#!/usr/bin/env python3
"""Moves a long session's tapped marks, and reads back the report and the chart."""
import os
import pathlib
import random
import subprocess
from xml.etree import ElementTree

from helpers import demo

SVG = "{http://www.w3.org/2000/svg}"


def paragraphs(marks, *options):
    pathlib.Path("marks.txt").write_text("\n".join(marks))
    command = [os.environ["PROGRAM"], "examples", "phrase.wav", "--marks", "marks.txt", *options]
    report = subprocess.run(command, check=True, stdout=subprocess.PIPE, encoding="utf-8").stdout
    return [paragraph.splitlines() for paragraph in report.split("\n\n")]


def rows(paragraph):
    return [line.split() for line in paragraph[2:]]


demo.write_session(pathlib.Path("."), 100)
rng = random.Random(1)
beats = pathlib.Path("marks.txt").read_text().split()
taps = [f"{float(beat) + rng.uniform(-0.085, 0.085):.3f}" for beat in beats]
plain = paragraphs(taps)[1]
gins = [time for time, _, name in rows(plain) if name == "gin"]

# These regions touch, so about half of the starts move back past the end before them.
regions = [f"{start}\t{end}" for start, end in zip(taps, taps[1:])]
for marks, expected in [
    (taps, ["Marks: 100 of 101 on gin", f"  Left at {taps[-1]} s."]),
    (regions, ["Marks: 100 of 100 on gin"]),
]:
    _, listed, moved, repetitions, places = paragraphs(marks, "--opens-with", " gin ", "--chart", "c.svg")
    assert listed == plain and moved == expected, moved
    assert [(row[1], row[3]) for row in rows(repetitions)] == [(time, "6") for time in gins], repetitions
    first = rows(places)[0]
    assert first[:3] == ["0.0", "0", "0"] and first[4:] == ["100/100", "gin", "×100"], first

    _, *staffs = ElementTree.parse("c.svg").findall(f"{SVG}g")
    assert [staff.find(f"{SVG}text[@font-size='10']").text for staff in staffs] == [f"{time} s" for time in gins]
    tooltips = [title.text for staff in staffs for title in staff.iter(f"{SVG}title")]
    assert tooltips == [f"{name} at {time} s" for time, _, name in rows(plain)]
