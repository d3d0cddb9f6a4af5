#!/usr/bin/env python3
"""Gives strokes odd names on a real disk, and reads them back from the chart with an XML parser."""
import os
import pathlib

from helpers import demo
from helpers.program import SVG, report, staffs_of

NAMES = {
    "gin": " <b>l'a  &amp; ]]> ",
    "pin": "Ta\u0300n",
    "pax": "\u200f\u067e\u064e\u062e \U0001f941",
    "tàn": '-{"x"}\\n %s\u00a0',
}

played = demo.write_session(pathlib.Path("."), 2)
for plain, odd in NAMES.items():
    os.rename(f"examples/{plain}", f"examples/{odd}")

places = report("examples", "phrase.wav", "--marks", "marks.txt", "--chart", "c.svg")[3].body
assert [row.split("2/2  ")[1] for row in places] == [f"{NAMES[name]} ×2" for _, name, _ in demo.PHRASE]

staffs = staffs_of("c.svg")
assert len(staffs) == 3, len(staffs)
for staff in staffs:
    labels = {text.text: text for text in staff.findall(f"{SVG}text[@text-anchor='end']")}
    assert sorted(labels) == sorted(NAMES.values()), labels

    # Each dot is on the line that has its name.
    heights = [float(dot.get("cy")) for dot in staff.iter(f"{SVG}circle")]
    assert heights == [float(labels[NAMES[name]].get("y")) - 4 for _, name, _ in demo.PHRASE]

tooltips = [title.text for staff in staffs[1:] for title in staff.iter(f"{SVG}title")]
assert [tooltip.rsplit(" at ", 1)[0] for tooltip in tooltips] == [NAMES[name] for _, name in played]
