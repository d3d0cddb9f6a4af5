#!/usr/bin/env python3
"""Runs the built program on the demo's phrase, cut so that it opens in the first stroke's ring."""
import pathlib

from helpers import demo, wav
from helpers.program import report

played = demo.write_session(pathlib.Path("."), 4)
wav.write("cut.wav", wav.read("phrase.wav")[round(0.615 * wav.RATE) :])

_, listed = report("examples", "cut.wav")
names = [described for _, _, described in listed.strokes()]
assert names == ["gin (uncertain: at the very start)"] + [name for _, name in played[1:]], names
