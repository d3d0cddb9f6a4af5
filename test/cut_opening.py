#!/usr/bin/env python3
"""Runs the built program on the demo's phrase, cut so that it opens in the first stroke's ring."""
import os
import pathlib
import subprocess

from helpers import demo, wav

played = demo.write_session(pathlib.Path("."), 4)
wav.write("cut.wav", wav.read("phrase.wav")[round(0.615 * wav.RATE) :])

command = [os.environ["PROGRAM"], "examples", "cut.wav"]
report = subprocess.run(command, check=True, stdout=subprocess.PIPE, encoding="utf-8").stdout
names = [line.split(maxsplit=2)[2] for line in report.split("\n\n")[1].splitlines()[2:]]
assert names == ["gin (uncertain: at the very start)"] + [name for _, name in played[1:]], names
