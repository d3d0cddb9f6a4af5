#!/usr/bin/env python3
"""Runs the built program on the demo, as it's heard in a large hall."""
import pathlib

from helpers import demo, wav
from helpers.program import report
from helpers.reverberation import convolved, impulse_response

# Each hall has how many seconds late its reverberation starts, and that reverberation's energy in
# decibels from the direct sound's.
HALLS = [(0.025, -6), (0.040, -12)]


def copy_into_hall(name, response):
    wav.write(f"hall/{name}", (level / 2 for level in convolved(wav.read(name), response)))


REPETITIONS = 25

played = demo.write_session(pathlib.Path("."), REPETITIONS)
for hall in HALLS:
    response = impulse_response(*hall)
    for name in demo.STROKES:
        copy_into_hall(f"examples/{name}/take.wav", response)
    [examples] = report("hall/examples")
    assert examples.rows() == [["4", "4", name] for name in sorted(demo.STROKES)], (hall, examples)

    copy_into_hall("phrase.wav", response)
    _, listed, _, places = report("examples", "hall/phrase.wav", "--marks", "marks.txt")
    strokes = [row for row in listed.rows() if row[1:] != "- (taken for the room)".split()]
    for time, name in played:
        assert any(abs(float(row[0]) - time) <= 0.002 and name in row for row in strokes), (hall, time)

    # A few reflections still get through, but none is a usual part of the phrase.
    counts = [int(row[4].split("/")[0]) for row in places.rows()]
    assert sum(counts) == len(strokes) <= 1.05 * len(played), (hall, counts)
    assert [n for n in counts if 2 * n >= REPETITIONS] == [REPETITIONS] * len(demo.PHRASE), (hall, counts)
