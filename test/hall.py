#!/usr/bin/env python3
"""Runs the built program on the demo, as it's heard in a large hall."""
import array
import decimal
import math
import os
import pathlib
import random
import subprocess
import wave

import demo

# Each hall has how many seconds late its reverberation starts, and that reverberation's energy in
# decibels from the direct sound's. It dies by 60 dB in DECAY samples.
HALLS = [(0.025, -6), (0.040, -12)]
DECAY = round(0.6 * demo.RATE)


def impulse_response(late, decibels):
    rng = random.Random(1)
    tail = [rng.gauss(0, 1) * 0.001 ** (age / DECAY) for age in range(DECAY)]
    gain = 10 ** (decibels / 20) / math.hypot(*tail)
    return [1] + [0] * (round(late * demo.RATE) - 1) + [gain * level for level in tail]


def convolved(samples, response):
    """Long multiplication convolves groups of digits, and `decimal` does it far faster than a loop."""
    width, scale = 14, 10**6
    bias = 10**width // 2

    def packed(levels):
        return decimal.Decimal("".join(str(bias + level) for level in levels))

    def signed(levels):
        return packed(levels) - packed([0] * len(levels))

    with decimal.localcontext(decimal.Context(prec=decimal.MAX_PREC, Emax=decimal.MAX_EMAX)):
        product = signed(samples) * signed([round(scale * gain) for gain in response])
        digits = str(product + packed([0] * (len(samples) + len(response) - 1)))
    return [(int(digits[width * i : width * (i + 1)]) - bias) / scale for i in range(len(samples))]


def copy_into_hall(name, response):
    with wave.open(name) as file:
        dry = array.array("h", file.readframes(file.getnframes()))

    path = pathlib.Path("hall", name)
    path.parent.mkdir(parents=True, exist_ok=True)
    with wave.open(str(path), "wb") as file:
        file.setparams((1, 2, demo.RATE, 0, "NONE", ""))
        file.writeframes(array.array("h", (round(level / 2) for level in convolved(dry, response))))


def report(*arguments):
    """Returns the words of each row, for each section."""
    command = [os.environ["PROGRAM"], *arguments]
    printed = subprocess.run(command, check=True, stdout=subprocess.PIPE, encoding="utf-8").stdout
    return [[line.split() for line in section.splitlines()[2:]] for section in printed.split("\n\n")]


REPETITIONS = 25

played = demo.write_session(pathlib.Path("."), REPETITIONS)
for hall in HALLS:
    response = impulse_response(*hall)
    for name in demo.STROKES:
        copy_into_hall(f"examples/{name}/take.wav", response)
    [examples] = report("hall/examples")
    assert examples == [["4", "4", name] for name in sorted(demo.STROKES)], (hall, examples)

    copy_into_hall("phrase.wav", response)
    _, lines, _, places = report("examples", "hall/phrase.wav", "--marks", "marks.txt")
    strokes = [row for row in lines if row[1:] != "- (taken for the room)".split()]
    for time, name in played:
        assert any(abs(float(row[0]) - time) <= 0.002 and name in row for row in strokes), (hall, time)

    # A few reflections still get through, but none is a usual part of the phrase.
    counts = [int(row[4].split("/")[0]) for row in places]
    assert sum(counts) == len(strokes) <= 1.05 * len(played), (hall, counts)
    assert [n for n in counts if 2 * n >= REPETITIONS] == [REPETITIONS] * len(demo.PHRASE), (hall, counts)
