#!/usr/bin/env python3
"""Runs the built program on ten examples of an open stick stroke, in rooms that reflect it faintly."""
import math
import random

from helpers import wav
from helpers.program import report
from helpers.reverberation import convolved, impulse_response
from helpers.wav import RATE

HERTZ = [210, 334, 449, 483, 557, 613, 664, 735, 756, 853, 966, 1134, 1302, 1533]

# Each echo has its gain, and its delay in seconds.
ECHOES = [(0.2, 0.025), (0.1, 0.025), (0.35, 0.020), (0.35, 0.025), (0.35, 0.030), (0.35, 0.040)]

rng = random.Random(1)


def stroke():
    pitch = rng.gauss(1, 0.01)
    notes = [(math.tau * hertz * pitch, rng.gauss(1, 0.1)) for hertz in HERTZ]
    levels = (
        math.exp(-t / 0.06) * sum(level * math.sin(turn * t) for turn, level in notes)
        + math.exp(-t / 0.003) * rng.gauss(0, 2)
        for t in (i / RATE for i in range(round(0.7 * RATE)))
    )
    return [0] * (RATE // 10) + [round(1000 * level) for level in levels]


def echoed(dry, gain, delay):
    return [direct + gain * late for direct, late in zip(dry, [0] * round(delay * RATE) + dry)]


def expect_ten_clean(room, takes):
    for number, samples in enumerate(takes):
        hiss = max(samples) / 1000
        wav.write(f"{room}/tan/{number}.wav", (rng.gauss(level, hiss) for level in samples))

    [examples] = report(room)
    assert examples.rows() == [["10", "10", "tan"]], (room, examples)


strokes = [stroke() for _ in range(10)]
for gain, delay in ECHOES:
    expect_ten_clean(f"echo of {gain} at {delay}", [echoed(dry, gain, delay) for dry in strokes])

expect_ten_clean("one file", [echoed(sum(strokes, []), 0.35, 0.025)])

for late in [0.020, 0.025]:
    response = impulse_response(late, -12)
    expect_ten_clean(f"hall at {late}", [convolved(dry, response) for dry in strokes])
