#!/usr/bin/env python3
"""Runs the built program on two minutes of playing with a room's echoes, and again with clipping."""
import pathlib

from helpers import demo, wav
from helpers.program import report

# Each echo has its delay in seconds, and its fraction of the amplitude.
ECHOES = [(0.023, 0.08), (0.047, -0.06), (0.071, 0.05)]


def with_echoes(samples):
    heard = list(samples)
    for delay, gain in ECHOES:
        lag = round(delay * wav.RATE)
        heard[lag:] = [level + gain * earlier for level, earlier in zip(heard[lag:], samples)]
    return heard


def overloaded(samples):
    gain = 4 * 32768 / max(samples)
    return [max(-32768, min(32767, gain * level)) for level in samples]


played = demo.write_session(pathlib.Path("."), 100)
clean = wav.read("phrase.wav")

for spoil in [with_echoes, overloaded]:
    wav.write("rough.wav", spoil(clean))
    strokes = report("examples", "rough.wav")[1].rows()
    assert len(strokes) == len(played), (spoil.__name__, len(strokes), len(played))
    for (time, name), row in zip(played, strokes):
        assert abs(float(row[0]) - time) <= 0.002, (spoil.__name__, time, row)
        assert row[2:] == [name], (spoil.__name__, name, row)
