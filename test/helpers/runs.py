"""Plays the demo's strokes in turn, evenly and with one force, to the built program."""
import pathlib
import random

from . import demo
from .program import report


def labeled_run(seed, gap, count, names):
    """Returns each stroke's name and its line's description, after checking the line's time."""
    rng = random.Random(seed)
    played = [(0.5 + i * gap, names[i % len(names)]) for i in range(count)]
    demo.record(pathlib.Path("run.wav"), [(time, demo.render(name, rng), 0.7) for time, name in played], rng)

    rows = report("examples", "run.wav")[1].strokes()
    assert len(rows) == count, (gap, names, len(rows))
    for (time, _), row in zip(played, rows):
        assert abs(float(row[0]) - time) <= 0.002 and row[1] != "-", (gap, names, time, row)
    return [(name, row[2]) for (_, name), row in zip(played, rows)]
