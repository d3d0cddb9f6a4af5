"""The demo's synthetic drum, and a practice session that's played on it.

It shares no code with the program or with the drum in its other tests.
"""
import array
import math
import random

from . import wav
from .wav import RATE

# Each stroke has its partials as (hertz, level), their decay time, and the level of its noise.
STROKES = {
    "gin": ([(92, 1.0), (225, 0.5), (350, 0.1)], 0.15, 0.1),
    "pin": ([(225, 1.0), (350, 0.6), (480, 0.3)], 0.12, 0.2),
    "pax": ([(480, 0.5), (640, 0.6), (870, 0.6), (1200, 0.4)], 0.025, 0.8),
    "tàn": ([(350, 0.3), (870, 0.3), (1900, 0.4), (3100, 0.4)], 0.05, 1.2),
}

# Each stroke of the phrase has its place, its name and its force.
PHRASE = [
    (0.0, "gin", 1.0),
    (0.14, "tàn", 0.6),
    (0.23, "pax", 1.0),
    (0.51, "pin", 0.8),
    (0.58, "tàn", 0.5),
    (0.79, "pax", 0.7),
]


def render(name, rng):
    partials, decay, noise = STROKES[name]
    partials = [(hertz * rng.gauss(1, 0.01), level * rng.gauss(1, 0.1)) for hertz, level in partials]
    return [
        math.exp(-t / decay) * sum(level * math.sin(math.tau * hertz * t) for hertz, level in partials)
        + math.exp(-t / 0.006) * noise * rng.uniform(-1, 1)
        for t in (i / RATE for i in range(int(7 * decay * RATE)))
    ]


def record(path, hits, rng):
    hiss = array.array("f", (rng.gauss(0, 0.002) for _ in range(RATE)))
    mix = hiss * (int(hits[-1][0]) + 3)
    for time, samples, force in hits:
        for at, sample in enumerate(samples, round(time * RATE)):
            mix[at] += force * sample

    wav.write(path, (9000 * sample for sample in mix))


def write_session(folder, repetitions):
    """Writes examples/, phrase.wav and marks.txt, and returns each stroke's time and name."""
    rng = random.Random(1)
    for name in STROKES:
        hits = [(0.3 + i, render(name, rng), 1 - i / 10) for i in range(4)]
        record(folder / "examples" / name / "take.wav", hits, rng)

    variants = {name: [render(name, rng) for _ in range(5)] for name in STROKES}
    marks, hits, played = [0.5], [], []
    for _ in range(repetitions):
        length = rng.uniform(1.15, 1.3)
        for place, name, force in PHRASE:
            time = marks[-1] + place * length + rng.uniform(-0.01, 0.01)
            hits.append((time, rng.choice(variants[name]), force))
            played.append((time, name))
        marks.append(marks[-1] + length)

    record(folder / "phrase.wav", hits, rng)
    (folder / "marks.txt").write_text("".join(f"{mark:.3f}\n" for mark in marks))
    return played
