"""Reads and writes WAV files of one channel, whose samples are 16-bit numbers."""
import array
import pathlib
import wave

RATE = 44100


def read(path):
    with wave.open(str(path)) as file:
        return array.array("h", file.readframes(file.getnframes()))


def write(path, levels):
    """Rounds each level to a sample, and makes any folders that are missing."""
    pathlib.Path(path).parent.mkdir(parents=True, exist_ok=True)
    with wave.open(str(path), "wb") as file:
        file.setparams((1, 2, RATE, 0, "NONE", ""))
        file.writeframes(array.array("h", map(round, levels)))
