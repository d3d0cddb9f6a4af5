"""Makes a sound as it's heard in a large hall."""
import decimal
import math
import random

from .wav import RATE

# Reverberation dies by 60 dB in this many samples.
DECAY = round(0.6 * RATE)


def impulse_response(late, decibels):
    rng = random.Random(1)
    tail = [rng.gauss(0, 1) * 0.001 ** (age / DECAY) for age in range(DECAY)]
    gain = 10 ** (decibels / 20) / math.hypot(*tail)
    return [1] + [0] * (round(late * RATE) - 1) + [gain * level for level in tail]


def convolved(samples, response):
    """Long multiplication convolves groups of digits, and `decimal` does it far faster than a loop."""
    width, scale = 14, 10**6
    bias = 10**width // 2

    def packed(levels):
        return decimal.Decimal("".join(str(bias + level) for level in levels))

    def signed(levels):
        return packed(levels) - packed([0] * len(levels))

    with decimal.localcontext(decimal.Context(prec=decimal.MAX_PREC, Emax=decimal.MAX_EMAX)):
        product = signed(samples) * signed([round(scale * gain) for gain in response])
        digits = str(product + packed([0] * (len(samples) + len(response) - 1)))
    return [(int(digits[width * i : width * (i + 1)]) - bias) / scale for i in range(len(samples))]
