#!/usr/bin/env python3
"""make_piano.py FOLDER: synthesizes a toy piano of 88 keys at three strengths (17 MB)."""
import math
import sys
import wave
from array import array
from pathlib import Path

RATE = 16000
SECONDS = 2


def tone(key, strength):
    step = math.tau * 440 * 2 ** ((key - 69) / 12) / RATE
    for i in range(RATE * SECONDS):
        level = strength / 3 * math.exp(-3 * i / RATE)
        # A harder strike is brighter as well as louder.
        yield round(30000 * level * math.sin(i * step + level * math.sin(i * step)))


if len(sys.argv) != 2:
    sys.exit(__doc__)
folder = Path(sys.argv[1])
folder.mkdir(parents=True, exist_ok=True)
for key in range(21, 109):
    for strength in (1, 2, 3):
        with wave.open(str(folder / f"{key}-{strength}.wav"), "wb") as file:
            file.setnchannels(1)
            file.setsampwidth(2)
            file.setframerate(RATE)
            file.writeframes(array("h", tone(key, strength)))
