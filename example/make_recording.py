"""Writes winter.wav beside this file, so that the example has a recording to cut.

It follows winter.cue and order.txt. Each song is a scale in its own key, an introduction is a low
hum, and applause is noise.
"""
import math
import pathlib
import random
import wave

RATE = 12000  # Each sample is one byte, and silence is 128.
SAMPLES_PER_FRAME = RATE // 75


def note(hertz):
    """Returns half a second of a tone that dies away."""
    count = RATE // 2
    return bytes(128 + round(40 * (1 - k / count) * math.sin(math.tau * hertz * k / RATE)) for k in range(count))


def song(key_hertz):
    return b"".join(note(key_hertz * 2 ** (step / 12)) for step in [0, 2, 4, 5, 7, 5, 4, 2])


INTRODUCTION = note(130)
APPLAUSE = bytes(random.Random(1).choices(range(112, 145), k=RATE))

# Each sound is repeated until its time, in minutes, seconds and frames.
CONCERT = [
    (INTRODUCTION, (0, 41, 20)),
    (song(262), (4, 2, 10)),
    (APPLAUSE, (4, 20, 0)),
    (song(349), (7, 55, 74)),
    (APPLAUSE, (8, 9, 74)),
    (INTRODUCTION, (8, 40, 30)),
    (song(523), (12, 30, 0)),
]

with wave.open(str(pathlib.Path(__file__).with_name("winter.wav")), "wb") as file:
    file.setparams((1, 1, RATE, 0, "NONE", ""))
    for sound, (minutes, seconds, frames) in CONCERT:
        count = ((minutes * 60 + seconds) * 75 + frames) * SAMPLES_PER_FRAME - file.tell()
        file.writeframes((sound * math.ceil(count / len(sound)))[:count])
