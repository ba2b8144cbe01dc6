#!/usr/bin/env python3
"""Recuts more than 4 GiB of audio with the built program, in little memory."""
import os
import shutil
import struct
import sys

from helpers import expect_success, peak_memory, write_text

# Six and a half hours of 16-bit stereo. The first song's applause is its last minute.
RATE = 48000
MINUTE = 60 * RATE * 4
SIZE = 390 * MINUTE
SHEET = """FILE "live.wav" WAVE
  TRACK 01 AUDIO
    INDEX 01 00:00:00
  TRACK 02 AUDIO
    INDEX 00 379:00:00
    INDEX 01 380:00:00
"""
HEADER = (
    struct.pack("<4si4s", b"RF64", -1, b"WAVE")
    + struct.pack("<4sIQQQI", b"ds64", 28, 72 + SIZE, SIZE, SIZE // 4, 0)
    + struct.pack("<4sIHHIIHH", b"fmt ", 16, 1, 2, RATE, RATE * 4, 4, 16)
    + struct.pack("<4si", b"data", -1)
)

if shutil.disk_usage(".").free < 2 * SIZE:
    write_text(os.environ["SKIP_FILE"], "it needs 9 GB of free disk")
    sys.exit()

write_text("live.cue", SHEET)
write_text("order.txt", "play 2\nplay 1\ngap 2 applause\n")

# The recording is mostly holes. Each minute begins with its number, and the applause ends loudly.
with open("live.wav", "wb") as file:
    file.write(HEADER)
    file.truncate(len(HEADER) + SIZE)
    for minute in range(390):
        file.seek(len(HEADER) + minute * MINUTE)
        file.write(struct.pack("<I", minute + 1))
    file.seek(len(HEADER) + 380 * MINUTE - RATE * 4)
    file.write(struct.pack("<hh", 24000, -24000) * RATE)

expect_success("cut", "live.cue", "--order", "order.txt", "--out", "new", "--audio", "--fade", "00:01:00", timeout=None)
assert peak_memory() < 50_000_000, peak_memory()

with open("new/recut.wav", "rb") as file:
    assert file.read(len(HEADER)) == HEADER
    for minute in range(390):
        file.seek(len(HEADER) + minute * MINUTE)
        assert file.read(4) == struct.pack("<I", (minute + 380) % 390 + 1), minute
    file.seek(len(HEADER) + SIZE - RATE * 4)
    assert file.read() == b"".join(struct.pack("<hh", k // 2, -(k // 2)) for k in reversed(range(RATE)))

shutil.rmtree("new")
