#!/usr/bin/env python3
"""Measures an hour of compressed FLAC with the built program, in little memory."""
import os
import random
import shutil

from helpers import peak_memory, recut, write_sheet

RATE, BLOCK_SIZE = 48000, 4000
BLOCKS = 3600 * RATE // BLOCK_SIZE


def checksum(data, polynomial, width, total=0):
    for byte in data:
        total ^= byte << (width - 8)
        for _ in range(8):
            total = (total << 1) ^ polynomial if total >> (width - 1) else total << 1
    return total


def channel(rng):
    """It has no predictor, and one part, with 7 as the parameter for Rice's code."""
    errors = "".join("0" * int(rng.expovariate(0.7)) + f"1{rng.getrandbits(7):07b}" for _ in range(BLOCK_SIZE))
    return "00010000" + "00" + "0000" + "0111" + errors


rng = random.Random(1)
BITS = channel(rng) + channel(rng)
SOUND = (int(BITS, 2) << -len(BITS) % 8).to_bytes((len(BITS) + 7) // 8, "big")

# Every block has the same sound. A checksum is linear, so we needn't go through that each time.
OF_SOUND = checksum(SOUND, 0x18005, 16)
CARRIED = [checksum(bytes(len(SOUND)), 0x18005, 16, 1 << bit) for bit in range(16)]


def block(number):
    coded = chr(number).encode(errors="surrogatepass")
    header = b"\xff\xf8\x7a\x18" + coded + (BLOCK_SIZE - 1).to_bytes(2, "big")
    header += bytes([checksum(header, 0x107, 8)])
    of_header, total = checksum(header, 0x18005, 16), OF_SOUND
    for bit in range(16):
        total ^= CARRIED[bit] * (of_header >> bit & 1)
    return header + SOUND + total.to_bytes(2, "big")


def draft(audio_name, *options):
    write_sheet("a.cue", audio_name)
    return recut("draft", "a.cue", *options, timeout=None)


with open("hour.flac", "wb") as file:
    stream = RATE << 44 | 1 << 41 | 15 << 36 | BLOCKS * BLOCK_SIZE
    file.write(b"fLaC\x80\0\0\x22" + BLOCK_SIZE.to_bytes(2, "big") * 2 + bytes(6) + stream.to_bytes(8, "big") + bytes(16))
    file.writelines(block(number) for number in range(BLOCKS))

run = draft("hour.flac")
assert run.returncode == 0 and "# 60:00:00" in run.stdout, run

with open("joined.flac", "wb") as joined:
    for _ in range(2):
        with open("hour.flac", "rb") as file:
            shutil.copyfileobj(file, joined)

run = draft("joined.flac")
assert run.returncode == 1 and "Add --length" in run.stderr, run
run = draft("joined.flac", "--length=joined.flac=120:00:00")
assert run.returncode == 0 and "# 120:00:00" in run.stdout, run

assert peak_memory() < 50_000_000, peak_memory()
for name in ["hour.flac", "joined.flac"]:
    os.remove(name)
