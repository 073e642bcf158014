#!/usr/bin/env python3
"""Sees that long descriptions keep to the time limit, on the real clock."""
import os
import random
import subprocess
import time

SIZE = 1 << 20
PIECES = range(0, SIZE, 8)

with open("rom", "wb") as file:
    file.write(random.Random(1).randbytes(SIZE))


def ends_in_time(name, lines):
    with open("checks", "w") as file:
        file.write("\n".join(lines))
    started = time.monotonic()
    command = [os.environ["PROGRAM"], "rom", "checks", "--time-limit", "500ms"]
    result = subprocess.run(command, capture_output=True, text=True)
    elapsed = time.monotonic() - started

    # The limit is on the search. Computing a CRC at all takes some 50 microseconds, for its tables.
    crc_count = sum(" crc" in line for line in lines)
    assert elapsed < 5 + crc_count * 100e-6, (name, elapsed)

    # Each job has a solution, and the machine's speed decides whether that's found.
    assert result.returncode in (0, 3), (name, result.returncode, result.stderr)


def dealt(kind, count):
    """Deals the first six bytes of each piece to that many checks, in turn."""
    for index in range(count):
        ranges = " ".join(f"{start}-{start + 5}" for start in PIECES[index::count])
        yield f"check c{index} {kind} over {ranges} equals 1"


# This links all the checks, and can be mended by two bytes that no other reads.
WHOLE = [f"check whole crc16 poly 0x1021 over 0-{SIZE - 1} equals 1", "spare 6-7"]
SPARES = {
    "one spare line": [f"spare 0-{SIZE - 1}"],
    "a spare line for each piece": [f"spare {start}-{start + 3}" for start in PIECES],
}

for kind in ("sum8", "sum16 words", "xor8", "crc16 poly 0x8005"):
    for count in (1, 512, len(PIECES)):
        for name, spares in SPARES.items():
            ends_in_time((kind, count, name), [*dealt(kind, count), *WHOLE, *spares])
