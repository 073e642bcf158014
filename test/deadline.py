#!/usr/bin/env python3
"""Sees that long descriptions keep to the time limit, on the real clock."""
import os
import random
import subprocess
import time

SIZE = 1 << 20
PIECES = range(0, SIZE, 8)

with open("rom", "wb") as file:
    file.write(random.Random(1).randbytes(SIZE))


def ends_in_time(name, lines):
    with open("checks", "w") as file:
        file.write("\n".join(lines))
    started = time.monotonic()
    command = [os.environ["PROGRAM"], "rom", "checks", "--time-limit", "500ms"]
    result = subprocess.run(command, capture_output=True, text=True)
    elapsed = time.monotonic() - started
    assert elapsed < 5, (name, elapsed)

    # Each job has a solution, and the machine's speed decides whether that's found.
    assert result.returncode in (0, 3), (name, result.returncode, result.stderr)


whole = f"check whole crc16 poly 0x1021 over 0-{SIZE - 1} equals 1"
spares = [f"spare {start}-{start + 3}" for start in PIECES]
ranges = " ".join(f"{start}-{start + 5}" for start in PIECES)
ends_in_time("many ranges", [f"check sum sum16 over {ranges} equals 1", whole] + spares)

banks = [f"check c{start} sum8 over {start}-{start + 5} equals 1" for start in PIECES]
ends_in_time("many checks", banks + [whole] + spares)
