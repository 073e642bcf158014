#!/usr/bin/env python3
"""Runs out of time on the real clock, with jobs that have a solution but are too hard to solve."""
import os
import random
import subprocess
import time

# Each of 24 sums reads a random half of 48 bytes. A search can't tell early that it has gone wrong.
rng = random.Random(1)
solution = rng.randbytes(48)
hard = ["spare 0-47 mask 0x55"]
for index in range(24):
    addresses = rng.sample(range(48), 24)
    total = sum(solution[at] for at in addresses) % 256
    hard.append(f"check c{index} sum8 over {' '.join(map(str, addresses))} equals {total}")
with open("rom", "wb") as file:
    file.write(bytes(byte & 0xAA for byte in solution) + b"\0")


def verdicts(lines):
    with open("checks", "w") as file:
        file.write("\n".join(lines))
    started = time.monotonic()
    command = [os.environ["PROGRAM"], "rom", "checks", "-o", "out", "--time-limit", "2s"]
    result = subprocess.run(command, capture_output=True, text=True)
    assert 2 <= time.monotonic() - started < 5, result
    assert not os.path.exists("out")
    report = [line for line in result.stdout.splitlines() if not line.startswith("unsatisfied: ")]
    return result.returncode, report


code, [timed_out] = verdicts(hard)
assert code == 3 and timed_out.startswith("timed out: a patch may still exist for c0, "), timed_out

# A check that really is impossible is named alone, and doesn't hide that the others timed out.
impossible = "impossible: no setting of the spare bits passes fixed"
assert verdicts(hard + ["check fixed sum8 over 48 equals 1"]) == (1, [impossible, timed_out])
