#!/usr/bin/env python3
"""Tries one sum of bytes that's stored in its own range, where a few bytes always do."""
import itertools
import random

from jobs import balance, count_changes

SIZE, PADDING = 0x10000, 0xF000
MOST_BYTES = 6


def run(total, width, order, finish, blank):
    """Only the code's total matters, so it stands for every ROM that has it."""
    full, rest = divmod(total, 255)
    rom = (b"\xff" * full + bytes([rest])).ljust(PADDING, b"\0")[:PADDING].ljust(SIZE, blank)
    stored = SIZE - width // 8
    line = f"check a sum{width} over 0-{SIZE - 1} at {stored} {order} {finish}"
    spares = [(stored, width // 8, 0xFF), (PADDING, 256, 0xFF)]
    out = balance((total, width, order, finish, blank), rom, [line], spares)
    computed = {"": sum(out), "negated": -sum(out), "inverted": ~sum(out)}[finish]
    assert computed % 2**width == int.from_bytes(out[stored:], order)
    return count_changes(rom, out)


rng = random.Random(1)
HIGHEST = 255 * PADDING

# The stored bytes can't make every total, and the gaps are where the second one carries.
carries = [0x10000 * rng.randrange(16, 240) - 255 * (SIZE - PADDING) for _ in range(4)]
totals = [0, HIGHEST] + [rng.randrange(HIGHEST) for _ in range(100)]
totals += [carry + offset for carry in carries for offset in range(-600, 1800, 60)]
jobs = list(itertools.product(totals, [32], ("little", "big"), [""], [b"\xff"]))
jobs += itertools.product(
    totals[:10], (16, 24, 32), ("little", "big"), ("", "negated", "inverted"), (b"\xff", b"\0")
)
for job in jobs:
    changed = run(*job)
    assert changed <= MOST_BYTES, (job, changed)
