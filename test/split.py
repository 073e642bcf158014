#!/usr/bin/env python3
"""Sees that dealing a ROM's bytes to two or four chips doesn't make a sum of words hard to mend."""
from jobs import CRC32, run
from layouts import whole_rom

SIZE = 0x1008  # This holds whole words of every size.
MOST_BYTES = 16  # Four of the widest words, as for one file.


def in_a_row(rng):
    return [(rng.randrange(SIZE - 256), rng.randrange(8, 257), 0xFF)]


def in_six_places(rng):
    return [(64 * at, 24, 0xFF) for at in rng.sample(range(60), 6)]


for one in ("sum16 words", "sum24 words", "sum32 words"):
    for other in ("xor8", "xor24", "xor32", CRC32):
        checks = whole_rom(SIZE, one, other)
        for spares in (in_a_row, in_six_places):
            for chip_count in (2, 4):
                for seed in range(4):
                    name = (one, other, spares.__name__, chip_count)
                    changed = run(name, lambda rng: (checks, spares(rng)), SIZE, seed, chip_count)
                    assert changed <= MOST_BYTES, (name, seed, changed)
