#!/usr/bin/env python3
"""Tries banks under checks of the whole ROM, where one spare byte in each bank would do.

Each job has to get the smallest patch, within the default time limit.
"""
import itertools
import random

from jobs import CRC16, count_changes, match_checksums
from layouts import whole_rom

BANK = 0x600  # This holds whole words of every size.
PADDINGS = [
    lambda _rng, size: b"\xff" * size,
    lambda _rng, size: bytes(size),
    lambda rng, size: rng.randbytes(size),
    lambda rng, size: b"\xff" * (size - 4) + rng.randbytes(4),
]


def run(bank_kind, outer_kinds, count, seed):
    """Returns how many bytes were changed, and the fewest that would do."""
    rng = random.Random(seed)
    spare_size = rng.choice([16, 16, 5, 256])
    ends = range(BANK, (count + 1) * BANK, BANK)
    padding = PADDINGS[seed % len(PADDINGS)]
    rom = b"".join(rng.randbytes(BANK - spare_size) + padding(rng, spare_size) for _ in ends)
    solution = bytearray(rom)
    for end in ends:
        if rng.random() < 0.9:
            solution[end - 1 - rng.randrange(spare_size)] ^= rng.randrange(1, 256)

    checks = [(bank_kind, end - BANK, end) for end in ends]
    checks += whole_rom(len(rom), *outer_kinds)
    rng.shuffle(checks)
    spares = [(end - spare_size, spare_size, 0xFF) for end in ends]
    name = (bank_kind, outer_kinds, count, seed)
    return match_checksums(name, rom, solution, checks, spares), count_changes(rom, solution)


WORDS = ["sum16 words", "sum24 words", "sum32 words", "sum32 words little negated"]
LAYOUTS = [("sum8", [kind]) for kind in WORDS]
LAYOUTS += [("xor8", ["sum32 words"]), ("sum16", ["sum16 words"])]
LAYOUTS += [("sum8", ["sum16 words", "xor8"]), ("sum8", ["sum32 words", CRC16])]

for index, (layout, count) in enumerate(itertools.product(LAYOUTS, (2, 3, 4))):
    for seed in range(20 * index, 20 * index + 20):
        changed, fewest = run(*layout, count, seed)
        assert changed == fewest, (layout, count, seed, changed)
