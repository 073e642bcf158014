#!/usr/bin/env python3
"""Measures the patches of jobs that are often only solved by starting from random values."""
from jobs import run
from layouts import whole_rom

SIZE = 0x1008  # This holds whole words of every size.
SPARE_COUNT = 100


def scattered(kinds):
    checks = whole_rom(SIZE, *kinds)
    return lambda rng: (checks, [(at, 1, 0xFF) for at in rng.sample(range(SIZE), SPARE_COUNT)])


for kinds in [
    ("sum16 words", "sum24 words"),
    ("sum16 words", "sum32 words"),
    ("sum24 words", "sum32 words"),
    ("sum24 words", "sum32 words", "xor8"),
]:
    for seed in range(12):
        changed = run(kinds, scattered(kinds), SIZE, seed)
        assert changed <= SPARE_COUNT // 4, (kinds, seed, changed)
