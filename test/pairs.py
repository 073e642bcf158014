#!/usr/bin/env python3
"""Tries a sum of words with one more check on the same bytes, which a few bytes can always mend."""
from planting import run

SIZE = 0x1008


def padded(_rng):
    return [("sum16 words", 0, SIZE), ("xor16", 0, SIZE)], [(SIZE - 256, 256, 0xFF)]


for seed in range(6):
    changed = run("a sum and an XOR of 16-bit words", padded, SIZE, seed)
    assert changed <= 6, (seed, changed)
