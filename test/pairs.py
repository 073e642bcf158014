#!/usr/bin/env python3
"""Tries a sum of words with one more check on the same bytes, which a few bytes can always mend."""
from jobs import CRC16, CRC32, run
from layouts import whole_rom

SIZE = 0x1008  # This holds whole words of every size.
SUMS = ["sum16 words", "sum24 words", "sum32 words", "sum32 words little negated"]
OTHERS = ["xor8", "xor16", "xor24", "xor32", CRC16, CRC32]
MOST_BYTES = 16  # Four of the widest words, however many bytes are spare.


def anywhere(kinds, spare_size):
    checks = whole_rom(SIZE, *kinds)
    return lambda rng: (checks, [(rng.randrange(SIZE - spare_size), spare_size, 0xFF)])


pairs = [(one, other) for one in SUMS for other in OTHERS]
for index, kinds in enumerate(pairs):
    for seed, spare_size in enumerate((8, 32, 256, 256, 256), start=5 * index):
        changed = run(kinds, anywhere(kinds, spare_size), SIZE, seed)
        assert changed <= MOST_BYTES, (kinds, seed, changed)

for seed in range(6):
    checks = whole_rom(SIZE, "sum16 words", "xor16")
    changed = run("16-bit words", lambda _rng: (checks, [(SIZE - 256, 256, 0xFF)]), SIZE, seed)
    assert changed <= 6, (seed, changed)

widest = whole_rom(4096, "sum32 words", CRC32)
assert run("32-bit words", lambda _rng: (widest, [(3840, 256, 0xFF)]), 4096, seed=1) <= 8
