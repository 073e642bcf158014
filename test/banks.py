#!/usr/bin/env python3
"""Tries banks under checks of the whole ROM, where one spare byte in each bank would do."""
import itertools
import os
import random
import subprocess
from pathlib import Path

from jobs import CRC16, FORMULAS

BANK = 0x600  # This holds whole words of every size.
PADDINGS = [
    lambda _rng, size: b"\xff" * size,
    lambda _rng, size: bytes(size),
    lambda rng, size: rng.randbytes(size),
    lambda rng, size: b"\xff" * (size - 4) + rng.randbytes(4),
]


def run(bank_kind, outer_kinds, count, seed):
    """Returns how many bytes were changed, and the fewest that would do."""
    rng = random.Random(seed)
    spare_size = rng.choice([16, 16, 5, 256])
    ends = range(BANK, (count + 1) * BANK, BANK)
    padding = PADDINGS[seed % len(PADDINGS)]
    rom = b"".join(rng.randbytes(BANK - spare_size) + padding(rng, spare_size) for _ in ends)
    solution = bytearray(rom)
    for end in ends:
        if rng.random() < 0.9:
            solution[end - 1 - rng.randrange(spare_size)] ^= rng.randrange(1, 256)

    checks = [(bank_kind, end - BANK, end) for end in ends]
    checks += [(kind, 0, len(rom)) for kind in outer_kinds]
    rng.shuffle(checks)
    values = [FORMULAS[kind](solution[start:end]) for kind, start, end in checks]
    lines = [f"spare {end - spare_size}-{end - 1}" for end in ends]
    for index, (kind, start, end) in enumerate(checks):
        lines.append(f"check c{index} {kind} over {start}-{end - 1} equals {values[index]}")
    Path("rom").write_bytes(rom)
    Path("checks").write_text("\n".join(lines))

    command = [os.environ["PROGRAM"], "rom", "checks", "-o", "out"]
    result = subprocess.run(command, capture_output=True, text=True)
    assert result.returncode == 0, (bank_kind, outer_kinds, count, seed, result)
    out = Path("out").read_bytes()
    assert [FORMULAS[kind](out[start:end]) for kind, start, end in checks] == values
    return tuple(sum(a != b for a, b in zip(rom, other)) for other in (out, solution))


WORDS = ["sum16 words", "sum24 words", "sum32 words", "sum32 words little negated"]
LAYOUTS = [("sum8", [kind]) for kind in WORDS]
LAYOUTS += [("xor8", ["sum32 words"]), ("sum16", ["sum16 words"])]
LAYOUTS += [("sum8", ["sum16 words", "xor8"]), ("sum8", ["sum32 words", CRC16])]

for index, (layout, count) in enumerate(itertools.product(LAYOUTS, (2, 3, 4))):
    for seed in range(20 * index, 20 * index + 20):
        changed, fewest = run(*layout, count, seed)
        assert changed == fewest, (layout, count, seed, changed)
