#!/usr/bin/env python3
"""Tries sums of 24- and 32-bit words, where wrong pruning would show as a false "impossible"."""
from jobs import CRC16, CRC32, run
from layouts import banks, whole_rom

SIZE = 0x1800  # This holds whole words of either size, and so does each bank.


def in_a_row(kinds, spare_size, mask):
    return lambda rng: (whole_rom(SIZE, *kinds), [(rng.randrange(100), spare_size, mask)])


def scattered(kinds, count):
    def layout(rng):
        addresses = rng.sample(range(SIZE), count)
        return whole_rom(SIZE, *kinds), [(at, 1, rng.randrange(1, 256)) for at in addresses]

    return layout


def layouts(kind):
    return {
        "on too few bytes to have a choice": in_a_row([kind], 3, 0xFF),
        "on 64 bytes": in_a_row([kind], 64, 0xFF),
        "on low nibbles": in_a_row([kind], 24, 0x0F),
        "on the outer bits": in_a_row([kind], 24, 0x81),
        "on scattered bits": scattered([kind], 8),
        "with a sum of bytes": in_a_row([kind, "sum16"], 12, 0xFF),
        "with an XOR and a CRC": in_a_row([kind, "xor8", CRC16], 5, 0xFF),
        "with a wide CRC, on scattered bits": scattered([kind, CRC32], 10),
        "in banks": banks(SIZE, 8, kind, [kind], spare_size=6, spare_offset=5),
    }


for kind in ("sum24 words", "sum32 words"):
    for variant in (kind, f"{kind} little negated"):
        for name, layout in layouts(variant).items():
            for seed in range(6):
                run(f"{variant} {name}", layout, SIZE, seed)

for seed in range(12):
    run("words of both sizes", in_a_row(["sum24 words", "sum32 words"], 7, 0xFF), SIZE, seed)
