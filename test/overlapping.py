#!/usr/bin/env python3
"""Tries small ROMs whose checks overlap in awkward ways."""
from jobs import CRC16, CRC32, run
from layouts import banks, whole_rom

SIZE = 0x4000
OVER_BANKS = (CRC32, "sum16")
TANGLED_KINDS = ["sum8", "sum16", "sum16 words", "sum32", "xor8", CRC16, CRC32]


def stacked(spare_size, mask):
    return lambda rng: (whole_rom(SIZE, "sum16", "xor8", CRC32), [(100, spare_size, mask)])


def bytes_and_words(rng):
    return whole_rom(SIZE, "sum16", "sum16 words", "xor8", CRC16, CRC32), [(100, 40, 0xFF)]


def tangled(check_count, spare_count, spare_size):
    def layout(rng):
        edges = range(0, SIZE + 1, SIZE // 32)
        checks = [
            (rng.choice(TANGLED_KINDS), *sorted(rng.sample(edges, 2))) for _ in range(check_count)
        ]
        return checks, [(at + 8, spare_size, 0xFF) for at in rng.sample(edges[:-1], spare_count)]

    return layout


LAYOUTS = {
    "three checks on 7 bytes": stacked(7, 0xFF),
    "three checks on 300 bytes": stacked(300, 0xFF),
    "three checks on low nibbles": stacked(80, 0x0F),
    "three checks on the outer bits": stacked(80, 0x81),
    "sums of bytes and of words": bytes_and_words,
    "16 tight banks": banks(SIZE, 16, "sum16", OVER_BANKS, spare_size=2),
    "128 banks": banks(SIZE, 128, "sum16", OVER_BANKS, spare_size=8),
    "narrow sums inside a wide one": banks(SIZE, 8, "sum8", OVER_BANKS, spare_size=32),
    "4 tangled checks": tangled(4, 4, 8),
    "10 tangled checks": tangled(10, 12, 16),
}


for name, layout in LAYOUTS.items():
    for seed in range(12):
        run(name, layout, SIZE, seed)
