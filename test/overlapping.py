#!/usr/bin/env python3
"""Tries small ROMs whose checks overlap in awkward ways."""
from jobs import CRC16, CRC32, run

SIZE = 0x4000
TANGLED_KINDS = ["sum8", "sum16", "sum16 words", "sum32", "xor8", CRC16, CRC32]


def whole_rom(*kinds):
    return [(kind, 0, SIZE) for kind in kinds]


def stacked(spare_size, mask):
    return lambda rng: (whole_rom("sum16", "xor8", CRC32), [(100, spare_size, mask)])


def bytes_and_words(rng):
    return whole_rom("sum16", "sum16 words", "xor8", CRC16, CRC32), [(100, 40, 0xFF)]


def banks(kind, count, spare_size):
    starts = range(0, SIZE, SIZE // count)
    checks = [(kind, start, start + SIZE // count) for start in starts]
    spares = [(start + 4, spare_size, 0xFF) for start in starts]
    return lambda rng: (checks + whole_rom(CRC32, "sum16"), spares)


def tangled(check_count, spare_count, spare_size):
    def layout(rng):
        edges = range(0, SIZE + 1, SIZE // 32)
        checks = [
            (rng.choice(TANGLED_KINDS), *sorted(rng.sample(edges, 2))) for _ in range(check_count)
        ]
        return checks, [(at + 8, spare_size, 0xFF) for at in rng.sample(edges[:-1], spare_count)]

    return layout


LAYOUTS = {
    "three checks on 7 bytes": stacked(7, 0xFF),
    "three checks on 300 bytes": stacked(300, 0xFF),
    "three checks on low nibbles": stacked(80, 0x0F),
    "three checks on the outer bits": stacked(80, 0x81),
    "sums of bytes and of words": bytes_and_words,
    "16 tight banks": banks("sum16", 16, 2),
    "128 banks": banks("sum16", 128, 8),
    "narrow sums inside a wide one": banks("sum8", 8, 32),
    "4 tangled checks": tangled(4, 4, 8),
    "10 tangled checks": tangled(10, 12, 16),
}


for name, layout in LAYOUTS.items():
    for seed in range(12):
        run(name, layout, SIZE, seed)
