#!/usr/bin/env python3
"""Tries ROMs, spare areas and lists of checks that are far larger than a pinball machine's."""
from jobs import CRC16, CRC32, run
from layouts import banks, whole_rom

MIB = 1 << 20
OVER_BANKS = (CRC32, "sum16")


def half_spare(_rng):
    return whole_rom(8 * MIB, "sum16", "xor8", CRC32), [(4 * MIB, 4 * MIB, 0xFF)]


def distant_sum(_rng):
    return whole_rom(MIB, "sum32", CRC32), [(100, 0x10000, 0xFF)]


def nested(kind):
    starts = range(0, MIB, 0x1000)
    checks = [(kind, 0, start + 0x1000) for start in starts]
    return lambda _rng: (checks, [(start + 4, 16, 0xFF) for start in starts])


run("4 MiB of spare bytes", half_spare, 8 * MIB, seed=1)
run("a sum that takes 30,000 bytes to mend", distant_sum, MIB, seed=1)
run("1,024 banks with sums", banks(MIB, 1024, "sum16", OVER_BANKS, spare_size=16), MIB, seed=1)
run("2,048 banks with CRCs", banks(MIB, 2048, CRC16, OVER_BANKS, spare_size=16), MIB, seed=1)
run("256 nested sums", nested("sum16"), MIB, seed=1)
run("256 nested CRCs", nested(CRC32), MIB, seed=1)
