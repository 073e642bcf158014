#!/usr/bin/env python3
"""Tries ROMs, spare areas and lists of checks that are far larger than a pinball machine's."""
from jobs import CRC16, CRC32, run

MIB = 1 << 20


def half_spare(_rng):
    checks = [(kind, 0, 8 * MIB) for kind in ("sum16", "xor8", CRC32)]
    return checks, [(4 * MIB, 4 * MIB, 0xFF)]


def distant_sum(_rng):
    return [("sum32", 0, MIB), (CRC32, 0, MIB)], [(100, 0x10000, 0xFF)]


def banks(kind, bank_size):
    starts = range(0, MIB, bank_size)
    checks = [(kind, start, start + bank_size) for start in starts]
    spares = [(start + 4, 16, 0xFF) for start in starts]
    return lambda _rng: (checks + [(CRC32, 0, MIB), ("sum16", 0, MIB)], spares)


def nested(kind):
    starts = range(0, MIB, 0x1000)
    checks = [(kind, 0, start + 0x1000) for start in starts]
    return lambda _rng: (checks, [(start + 4, 16, 0xFF) for start in starts])


run("4 MiB of spare bytes", half_spare, 8 * MIB, seed=1)
run("a sum that takes 30,000 bytes to mend", distant_sum, MIB, seed=1)
run("1,024 banks with sums", banks("sum16", 0x400), MIB, seed=1)
run("2,048 banks with CRCs", banks(CRC16, 0x200), MIB, seed=1)
run("256 nested sums", nested("sum16"), MIB, seed=1)
run("256 nested CRCs", nested(CRC32), MIB, seed=1)
