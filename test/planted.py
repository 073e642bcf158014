#!/usr/bin/env python3
"""Gives the built program jobs that are known to have a solution, and checks each answer here.

A job is made by recording the checksums of a random ROM, and then blanking its spare bits.
"""
import binascii
import functools
import operator
import os
import random
import subprocess
import zlib

SIZE = 0x4000
CRC16 = "crc16 poly 0x1021 init 0xffff"
CRC32 = "crc32 poly 0x04c11db7 init 0xffffffff xorout 0xffffffff reflected"
FORMULAS = {
    "sum8": lambda data: sum(data) % 0x100,
    "sum16": lambda data: sum(data) % 0x10000,
    "sum16 words": lambda data: (sum(data[0::2]) * 256 + sum(data[1::2])) % 0x10000,
    "xor8": lambda data: functools.reduce(operator.xor, data),
    CRC16: lambda data: binascii.crc_hqx(data, 0xFFFF),
    CRC32: zlib.crc32,
}


def whole_rom(*kinds):
    return [(kind, 0, SIZE) for kind in kinds]


def stacked(spare_size, mask):
    return lambda rng: (whole_rom("sum16", "xor8", CRC32), [(100, spare_size, mask)])


def bytes_and_words(rng):
    return whole_rom("sum16", "sum16 words", "xor8", CRC16, CRC32), [(100, 40, 0xFF)]


def banks(kind, count, spare_size):
    starts = range(0, SIZE, SIZE // count)
    checks = [(kind, start, start + SIZE // count) for start in starts]
    spares = [(start + 4, spare_size, 0xFF) for start in starts]
    return lambda rng: (checks + whole_rom(CRC32, "sum16"), spares)


def tangled(check_count, spare_count, spare_size):
    def layout(rng):
        edges = range(0, SIZE + 1, SIZE // 32)
        checks = [
            (rng.choice(list(FORMULAS)), *sorted(rng.sample(edges, 2))) for _ in range(check_count)
        ]
        return checks, [(at + 8, spare_size, 0xFF) for at in rng.sample(edges[:-1], spare_count)]

    return layout


LAYOUTS = {
    "three checks on 7 bytes": stacked(7, 0xFF),
    "three checks on 300 bytes": stacked(300, 0xFF),
    "three checks on low nibbles": stacked(80, 0x0F),
    "three checks on the outer bits": stacked(80, 0x81),
    "sums of bytes and of words": bytes_and_words,
    "16 tight banks": banks("sum16", 16, 2),
    "128 banks": banks("sum16", 128, 8),
    "narrow sums inside a wide one": banks("sum8", 8, 32),
    "4 tangled checks": tangled(4, 4, 8),
    "10 tangled checks": tangled(10, 12, 16),
}


def run(name, seed):
    rng = random.Random(seed)
    checks, spares = LAYOUTS[name](rng)
    rom, permitted = bytearray(rng.randbytes(SIZE)), bytearray(SIZE)
    values = [FORMULAS[kind](rom[start:end]) for kind, start, end in checks]
    with open("checks", "w") as file:
        for index, (kind, start, end) in enumerate(checks):
            print(f"check c{index} {kind} over {start}-{end - 1} equals {values[index]}", file=file)
        for start, size, mask in spares:
            print(f"spare {start}-{start + size - 1} mask {mask}", file=file)
            for address in range(start, start + size):
                blank = [0x00, 0xFF, rng.randrange(256)][seed % 3]
                rom[address] = rom[address] & ~mask | blank & mask
                permitted[address] = mask
    with open("rom", "wb") as file:
        file.write(rom)

    command = [os.environ["PROGRAM"], "rom", "checks", "-o", "out", "--time-limit", "30s"]
    result = subprocess.run(command, capture_output=True, text=True)
    assert result.returncode == 0, (name, seed, result)
    with open("out", "rb") as file:
        out = file.read()

    assert [FORMULAS[kind](out[start:end]) for kind, start, end in checks] == values, (name, seed)
    assert len(out) == SIZE, (name, seed)
    assert not any((a ^ b) & ~mask for a, b, mask in zip(rom, out, permitted)), (name, seed)
    patch = [f"0x{at:04x}: {a:02x} -> {b:02x}" for at, (a, b) in enumerate(zip(rom, out)) if a != b]
    assert result.stdout.splitlines()[:-1] == patch, (name, seed)


for name in LAYOUTS:
    for seed in range(12):
        run(name, seed)
