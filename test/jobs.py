"""Gives the built program a job that's known to have a solution, and checks its answer here.

A job is made by recording the checksums of a random ROM, and then blanking its spare bits.
"""
import binascii
import functools
import operator
import os
import random
import shutil
import subprocess
import zlib
from pathlib import Path

CRC16 = "crc16 poly 0x1021 init 0xffff"
CRC32 = "crc32 poly 0x04c11db7 init 0xffffffff xorout 0xffffffff reflected"


def word_sum(size, order="big", sign=1):
    def formula(data):
        words = (int.from_bytes(data[at : at + size], order) for at in range(0, len(data), size))
        return sign * sum(words) % 0x100**size

    return formula


def word_xor(size):
    def formula(data):
        words = (int.from_bytes(data[at : at + size], "big") for at in range(0, len(data), size))
        return functools.reduce(operator.xor, words)

    return formula


FORMULAS = {
    "sum8": lambda data: sum(data) % 0x100,
    "sum16": lambda data: sum(data) % 0x10000,
    "sum16 words": lambda data: (sum(data[0::2]) * 256 + sum(data[1::2])) % 0x10000,
    "sum32": lambda data: sum(data) % 0x100000000,
    "xor8": lambda data: functools.reduce(operator.xor, data),
    "xor16": word_xor(2),
    "xor24": word_xor(3),
    "xor32": word_xor(4),
    CRC16: lambda data: binascii.crc_hqx(data, 0xFFFF),
    CRC32: zlib.crc32,
    "sum24 words": word_sum(3),
    "sum24 words little negated": word_sum(3, "little", -1),
    "sum32 words": word_sum(4),
    "sum32 words little negated": word_sum(4, "little", -1),
}


def run(name, layout, rom_size, seed, chip_count=1):
    """`layout(rng)` returns the checks as (kind, start, end), and spares as (start, size, mask).

    With a `chip_count` of 2 or 4, the ROM's bytes are dealt to that many chips in turn.
    Returns how many bytes were changed.
    """
    rng = random.Random(seed)
    checks, spares = layout(rng)
    rom, permitted = bytearray(rng.randbytes(rom_size)), bytearray(rom_size)
    values = [FORMULAS[kind](rom[start:end]) for kind, start, end in checks]
    with open("checks", "w") as file:
        for index, (kind, start, end) in enumerate(checks):
            print(f"check c{index} {kind} over {start}-{end - 1} equals {values[index]}", file=file)
        for start, size, mask in spares:
            print(f"spare {start}-{start + size - 1} mask {mask}", file=file)
            for address in range(start, start + size):
                blank = [0x00, 0xFF, rng.randrange(256)][seed % 3]
                rom[address] = rom[address] & ~mask | blank & mask
                permitted[address] = mask

        # Each file has its label in a patch, its first address, and its paths before and after.
        if chip_count == 1:
            source, target, files = "rom", "out", [("", 0, "rom", "out")]
        else:
            source, target, files = "chips", "balanced", []
            os.makedirs(source, exist_ok=True)
            shutil.rmtree(target, ignore_errors=True)
            for first in rng.sample(range(chip_count), chip_count):
                print(f"chip u{first} at {first} step {chip_count}", file=file)
                files.append((f"u{first}:", first, f"{source}/u{first}", f"{target}/u{first}"))
    for _, first, path, _ in files:
        Path(path).write_bytes(rom[first::chip_count])

    command = [os.environ["PROGRAM"], source, "checks", "-o", target, "--time-limit", "30s"]
    result = subprocess.run(command, capture_output=True, text=True)
    assert result.returncode == 0, (name, seed, result)
    out, patch = bytearray(rom_size), []
    for label, first, _, path in files:
        before, after = rom[first::chip_count], Path(path).read_bytes()
        out[first::chip_count] = after
        digits = len(f"{len(before) - 1:04x}")
        changes = [(at, a, b) for at, (a, b) in enumerate(zip(before, after)) if a != b]
        patch += [f"{label}0x{at:0{digits}x}: {a:02x} -> {b:02x}" for at, a, b in changes]

    assert [FORMULAS[kind](out[start:end]) for kind, start, end in checks] == values, (name, seed)
    assert len(out) == rom_size, (name, seed)
    assert not any((a ^ b) & ~mask for a, b, mask in zip(rom, out, permitted)), (name, seed)
    assert result.stdout.splitlines()[:-1] == patch, (name, seed)
    return len(patch)
