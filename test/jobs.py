"""Gives the built program a job that's known to have a solution, and checks its answer here."""
import binascii
import functools
import operator
import os
import random
import shutil
import subprocess
import zlib
from pathlib import Path

CRC16 = "crc16 poly 0x1021 init 0xffff"
CRC32 = "crc32 poly 0x04c11db7 init 0xffffffff xorout 0xffffffff reflected"


def word_sum(size, order="big", sign=1):
    def formula(data):
        words = (int.from_bytes(data[at : at + size], order) for at in range(0, len(data), size))
        return sign * sum(words) % 0x100**size

    return formula


def word_xor(size):
    def formula(data):
        words = (int.from_bytes(data[at : at + size], "big") for at in range(0, len(data), size))
        return functools.reduce(operator.xor, words)

    return formula


FORMULAS = {
    "sum8": lambda data: sum(data) % 0x100,
    "sum16": lambda data: sum(data) % 0x10000,
    "sum16 words": lambda data: (sum(data[0::2]) * 256 + sum(data[1::2])) % 0x10000,
    "sum32": lambda data: sum(data) % 0x100000000,
    "xor8": lambda data: functools.reduce(operator.xor, data),
    "xor16": word_xor(2),
    "xor24": word_xor(3),
    "xor32": word_xor(4),
    CRC16: lambda data: binascii.crc_hqx(data, 0xFFFF),
    CRC32: zlib.crc32,
    "sum24 words": word_sum(3),
    "sum24 words little negated": word_sum(3, "little", -1),
    "sum32 words": word_sum(4),
    "sum32 words little negated": word_sum(4, "little", -1),
}


def count_changes(rom, other):
    return sum(map(operator.ne, rom, other))


def balance(name, rom, lines, spares, chips=(), options=()):
    """Returns the balanced ROM, having checked the printed patch and that only spare bits changed.

    `lines` describe the checks, and each spare is (start, size, mask). With `chips`, the ROM's
    bytes are dealt to that many in turn, and it has their first addresses in their lines' order.
    """
    lines, permitted = list(lines), bytearray(len(rom))
    for start, size, mask in spares:
        lines.append(f"spare {start}-{start + size - 1} mask {mask}")
        permitted[start : start + size] = bytes([mask]) * size

    # Each file has its label in a patch, its first address, and its paths before and after.
    if chips:
        source, target = "chips", "balanced"
        files = [(f"u{at}:", at, f"{source}/u{at}", f"{target}/u{at}") for at in chips]
        lines += [f"chip u{at} at {at} step {len(chips)}" for at in chips]
        os.makedirs(source, exist_ok=True)
        shutil.rmtree(target, ignore_errors=True)
    else:
        source, target, files = "rom", "out", [("", 0, "rom", "out")]
    step = len(files)
    for _, first, path, _ in files:
        Path(path).write_bytes(rom[first::step])
    Path("checks").write_text("\n".join(lines))

    command = [os.environ["PROGRAM"], source, "checks", "-o", target, *options]
    result = subprocess.run(command, capture_output=True, text=True)
    assert result.returncode == 0, (name, result)
    out, patch = bytearray(len(rom)), []
    for label, first, _, path in files:
        before, after = rom[first::step], Path(path).read_bytes()
        out[first::step] = after
        digits = len(f"{len(before) - 1:04x}")
        changes = [(at, a, b) for at, (a, b) in enumerate(zip(before, after)) if a != b]
        assert not any((a ^ b) & ~permitted[first + at * step] for at, a, b in changes), name
        patch += [f"{label}0x{at:0{digits}x}: {a:02x} -> {b:02x}" for at, a, b in changes]

    assert len(out) == len(rom), name
    assert result.stdout.splitlines()[:-1] == patch, name
    return out


def match_checksums(name, rom, solution, checks, spares, chips=(), options=()):
    """Has the ROM balanced to the checksums of `solution`, and returns how many bytes that changed.

    Each check is (kind, start, end). The rest is as for `balance`.
    """
    values = [FORMULAS[kind](solution[start:end]) for kind, start, end in checks]
    lines = [
        f"check c{index} {kind} over {start}-{end - 1} equals {values[index]}"
        for index, (kind, start, end) in enumerate(checks)
    ]
    out = balance(name, rom, lines, spares, chips, options)
    assert [FORMULAS[kind](out[start:end]) for kind, start, end in checks] == values, name
    return count_changes(rom, out)


def run(name, layout, rom_size, seed, chip_count=1):
    """Blanks the spare bits of a random ROM, and has it balanced to its old checksums.

    `layout(rng)` returns the checks and the spares. Returns how many bytes were changed.
    """
    rng = random.Random(seed)
    checks, spares = layout(rng)
    solution = rng.randbytes(rom_size)
    rom = bytearray(solution)
    for start, size, mask in spares:
        for address in range(start, start + size):
            blank = [0x00, 0xFF, rng.randrange(256)][seed % 3]
            rom[address] = rom[address] & ~mask | blank & mask

    chips = rng.sample(range(chip_count), chip_count) if chip_count > 1 else ()
    options = ["--time-limit", "30s"]
    return match_checksums((name, seed), rom, solution, checks, spares, chips, options)
