#!/usr/bin/env python3
"""Tries large sets of chips, and a set's --out on a real disk."""
import os
import random
import resource
import signal
import subprocess
import time
import zlib
from pathlib import Path

from jobs import CRC32

SIZE = 8 << 20
ROM = random.Random(1).randbytes(SIZE)


def write_set(folder, files):
    os.mkdir(folder)
    for name, data in files.items():
        Path(folder, name).write_bytes(data)


def read_set(folder):
    return {path.name: path.read_bytes() for path in Path(folder).iterdir()}


def run(rom, lines, *options, code=0, **settings):
    Path("checks").write_text("\n".join(lines))
    command = [os.environ["PROGRAM"], rom, "checks", "--time-limit", "30s", *options]
    result = subprocess.run(command, capture_output=True, text=True, timeout=60, **settings)
    assert result.returncode == code, result
    return result


def seconds_for(rom, lines):
    started = time.monotonic()
    run(rom, lines)
    return time.monotonic() - started


# A split pair takes about as long as one file, even with a check on each half.
WHOLE = [f"check whole {CRC32} over 0-{SIZE - 1} equals 1", f"spare {SIZE // 2}-{SIZE - 1}"]
HALF = f"0-{SIZE // 2 - 1}"
single = [
    *WHOLE,
    f"check low sum8 over 1-{SIZE // 2} equals 2",
    f"check high sum8 over {SIZE // 2}-{SIZE - 1} equals 3",
]
pair = [
    *WHOLE,
    f"check even sum8 over even:{HALF} equals 2",
    f"check odd sum8 over odd:{HALF} equals 3",
    "chip even at 0 step 2",
    "chip odd at 1 step 2",
]
Path("rom").write_bytes(ROM)
write_set("pair", {"even": ROM[0::2], "odd": ROM[1::2], "notes": b"not a chip"})
times = [(seconds_for("rom", single), seconds_for("pair", pair)) for _ in range(5)]
one_file, two_chips = map(min, zip(*times))
assert two_chips < 2 * one_file + 0.1, times

run("pair", pair, "-o", "out")
out, joined = read_set("out"), bytearray(SIZE)
joined[0::2], joined[1::2] = out["even"], out["odd"]
assert {name: sum(data) % 256 for name, data in out.items()} == {"even": 2, "odd": 3}
assert zlib.crc32(joined) == 1 and joined[: SIZE // 2] == ROM[: SIZE // 2]


# A write that fails leaves nothing, and whatever has the folder's name is refused.
def limit_file_size():
    signal.signal(signal.SIGXFSZ, signal.SIG_IGN)
    resource.setrlimit(resource.RLIMIT_FSIZE, (1 << 20, 1 << 20))


os.mkdir("empty")
os.symlink("nowhere", "broken")
names = sorted(os.listdir())
assert run("pair", pair, "-o", "full", code=4, preexec_fn=limit_file_size).stdout == ""
for taken in ("out", "empty", "empty/", "broken", "/dev/stdout"):
    assert run("pair", pair, "-o", taken, code=2).stderr == "rombalance: --out already exists\n"
assert run("pair", pair, "-o", "out", "--replace", code=4, preexec_fn=limit_file_size).stdout == ""
assert sorted(os.listdir()) == names and read_set("empty") == {} and read_set("out") == out

# Each of 1,024 chips stores its own sum, and one more at the top of memory has a CRC of them all.
starts = range(0, SIZE, 0x2000)
files = {f"u{at}": ROM[at : at + 0x2000] for at in starts} | {"top": bytes(4)}
many = [f"check whole {CRC32} over 0-{SIZE - 1} at 0xfffffffc", "spare top:0-3"]
for at in starts:
    many += [f"chip u{at} at {at}", f"check c{at} sum8 over u{at}:1-0x1fff at {at}", f"spare {at}"]
write_set("many", files)
report = run("many", [*many, "chip top at 0xfffffffc"], "--original", "many", "-o", "all").stdout
out = read_set("all")
assert report.splitlines()[-1].split() == ["burn:", *(n for n in files if out[n] != files[n])]
banks = [out[f"u{at}"] for at in starts]
assert all(sum(bank[1:]) % 256 == bank[0] for bank in banks)
assert zlib.crc32(b"".join(banks)).to_bytes(4, "big") == out["top"]

# The same set replaces the pair, and is reported in the same words.
options = ["--original", "many", "-o", "out", "--replace"]
assert run("many", [*many, "chip top at 0xfffffffc"], *options).stdout == report
assert read_set("out") == out and not any(name.startswith(".partial") for name in os.listdir())
