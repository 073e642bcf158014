#!/usr/bin/env python3
"""Lists the bytes that --original holds back, in a ROM far larger than a pinball machine's."""
import os
import subprocess
from pathlib import Path

SIZE = 8 << 20
BANK = 0x100

Path("rom").write_bytes(bytes(SIZE))


def kept_addresses(original, checks):
    Path("original").write_bytes(original)
    Path("checks").write_text("\n".join([*checks, f"spare 0-{SIZE - 1} mask 0xfe"]))
    command = [os.environ["PROGRAM"], "rom", "checks", "--original", "original"]
    result = subprocess.run([*command, "--time-limit", "0s"], capture_output=True, timeout=30)
    assert result.returncode == 3, (result.returncode, result.stderr)
    last_line = result.stdout.decode().splitlines()[-1]
    return last_line.removeprefix("kept: these spare bytes differ from --original: ").split(" ")


banks = [f"check c{at} xor8 over {at}-{at + BANK - 1} equals 1" for at in range(0, SIZE, BANK)]
assert kept_addresses(b"\1" * SIZE, banks) == ["0x000000-0x7fffff"]

whole = [f"check whole xor8 over 0-{SIZE - 1} equals 1"]
expected = [f"0x{at:06x}-0x{at + 6:06x}" for at in range(0, SIZE, 8)]
assert kept_addresses(b"\1\1\1\1\1\1\1\0" * (SIZE // 8), whole) == expected
