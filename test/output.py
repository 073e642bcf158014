#!/usr/bin/env python3
"""Sees that the ROM and the report never share a place, on real files, pipes and terminals."""
import os
import subprocess
from pathlib import Path

REFUSAL = b"rombalance: --out is standard output\n"

Path("checks").write_text("check program sum8 over 0-1 at 2\nspare 2\n")

for rom, out in [(b"02a.", "/dev/stdout"), (b"01a.", "/dev/fd/1")]:
    Path("rom").write_bytes(rom)
    result = subprocess.run([os.environ["PROGRAM"], "rom", "checks", "-o", out], capture_output=True)
    assert (result.returncode, result.stdout, result.stderr) == (2, b"", REFUSAL), result
