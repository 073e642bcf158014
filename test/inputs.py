#!/usr/bin/env python3
"""Puts each input in each place that a save clears, and reaches it there in each way.

The places are found by watching a real save, so they don't rest on how the program names them.
"""
import ctypes
import itertools
import os
import struct

from folders import THROUGH, check_refused, shell, start

LIBC = ctypes.CDLL(None)
IN_CREATE, IN_ISDIR = 0x100, 0x40000000
REMOVAL = "saving to --out would remove one of the inputs"
LONGEST_PLAIN = "n" * 238  # This is the longest name that fits in its leftover's.
HASHED = LONGEST_PLAIN + "n"

# Each has the input to move, and a command line for where it then is. In the second list, ROM is
# the working folder, so all that a save clears lies inside an input's folder.
APART_INPUTS = [("patched", "{} checks"), ("checks", "patched {}")]
NESTED_INPUTS = [("patched", ". checks --original {}"), ("checks", ". {}")]
SET_INPUTS = APART_INPUTS + NESTED_INPUTS
ROM_INPUTS = [("u6", "{} plain"), ("plain", "u6 {}"), ("u6", "patched/u6 plain --original {}")]

# Each has a command that puts the input `$i` at the place `$p`, and the name to give it by.
MOVED = [
    ("mv $i $p", "$p"),
    ("mv $i $p", "$PWD/$p"),
    ("mv $i $p; mkdir side", "side/../$p"),
    ("mv $i $p; ln -s $p link", "link"),
    ("mv $i $p; ln -s . here", "here/$p"),
]
LINKED_BY_NAME = [("ln -s $PWD/$i $p", "$p"), ("ln -s $PWD $p", "$p/$i")]
LINKED = LINKED_BY_NAME + [("ln -s $PWD/$i $p; ln -s $p link", "link")]


def left_by_save(inputs, out):
    """Starts afresh, with what a killed save would leave beside `out`, and returns its name."""
    start("cp patched/u6 .; tail -n 2 checks > plain; mv out old")
    with open(LIBC.inotify_init(), "rb", buffering=0) as events:
        assert LIBC.inotify_add_watch(events.fileno(), b".", IN_CREATE) > 0
        assert shell(f'"$PROGRAM" {inputs} -o {out}; rm -r {out}').returncode == 0
        _, mask, _, _, name = struct.unpack("iIII256s", events.read(4096).ljust(272, b"\0")[:272])
    left = name.partition(b"\0")[0].decode()
    if mask & IN_ISDIR:
        os.mkdir(left, 0o700)
    return left


def check_routes(inputs, routes, place, options, message=REMOVAL):
    """`place()` starts afresh, and returns where the input is to go."""
    for (moved, line), (setup, name) in itertools.product(inputs, routes):
        os.environ.update(i=moved, p=place())
        check_refused(setup, f"{line.format(name)} {options}", message)


def in_leftover(out):
    return lambda: f"{left_by_save('patched checks', out)}/input"


def in_old_set():
    start("cp patched/u6 .")
    return "out/input"


for options in ("-o out", "-o out/ --replace", "-o $PWD/old/../out/./"):
    check_routes(SET_INPUTS, MOVED + LINKED, in_leftover("out"), options)
for out in (LONGEST_PLAIN, HASHED):
    check_routes(SET_INPUTS, MOVED, in_leftover(out), f"-o {out}")

# The runtime only follows a link out of these two places if they're inside an input's folder.
# Otherwise it denies the input, in its own words, before the program's refusal is reached.
check_routes(NESTED_INPUTS, LINKED, in_old_set, "-o out --replace", THROUGH)

# The program can't look in a hashed leftover, so it only sees a link there if the input's path
# names it. README.md lists the other route as a limit.
check_routes(NESTED_INPUTS, LINKED_BY_NAME, in_leftover(HASHED), f"-o {HASHED}")

for out in ("out", HASHED):
    check_routes(ROM_INPUTS, MOVED, lambda: left_by_save("u6 plain", out), f"-o {out}")

# These routes are for one kind of input.
for setup, arguments in [
    ("mv patched/u6 $p", "$p checks -o out"),
    ("mv patched $p; ln -s . here", "$p/patched checks -o here/out"),
    ("mv checks $p", "patched /dev/stdin -o out < $p/checks"),
    ("mv u6 $p; ln -s $p/u6 u6", ". checks -o out"),
    ("mv u6 $p; ln -s $p/u6 u6", "patched checks --original . -o out"),
    ("ln -s ../patched/u6 $p; ln -sf $p/u6 u6", ". checks -o out"),
    ("rm -r $p; mv checks $p", "patched $p -o out"),
    ("rm -r $p; ln -s patched $p", "$p checks -o out"),
]:
    os.environ["p"] = left_by_save("patched checks", "out")
    check_refused(setup, arguments, REMOVAL)

os.environ["p"] = left_by_save("u6 plain", "out")
check_refused("mv u6 $p; ln -s out link", "$p plain -o link", REMOVAL)

# A leftover is no bar to a save that leaves the inputs alone.
for setup, inputs, out in [
    ("mv patched $p", "$p/patched checks", "rescued"),
    ("mv patched $p", "$p/patched checks", "old/out"),
    ("mv patched $p-2", "$p-2 checks", "out"),
    ("mv u6 $p", "$p/u6 plain", "out"),
    ("ln -s patched link", "link <(cat checks)", "out"),
    ("ln -s ../patched $p; mv checks old", "./patched/ old/checks --original $PWD/patched", "out"),
]:
    os.environ["p"] = left_by_save("patched checks", "out")
    result = shell(f'{setup}; "$PROGRAM" {inputs} -o {out}; "$PROGRAM" {inputs}')
    assert (result.returncode, result.stderr) == (0, ""), (setup, result)

os.environ["p"] = left_by_save("u6 plain", "out")
result = shell('mv u6 $p; "$PROGRAM" $p plain -o rescued; test -f $p')
assert (result.returncode, result.stderr) == (0, ""), result
