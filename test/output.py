#!/usr/bin/env python3
"""Sees that the ROM and the report never share a place, on real files, pipes and terminals."""
import fcntl
import itertools
import os
import socket
import subprocess
import tempfile
import termios
import tty
from pathlib import Path

REFUSAL = b"rombalance: --out is standard output\n"
CHECK = "check program sum8 over 0-1 at 2\n"
PATCH = b"0x0002: 61 -> 62\nbalanced: every check passes with 1 byte changed\n"
NO_PATCH = (
    b"unsatisfied: program computes 0x62 but expects 0x61\n"
    b"impossible: no setting of the spare bits passes program\n"
)

# A ROM and its description, and then the exit code, the ROM that's written and the report.
JOBS = [
    (b"02a.", CHECK + "spare 2\n", 0, b"02b.", PATCH),
    (b"01a.", CHECK + "spare 2\n", 0, b"01a.", b"unchanged: every check already passes\n"),
    (b"02a.", CHECK, 1, b"", NO_PATCH),
]


# Each of these opens a standard output. It returns an end to read, an end to write, and any names
# that it has of its own.
def pipe():
    return *os.pipe(), []


def socket_pair():
    return *(end.detach() for end in socket.socketpair()), []


def named_pipe():
    os.mkfifo("fifo")
    return os.open("fifo", os.O_RDONLY | os.O_NONBLOCK), os.open("fifo", os.O_WRONLY), ["fifo"]


def file(flags=0):
    writer = os.open("file", os.O_WRONLY | os.O_CREAT | flags)
    os.link("file", "hard")
    os.symlink("file", "soft")
    return os.open("file", os.O_RDONLY), writer, ["file", os.path.abspath("file"), "hard", "soft"]


def appended_file():
    return file(os.O_APPEND)


def removed_file():
    reader, writer, _ = file()
    os.remove("file")
    os.remove("hard")
    return reader, writer, []


def terminal():
    reader, writer = os.openpty()
    tty.setraw(writer)
    return reader, writer, [os.ttyname(writer), "/dev/tty"]


def adopt_terminal():
    os.setsid()
    if os.isatty(1):
        fcntl.ioctl(1, termios.TIOCSCTTY, 0)


def run(out, reader, writer):
    """Returns the exit code, and what standard output and standard error received."""
    result = subprocess.run(
        [os.environ["PROGRAM"], "rom", "checks", "-o", out],
        stdout=writer,
        stderr=subprocess.PIPE,
        pass_fds=[writer],
        preexec_fn=adopt_terminal,
        timeout=30,
    )

    # A terminal passes its bytes on a little late, so read up to a mark.
    os.write(writer, b"\0")
    printed = b""
    while not printed.endswith(b"\0"):
        printed += os.read(reader, 4096)
    return result.returncode, printed[:-1], result.stderr


OUTPUTS = [pipe, socket_pair, named_pipe, file, appended_file, removed_file, terminal]
top = os.getcwd()
for open_output, (rom, checks, code, balanced, report) in itertools.product(OUTPUTS, JOBS):
    os.chdir(tempfile.mkdtemp(dir=top))
    Path("rom").write_bytes(rom)
    Path("checks").write_text(checks)
    Path("other").touch()
    os.symlink("/dev/stdout", "link")
    reader, writer, names = open_output()

    for out in ["/dev/stdout", "/dev/fd/1", "/proc/self/fd/1", f"/dev/fd/{writer}", "link", *names]:
        result = run(out, reader, writer)
        assert result == (2, b"", REFUSAL), (open_output.__name__, out, result)

    # A save would have put a new file in its place, which the reader wouldn't see.
    for name in filter(os.path.isfile, names):
        assert os.path.samestat(os.stat(name), os.fstat(reader)), (open_output.__name__, name)

    for out, stderr in [("other", b""), ("/dev/null", b""), ("/dev/stderr", balanced)]:
        result = run(out, reader, writer)
        assert result == (code, report, stderr), (open_output.__name__, out, result)
    assert Path("other").read_bytes() == balanced, open_output.__name__

    os.close(reader)
    os.close(writer)
