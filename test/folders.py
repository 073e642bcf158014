"""Sets up a small set of chips on a real disk, and reads back all that's there."""
import os
import subprocess
import tempfile
from pathlib import Path

CHECKS = "chip u6 at 0\ncheck program sum8 over 0-1 at 2\nspare 2\n"
TOP = os.getcwd()


def shell(command):
    return subprocess.run(["bash", "-ec", command], capture_output=True, text=True, timeout=60)


def start(setup):
    """Makes a patched set and an old one in a new working folder, and then runs `setup`."""
    os.chdir(tempfile.mkdtemp(dir=TOP))
    Path("checks").write_text(CHECKS)
    made = shell(f"mkdir patched out; printf 12. > patched/u6; printf 01a > out/u6; {setup}")
    assert made.returncode == 0, made


def tree(top="."):
    """Returns each link's target and each file's bytes, by its path. Anything else has None."""
    found = {}
    for folder, folders, files in os.walk(top):
        for path in (Path(folder, name) for name in folders + files):
            if path.is_symlink():
                found[str(path)] = os.readlink(path)
            else:
                found[str(path)] = path.read_bytes() if path.is_file() else None
    return found
