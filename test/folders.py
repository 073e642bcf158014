"""Sets up a small set of chips on a real disk, and reads back all that's there."""
import os
import subprocess
import tempfile
from pathlib import Path

CHECKS = "chip u6 at 0\ncheck program sum8 over 0-1 at 2\nspare 2\n"
THROUGH = "--out holds a link that one of the inputs may lead through"
TOP = os.getcwd()


def shell(command):
    return subprocess.run(["bash", "-ec", command], capture_output=True, text=True, timeout=60)


def prepare(setup):
    made = shell(setup)
    assert made.returncode == 0, made


def start(setup):
    """Makes a patched set and an old one in a new working folder, and then runs `setup`."""
    os.chdir(tempfile.mkdtemp(dir=TOP))
    Path("checks").write_text(CHECKS)
    prepare(f"mkdir patched out; printf 12. > patched/u6; printf 01a > out/u6; {setup}")


def tree(top="."):
    """Returns each link's target and each file's bytes, by its path. Anything else has None."""
    found = {}
    for folder, folders, files in os.walk(top):
        for path in (Path(folder, name) for name in folders + files):
            if path.is_symlink():
                found[str(path)] = os.readlink(path)
            else:
                found[str(path)] = path.read_bytes() if path.is_file() else None
    return found


def check_refused(setup, arguments, message):
    """Runs `setup` in the working folder, and sees that the program then changes nothing there."""
    prepare(setup)
    before = tree()
    result = shell(f'"$PROGRAM" {arguments}')
    assert (result.returncode, result.stdout) == (2, ""), (setup, result)
    assert result.stderr.endswith(f"rombalance: {message}\n"), (setup, result)
    assert tree() == before, (setup, arguments)
