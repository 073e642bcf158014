#!/usr/bin/env python3
"""Tries --replace on a real disk, with links, pipes and devices."""
import os

from folders import THROUGH, check_refused, shell, start, tree

NO_FOLDER = "--out isn't a folder"
HOLDS = "--out holds one of the inputs"


def run(out, inputs):
    return shell(f'"$PROGRAM" -o {out} --replace {inputs}')


def check_not_replaced(setup, message, out="out", inputs="patched checks"):
    start("")
    check_refused(setup, f"-o {out} --replace {inputs}", message)


def check_replaced(setup, out="out", inputs="patched checks"):
    start(setup)
    others = {path: held for path, held in tree().items() if not path.startswith(f"{out}/")}
    result = run(out, inputs)
    assert (result.returncode, result.stderr) == (0, ""), (setup, result)
    assert tree() == others | {f"{out}/u6": b"12c"}, setup


# Only a folder is replaced.
for name in ("link", "link/", "broken", "broken/", "fifo", "/dev/null", "/dev/stdout"):
    check_not_replaced("ln -s out link; ln -s nowhere broken; mkfifo fifo", NO_FOLDER, name)

# Whatever was in it goes, but not what its links lead to.
check_replaced("rm out/u6")
check_replaced("mkdir -p out/a/b; touch out/.hidden out/a/b/c; mkfifo out/fifo")
check_replaced("ln -s ../patched out/source; ln -sf ../patched/u6 out/u6; ln checks out/checks")
check_replaced("chmod 700 out")
assert os.stat("out").st_mode & 0o777 == 0o700

# No input goes with it, by whatever name it's given.
check_not_replaced("ln -s out link", "--out is one of the inputs", inputs="link checks")
check_not_replaced("ln -s . here", "--out is one of the inputs", "here/patched")
check_not_replaced("mv checks out; ln -s out/checks checks", HOLDS)
check_not_replaced("mv checks out", HOLDS, inputs="patched /dev/stdin < out/checks")
check_not_replaced("", HOLDS, ".")

# The folder may lie inside an input's folder, unless a chip is reached through it.
NESTED = "mv out patched; cp -r patched other; mv patched/u6 patched/real"
check_replaced(f"{NESTED}; ln -s real patched/u6", "patched/out")
for inputs in ("patched checks", "other checks --original patched"):
    linked = f"{NESTED}; ln -s out/u6 patched/u6"
    check_not_replaced(linked, HOLDS, "patched/out", inputs)
    check_not_replaced(f"{linked}; ln -sf ../real patched/out/u6", THROUGH, "patched/out", inputs)

# A chip that links out of its folder is refused, as it is without the option.
start("mv patched/u6 .; ln -s ../u6 patched/u6")
before, result = tree(), run("out", "patched checks")
assert result.stderr == "rombalance: patched/u6 links out of its folder\n", result
assert (result.returncode, result.stdout, tree()) == (2, "", before), result

# A description needn't be in any folder.
check_replaced("", inputs="patched <(cat checks)")
check_replaced("", inputs="patched /dev/stdin < <(cat checks)")
start("")
removed = shell('exec 5< checks; rm checks; "$PROGRAM" patched /dev/fd/5 -o out --replace')
assert removed.returncode == 0 and tree("out") == {"out/u6": b"12c"}, removed
