#!/usr/bin/env python3
"""Sees that how a path is spelled, or where a link leads, never gives an obscure failure."""
import itertools

from folders import shell, start, tree

PATCH = "u6:0x0002: 2e -> 63\nbalanced: every check passes with 1 byte changed\n"
ODD_NAMES = "ln -s out link; ln -s nowhere broken; mkdir .partial-tree-of-used; cp checks $_"


def outcome(setup, arguments):
    start(setup)
    before = tree()
    result = shell(f'"$PROGRAM" {arguments}')
    changes = dict(tree().items() ^ before.items()).keys()
    return result.returncode, result.stdout, result.stderr, {at: tree().get(at) for at in changes}


# A dot at the end of a set's --out changes nothing, whether the run succeeds, is refused or fails.
NAMES = ["out", "new", "out/below", "nowhere/new", "link", "broken", "checks", "patched", "used", "."]
for name, option in itertools.product(NAMES, ("", "--replace")):
    line = f"patched .partial-tree-of-used/checks {option} -o {name}"
    plain = outcome(ODD_NAMES, line)
    for ending in ("/.", "/./", "//.", "/./."):
        assert outcome(ODD_NAMES, line + ending) == plain, (line, ending, plain)

# A chip's link either stays in its folder and works, or is refused in one line.
STAYS = ["real", "./real", "below/../real", "below/up", "below/top/real"]
STAYS += ["$PWD/patched/real", "$PWD/patched/below/../real"]
LEAVES = ["../out/u6", "$PWD/out/u6", "../nowhere", "../patched/real", "below/away", "/dev/null"]
LEAVES += ["below/top/../out/u6", "$PWD/patched/../out/u6"]
LINKS = """
    cp -r patched other; mv patched/u6 patched/real; mkdir patched/below
    ln -s ../real patched/below/up; ln -s ../../other/u6 patched/below/away
    ln -s .. patched/below/top
"""
for inputs in ("patched checks", "other checks --original patched"):
    for options in ("", "-o new", "-o out --replace", "-o patched/below/new"):
        for target in STAYS + LEAVES:
            result = outcome(f"{LINKS} ln -s {target} patched/u6", f"{inputs} {options}")
            if target in STAYS:
                assert result[0] == 0 and result[1].startswith(PATCH), (target, options, result)
            else:
                refusal = "rombalance: patched/u6 links out of its folder\n"
                assert result == (2, "", refusal, {}), (target, options, result)

# A link that leads nowhere isn't said to leave.
for target in ("nowhere", "u6"):
    code, _, error, _ = outcome(f"ln -sfn {target} link; mv link patched/u6", "patched checks")
    assert code == 2 and error.startswith('rombalance: "patched/u6": '), (target, error)

# An absolute link may name the folder as it was given.
setup = f"{LINKS} ln -s patched alias; ln -s $PWD/alias/real patched/u6"
assert outcome(setup, "$PWD/alias checks") == (0, PATCH, "", {})
