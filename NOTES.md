# Notes

## Open questions
- Should a set's `--out` with a NAME of over 238 bytes refuse every input that's given by a link? Today, if such an input leads through a second link in the leftover, the save removes that second link, against rule 7. The data stays. README.md lists this as a limit, with one more such case. Mending it would refuse some runs that pass today.

## Rules that must always hold
1. No bit changes unless I marked it as spare. A stored value too changes only if it's spare.
2. My own patch is kept exactly, even where it lies in spare space. `keep` and `--original` name it, and either wins over `spare`. A byte that differs from the original never changes, even if an earlier balancing made it differ.
3. A byte is the same byte by its CPU address and by its chip's name and offset, so rules 1 and 2 hold whichever form a line uses.
4. No ROM is written, and no patch printed, until every check has been recomputed on the result and passes. What `--out` receives is exactly that result, with no report mixed in. A set's chips, put at their addresses, pass every check together.
5. A ROM that already passes is left alone.
6. "Impossible" means that no setting of the spare bits passes. Running out of time is never called that.
7. My input files are never changed, and a save never removes one from where I gave it, unless I move it during the run.
8. The output appears whole or not at all, even after a crash or a full disk. After exit 0, it has nothing left from an earlier run. A run that finds no patch leaves it as it was.
9. The `kept` line ends a report with no patch, unless it would list nothing. It lists exactly the bytes that have a spare bit, are in no `keep` line, differ from the original, and are read by a check that an `impossible` or `timed out` line names, or hold part of its stored value.
10. Replacing just the chips that `burn` names turns the original set into the one that passed.

## Other rules

### The description
- The masks of overlapping `spare` lines add up. A byte that a check's ranges list twice is read twice.
- A description with no checks is refused, since any ROM would pass it. So are a repeated name, a range that ends in part of a word, and an original of another size.
- When two chips share an address or a name, the mistake is on the later `chip` line.

### The report
- No partial patch is printed. A failing check that can be mended, and that no shared spare bytes chain to an unsolved one, isn't listed as unsatisfied.
- If some checks are impossible and others time out, the report names each kind separately, and the exit code is 1.
- The `kept` line writes addresses as a patch does, with each run of neighbors as `FIRST-LAST`.
- A patch's size is counted in bytes. A lone `sum32` that's stored in its own range, with that value and 256 bytes of 0xff spare, takes six at most.
- Two to four banks that one spare byte each would mend get that patch within the default time limit, apart from the limits in README.md.
- The same inputs give the same patch, unless the time limit cuts its shrinking short. It's then still right, but may be larger. In the same way, a conflict may name more checks than it needs to.

### The output
- If the ROM already passes, `--out` gets an exact copy.
- Every refusal of `--out` comes before the search, with exit 2. For one ROM, an `--out` that is standard output is refused before the inputs are read. That includes `-o /dev/null >/dev/null`, and `-o /dev/tty` whenever standard output is a terminal.
- For a set, `out/` and `out/.` both mean `out`, so a link to a folder isn't a folder even with such an ending.
- Without `--replace`, a set's `--out` already exists if anything has its name, even an empty folder, a broken link, an input or standard output.
- If a set's `--out` is taken during the search, what's there is left alone, and the exit code is 4. With `--replace`, a folder that took the name is replaced.
- `--replace` removes the links in the old folder, and not what they lead to. A file there that standard output is redirected to goes with the rest.

### Links and leftovers
- A run is refused if an input is given by way of any link (or with `..` after a name), and there's a link in a set's leftover, or in a replaced `--out` that lies inside an input's folder. A chip that's a link counts too, if that place lies inside its folder.
- An input that's given by a link that leads out of either place may get a line from Stet's runtime first, and may be refused as `access is denied`.
- If a set's NAME has over 238 bytes, its leftover is named by a hash. An input in any `.partial-tree-…` is then refused.
- If one ROM's `--out` is a link, an input that's the leftover of any name is refused.
- A chip's link to an absolute path stays in its folder only if it begins with that folder's real path, or with the absolute one that was given.
