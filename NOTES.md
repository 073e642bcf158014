# Notes

## Open questions
None.

## Rules that must always hold
1. No bit changes unless I marked it as spare. A stored value too changes only if it's spare.
2. My own patch is kept exactly, even where it lies in spare space. `keep` and `--original` name it, and either wins over `spare`. A byte that differs from the original never changes, even if an earlier balancing made it differ.
3. A byte is the same byte by its CPU address and by its chip's name and offset, so rules 1 and 2 hold whichever form a line uses.
4. No ROM is written, and no patch printed, until every check has been recomputed on the result and passes. What `--out` receives is exactly that result, with no report mixed in. A set's chips, put at their addresses, pass every check together.
5. A ROM that already passes is left alone.
6. "Impossible" means that no setting of the spare bits passes. Running out of time is never called that.
7. My input files are never changed, and a save never removes one from where I gave it, unless I move it during the run.
8. The output appears whole or not at all, even after a crash or a full disk. After exit 0, it has nothing left from an earlier run. A run that finds no patch leaves it as it was.
9. The `kept` line ends a report with no patch, unless it would list nothing. It lists exactly the bytes that have a spare bit, are in no `keep` line, differ from the original, and are read by a check that an `impossible` or `timed out` line names, or hold part of its stored value.
10. Replacing just the chips that `burn` names turns the original set into the one that passed.

## Other rules
- If the ROM already passes, `--out` gets an exact copy.
- For one ROM, an `--out` that is standard output is refused before the inputs are read. That includes `-o /dev/null >/dev/null`, and `-o /dev/tty` whenever standard output is a terminal.
- Without `--replace`, a set's `--out` already exists if anything has its name, even an empty folder, a broken link, an input or standard output. If the name is taken during the search, what's there is left alone, and the exit code is 4.
- `--replace` is refused for a folder that is or holds an input, since rule 7 wins, and without `--out`, even for one ROM.
- With `--replace`, a link to a folder isn't a folder, even with `/` or `/.` after its name. A folder that takes the name during the search is replaced too. Anything else that does is left alone, and the exit code is 4.
- `--replace` removes the links in the old folder, and not what they lead to. A file there that standard output is redirected to goes with the rest. The new folder can lose some of the old one's permissions (770 becomes 750), and replacing one that's shared with another group may fail with exit 4.
- An input may lead through a symbolic link that a save would remove. So a run is refused with exit 2 if an input is given by way of any link (or with `..` after a name), and there's a link in `.partial-tree-of-NAME`, or in a replaced `--out` that lies inside an input's folder. A chip that's a link counts too, if that place lies inside its folder.
- An input that's given by a link that leads out of either place may also get a line from Stet's runtime, before the refusal.
- If a set's NAME has over 238 bytes, its leftover is named by a hash. An input in any `.partial-tree-…` is then refused.
- For one ROM, a killed save can leave a `.NAME.….saving~`, which the next one removes. An input that's named so is refused with exit 2, and so is one that's left from any name if `--out` is a link.
- A chip's link to an absolute path stays in its folder only if it begins with that folder's real path, or with the absolute one that was given.
- When two chips share an address or a name, the mistake is on the later `chip` line.
- The masks of overlapping `spare` lines add up. A byte that a check's ranges list twice is read twice.
- A description with no checks is refused, since any ROM would pass it. So are one that isn't UTF-8, even in a comment, a repeated name, a range that ends in part of a word, and an original of another size.
- A failing check that can be mended is listed as unsatisfied only when shared spare bytes chain it to an unsolved one. No partial patch is printed.
- If some checks are impossible and others time out, the report names each kind separately, and the exit code is 1.
- The `kept` line writes addresses as a patch does, in a patch's order, each once. Every run of two or more neighbors in one file is joined as `FIRST-LAST`.
- A small patch needn't be the smallest. It's counted in bytes. A lone `sum32` that's stored in its own range, with that value and 256 bytes of 0xff spare, takes six at most.
- A job that has a solution may time out, as two sums of words can. A mask with a gap, or a sum that's stored in its own range with an XOR, can time out or take a large patch. Very large jobs aren't refused.
- The same inputs give the same patch, unless the time limit cuts its shrinking short. It's then still right, but may be larger. In the same way, a conflict may name more checks than it needs to.
