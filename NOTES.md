# Notes

## Open questions
- **May a stored checksum be rewritten without being listed as spare?** The spec says that only permitted bits change, so no: its bytes need a `spare` line like any others.
- **How is the restorer's own patch known?** The spec gives only the patched bytes. A patch often lands in spare space, so `keep` lines name it, and `--original` finds it by comparing with the unpatched ROM. Either one wins over `spare`.
- **How small is "a small patch"?** It's counted in bytes, and shrunk by a bounded search. It isn't promised to be the smallest, and with several sums of words it can take nearly every spare byte.
- **Must every job that has a solution be solved "within seconds"?** The spec bounds the search and allows a timeout, so no. Two sums of words on the same bytes can be enough to time out.
- **Should `--original` keep bytes that an earlier run changed?** It keeps every byte that differs, since it can't tell them from my own patch. So a ROM that was balanced and then patched again has its stored checksums kept, and may be called impossible. The other way is to exempt stored values.

## Rules that must always hold
1. No bit changes unless I marked it as spare.
2. My own patch is kept exactly, even where it lies in spare space.
3. No ROM is written, and no patch printed, until every check has been recomputed on the result and passes.
4. A ROM that already passes is left alone.
5. "Impossible" means that no setting of the spare bits passes. Running out of time is never called that.
6. My input files are never changed, and the output is never left half written.
7. What `--out` receives is exactly the ROM that passed every check, with no report mixed in.

## Other rules
- If the ROM already passes, `--out` gets an exact copy. If no patch is found, a file that's already there is left as it was.
- An `--out` that is standard output is refused before the inputs are looked at. That includes `-o /dev/null >/dev/null`, and `-o /dev/tty` whenever standard output is a terminal.
- The masks of overlapping `spare` lines add up. A byte that a check's ranges list twice is read twice.
- A description with no checks is refused, since any ROM would pass it. So are a repeated name, a range that ends in part of a word, and an original of another size.
- A failing check isn't listed as unsatisfied if it can be mended apart from those that are. No partial patch is printed.
- If some checks are impossible and others time out, the report names each kind separately, and the exit code is 1.
- The same inputs give the same patch, unless the time limit cuts its shrinking short. It's then still right, but may be larger. In the same way, a conflict may name more checks than it needs to.
