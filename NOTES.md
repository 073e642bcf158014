# Notes

## Open questions
- **May a stored checksum be rewritten without being listed as spare?** The spec says that only permitted bits change, so no: its bytes need a `spare` line like any others.
- **How is the restorer's own patch known?** The spec gives only the patched bytes. A patch often lands in spare space, so `keep` lines name it, and `--original` finds it by comparing with the unpatched ROM. Either one wins over `spare`.
- **How small is "a small patch"?** It's counted in bytes, and shrunk by a bounded search. It isn't promised to be the smallest.

## Rules that must always hold
1. No bit changes unless I marked it as spare.
2. My own patch is kept exactly, even where it lies in spare space.
3. No ROM is written, and no patch printed, until every check has been recomputed on the result and passes.
4. A ROM that already passes is left alone.
5. "Impossible" means that no setting of the spare bits passes. Running out of time is never called that.
6. My input files are never changed, and the output is never left half written.
