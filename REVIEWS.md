# Reviews

## 2027-01-08, after `--replace` (2ed3576)
No run gave a wrong patch or a false "impossible", and no run without a patch touched the old set. Five bugs were seen.

**What I tried**
- About 50,000 random sets with `--original` and `--replace`, against a separate model of the checks, the patch lines, `burn` and `kept`. For the small ones, each "impossible" was compared with trying every setting.
- About 80 layouts of checks on 64 KiB ROMs, for time and patch size. Also a 4 GiB pair (41 s), huge numbers and odd chip names.
- `--out` by many spellings, through links, inside an input and around one, and holding deep folders, pipes and odd names.
- A kill and a disk error at each write, sync, rename and removal of a replacement, and 200 runs into one folder, eight at a time. A run that meets another ends with 4, "it's busy".
- Not tried: a user other than root, a mount, or a real NFS disk.

### Bugs
The last three use `patched`, `factory` and `set.checks` from README.md's example of a set.

**1. One sum gets a patch of 230 bytes where 4 do.**
```sh
python3 -c "open('rom','wb').write(b'8 BALLS '*7680 + b'\xff'*4096)"
printf 'check a sum32 over 0-0xffff at 0xfffc little\nspare 0xfffc-0xffff 0xf000-0xf0ff\n' > checks
rombalance rom checks
```
- Right: a few bytes, since SPEC.md promises a small patch. With just `0xf000-0xf001` as padding, the program itself finds one of 4 bytes.
- Seen: `230 bytes changed`, which uses up nearly all the padding. On 20 random ROMs, 10 patches took over 100 bytes, and 5 bytes were always enough. Without `little`, all 20 took 4. README.md's warnings about large patches are all for two checks or more.

**2. A sum and an XOR on six spare bytes take over a minute.**
```sh
python3 -c "import random; open('rom','wb').write(random.Random(19).randbytes(0xf000) + b'\xff'*4096)"
printf 'check a sum32 over 0-0xffff at 0xffe0 little\ncheck b xor8 over 0-0xffff equals 0\nspare 0xffe0-0xffe3 0xf000-0xf001\n' > checks
rombalance rom checks
```
- Right: a patch within seconds. There are 257 solutions, and a plain Python loop over the possible totals lists them all within a second.
- Seen: exit 3. With `--time-limit 200s`, a patch came after 67 s. Of 40 such ROMs, 7 timed out at the default. NOTES.md allows a timeout, but this job is far smaller than any that README.md warns of.

**3. An input is deleted if it's the old set that a failed save left behind.**
```sh
cp -r factory out
strace -f -o /dev/null -e inject=fsync:error=EIO:when=7 rombalance patched set.checks -o out --replace
rombalance patched set.checks --original .partial-tree-of-out/.partial-tree-[0-9]* -o out --replace
```
- Right: the second run is refused with exit 2, or leaves its `--original` alone. Rule 6 says that inputs never change. The first run stands for a disk that fails just after the swap, and README.md sends the user to that folder for the old set.
- Seen: exit 0, and the `--original` folder is gone, which may be the user's only copy of the old set. README.md does say that the next save removes it, but makes no exception to rule 6.

**4. `--replace` doesn't keep the folder's permissions, and fails on one that's shared with a group.** The umask is 022.
```sh
mkdir out; chmod 770 out
rombalance patched set.checks -o out --replace; stat -c %a out
chgrp 100 out
rombalance patched set.checks -o out --replace
```
- Right: 770, since NOTES.md says that the new folder gets the old one's permissions. Then exit 0, since the folder is the user's own, and is none of those that README.md says can't be replaced.
- Seen: 750, so the group can no longer write there. Likewise 2775 and 555 both become 755. After `chgrp`, exit 4 with `"out": access is denied`, and the old set stays.

**5. Two allowed ways to write a path are refused.** Nothing is lost.
- `mkdir out; rombalance patched set.checks -o out/. --replace` should replace the folder, as `-o out/./` does. It ends with 4 after the search: `the path or the operation is invalid`.
- `mv patched/odd.bin patched/v2; ln -s ../patched/v2 patched/odd.bin` makes a link to a file in the same folder, which README.md allows. `rombalance patched set.checks` ends with 2: `access is denied`. A link to the same file by its absolute path works.

### For the owner to decide
Each of these was seen, and follows from what README.md or NOTES.md says.
- **Should exit 4 always mean that the old set is still there?** The ticket says so for a set that can't be written. With `--replace >/dev/full`, the exit code is 4 and the old set is gone for good. If the last sync fails, it's 4 with the new set in place. The message is then `it may or may not have been done`, as it is for a disk error before the swap, and doesn't say where the old set went.
- **Should `--out` be checked for inputs again just before the swap?** I moved `patched` into `out` during a run, and it was deleted, with exit 0.
- **Should reading the inputs count against `--time-limit`?** A one-byte job whose description takes 6 s to arrive reports a timeout, and suggests more spare bytes. So does the 4 GiB pair at the default limit.
- **Is `keep` enough for a patch in spare space?** With only `--original`, a byte of the patch that equals the old padding is overwritten without warning. Take the original `41 42 ff ff ff ff`, the patched `41 42 a9 ff 60 ff` whose last four bytes are new code, `check a sum8 over 0-5 equals 0` and `spare 2-5`. Byte 5 becomes 75.

## 2027-01-08, a second look (7ff6cf0)
No run gave a wrong patch, a false "impossible" or a panic. Three more bugs were seen. The code hasn't changed since the review above, so its five still stand.

**What I tried**
- 20,000 jobs built from a known solution, most too large to try every setting, with odd masks and polynomials, repeated ranges, and limits from 1 ms. In half of them I spoiled one check, and every `impossible` line named that one.
- Banks under a whole-ROM check, checks that cover each other's stored values, a sum on each chip of a split set, 2,048 chips (under 1 s), and 3,000 lone sums with various masks.
- For one ROM: kills and a full disk while saving, piped inputs, and `--out` as a link, a pipe or a descriptor. Also a byte-order mark, text and paths that aren't UTF-8, and extreme time limits.

### Bugs
NOTES.md allows a timeout, but 6 and 7 are small jobs that take minutes, and README.md warns of neither kind. Both differ from 1 and 2 in having no stored value.

**6. Two banks under a sum of words aren't balanced in five minutes, though two bytes do it.** The ROM passes with `3 BALLS` throughout, and the patch changes one byte in each bank.
```sh
python3 -c "open('rom','wb').write((b'5 BALLS ' + b'3 BALLS '*1021 + b'\xff'*16)*2)"
cat > checks <<'END'
check lo  sum8 over 0-0x1fff equals 0x2e
check hi  sum8 over 0x2000-0x3fff equals 0x2e
check all sum16 words over 0-0x3fff equals 0x14bc
spare 0x1ff0-0x1fff 0x3ff0-0x3fff
END
rombalance rom checks
```
- Right: `ff -> fd` at 0x1ff0 and 0x3ff0, within the seconds that SPEC.md promises. The program finds just that with `spare 0x1ff0-0x1ff1 0x3ff0-0x3ff1`.
- Seen: exit 3, even with `--time-limit 300s`. It advises more spare bytes, where fewer work. On 40 random ROMs with such a patch, 7 timed out at the default limit, and 11 with `sum32 words`.

**7. A lone `sum8` times out, or gets a large patch, if its mask has a gap.**
```sh
python3 -c "open('rom','wb').write(b'\x28' + b'\xff'*256)"
printf 'check a sum8 over 0-256 equals 0\nspare 1-256 mask 0xc1\n' > checks
rombalance rom checks
```
- Right: a patch within seconds. The sum is 40 too high, so `ff -> fe` in any 40 spare bytes passes.
- Seen: exit 3, even with `--time-limit 120s`. Masks 0x81 and 0x83 time out on such ROMs too. With `mask 0xc3`, it changes 159 bytes, though it finds a patch of 14 when only `1-16` are spare.

**8. Checks that can be mended are listed as unsatisfied.** Only the report is wrong.
```sh
printf '12..34...' > rom
printf 'check lo sum16 over 0-1 at 2\ncheck hi sum16 over 4-5 at 6\ncheck all xor8 over 0-8 equals 0\nspare 1 6-8\n' > checks
rombalance rom checks
```
- Right: only `lo` is unsatisfied, as with `spare 6-8`. NOTES.md says that a check isn't listed "if it can be mended apart from those that are". `00 67 63` at 6-8 mends both `hi` and `all`, and `lo` reads none of those bytes. If that note only means checks with no chain of shared spare bytes between them, it should say so.
- Seen: all three are listed, though `hi` shares no byte with `lo`.

### For the owner to decide
- **Should a report name every check that's impossible by itself?** Where a third check links two such checks, it names one, so `kept` tells half the story. Take the ROM `BACABACAAAAA`, an original of twelve `A`s, `check lo sum16 over 0-1 at 2`, `check hi sum16 over 4-5 at 6`, `check w xor8 over 0-11 equals 0` and `spare 1-3 5-7 11`. Only `lo` is called impossible, and `kept` gives 0x0002, but 0x0006 blocks `hi` in the same way.
- **Should a second `--original` be refused?** The first is dropped without a word, so a byte that differs from it can change. Take the ROM `12.X`, the originals `11..` and then `11.X`, `check a sum8 over 0-3 equals 0` and `spare 2-3`. The `X` is overwritten, with exit 0.
