# Reviews

## 2027-01-08, at b792616
Two bugs, both in noticing that a file has changed or is given twice. None was found in the count itself.

**Tried**
- About 3,800 generated elections, each compared line by line with a count written afresh for this review. They had 1 to 256 candidates, up to 200,000 ballots in up to 9 files, each tie rule, from one seat to more than there are candidates, withdrawals, recounts, and odd names and spacing. Some ran on one core, or under valgrind. None differed.
- Files that end at each buffer's edge, 20,000 files, links, odd file names, CR and UTF-16 files, a pipe that stalls for two minutes, closed input and output, the report piped back in, and files that are cut, written over or replaced during the count.
- 200 files of 4,000 ballots, which took 0.2 s for 20 candidates and 0.9 s for 500.

Below, `e` declares Ann, Bob and Cy, with `ties: lot` and `lot: Ann > Bob > Cy`.

### Bug 1: a file that changes while a later one is read goes unnoticed, and the wrong person can be elected
Two branches' returns were saved under each other's names, and that's put right during the count. The empty pipe only fixes the timing.

    printf 'Ann\nAnn\nBob\n' > north; printf 'Bob\nBob\nBob\n' > south; cp north kept
    (sleep 1; cp south north; cp kept south) | pilecount e north - south --cast 6

- **Right:** exit code 2, which README.md gives for a file "that changes during the count". Bob wins by 4 to 2, both before the change and after it.
- **Seen:** `Elected: Ann`, with exit code 0. One branch's ballots are counted twice and the other's not at all, against rule 1, and `--cast` passes.
- It needs no pipe. With 200 files of 4,000, swapping the first and the last 8 ms into the count elected the wrong person in five runs of five.
- Replacing a file at that point also upsets the check for one that's named twice. `(sleep 1; sed -i s/x/y/ north) | pilecount e north south - north` counts `north` twice, with exit code 0. `(sleep 1; sed -i s/x/y/ north south) | pilecount e north - south` stopped with the false message `south: it's the same file as north`.

### Bug 2: a file on standard input isn't watched if it's open for writing too
That's `- <> FILE` in a shell, or a script that hands over a file that it opened with `r+`.

    yes Ann | head -20000000 > big; yes Bob | head -20000001 >> big
    (sleep .02; truncate -s 80000000 big) & pilecount e - <> big

- **Right:** exit code 2, as with `- < big`. NOTES.md says that a file that's cut or written over while it's read stops the count, unless it comes through a pipe or something else has begun to read it.
- **Seen:** `20,000,000 cast` and `Elected: Ann`, with exit code 0. A file that was written over at both ends was counted as a mix of its two versions, and elected Ann, though Bob wins in each.
- Nor is it refused when it's named twice. With two ballots for Ann in `n` and three for Bob in `s`, `pilecount e n s - <> n` counts 7 and elects Ann.

### For the owner to decide
Each of these was seen, and is a gap that README.md or NOTES.md names.
- **Should two files with the same contents get a warning?** With the files of bug 1, `cp north copy; pilecount e north copy --cast 6` elects Ann. `--cast` can't see a copy that takes the place of a branch with as many ballots. `cat n | pilecount e n s -` counts `n` twice too.
- **Are five decimals enough?** For three seats, take 600,000 of `Ann > Amy > Abe` and 199,999 of `Bob`. The slate has exactly three quotas, but rounding takes 8 votes, and Bob beats Abe to the last seat by 7. That follows the declared rule.
- **Should `--cast` be required?** Without it, `head -c 3 s | pilecount e n -` elects Ann with no warning.
- **Should `--cast` accept a last line with no line feed?** This adds to the open question in NOTES.md. The obvious way past that refusal is to add the line feed, which also hides a real cut. With `Ann`, `Ann`, `Bob`, `Bob` and `Cy > Bob` cut to `Cy`, it then passes `--cast 5` and elects Ann in place of Bob.
- **Is `--each-withdrawn` needed for a large council?** On 300,000 varied ballots it took 11 s for 30 seats and 60 candidates, 45 s for 60 and 100, and 74 s for 100 and 200. README.md gives 5 s for 100 candidates. Each plain count took under a second.
