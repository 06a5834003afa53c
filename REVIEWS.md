# Reviews
Bugs 1 to 4 have been fixed. The owner has settled both reviews' questions: names that differ only in a hidden character are refused, and the rest stay as they were.

## 2027-01-08, at b792616
Two bugs, both in noticing that a file has changed or is given twice. None was found in the count itself.

**Tried**
- About 3,800 generated elections, each compared line by line with a count written afresh for this review. They had 1 to 256 candidates, up to 200,000 ballots in up to 9 files, each tie rule, from one seat to more than there are candidates, withdrawals, recounts, and odd names and spacing. Some ran on one core, or under valgrind. None differed.
- Files that end at each buffer's edge, 20,000 files, links, odd file names, CR and UTF-16 files, a pipe that stalls for two minutes, closed input and output, the report piped back in, and files that are cut, written over or replaced during the count.
- 200 files of 4,000 ballots, which took 0.2 s for 20 candidates and 0.9 s for 500.

Below, `e` declares Ann, Bob and Cy, with `ties: lot` and `lot: Ann > Bob > Cy`.

### Bug 1: a file that changes while a later one is read goes unnoticed, and the wrong person can be elected
Two branches' returns were saved under each other's names, and that's put right during the count. The empty pipe only fixes the timing.

    printf 'Ann\nAnn\nBob\n' > north; printf 'Bob\nBob\nBob\n' > south; cp north kept
    (sleep 1; cp south north; cp kept south) | pilecount e north - south --cast 6

- **Right:** exit code 2, which README.md gives for a file "that changes during the count". Bob wins by 4 to 2, both before the change and after it.
- **Seen:** `Elected: Ann`, with exit code 0. One branch's ballots are counted twice and the other's not at all, against rule 1, and `--cast` passes.
- It needs no pipe. With 200 files of 4,000, swapping the first and the last 8 ms into the count elected the wrong person in five runs of five.
- Replacing a file at that point also upsets the check for one that's named twice. `(sleep 1; sed -i s/x/y/ north) | pilecount e north south - north` counts `north` twice, with exit code 0. `(sleep 1; sed -i s/x/y/ north south) | pilecount e north - south` stopped with the false message `south: it's the same file as north`.

### Bug 2: a file on standard input isn't watched if it's open for writing too
That's `- <> FILE` in a shell, or a script that hands over a file that it opened with `r+`.

    yes Ann | head -20000000 > big; yes Bob | head -20000001 >> big
    (sleep .02; truncate -s 80000000 big) & pilecount e - <> big

- **Right:** exit code 2, as with `- < big`. NOTES.md says that a file that's cut or written over while it's read stops the count, unless it comes through a pipe or something else has begun to read it.
- **Seen:** `20,000,000 cast` and `Elected: Ann`, with exit code 0. A file that was written over at both ends was counted as a mix of its two versions, and elected Ann, though Bob wins in each.
- Nor is it refused when it's named twice. With two ballots for Ann in `n` and three for Bob in `s`, `pilecount e n s - <> n` counts 7 and elects Ann.

### For the owner to decide
Each of these was seen, and is a gap that README.md or NOTES.md names.
- **Should two files with the same contents get a warning?** With the files of bug 1, `cp north copy; pilecount e north copy --cast 6` elects Ann. `--cast` can't see a copy that takes the place of a branch with as many ballots. `cat n | pilecount e n s -` counts `n` twice too.
- **Are five decimals enough?** For three seats, take 600,000 of `Ann > Amy > Abe` and 199,999 of `Bob`. The slate has exactly three quotas, but rounding takes 8 votes, and Bob beats Abe to the last seat by 7. That follows the declared rule.
- **Should `--cast` be required?** Without it, `head -c 3 s | pilecount e n -` elects Ann with no warning.
- **Should `--cast` accept a last line with no line feed?** This adds to the open question in NOTES.md. The obvious way past that refusal is to add the line feed, which also hides a real cut. With `Ann`, `Ann`, `Bob`, `Bob` and `Cy > Bob` cut to `Cy`, it then passes `--cast 5` and elects Ann in place of Bob.
- **Is `--each-withdrawn` needed for a large council?** On 300,000 varied ballots it took 11 s for 30 seats and 60 candidates, 45 s for 60 and 100, and 74 s for 100 and 200. README.md gives 5 s for 100 candidates. Each plain count took under a second.

## 2027-01-08, second review, at 0f05f23
Two more bugs: voting by slate can make a count very slow, and some allowed names are refused. Neither gives a wrong result. The code hasn't changed, so bugs 1 and 2 are still open.

**Tried**
- About 1,450 lopsided elections, whose votes, piles, transfers and winners all matched a new model's, as did the smaller ones' recounts. They had up to 2,800,000 ballots and 512 candidates, near-identical names of up to 70,000 bytes, sorted files, up to half the candidates withdrawn, and piles and rankings just either side of what fits in a slot.
- The time taken for slates, on up to 8,000,000 ballots, and for 2,000 candidates who all tie (3 s).
- Input from a terminal, a named or non-blocking pipe, a socket that's reset, `/dev/stdin`, and a byte at a time, and output to a full disk.
- Odd and repeated options, odd election files, and names that look like options, comments or the report's labels.

### Bug 3: when many voters put the same slate first, the time grows with the square of the ballots
Here there are five seats. Each ballot begins with the slate, and goes on as its voter likes.

    slate() {  # names, ballots, size of the slate, further preferences
      python3 -c "import random
    for _ in range($2): print(*'$1'[:$3], *random.sample('$1'[$3:], $4), sep=' > ')" > b
      echo $1 | sed 's/./candidate: &\n/g' > e
      printf 'seats: 5\nties: lot\nlot: %s\n' "$(echo $1 | sed 's/\B/ > /g')" >> e
    }
    slate ABCDEFGHIJKLMNO 8000000 2 13; time pilecount e b
    slate ABCDEFGHIJKLMNOPQRST 800000 4 8; time pilecount e b

- **Right:** a second or two for the first, as 8,000,000 wholly random rankings take 1.3 s for three seats. For the second, the ticket on several seats (da19ecd) asks for "under a second, or a few with `--each-withdrawn`".
- **Seen:** the first took 120 s. The second took 1.5 s, and 11 to 13 s with `--each-withdrawn`. With no slate (`0 12` for `4 8`), those are 0.06 s and 0.5 s.
- One seat has it too. With ballots like the first's, `--withdraw A` took 0.3 s for 400,000, 1.2 s for 800,000, 4.9 s for 1,600,000 and 133 s for 8,000,000, where `--withdraw B` took 1.2 s. SPEC.md promises a quick recount.
- The voters needn't all agree. With 8,000,000 split 55 to 45 between two slates of two, three seats took 33 s.

### Bug 4: a declared name can't have a direction mark
Hebrew and Arabic text often has one. This is U+200F, and U+200E and U+061C do the same.

    n=$(printf 'Ann\342\200\217')
    printf 'candidate: %s\nties: lot\nlot: %s\n' "$n" "$n" > e; echo "$n" | pilecount e -

- **Right:** that candidate is elected. The owner settled that "a declared name may have hidden characters, since some scripts need them". NOTES.md gives no exception, and counts direction marks as hidden, as distinct from control characters.
- **Seen:** `e:1: a name can't have >, = or a control character in it`, with exit code 1. The message doesn't show the character, so nothing looks wrong on that line.

### For the owner to decide
Each of these was seen, and all but the last gave exit code 0.
- **Should the election file need a final line feed?** With a last line of `seats: 12` cut to `seats: 1`, one person is elected, even with `--cast`. A report for one seat has no `Seats:` line to show it.
- **Should an empty last line be a ballot for `--cast`?** A stray one in one branch's file hides a ballot that's lost from another's. With two for Ann and an empty line, and three for Bob cut to two, `--cast 5` elects Ann. The only signs are `Rejected: 1 blank` and the files' figures.
- **Should a second `--cast` be refused?** `--cast 4 --cast 5` counts five ballots, and ignores the 4.
- **Should two declared names be allowed to differ only in a hidden character?** `Ann` and `Ann<U+200B>` are two candidates, who look alike in the report. With two ballots for each and three for Bob, Bob wins.
- **Should a declared name be allowed to begin with U+FEFF?** A ballot that begins with that name is counted in the middle of a file, but stops the count on the first line, where it's taken for a byte-order mark. So rule 13 doesn't hold for it.
