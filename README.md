# pilecount

Counts a ranked-choice election for one seat, and prints every round's votes and transfers. Identical rankings are merged into piles in a flat hash table, which has a section for each first preference. Each round eliminates the weakest candidate and rehashes the piles that had that name, which merge further. The first to hold more than half of the active ballots is elected.

    stet build -o tmp/pilecount
    tmp/pilecount example/election.txt example/ballots.txt
    tmp/pilecount example/election.txt example/ballots.txt --withdraw "Bo Chen"
    tmp/pilecount example/election.txt - --each-withdrawn < example/ballots.txt

The first count prints [example/report.txt](example/report.txt), which ends:

    Round 2: 20 active ballots in 8 piles, 11 to win
      Ann Lee       7
      Bo Chen       7
      Cy Diaz       6
      (exhausted)   0
      (valid)      20
    Eliminated: Cy Diaz
      to Bo Chen   5
      (exhausted)  1

    Round 3: 19 active ballots in 4 piles, 10 to win
      Ann Lee       7
      Bo Chen      12
      (exhausted)   1
      (valid)      20

    Elected: Bo Chen

`--withdraw NAME` counts as if that candidate hadn't stood, and can be repeated. `--each-withdrawn` also recounts without each candidate in turn, from one copy of the piles that are already in memory, and lists who would win.

The exit code is 1 for a mistake in a file, 2 for a wrong option or a file that can't be read, and 3 if output was lost.

## The election file
Write it before the vote. A name can't contain `>` or `=`, and a line that begins with `#` is a comment.

    candidate: Ann Lee
    candidate: Bo Chen
    ties: backwards
    lot: Bo Chen > Ann Lee

| `ties:` | Of those who are tied for the fewest votes, out goes |
|-|-|
| `backwards` | whoever had the fewest in the round before, and if that's a tie too, in the one before that, and so on |
| `forwards` | whoever had the fewest in the first round, and then in the second, and so on |
| `lot` | whoever is last in the lot |

The lot ranks every candidate. It also settles a tie that no round separates.

## The ballots file
Each line is one ballot, with the first preference first, as in `Ann Lee > Bo Chen`. It needn't rank everyone, and a skipped rank (`Ann Lee > > Bo Chen`) is passed over. A ballot is rejected, and reported, if it's blank, ranks someone twice or has equal ranks (`Ann Lee = Bo Chen`). Names have to be spelled exactly as they were declared, and any other name stops the count.

## Speed
On one four-core machine with AVX-512, and the file already in memory:

| Ballots | Count | With `--each-withdrawn` |
|-|-|-|
| 8,000,000 for 20 candidates, in 1,030,000 piles (730 MB) | 0.19 s, in 34 MB | 0.21 s, in 43 MB |
| 900,000 that rank all of 24 candidates, all different (333 MB) | 0.23 s, in 48 MB | 0.35 s, in 63 MB |

Without AVX-512 it takes about 40% longer. The machine is shared, and took twice as long when it was busy. [slow/leadership.py](slow/leadership.py) makes the first file.

- **Reading** is done on all cores. It's quickest with up to 127 candidates, names of up to 61 bytes, and ranks separated by ` > ` or `>`. Any other line goes to a plain parser, which is several times slower.
- **A ranking** is kept in its hash slot, with its count, if it fits in 63 bits. That's any ranking of up to 15 candidates, or 12 preferences among up to 31. Longer ones go in a side array, and a large pile keeps most of its count beside the table.
- **Every round** visits every pile, with a core to each section. A count of 2,000 candidates takes over a second.
- **A recount** moves no piles. It looks each round's votes up in the shared copy, or takes them from the plain count if that had the same candidates standing. Recounting for each of hundreds of candidates takes many seconds.

## What's proved, checked and tested
**Proved,** of each round's figures as they're given to the report, for a count that finishes:
- Nobody is eliminated while a rival has fewer votes, or once someone has a majority.
- The count stops only at a majority of the active ballots, or when none is active. Whoever has that majority is the winner.
- The function that chooses who goes out follows the declared tie rule, given the rounds so far. It never sees the table. That the count gives it the declared method and the right earlier rounds is only tested.
- The candidates that the count is told have withdrawn are in no round.

**Checked on every count,** which stops with exit code 101 and prints no result if a check fails:
- In every round, active and exhausted ballots add up to the valid ballots. It's proved that no round can get past these checks without adding up.
- The valid and rejected ballots add up to the lines that were read.
- After the last round, the piles hold exactly that round's votes. A recount has no such check, since it moves no piles.

**Only tested:**
- That the votes and transfers, with or without withdrawals, equal those of a count done one ballot at a time. They're compared on generated elections, and on 500,000 ballots through the built program.
- That reading many lines at once, on any number of cores, gives what the plain parser does a line at a time.
- That a recount's rounds equal those of a count that moves the piles.
- That reordering the ballots or the table changes neither the eliminations nor the winner.
- Packing the rankings, merging the piles, reading the files and options, and wording the report.
