# pilecount

Counts a ranked-choice election for one seat, and prints every round's votes and transfers. Identical rankings are merged into piles in a flat hash table. Each round eliminates the weakest candidate and rehashes the piles that had that name, which merge further. The first to hold more than half of the active ballots is elected.

    stet build -o tmp/pilecount
    tmp/pilecount example/election.txt example/ballots.txt
    tmp/pilecount example/election.txt example/ballots.txt --withdraw "Bo Chen"
    tmp/pilecount example/election.txt - --each-withdrawn < example/ballots.txt

The first count prints [example/report.txt](example/report.txt), which ends:

    Round 2: 20 active ballots in 8 piles, 11 to win
      Ann Lee       7
      Bo Chen       7
      Cy Diaz       6
      (exhausted)   0
      (valid)      20
    Eliminated: Cy Diaz
      to Bo Chen   5
      (exhausted)  1

    Round 3: 19 active ballots in 4 piles, 10 to win
      Ann Lee       7
      Bo Chen      12
      (exhausted)   1
      (valid)      20

    Elected: Bo Chen

`--withdraw NAME` counts as if that candidate hadn't stood, and can be repeated. `--each-withdrawn` also recounts without each candidate in turn, from the piles that are already in memory, and lists who would win.

The exit code is 1 for a mistake in a file, 2 for a wrong option or a file that can't be read, and 3 if output was lost.

## The election file
Write it before the vote. A name can't contain `>` or `=`, and a line that begins with `#` is a comment.

    candidate: Ann Lee
    candidate: Bo Chen
    ties: backwards
    lot: Bo Chen > Ann Lee

| `ties:` | Of those who are tied for the fewest votes, out goes |
|-|-|
| `backwards` | whoever had the fewest in the round before, and if that's a tie too, in the one before that, and so on |
| `forwards` | whoever had the fewest in the first round, and then in the second, and so on |
| `lot` | whoever is last in the lot |

The lot ranks every candidate. It also settles a tie that no round separates.

## The ballots file
Each line is one ballot, with the first preference first, as in `Ann Lee > Bo Chen`. It needn't rank everyone, and a skipped rank (`Ann Lee > > Bo Chen`) is passed over. A ballot is rejected, and reported, if it's blank, ranks someone twice or has equal ranks (`Ann Lee = Bo Chen`). Names have to be spelled exactly as they were declared, and any other name stops the count.

## Speed
On one four-core machine, with 24 candidates:

| Ballots | Count | With `--each-withdrawn` |
|-|-|-|
| 500,000, in 109,000 piles (54 MB) | 0.26 s | 0.7 s |
| 900,000 that rank everyone, all different (333 MB) | 2.1 s, in 120 MB | 8 s, in 320 MB |

A ranking is kept in its hash slot if it fits in 63 bits, which is any ranking of up to 15 candidates, or 12 preferences among up to 31. Longer ones go in a side array. Every round visits every pile, so a ballot with hundreds of candidates takes a few seconds.

## What's proved, checked and tested
**Proved,** of each round's figures as they're given to the report, for a count that finishes:
- Nobody is eliminated while a rival has fewer votes, or once someone has a majority.
- The count stops only at a majority of the active ballots, or when none is active. Whoever has that majority is the winner.
- The function that chooses who goes out follows the declared tie rule, given the rounds so far. It never sees the table. That the count gives it the declared method and the right earlier rounds is only tested.
- The candidates that the count is told have withdrawn are in no round.

**Checked on every count,** which stops with exit code 101 and prints no result if a check fails:
- In every round, active and exhausted ballots add up to the valid ballots. It's proved that no round can get past these checks without adding up.
- After the last round, the piles hold exactly that round's votes.

**Only tested:**
- That the votes and transfers, with or without withdrawals, equal those of a count done one ballot at a time. They're compared on generated elections, and on 500,000 ballots through the built program.
- That reordering the ballots or the table changes neither the eliminations nor the winner.
- Packing the rankings, merging the piles, reading the files and options, and wording the report.
