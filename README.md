# pilecount

Counts a ranked-choice election for one seat or for [several](#several-seats), and prints every round's votes and transfers. Identical rankings are merged into piles in a flat hash table, which has a section for each first preference. For one seat, each round eliminates the weakest candidate and rehashes the piles that had that name, which merge further. The first to hold more than half of the active ballots is elected.

    stet build -o tmp/pilecount
    tmp/pilecount example/election.txt example/ballots.txt --cast 21
    tmp/pilecount example/election.txt example/ballots.txt --withdraw "Bo Chen"
    tmp/pilecount example/election.txt - --each-withdrawn < example/ballots.txt
    tmp/pilecount election.txt north.txt south.txt

The first count prints [example/report.txt](example/report.txt), which ends:

    Round 2: 20 active ballots in 8 piles, 11 to win
      Ann Lee       7
      Bo Chen       7
      Cy Diaz       6
      (exhausted)   0
      (valid)      20
    Eliminated: Cy Diaz
      to Bo Chen   5
      (exhausted)  1

    Round 3: 19 active ballots in 4 piles, 10 to win
      Ann Lee       7
      Bo Chen      12
      (exhausted)   1
      (valid)      20

    Elected: Bo Chen

**Give `--cast N` for any real count,** where N is the number of ballots that were received, valid and rejected, in all the files together. The count then stops if there are more or fewer, or if any file's last line doesn't end in a line feed, as it may have been cut short. Otherwise the report is the same. Without `--cast`, a cut goes unnoticed: a copy or a pipe that has lost its end is counted as far as it goes, and can elect the wrong person. A cut within the last ballot is also missed if an editor or a filter has since added a line feed. An empty line is a ballot, also for `--cast`, so a stray one can hide the loss of another. If `--cast` is given more than once, the last is the one that counts.

`--withdraw NAME` counts as if that candidate hadn't stood, and can be repeated. `--each-withdrawn` also recounts without each candidate in turn, from the piles that are already in memory, and lists who would win.

The exit code is 1 for a mistake in a file or ballots that don't pass `--cast`, 2 for a wrong option, a file that can't be read or a ballots file that [changes](#files-that-change), and 3 if output was lost.

## The election file
Write it before the vote. A name can't contain `>` or `=`, and a line that begins with `#` is a comment. There's one seat, unless a line such as `seats: 3` gives more. A cut in the election file can go unnoticed, even with `--cast`, as when a last line of `seats: 12` becomes `seats: 1`.

    candidate: Ann Lee
    candidate: Bo Chen
    ties: backwards
    lot: Bo Chen > Ann Lee

| `ties:` | Of those who are tied for the fewest votes, out goes |
|-|-|
| `backwards` | whoever had the fewest in the round before, and if that's a tie too, in the one before that, and so on |
| `forwards` | whoever had the fewest in the first round, and then in the second, and so on |
| `lot` | whoever is last in the lot |

The lot ranks every candidate. It also settles a tie that no round separates. Where several seats call for the strongest of some equals, the rule is turned round: it's whoever had the most in that round, or is first in the lot.

A name may have invisible characters, including the direction marks U+200E, U+200F and U+061C, and is printed as it was declared. It can't have a control character or a direction override. No two names may differ only in case, in invisible (default-ignorable) characters, or in the kind or number of spaces between words. U+FEFF at a file's start is always a byte-order mark, so no name should begin with it.

## The ballots file
Each line is one ballot, with the first preference first, as in `Ann Lee > Bo Chen`. It needn't rank everyone, and a skipped rank (`Ann Lee > > Bo Chen`) is passed over. A ballot is rejected, and reported, if it's blank, ranks someone twice or has equal ranks (`Ann Lee = Bo Chen`). Names have to be spelled exactly as they were declared, and any other name stops the count. The message writes an invisible character or an unusual space as its code, as in `"<U+FEFF>Ann Lee"`.

## Several ballots files
Name each branch's file after the election file, and they're counted as one election. One of them may be `-`, for standard input. Each may begin with a byte-order mark, or be empty. Its last ballot ends where the file does, and needs a line feed only with `--cast`. The report has a line for each file, to check against that branch's return:

    Ballots: 7 cast, 6 valid
      north.txt: 4 cast, 4 valid
      south.txt: 3 cast, 2 valid
    Rejected: 1 blank (first on line 2 of south.txt)

Lines are numbered from 1 in each file. If several files have a mistake or can't be read, the one that was named first is reported. A file with ballots in it can't be named twice, even by another path. A copy of a file is counted like any other, and `--cast` catches that only if it makes the total wrong.

## Files that change
The ballots that are counted are those that the files all held at one moment, as far as each file's size, modification time and identity show. Once all of them have been read, any that was changed, replaced or removed after it was opened stops the count, ahead of `--cast`'s checks. The first such file is named.

That includes a file on standard input, by `<` or `<>`, but not what comes through a pipe. Standard input has two limits:
- Its name isn't known, so it's only seen to be replaced or removed once it has no name left. Moving it aside, as `sed -i.bak` does, isn't noticed.
- If it's open for writing too, or has been partly read, it takes /dev/stdin to tell it from a pipe. That has only been tried on Linux.

## Several seats
Two or more seats are shared in proportion, by transferable vote. The quota is the first round's active ballots divided by one more than the seats, rounded down, plus 1. Every ballot begins with a value of 1. Each round shows its figures, and then:

1. Everyone standing who has the quota is elected, strongest first.
2. If the seats are full, the count ends. If no more stand than there are seats left, they're all elected, and it ends.
3. Otherwise the winner with the largest surplus keeps just the quota, and all of that winner's ballots move on. Each one's value is multiplied by the surplus, divided by the winner's votes, and then cut to five decimals. What the cuts lose is shown as `(rounding)`.
4. If there's no surplus, the weakest is eliminated, and those ballots move on at their values.

Rounding can cost a slate with barely enough votes a seat. With 600,000 ballots for a slate of three and 199,999 for one rival, the slate has exactly three quotas, but the cuts take 8 votes, and the rival wins the third seat.

For three seats, with 11 ballots of `Ann > Amy > Abe` and 9 of `Bob > Bea`, it begins:

    Round 1: 20 active ballots in 2 piles, 6 to win
      Ann          11.00000
      Amy           0.00000
      Abe           0.00000
      Bob           9.00000
      Bea           0.00000
      (exhausted)   0.00000
      (rounding)    0.00000
      (valid)      20.00000
    Reached the quota: Ann
    Reached the quota: Bob
    Surplus: Ann, 5.00000 of 11.00000
      to Amy      4.99994
      (rounding)  0.00006

A ballot is active, even at value 0, until it's exhausted or its holder is elected with no surplus. A pile is the active ballots that have the same holder, value and later preferences among those who are standing. The report ends with the winners in order of election, and `Unfilled seats:` if too few stood. `--each-withdrawn` lists each recount's winners in that order, as in `Ann > Bob > Amy`, and each recount has its own quota.

## Speed
On one four-core machine with AVX-512, and the file already in memory:

| Ballots | Count | With `--each-withdrawn` |
|-|-|-|
| 8,000,000 for 20 candidates, in 1,030,000 piles (730 MB) | 0.20 s, in 34 MB | 0.23 s, in 39 MB |
| 900,000 that rank all of 24 candidates, all different (333 MB) | 0.26 s, in 49 MB | 0.35 s, in 54 MB |
| 200 files of 4,000 for 20 candidates (82 MB) | 0.08 s, in 16 MB | 0.12 s, in 17 MB |
| 200 files of 4,000 that rank all of 20 candidates, all different (251 MB) | 0.25 s, in 46 MB | 0.26 s, in 47 MB |
| Five seats: 800,000 for 20 candidates, in 220,000 piles (82 MB) | 0.02 s, in 15 MB | 0.11 s, in 46 MB |
| Five seats: 800,000 that rank all of 20 candidates, all different (254 MB) | 0.14 s, in 46 MB | 1.4 s, in 181 MB |

Without AVX-512 it takes about 40% longer. The machine is shared, and took twice as long when it was busy. [slow/leadership.py](slow/leadership.py) makes the first file, [test/branches.py](test/branches.py) files like the third row's, and [test/seats.py](test/seats.py) the first for five seats.

- **Reading** is done on all cores, one file after another. It's quickest with up to 127 candidates, names of up to 61 bytes, and ranks separated by ` > ` or `>`. Any other line goes to a plain parser, which is several times slower.
- **A ranking** is kept in its hash slot, with its count, if it fits in 63 bits. That's any ranking of up to 15 candidates, or 12 preferences among up to 31. Longer ones go in a side array, and a large pile keeps most of its count beside the table.
- **Slates** take up to about twice as long as random rankings, since all of a slate's ballots move at each of its surpluses. Five seats on 8,000,000 that rank all of 15 candidates took 1.7 s and 280 MB with one slate first, against 1.5 s and 150 MB with none.
- **Every round** visits every pile, with a core to each section. A count of 2,000 candidates takes over a second.
- **A recount for one seat** moves no piles. It looks each round's votes up in the shared copy, or takes them from a rehearsal of the plain count on that copy, if that had the same candidates standing. Recounting for each of hundreds of candidates is slow: on 300,000 ballots it took 2 s for 100 candidates, 11 s for 200 and 50 s for 400.
- **A recount for several seats** is a whole count of its own copy of the piles, with one on each core, since a ballot's value depends on the rounds before. On 300,000 ballots it took 5 s for 100 candidates.

## What's proved, checked and tested
That a count equals one done a ballot at a time isn't proved from end to end. The counting rules and several steps beneath them are, and the joins between those are checked or tested.

### Proved
These hold whenever a count finishes. It isn't proved that every count does.

**The rounds for one seat,** as they're given to the report, and those of every recount:
- Nobody is eliminated while any rival has fewer votes, or once someone has a majority.
- Each tie goes by the method and the lot that were read from the election file, looking at the right earlier rounds. The choice never sees the table.
- A round's transfers are exactly the difference between its figures and the next round's. Only the loser leaves.
- The count stops only at a majority of the active ballots, or when none is active. Whoever has that majority is the winner.
- The withdrawn are in no round, and everyone else is in the first.
- `--each-withdrawn` has one recount for each candidate who hasn't withdrawn, by the same rules and with that candidate out too.

**The rounds for several seats,** as they're given to the report, and those of every recount:
- Whoever has the quota in any round is elected. There are never more winners than seats, nobody wins twice, and nobody who withdrew wins.
- A seat is left unfilled only if everyone who stood is elected, or the first round has no votes.
- The quota is worked out from the first round's votes and the seats that were read from the election file.
- Each round elects just those who are standing and have the quota, and then takes the first of the other steps that applies. Nobody is eliminated while a winner has a surplus, or while a rival who is standing has fewer votes.
- The order of election, the surplus that moves and who is eliminated all go by the declared tie rule.
- A round's transfers are exactly the difference between its figures and the next round's. A winner whose surplus moves keeps just the quota.
- The withdrawn are in no round, and everyone else is in the first. `--each-withdrawn` has one recount for each of those, with that candidate out too and a quota of its own.

Both lists say that the right decisions are made from each round's figures. These parts are only tested:
- That the figures are the ballots' true votes, and include every declared candidate.
- That `seats:` picks the right kind of count, and `--withdraw` the right candidates.
- Which round is said to have settled a tie, and who a `Tied:` line names when there are several seats.

**A ballot's new value** is never more than its old one. After a surplus it's the exact share, cut to five decimals, and after an elimination it's the same. That each ballot is then given that value is only tested.

**The files' figures,** as they're given to the report, add up to the ballots cast and to the valid ones. Each file that was named has its own figures, and reading a later file never changes them. That they're printed beside the right name is only tested.

**The check for changed files** is made after the last file has been read, and the ballots are counted only if it passes. That it looks at every file, and notices a change, is only tested.

**With `--cast`:**
- No report is printed unless that many ballots were read in all, and the check for a cut has passed, with every file included.
- That check passes just when the inputs that it's shown have that many lines between them, and each is empty or ends in a line feed. So given the true number, it refuses ballots that were cut at any byte, in one file or in several. That it's shown the files' own bytes is only tested.

**A ranking** of any length, for any number of candidates, if it has nobody twice:
- The plain parser packs its preferences in order, and two rankings have the same packed form exactly when they agree.
- Striking a name out of it removes just that name, keeps the others in order, and leaves the rankings stored after it alone.

**A short ranking,** which is one that fits in a hash slot, as all do with up to 15 candidates:
- The quick reader, which takes most lines, also packs its preferences in order.
- It splits into its first preference and its later ones without loss.
- When its ballots are put in a batch for the table, they all go under its first preference.
- A search of it for the first preference who is standing finds the right one.
- It never has two slots in a section of the table.
- Adding a batch that has only short rankings to a section gives each just its own ballots.
- Striking a name from a section that has only short rankings merges just the piles that then agree, and loses no ballot.

Each rule about rankings covers one step, given well-formed rankings. That each step is given them, and passes them on to the next, is only tested.

### Checked on every count
If a check fails, it stops with exit code 101 and prints no result.
- Each file's ballots cast equal its lines, which are counted again from its raw bytes. It's proved that this second count is right for the bytes that it's shown, and that reading can't succeed without the check. For a file of over 4 MiB that doesn't change, it's also proved that the check covers the file's whole size, less a real byte-order mark. A line that's dropped and another that's read twice would cancel out.
- The valid and rejected ballots add up to those cast, and in every round, active and exhausted ballots add up to the valid ones. With several seats, it's the candidates' votes, the exhausted and the rounding that add up to them, exactly. It's proved that no figures get past these checks without adding up.
- Votes are transferred only to candidates who are standing.
- The lot has every candidate.
- For one seat, the piles hold exactly the last round's votes. For several, that's checked as each round begins, in recounts too, except that a winner with just the quota has no votes left in the piles.
- With `--each-withdrawn` for one seat, each recount's last round has the votes that a plain walk through the piles gives. The shared copy also has to give every round of the plain count exactly, which covers the rounds that recounts reuse. A recount's other rounds are only checked to add up, so these checks could miss a wrong elimination there, and the wrong winner that followed. `--withdraw` counts by moving the piles, and so gives a second opinion.

### Only tested
- That the votes and transfers, with or without withdrawals, equal those of a count done one ballot at a time. They're compared on generated elections, and through the built program on 500,000 ballots and on untidy files with up to 130 candidates. For several seats, so are the active ballots, the piles and the rounding, and the built program's rounds are compared line by line on 600 close elections and on 800,000 ballots.
- That voters who put one slate first win a seat for each quota that they have. That's tested on small elections, where the rounding never comes to a whole vote.
- That reading many lines at once, on any number of cores, gives what the plain parser does a line at a time, and which ballots that parser rejects.
- That the rounds and the result are the same however the ballots are split among files, and in whatever order those are named. That's compared on generated elections, and through the built program on 800,000 ballots in up to 200 files.
- Each file's number of valid ballots, the file and line that are given for a mistake or a rejected ballot, and refusing a file that's named twice.
- That a smaller file or a pipe is read to its end, and loses only a real byte-order mark from its start.
- That ballots that pass `--cast` get the same report as without it, and which mistake is reported first.
- That ballots files that change are either counted as they all were at one moment or refused, and which of them is named. That's tried at each file operation on a simulated disk, and through the built program on real files, with standard input open in each way.
- That drawn slates take less than four times the processor time of random rankings: on 1,200,000 ballots in [test/slates.py](test/slates.py), and on 8,000,000 in [slow/slates.py](slow/slates.py).
- Packing long rankings in the quick reader, storing and merging them, and adding a batch or striking a section that has any.
- Dealing out a candidate's piles, adding them up into the transfers that are reported, and the number of piles that's printed.
- Making the recounts' copy, and looking votes up in it.
- That reordering the ballots or the table changes neither the eliminations nor the winner.
- Reading the election file and the options, refusing names that look alike, showing what's hidden in a name, and wording the report. Every line of the rounds is compared with a model's, under each tie rule.
