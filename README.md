# pilecount

pilecount counts a ranked-choice election, such as a trade union's leadership ballot, for one seat or for several. You give it a file that declares the election, and one or more files of ballots. It prints every round's votes and transfers, and who is elected. It can also recount as if a candidate had withdrawn.

## Running a count
All of these commands run from the project's top. First build the program:

    stet build -o tmp/pilecount

Then give it the [election file](#the-election-file), the [ballots file](#the-ballots-files) and the number of ballots that were received:

    tmp/pilecount example/election.txt example/ballots.txt --cast 21

It prints [example/report.txt](example/report.txt), which ends as follows. A ballot is *active* while it ranks someone who is still standing, and *exhausted* after that. A *pile* is all the active ballots whose remaining preferences agree.

    Round 2: 20 active ballots in 8 piles, 11 to win
      Ann Lee       7
      Bo Chen       7
      Cy Diaz       6
      (exhausted)   0
      (valid)      20
    Eliminated: Cy Diaz
      to Bo Chen   5
      (exhausted)  1

    Round 3: 19 active ballots in 4 piles, 10 to win
      Ann Lee       7
      Bo Chen      12
      (exhausted)   1
      (valid)      20

    Elected: Bo Chen

If the ballots come in **several files,** name them all, and they're counted as one election:

    tmp/pilecount example/election.txt example/north.txt example/south.txt --cast 21

The report then has a line for each file, to check against that branch's return:

    Ballots: 21 cast, 20 valid
      example/north.txt: 12 cast, 11 valid
      example/south.txt: 9 cast, 9 valid
    Rejected: 1 with candidates ranked equally (first on line 8 of example/north.txt)

For **several seats,** the election file has a line such as `seats: 3`:

    tmp/pilecount example/committee.txt example/committee-ballots.txt --cast 20

Here 11 ballots say `Ann > Amy > Abe` and 9 say `Bob > Bea`. Ann, Bob and Amy are elected, and this is the first round:

    Round 1: 20 active ballots in 2 piles, 6 to win
      Ann          11.00000
      Amy           0.00000
      Abe           0.00000
      Bob           9.00000
      Bea           0.00000
      (exhausted)   0.00000
      (rounding)    0.00000
      (valid)      20.00000
    Reached the quota: Ann
    Reached the quota: Bob
    Surplus: Ann, 5.00000 of 11.00000
      to Amy      4.99994
      (rounding)  0.00006

To **recount** as if a candidate hadn't stood, add `--withdraw`, which can be repeated:

    tmp/pilecount example/election.txt example/ballots.txt --cast 21 --withdraw "Bo Chen"

`--each-withdrawn` recounts without each candidate in turn. This example also reads the ballots from standard input, which is named `-`:

    tmp/pilecount example/election.txt - --cast 21 --each-withdrawn < example/ballots.txt

The usual report is followed by who would win. With several seats, each row has the winners in order of election.

    If withdrawn  Elected
    Ann Lee       Bo Chen
    Bo Chen       Cy Diaz
    Cy Diaz       Bo Chen
    Di Okoro      Bo Chen

| Exit code | Meaning |
|-|-|
| 0 | The count finished. |
| 1 | A file has a mistake, or the ballots don't pass `--cast`. |
| 2 | An option is wrong, a file can't be read, or a ballots file [changed](#files-that-change). |
| 3 | Some of the output was lost. |
| 101 | One of the program's [checks on itself](#checked-on-every-count) failed, so it printed no result. |

## What a returning officer can rely on
- **It's proved that each round's decisions follow the rules,** given that round's figures. Nobody is eliminated while a rival has fewer votes, ties go by the declared rule, and whoever has a majority or the quota is elected. A proof covers every count that finishes, but it isn't proved that every count does.
- **Every count checks that its ballots add up.** Each line of a file has to be a valid or a rejected ballot, and each round has to account for all of the valid ones. Otherwise no result is printed.
- **It's only tested that the figures are the ballots' true votes.** They match a separate count, done one ballot at a time, on generated elections of up to 800,000 ballots. Reading the election file and wording the report are only tested too.

**Give `--cast N` for any real count,** where N is the number of ballots that were received, valid and rejected, in all the files together. The count then stops if there are more or fewer, or if any file's last line doesn't end in a line feed, as it may have been cut short. Otherwise the report is the same. If `--cast` is given more than once, the last is the one that counts.

Without `--cast`, a copy or a pipe that has lost its end is counted as far as it goes, and can elect the wrong person. Even with it, these can go unnoticed:
- The last ballot was cut short, and an editor or a filter has since added a line feed.
- A stray empty line, which counts as a ballot, hides the loss of another ballot.
- A copy of a file is given in place of one that has as many ballots.
- The election file was cut short, as when a last line of `seats: 12` becomes `seats: 1`.

## The election file
Write it before the vote. It declares the candidates, the tie rule and a lot that ranks every candidate. There's one seat unless a `seats:` line gives more, and a line that begins with `#` is a comment.

    # Election of the general secretary
    candidate: Ann Lee
    candidate: Bo Chen
    candidate: Cy Diaz
    candidate: Di Okoro

    ties: backwards
    lot: Cy Diaz > Ann Lee > Di Okoro > Bo Chen

| `ties:` | Of those who are tied for the fewest votes, out goes |
|-|-|
| `backwards` | whoever had the fewest in the round before, and if that's a tie too, in the one before that, and so on |
| `forwards` | whoever had the fewest in the first round, and then in the second, and so on |
| `lot` | whoever is last in the lot |

The lot also settles a tie that no round separates. Where several seats call for the strongest of some equals, the rule is turned round: it's whoever had the most in that round, or is first in the lot.

A name can't have `>`, `=`, a control character or a direction override. It may have invisible characters, including the direction marks U+200E, U+200F and U+061C, and is printed as it was declared. No two names may differ only in case, in invisible (default-ignorable) characters, or in the kind or number of spaces between words. U+FEFF at a file's start is always a byte-order mark, so no name should begin with it.

## The ballots files
Each line is one ballot, with the first preference first, as in `Ann Lee > Bo Chen`. It needn't rank everyone, and a skipped rank (`Ann Lee > > Bo Chen`) is passed over. A ballot is rejected, and reported, if it's blank, ranks someone twice or has equal ranks (`Ann Lee = Bo Chen`). Names have to be spelled exactly as they were declared, and any other name stops the count. The message writes an invisible character or an unusual space as its code, as in `"<U+FEFF>Ann Lee"`.

Each file may begin with a byte-order mark, or be empty, and one of them may be `-`. A file's last ballot ends where the file does, and needs a line feed only with `--cast`. Lines are numbered from 1 in each file. If several files have a mistake or can't be read, the one that was named first is reported. A file with ballots in it can't be named twice, even by another path, but a copy of it is counted like any other file.

### Files that change
The ballots that are counted are those that the files all held at one moment, as far as each file's size, modification time and identity show. Once all of them have been read, any that was changed, replaced or removed after it was opened stops the count, ahead of `--cast`'s checks. The first such file is named.

That includes a file on standard input, by `<` or `<>`, but not what comes through a pipe. Standard input has two limits:
- Its name isn't known, so it's only seen to be replaced or removed once it has no name left. Moving it aside, as `sed -i.bak` does, isn't noticed.
- If it's open for writing too, or has been partly read, it takes /dev/stdin to tell it from a pipe. That has only been tried on Linux.

## How the votes are counted
For one seat, each round eliminates the weakest candidate, whose ballots move on to their next preferences. The first to hold more than half of the active ballots is elected.

Two or more seats are shared in proportion, by transferable vote. The quota is the first round's active ballots divided by one more than the seats, rounded down, plus 1. Every ballot begins with a value of 1. Each round shows its figures, and then:

1. Everyone standing who has the quota is elected, strongest first.
2. If the seats are full, the count ends. If no more stand than there are seats left, they're all elected, and it ends.
3. Otherwise the winner with the largest surplus keeps just the quota, and all of that winner's ballots move on. Each one's value is multiplied by the surplus, divided by the winner's votes, and then cut to five decimals. What the cuts lose is shown as `(rounding)`.
4. If there's no surplus, the weakest is eliminated, and those ballots move on at their values.

In such a count, a ballot is active, even at value 0, until it's exhausted or its holder is elected with no surplus. A pile is the active ballots that have the same holder, value and later preferences among those who are standing. The report ends with the winners in order of election, and `Unfilled seats:` if too few stood. Each recount has its own quota.

Rounding can cost a slate with barely enough votes a seat. With 600,000 ballots for a slate of three and 199,999 for one rival, the slate has exactly three quotas, but the cuts take 8 votes, and the rival wins the third seat.

## Speed
Most counts take less than a second. These were timed on one four-core machine with AVX-512, with the files already in memory. A count takes about 40% longer without AVX-512, and took twice as long when the machine, which is shared, was busy.

| Ballots | Count | With `--each-withdrawn` |
|-|-|-|
| 8,000,000 for 20 candidates, in 1,030,000 piles (730 MB) | 0.20 s, in 34 MB | 0.23 s, in 39 MB |
| 900,000 that rank all of 24 candidates, all different (333 MB) | 0.26 s, in 49 MB | 0.35 s, in 54 MB |
| 200 files of 4,000 for 20 candidates (82 MB) | 0.08 s, in 16 MB | 0.12 s, in 17 MB |
| 200 files of 4,000 that rank all of 20 candidates, all different (251 MB) | 0.25 s, in 46 MB | 0.26 s, in 47 MB |
| Five seats: 800,000 for 20 candidates, in 220,000 piles (82 MB) | 0.02 s, in 15 MB | 0.11 s, in 46 MB |
| Five seats: 800,000 that rank all of 20 candidates, all different (254 MB) | 0.14 s, in 46 MB | 1.4 s, in 181 MB |

Some elections take longer:
- **`--each-withdrawn` is slow for a large council,** since each recount for several seats is a whole count. On 300,000 ballots it took 5 s for 100 candidates. On as many varied ones it took 11 s for 30 seats and 60 candidates, 45 s for 60 and 100, and 74 s for 100 and 200, though each plain count took under a second. With rankings of up to 200 names, the last took about five minutes.
- **It's also slow for one seat with hundreds of candidates.** On 300,000 ballots it took 2 s for 100 candidates, 11 s for 200 and 50 s for 400.
- **A plain count of 2,000 candidates takes over a second,** since every round visits every pile.
- **Slates take up to about twice as long as random rankings,** since all of a slate's ballots move at each of its surpluses. Five seats on 8,000,000 that rank all of 15 candidates took 1.7 s and 280 MB with one slate first, against 1.5 s and 150 MB with none.
- **Reading is quickest** with up to 127 candidates, names of up to 61 bytes, and ranks separated by ` > ` or `>`. Any other line goes to a plain parser, which is several times slower.

## For programmers
Identical rankings are merged into piles in a flat hash table, which has a section for each first preference. When a candidate drops out, the piles that had that name are rehashed, and merge further. A *short* ranking, which fits in 63 bits, is kept in its hash slot. That's any ranking of up to 15 candidates, or 12 preferences among up to 31. Longer ones go in a side array.

Start at [src/main.stet](src/main.stet). It calls `election` and `intake` to read the files, `outcome` to count them, and `report` to word the result. The tests in [src/end_to_end](src/end_to_end) run the whole command on a simulated machine, and the scripts in [test](test) run the built program. To check a change, run `stet prove --thorough` and `stet test --thorough --scripts`. Those leave out the scripts in [slow](slow), which take minutes on 8,000,000 ballots. For the table of times, [slow/leadership.py](slow/leadership.py) makes the first row's file, [test/branches.py](test/branches.py) files like the third's, and [test/seats.py](test/seats.py) the fifth's.

### Proved
- **The rounds** that are given to the report, and those of every recount, make just the decisions that the [rules](#how-the-votes-are-counted) and the tie rule call for, given their figures. The transfers are exactly the difference between one round and the next. The withdrawn are in no round, everyone else is in the first, and a list of recounts has one for each of those.
- **The winners** of several seats are all different, and never outnumber the seats. A seat is left unfilled only if everyone who stood is elected, or the first round has no votes.
- **The formula for a ballot's new value** gives the exact share, cut to five decimals, and never more than the old value.
- **The files' figures** add up to the totals, and reading a later file never changes an earlier one's. The ballots are counted only if the check for changed files passes after the last has been read.
- **With `--cast`,** no report is printed unless that many ballots were read, and every file passed the check for a cut. Given the true number and the files' own bytes, that check refuses a cut at any byte.
- **A ranking** is packed in order by the plain parser, and two have the same packed form just when they agree. Striking a name from one removes only that name.
- **A short ranking** is also packed in order by the quick reader, goes under its first preference and never has two slots, and a search of it finds the first preference who is standing. Where all rankings are short, adding to a section or striking a name from it merges just the piles that agree, and loses no ballot.

Each proof about rankings covers one step, given well-formed rankings. So it isn't proved from end to end that a count equals one done a ballot at a time.

### Checked on every count
- Each file's ballots equal its lines, which are counted again from its raw bytes. It's proved that this second count is right and can't be skipped, and that it covers the whole of an unchanged file of over 4 MiB. A line that's dropped and another that's read twice would cancel out.
- The valid and rejected ballots add up to those cast, and each round's figures add up to the valid ones, exactly. It's proved that no figures get past these checks without adding up.
- Votes go only to candidates who are standing, and the lot has every candidate.
- The piles hold the votes that are reported: in the last round for one seat, and in every round for several.
- With `--each-withdrawn` for one seat, recounts look their votes up in a shared copy of the piles. That copy has to give every round of the plain count, and each recount's last round has to match the piles. A recount's other rounds are only checked to add up, so a wrong elimination there, and the wrong winner that followed, could be missed. `--withdraw` moves the piles themselves, and so gives a second opinion.

### Only tested
- Slow models check that every declared candidate's votes and transfers, the ballots' values, the rounding and the number of piles are right, with or without withdrawals. That covers the joins between the proved steps, the storing and merging of long rankings, and the recounts' copy.
- Tests check that the result doesn't depend on the order of the ballots, the table or the files, or on how the ballots are split among files.
- A slate wins a seat for each quota that it has, in small elections where the rounding never comes to a whole vote. Slates take less than four times the processor time of random rankings.
- The rest of reading is only tested. That includes which ballots are rejected, each file's number of valid ones, that the quick reader agrees with the plain parser, that a small file or a pipe is read to its end, and that `--cast`'s check is shown the files' own bytes.
- So are noticing a file that has changed or is named twice, refusing names that look alike, and which failure is reported first.
- So are the election file and the options, including that `seats:` picks the right kind of count and `--withdraw` the right candidates.
- So is the wording of the report and the messages, including files' names, line numbers, who is said to be tied and which round is said to have settled it.
