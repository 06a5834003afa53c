# Notes

## Open questions
None.

## Rules that must always hold
1. No ballot is lost or counted twice. Every byte of each file is read, apart from a byte-order mark at its start, and the files' figures add up to those in the `Ballots:` line. In every round, the active and exhausted ballots add up to the valid ones. With several seats, it's the candidates' votes, the exhausted and the rounding that add up to them, exactly.
2. Every round, and the result, equal those of a count done one ballot at a time, with ties settled by the rule declared beforehand. So they never depend on the order of the table, the ballots or the files, or on how the ballots are split among the files.
3. Nobody is eliminated while a rival who is standing has fewer votes.
4. With one seat, nobody wins without a majority of the active ballots. With several, whoever reaches the quota is elected, and there are never more winners than seats.
5. No ballot gains value.
6. A recount with a candidate withdrawn equals a count of the same valid ballots with that name crossed out.
7. Ballots whose remaining preferences agree are in one pile, and no others are in it. With several seats, they also have to have the same holder and value.
8. With `--cast` and the true number, ballots that were cut short at any byte, in any of the files, are never counted.
9. The ballots that are counted are those that the files all held at one moment, as far as each file's size, time and identity show.
10. Twice the ballots take about twice the time, however the voters agree.
11. No two candidates differ only in invisible characters, or in the kind or number of spaces between words.

## Other rules

### Ballots
- A flawed ballot is rejected whole, and one with two flaws is reported under the first. An unknown name stops the count even on such a ballot.
- A withdrawal doesn't mend an invalid ballot. `Ann = Bo` and `Bo > Ann > Bo` stay rejected when Bo withdraws.
- A ballot that ranks only withdrawn candidates is valid. It's exhausted from the first round, and doesn't count towards the quota.
- A `Rejected:` line gives the first such ballot in the first file that has one.

### The count
- Candidates go out one at a time, even those with no votes. A dead heat between the last two is settled like any other tie.
- If no ballot is active in the first round, nobody is elected, even a sole candidate, and the exit code is 0. With several seats, there's then no `Unfilled seats:` line.
- A winner whose surplus is waiting gets no more ballots. When it moves, the share of those with no later preference is exhausted.
- A `Tied:` line comes before a surplus or an elimination, and never before an election, though the tie rule orders those too.
- Candidates are listed in the order that they were declared, and those in a tie in the lot's order.

### Names
- A declared name can't have a line or paragraph separator, or a direction override, embedding or isolate (U+2028 to U+202E, and U+2066 to U+2069).
- Two declared names can't differ only in how an accent is encoded, or in spaces at either end. A name that has only invisible characters and spaces is reported as no name, even if one of them is a refused character.
- Every message that gives a name from a ballot, the election file or `--withdraw` writes its hidden characters as codes. That includes direction marks and the line and paragraph separators, but no control character, such as a tab.
- A byte-order mark that isn't at a file's start, as in files that were joined, is part of a name and stops the count.

### Files and options
- Even an empty ballots file stops the count if it changes. One on standard input counts as opened once the election file has been read. The election file is read whole at the start, and isn't looked at again.
- The first file that can't be read, has changed, has an unknown name or repeats an earlier one stops the count. So a change is reported ahead of anything that's wrong with a later file. A change to a file's contents is also reported ahead of an unknown name in it.
- Naming a file with ballots in it twice is a wrong option, even through a link or on standard input, and even if something else has read part of it there.
- The report writes a control character, a direction mark or a byte that isn't UTF-8 in a file's name as an escape, as messages do, so a name can't add a line to it.
- `--cast` first reports a wrong number of ballots, with no file's name if there are several, and then the first file whose last line has no line feed. A file that's empty, or has only a byte-order mark, has no last line.
- `--cast` takes a whole number, 0 or more, without commas. `seats:` takes digits alone, and may be more than there are candidates. Both refuse a number that doesn't fit in 63 bits.
- The tie rule and the lot have no default.
- Nothing is printed unless the whole count has succeeded.
