# Notes

## Open questions
None.

## Rules that must always hold
1. No ballot is lost or counted twice: in every round, active and exhausted ballots add up to the valid ballots cast. With several seats, it's the candidates' votes, the exhausted and the rounding that add up to them, exactly.
2. Every round's figures, and the result, equal those of a count done one ballot at a time, in any order.
3. Nobody is eliminated while a rival who is standing has fewer votes. With one seat, nobody wins without a majority of the active ballots.
4. Ties follow the rule declared beforehand, and never depend on the order of the table or of the ballots.
5. A recount with a candidate withdrawn equals a count of the same valid ballots with that name crossed out.
6. Ballots whose remaining preferences agree are in one pile, and no others are in it. With several seats, they also have to have the same holder and value.
7. Every byte of the ballots is read, apart from a byte-order mark at the start of each file.
8. With `--cast` and the true number, ballots that were cut short at any byte, in any of the files, are never counted.
9. Ballots that pass `--cast` get the same report as without it, and as quickly.
10. No ballot gains value.
11. With several seats, whoever reaches the quota is elected. There are never more winners than seats.
12. With no `seats:` line, or with `seats: 1`, the count and its report are those for one seat, and as fast.
13. The rounds and the result are the same however the ballots are split among the files, and in whatever order those are named.
14. The files' figures add up to those in the `Ballots:` line.
15. With one ballots file, the report and the messages have nothing that's meant for several, and the count is no slower for them.
16. The ballots that are counted are those that the files all held at one moment, as far as each file's size, time and identity show.
17. Twice the ballots take about twice the time, however the voters agree.
18. No two candidates differ only in invisible characters, or in the kind or number of spaces between words.

## Other rules
- A flawed ballot is rejected whole, and isn't counted as far as its mistake.
- A name that isn't a candidate's stops the count, so there are no write-ins.
- A withdrawal doesn't mend an invalid ballot, as validity is judged on the ballot as it was cast. `Ann = Bo` and `Bo > Ann > Bo` stay rejected when Bo withdraws.
- For one seat, a majority is more than half of the active ballots, and not of all the valid ones.
- The tie rule is backwards, forwards or lot, each ending in a lot that was drawn before the count. There's no default.
- A count for one seat stops at the first majority, even if several candidates are still standing.
- Candidates go out one at a time, even those with no votes. A dead heat between the last two is settled like any other tie.
- A ballot with two flaws is reported under the first. A name that isn't a candidate's stops the count even on a ballot that's invalid anyway.
- A ballot that ranks only withdrawn candidates is valid, and is exhausted from the first round.
- If no ballot is active in the first round, nobody is elected, even a sole candidate, and the exit code is 0. With several seats, there's then no `Unfilled seats:` line.
- A byte-order mark is dropped only at the start of a file. One further on, as in files that were joined, is part of a name and stops the count.
- Wherever a message gives a name from a ballot, the election file or `--withdraw`, each default-ignorable character in it, and each space but the ordinary one, is written as its code: `"<U+FEFF>Ann"`. That includes direction marks and the line and paragraph separators, but no control character, such as a tab.
- A declared name may have hidden characters, since some scripts need them, and is printed with them. It can't have a line or paragraph separator, or a direction override, embedding or isolate (U+2028 to U+202E, and U+2066 to U+2069).
- Two declared names can't differ only in case, in how an accent is encoded, or in spaces at either end. A name that has only invisible characters and spaces is reported as no name, even if one of them is a refused character.
- Candidates are listed in the order that they were declared, and those in a tie in the lot's order.
- A ballots file, even an empty one, stops the count if it's written over, added to, cut, replaced or removed between its opening and the end of the last file. One on standard input counts as opened once the election file has been read. No change is noticed through a pipe. The election file is read whole at the start, and isn't looked at again.
- `--cast` takes a whole number, 0 or more, without commas. One that doesn't fit in 63 bits is a wrong option too.
- The files are read in the order that they were named, and the first that can't be read, has changed, has an unknown name or repeats an earlier one stops the count. So a change is reported ahead of anything that's wrong with a later file. A change to a file's contents is also reported ahead of an unknown name in it.
- `--cast` is checked once every file has been read, and found unchanged. More or fewer ballots than that are reported first, with no file's name if there are several, and then the first file whose last line has no line feed.
- A file with ballots in it that's named twice is a wrong option, even by another path, through a link or on standard input, and even if something else has read part of it there. Two files that only have the same contents are both counted.
- A `Rejected:` line gives the first such ballot in the first file that has one.
- The report writes a control character, a direction mark or a byte that isn't UTF-8 in a file's name as an escape, as messages do, so a name can't add a line to it.
- An input that's empty, or has only a byte-order mark, has no last line, and so passes `--cast 0`.
- `seats:` takes digits alone, with no sign or commas, and may be more than there are candidates. As with `--cast`, a number that doesn't fit in 63 bits is refused.
- Ballots that rank only withdrawn candidates don't count towards the quota, so each recount has its own.
- A winner whose surplus is waiting keeps those ballots, which stay active, and gets no more.
- A surplus is shared among all of the winner's ballots, including those with no later preference, whose share is exhausted.
- A `Tied:` line comes before a surplus or an elimination, and never before an election, though the tie rule orders those too.
- Nothing is printed unless the whole count has succeeded.
