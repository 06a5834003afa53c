# Notes

## Open questions
SPEC.md leaves these to the union's own rules. Each has the answer that the program gives today.
- **Which ballots are invalid?** One that's blank, ranks a candidate twice or ranks two candidates equally is rejected whole. Some rule books count such a ballot as far as its mistake, which can change a close result.
- **Is a name that isn't a candidate's a spoiled ballot?** No: it stops the count. It more likely means a misspelling or the wrong file, and setting those ballots aside could elect the wrong person. So there are no write-ins.
- **Does a withdrawal mend an invalid ballot?** No: `Ann = Bo` and `Bo > Ann > Bo` stay rejected when Bo withdraws, though crossing Bo out by hand would leave a vote for Ann. That can change who wins.
- **Should the number of ballots be declared?** It isn't, so a file that was cut short before the count, or a pipe whose writer died, is counted as far as it goes, even if its last ballot has lost preferences. Compare "cast" with the number received.
- **What wins?** More than half of the ballots that are still active, and not of all the valid ones.
- **Which tie rules may be declared?** Backwards, forwards or lot, each ending in a lot that was drawn before the count. There's no default.

## Rules that must always hold
1. No ballot is lost or counted twice: in every round, active and exhausted ballots add up to the valid ballots cast.
2. Every round's figures, and the result, equal those of a count done one ballot at a time.
3. Nobody is eliminated while a rival has fewer votes, and nobody wins without a majority of the active ballots.
4. Ties follow the rule declared beforehand, and never depend on the order of the table or of the ballots.
5. A recount with a candidate withdrawn equals a count of the same valid ballots with that name crossed out.
6. Ballots whose remaining preferences agree are in one pile, and no others are in it.

## Other rules
- The count stops at the first majority, even if several candidates are still standing.
- Candidates go out one at a time, even those with no votes. A dead heat between the last two is settled like any other tie.
- A ballot with two flaws is reported under the first. A name that isn't a candidate's stops the count even on a ballot that's invalid anyway.
- A ballot that ranks only withdrawn candidates is valid, and is exhausted from the first round.
- If no ballot is active in the first round, nobody is elected, even a sole candidate, and the exit code is 0.
- A byte-order mark is dropped only at the start of a file. One further on, as in files that were joined, is part of a name and stops the count.
- Two declared names can't differ only in case, or in how an accent is encoded.
- Candidates are listed in the order that they were declared, and those in a tie in the lot's order.
- A ballots file that's written over, added to or cut while it's read stops the count. That's judged by its size and modification time, so it isn't noticed through a pipe, or on standard input that something else has begun to read.
- Nothing is printed unless the whole count has succeeded.
