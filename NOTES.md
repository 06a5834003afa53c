# Notes

## Open questions
SPEC.md leaves these to the union's own rules. Each has the answer that the program gives today.
- **Which ballots are invalid?** One that's blank, ranks a candidate twice or ranks two candidates equally is rejected whole. Some rule books count such a ballot as far as its mistake, which can change a close result.
- **Is a name that isn't a candidate's a spoiled ballot?** No: it stops the count. It more likely means a misspelling or the wrong file, and setting those ballots aside could elect the wrong person. So there are no write-ins.
- **What wins?** More than half of the ballots that are still active, and not of all the valid ones.
- **Which tie rules may be declared?** Backwards, forwards or lot, each ending in a lot that was drawn before the count. There's no default.

## Rules that must always hold
1. No ballot is lost or counted twice: in every round, active and exhausted ballots add up to the valid ballots cast.
2. Every round's figures, and the result, equal those of a count done one ballot at a time.
3. Nobody is eliminated while a rival has fewer votes, and nobody wins without a majority of the active ballots.
4. Ties follow the rule declared beforehand, and never depend on the order of the table or of the ballots.
5. A recount with a candidate withdrawn equals a count of the same ballots with that name crossed out.
6. Ballots whose remaining preferences agree are in one pile, and no others are in it.
