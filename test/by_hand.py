"""The counts for one seat and for several, as they would be done by hand, a ballot at a time."""

ONE = 100_000  # a whole vote, in units of the fifth decimal


def count_one_seat(names, ballots, withdrawn):
    """Returns the report's rows of figures and its decisions, each as a label and a value.

    Ties go backwards, and the lot is in the order of the names.
    """
    held = {name: [] for name in names if name not in withdrawn}
    history = {name: [] for name in held}

    def deal(some_ballots):
        for ballot in some_ballots:
            for name in ballot:
                if name in held:
                    held[name].append(ballot)
                    break

    deal(ballots)
    lines = []
    while True:
        votes = {name: len(pile) for name, pile in held.items()}
        active = sum(votes.values())
        lines += [*votes.items(), ("(exhausted)", len(ballots) - active), ("(valid)", len(ballots))]
        for name, n in votes.items():
            if 2 * n > active:
                return lines + [("Elected", name)]
            history[name].insert(0, n)

        loser = min(held, key=lambda name: (history[name], -names.index(name)))
        deal(held.pop(loser))
        moves = [(f"to {name}", len(pile) - votes[name]) for name, pile in held.items()]
        moves.append(("(exhausted)", votes[loser] - sum(n for _, n in moves)))
        lines += [("Eliminated", loser), *(move for move in moves if move[1] > 0)]


def shown(units):
    return f"{units // ONE:,}.{units % ONE:05}"


def counted(n, noun):
    return f"{n:,} {noun}" + "s" * (n != 1)


def count_several_seats(names, ballots, seats, method, lot, withdrawn):
    """Returns the report's lines from the first round on, with no padding, and the winners."""
    standing = [name for name in names if name not in withdrawn]
    held = {name: [] for name in standing}
    kept, winners, history, lines = {}, [], [], []
    lost = {"(exhausted)": 0, "(rounding)": 0}

    def deal(valued_ballots):
        moves = {**{f"to {name}": 0 for name in standing}, "(exhausted)": 0}
        for ballot, value in valued_ballots:
            to = next((name for name in ballot if name in standing), None)
            if to:
                held[to].append((ballot, value))
            moves[f"to {to}" if to else "(exhausted)"] += value
        lost["(exhausted)"] += moves["(exhausted)"]
        return moves

    def looked_at():
        earlier = list(range(len(history) - 1))
        return [len(earlier)] + {"backwards": earlier[::-1], "forwards": earlier, "lot": []}[method]

    def strongest_first(some):
        return sorted(some, key=lambda name: (
            [-history[at][name] for at in looked_at()], lot.index(name)))

    def tie_lines(chosen, among):
        tied = [name for name in lot if name in among and votes[name] == votes[chosen]]
        if len(tied) == 1:
            return []
        left, how = tied, "the lot"
        for at in looked_at():
            left = [name for name in left if history[at][name] == history[at][chosen]]
            if len(left) == 1:
                how = f"round {at + 1}"
                break
        return [f"Tied: {' = '.join(tied)}, settled by {how}"]

    deal((ballot, ONE) for ballot in ballots)
    quota = (sum(map(len, held.values())) // (seats + 1) + 1) * ONE
    while True:
        votes = {name: kept.get(name) or sum(value for _, value in held[name])
                 for name in names if name in standing or name in winners}
        history.append(votes)
        assert sum(votes.values()) + sum(lost.values()) == len(ballots) * ONE
        active, stands = sum(map(len, held.values())), set(standing).__contains__
        piles = sum(len({(value, *filter(stands, ballot)) for ballot, value in set(its_ballots)})
                    for its_ballots in held.values())
        lines.append(f"Round {len(history)}: {counted(active, 'active ballot')}"
                     f" in {counted(piles, 'pile')}, {quota // ONE:,} to win")
        rows = {**votes, **lost, "(valid)": len(ballots) * ONE}
        lines += [f"{label} {shown(units)}" for label, units in rows.items()]
        if len(history) == 1 and active == 0:
            return lines + ["No winner: no ballot ranks a candidate who is standing"], []

        for name in strongest_first(name for name in standing if votes[name] >= quota):
            lines.append(f"Reached the quota: {name}")
            winners.append(name)
            standing.remove(name)
            if votes[name] == quota:
                kept[name] = quota
                del held[name]
        if len(winners) == seats:
            break
        if len(standing) <= seats - len(winners):
            for name in strongest_first(standing):
                lines.append(f"Elected without the quota: {name}")
                winners.append(name)
            break

        if over := [name for name in winners if votes[name] > quota]:
            name = strongest_first(over)[0]
            surplus, kept[name] = votes[name] - quota, quota
            lines += tie_lines(name, over)
            lines.append(f"Surplus: {name}, {shown(surplus)} of {shown(votes[name])}")
            moves = deal((ballot, value * surplus // votes[name])
                         for ballot, value in held.pop(name))
            moves["(rounding)"] = surplus - sum(moves.values())
            lost["(rounding)"] += moves["(rounding)"]
        else:
            name = strongest_first(standing)[-1]
            lines += [*tie_lines(name, standing), f"Eliminated: {name}"]
            standing.remove(name)
            moves = deal(held.pop(name))
        lines += [f"{label} {shown(units)}" for label, units in moves.items() if units > 0]

    lines += [f"Elected: {name}" for name in winners]
    return lines + [f"Unfilled seats: {seats - len(winners)}"] * (len(winners) < seats), winners
