#!/usr/bin/env python3
"""Runs the built program, $PROGRAM, for several seats: on small close elections, and a large one.

Everything that it prints is compared with a count that moves one ballot at a time.
"""
import random
import re

import program
import samples

ONE = 100_000  # a whole vote, in units of the fifth decimal


def shown(units):
    return f"{units // ONE:,}.{units % ONE:05}"


def counted(n, noun):
    return f"{n:,} {noun}" + "s" * (n != 1)


def count(names, ballots, seats, method, lot, withdrawn):
    """Returns the report's lines from the first round on, with no padding, and the winners."""
    standing = [name for name in names if name not in withdrawn]
    held = {name: [] for name in standing}
    kept, winners, history, lines = {}, [], [], []
    lost = {"(exhausted)": 0, "(rounding)": 0}

    def deal(valued_ballots):
        moves = {**{f"to {name}": 0 for name in standing}, "(exhausted)": 0}
        for ballot, value in valued_ballots:
            to = next((name for name in ballot if name in standing), None)
            if to:
                held[to].append((ballot, value))
            moves[f"to {to}" if to else "(exhausted)"] += value
        lost["(exhausted)"] += moves["(exhausted)"]
        return moves

    def looked_at():
        earlier = list(range(len(history) - 1))
        return [len(earlier)] + {"backwards": earlier[::-1], "forwards": earlier, "lot": []}[method]

    def strongest_first(some):
        return sorted(some, key=lambda name: (
            [-history[at][name] for at in looked_at()], lot.index(name)))

    def tie_lines(chosen, among):
        tied = [name for name in lot if name in among and votes[name] == votes[chosen]]
        if len(tied) == 1:
            return []
        left, how = tied, "the lot"
        for at in looked_at():
            left = [name for name in left if history[at][name] == history[at][chosen]]
            if len(left) == 1:
                how = f"round {at + 1}"
                break
        return [f"Tied: {' = '.join(tied)}, settled by {how}"]

    deal((ballot, ONE) for ballot in ballots)
    quota = (sum(map(len, held.values())) // (seats + 1) + 1) * ONE
    while True:
        votes = {name: kept.get(name) or sum(value for _, value in held[name])
                 for name in names if name in standing or name in winners}
        history.append(votes)
        assert sum(votes.values()) + sum(lost.values()) == len(ballots) * ONE
        active, stands = sum(map(len, held.values())), set(standing).__contains__
        piles = sum(len({(value, *filter(stands, ballot)) for ballot, value in set(its_ballots)})
                    for its_ballots in held.values())
        lines.append(f"Round {len(history)}: {counted(active, 'active ballot')}"
                     f" in {counted(piles, 'pile')}, {quota // ONE:,} to win")
        rows = {**votes, **lost, "(valid)": len(ballots) * ONE}
        lines += [f"{label} {shown(units)}" for label, units in rows.items()]
        if len(history) == 1 and active == 0:
            return lines + ["No winner: no ballot ranks a candidate who is standing"], []

        for name in strongest_first(name for name in standing if votes[name] >= quota):
            lines.append(f"Reached the quota: {name}")
            winners.append(name)
            standing.remove(name)
            if votes[name] == quota:
                kept[name] = quota
                del held[name]
        if len(winners) == seats:
            break
        if len(standing) <= seats - len(winners):
            for name in strongest_first(standing):
                lines.append(f"Elected without the quota: {name}")
                winners.append(name)
            break

        if over := [name for name in winners if votes[name] > quota]:
            name = strongest_first(over)[0]
            surplus, kept[name] = votes[name] - quota, quota
            lines += tie_lines(name, over)
            lines.append(f"Surplus: {name}, {shown(surplus)} of {shown(votes[name])}")
            moves = deal((ballot, value * surplus // votes[name])
                         for ballot, value in held.pop(name))
            moves["(rounding)"] = surplus - sum(moves.values())
            lost["(rounding)"] += moves["(rounding)"]
        else:
            name = strongest_first(standing)[-1]
            lines += [*tie_lines(name, standing), f"Eliminated: {name}"]
            standing.remove(name)
            moves = deal(held.pop(name))
        lines += [f"{label} {shown(units)}" for label, units in moves.items() if units > 0]

    lines += [f"Elected: {name}" for name in winners]
    return lines + [f"Unfilled seats: {seats - len(winners)}"] * (len(winners) < seats), winners


def write_files(names, ballots, seats, method, lot):
    program.write_election(names, seats, method, lot)
    program.write_ballots(map(" > ".join, ballots))


def lines_in(printed):
    lines = printed[printed.index("Round 1:"):].splitlines()
    return [" ".join(line.split()) for line in lines if line]


def winners_in(printed):
    return re.findall("^Elected: (.+)", printed, re.M)


def recount_lines(winners_without):
    return ["If withdrawn Elected"] + [f"{name} {' > '.join(winners) or '(nobody)'}"
                                       for name, winners in winners_without.items()]


def check_close_elections():
    """A few kinds of ballot, each cast a few times, make ties and exact quotas common."""
    rng, seen = random.Random(1), ""
    for _ in range(600):
        names = [f"C{n}" for n in range(rng.choice([2, 4, 5, 6, 7, 9, 18]))]
        ballots = []
        for _ in range(rng.randrange(2 * len(names))):
            ballots += [tuple(rng.sample(names, rng.randint(1, len(names))))] * rng.randint(1, 4)
        rng.shuffle(ballots)
        method = rng.choice(["backwards", "forwards", "lot"])
        election = (names, ballots, rng.randint(2, 5), method, rng.sample(names, len(names)))
        withdrawn = rng.sample(names, rng.choice([0, 0, 1, 2]))
        write_files(*election)
        options = ["--each-withdrawn", *(f"--withdraw={name}" for name in withdrawn)]
        printed = program.report("ballots.txt", *options)
        recounts = {name: count(*election, withdrawn + [name])[1]
                    for name in names if name not in withdrawn}
        expected = count(*election, withdrawn)[0] + recount_lines(recounts)
        assert lines_in(printed) == expected, (election, withdrawn)
        seen += printed

    for rare in [r"by round \d+\nSurplus", r"by the lot\nSurplus", r"by round \d+\nEliminated",
                 "No winner", "Unfilled seats", "without the quota"]:
        assert re.search(rare, seen), rare


def check_large_election():
    """Half of the 800,000 voters follow one of four slates, and the rest go their own way."""
    rng = random.Random(1)
    names = samples.names(20)
    slates = rng.choices([rng.sample(names, len(names)) for _ in range(4)], [9, 5, 3, 1], k=400_000)
    lengths = [1, 2, 3, 3, 4, 5, 8, 13, 20]
    ballots = [tuple(slate[:rng.choice(lengths)]) for slate in slates]
    ballots += [tuple(rng.sample(names, rng.choice(lengths))) for _ in slates]
    rng.shuffle(ballots)
    election = (names, ballots, 5, "backwards", names)
    write_files(*election)
    expected = count(*election, [])[0]
    assert lines_in(program.timed_report("ballots.txt", "--cast", "800000")) == expected

    # Twenty more counts by hand would take minutes, so the recounts are compared with --withdraw.
    recounts = {name: winners_in(program.report("ballots.txt", "--withdraw", name))
                for name in names}
    printed = program.timed_report("ballots.txt", "--each-withdrawn")
    assert lines_in(printed) == expected + recount_lines(recounts)


check_close_elections()
check_large_election()
