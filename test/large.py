#!/usr/bin/env python3
"""Runs the built program, $PROGRAM, on half a million ballots for 24 candidates.

Everything that it prints is compared with a count that moves one ballot at a time.
"""
import os
import random
import re
import subprocess
import time

BALLOT_COUNT = 500_000
NAMES = [f"{first} {last}" for first in ["Ann", "Bo", "Christopher", "Zoë"]
         for last in ["Lee", "Diaz", "Okoro", "Nowak", "Fitzgerald", "van der Berg"]]


def make_ballots():
    """A third of the voters follow a slate, a third vary one, and the rest go their own way."""
    rng = random.Random(1)
    slates = [rng.sample(NAMES, len(NAMES)) for _ in range(12)]
    for number in range(BALLOT_COUNT):
        length = rng.choice([1, 2, 3, 3, 4, 5, 8, 13, 24])
        if number % 3 == 0:
            yield rng.sample(NAMES, length)
            continue
        ballot = rng.choice(slates)[:length]
        if number % 3 == 1:
            a, b = rng.randrange(length), rng.randrange(length)
            ballot[a], ballot[b] = ballot[b], ballot[a]
        yield ballot


def count(ballots, withdrawn):
    """Returns the report's rows of figures and its decisions, each as a label and a value."""
    held = {name: [] for name in NAMES if name not in withdrawn}
    history = {name: [] for name in held}

    def deal(some_ballots):
        for ballot in some_ballots:
            for name in ballot:
                if name in held:
                    held[name].append(ballot)
                    break

    deal(ballots)
    lines = []
    while True:
        votes = {name: len(pile) for name, pile in held.items()}
        active = sum(votes.values())
        lines += [*votes.items(), ("(exhausted)", len(ballots) - active), ("(valid)", len(ballots))]
        for name, n in votes.items():
            if 2 * n > active:
                return lines + [("Elected", name)]
            history[name].insert(0, n)

        loser = min(held, key=lambda name: (history[name], -NAMES.index(name)))
        deal(held.pop(loser))
        moves = [(f"to {name}", len(pile) - votes[name]) for name, pile in held.items()]
        moves.append(("(exhausted)", votes[loser] - sum(n for _, n in moves)))
        lines += [("Eliminated", loser), *(move for move in moves if move[1] > 0)]


def run(*options):
    start = time.monotonic()
    command = [os.environ["PROGRAM"], "election.txt", "ballots.txt", *options]
    printed = subprocess.run(command, check=True, stdout=subprocess.PIPE, encoding="utf-8").stdout
    print(f"{time.monotonic() - start:.2f} s", *options)
    return printed


def figures_in(printed):
    lines = []
    for line in printed.splitlines():
        if row := re.fullmatch(r"  (.+?) +([\d,]+)", line):
            lines.append((row[1], int(row[2].replace(",", ""))))
        elif decision := re.fullmatch(r"(Eliminated|Elected): (.+)", line):
            lines.append(decision.groups())
    return lines


ballots = list(make_ballots())
with open("election.txt", "w", encoding="utf-8") as file:
    file.writelines(f"candidate: {name}\n" for name in NAMES)
    file.write(f"ties: backwards\nlot: {' > '.join(NAMES)}\n")
with open("ballots.txt", "w", encoding="utf-8") as file:
    file.writelines(" > ".join(ballot) + "\n" for ballot in ballots)

printed = run()
expected = count(ballots, [])
assert figures_in(printed) == expected
assert f" in {len(set(map(tuple, ballots))):,} piles," in printed.split("Round 2")[0]

winner = expected[-1][1]
recount = count(ballots, [winner])
assert figures_in(run("--withdraw", winner)) == recount
assert re.search(f"^{winner}  +{recount[-1][1]}$", run("--each-withdrawn"), re.MULTILINE)
