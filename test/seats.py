#!/usr/bin/env python3
"""Runs the built program, $PROGRAM, for several seats: on small close elections, and a large one.

Everything that it prints is compared with a count that moves one ballot at a time.
"""
import random
import re

import by_hand
import program
import samples


def write_files(names, ballots, seats, method, lot):
    program.write_election(names, seats, method, lot)
    program.write_ballots(map(" > ".join, ballots))


def lines_in(printed):
    lines = printed[printed.index("Round 1:"):].splitlines()
    return [" ".join(line.split()) for line in lines if line]


def winners_in(printed):
    return re.findall("^Elected: (.+)", printed, re.M)


def recount_lines(winners_without):
    return ["If withdrawn Elected"] + [f"{name} {' > '.join(winners) or '(nobody)'}"
                                       for name, winners in winners_without.items()]


def check_close_elections():
    """A few kinds of ballot, each cast a few times, make ties and exact quotas common."""
    rng, seen = random.Random(1), ""
    for _ in range(600):
        names = [f"C{n}" for n in range(rng.choice([2, 4, 5, 6, 7, 9, 18]))]
        ballots = []
        for _ in range(rng.randrange(2 * len(names))):
            ballots += [tuple(rng.sample(names, rng.randint(1, len(names))))] * rng.randint(1, 4)
        rng.shuffle(ballots)
        method = rng.choice(["backwards", "forwards", "lot"])
        election = (names, ballots, rng.randint(2, 5), method, rng.sample(names, len(names)))
        withdrawn = rng.sample(names, rng.choice([0, 0, 1, 2]))
        write_files(*election)
        options = ["--each-withdrawn", *(f"--withdraw={name}" for name in withdrawn)]
        printed = program.report("ballots.txt", *options)
        recounts = {name: by_hand.count_several_seats(*election, withdrawn + [name])[1]
                    for name in names if name not in withdrawn}
        expected = by_hand.count_several_seats(*election, withdrawn)[0] + recount_lines(recounts)
        assert lines_in(printed) == expected, (election, withdrawn)
        seen += printed

    for rare in [r"by round \d+\nSurplus", r"by the lot\nSurplus", r"by round \d+\nEliminated",
                 "No winner", "Unfilled seats", "without the quota"]:
        assert re.search(rare, seen), rare


def check_large_election():
    """Half of the 800,000 voters follow one of four slates, and the rest go their own way."""
    rng = random.Random(1)
    names = samples.names(20)
    slates = rng.choices([rng.sample(names, len(names)) for _ in range(4)], [9, 5, 3, 1], k=400_000)
    lengths = [1, 2, 3, 3, 4, 5, 8, 13, 20]
    ballots = [tuple(slate[:rng.choice(lengths)]) for slate in slates]
    ballots += [tuple(rng.sample(names, rng.choice(lengths))) for _ in slates]
    rng.shuffle(ballots)
    election = (names, ballots, 5, "backwards", names)
    write_files(*election)
    expected = by_hand.count_several_seats(*election, [])[0]
    assert lines_in(program.timed_report("ballots.txt", "--cast", "800000")) == expected

    # Twenty more counts by hand would take minutes, so the recounts are compared with --withdraw.
    recounts = {name: winners_in(program.report("ballots.txt", "--withdraw", name))
                for name in names}
    printed = program.timed_report("ballots.txt", "--each-withdrawn")
    assert lines_in(printed) == expected + recount_lines(recounts)


check_close_elections()
check_large_election()
