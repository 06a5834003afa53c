#!/usr/bin/env python3
"""Runs the built program, $PROGRAM, on untidy files that are large enough for the cores to share.

They have invalid ballots, odd spacing and very long lines, for as many candidates as it takes to
reach each way of reading and packing. Everything is compared with a count done by hand.
"""
import random

import one_seat
import program

FILE_BYTES = 9 << 20
FLAWS = ["blank", "with a candidate ranked twice", "with candidates ranked equally"]


def make_lines(names, valid, rejected):
    """Adds the valid ballots to `valid`, and each other line's number to its flaw in `rejected`."""
    rng = random.Random(len(names))
    slates = [rng.sample(names, len(names)) for _ in range(8)]
    lines, size = [], 0
    while size < FILE_BYTES:
        order = rng.choice(slates) if rng.random() < 0.6 else rng.sample(names, len(names))
        ballot = order[:rng.choice([1, 2, 3, 9, 10, 11, 12, 13, 21, 33, 40])]
        separator = rng.choices([" > ", ">", "  >\t", " > > "], [90, 8, 1, 1])[0]
        line = separator.join(ballot) + " " * rng.choices([0, 256, 70_000], [9900, 99, 1])[0]
        if rng.random() < 0.02:
            flaw = rng.randrange(3)
            line = ["", f"{line} > {rng.choice(ballot)}", f"{line} = {rng.choice(names)}"][flaw]
            rejected[FLAWS[flaw]].append(len(lines) + 1)
        else:
            valid.append(ballot)
        lines.append(line + rng.choices(["", "\r"], [9, 1])[0])
        size += len(line) + 1
    return lines


for candidate_count in [7, 15, 40, 127, 130]:
    names = [f"Candidate {number} for the leadership" for number in range(candidate_count)]
    ballots, rejected = [], {flaw: [] for flaw in FLAWS}
    lines = make_lines(names, ballots, rejected)
    program.write_election(names)
    program.write_ballots(lines)
    printed = program.timed_report("ballots.txt")
    assert printed.splitlines()[:4] == [
        f"Ballots: {len(lines):,} cast, {len(ballots):,} valid",
        *(f"Rejected: {len(at):,} {flaw} (first on line {at[0]})" for flaw, at in rejected.items()),
    ]
    one_seat.check_count(names, ballots, printed)
    assert program.timed_report("-", piped="\n".join(lines) + "\n") == printed
    recounted = program.timed_report("ballots.txt", "--each-withdrawn")
    assert recounted.startswith(printed)
    one_seat.check_recounts(names, ballots, recounted)
