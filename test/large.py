#!/usr/bin/env python3
"""Runs the built program, $PROGRAM, on half a million ballots for 24 candidates.

Everything that it prints is compared with a count that moves one ballot at a time.
"""
import os
import random

import by_hand
import one_seat
import program
import samples

BALLOT_COUNT = 500_000
NAMES = samples.names(24)


def make_ballots():
    """A third of the voters follow a slate, a third vary one, and the rest go their own way."""
    rng = random.Random(1)
    slates = [rng.sample(NAMES, len(NAMES)) for _ in range(12)]
    for number in range(BALLOT_COUNT):
        length = rng.choice([1, 2, 3, 3, 4, 5, 8, 13, 24])
        if number % 3 == 0:
            yield rng.sample(NAMES, length)
            continue
        ballot = rng.choice(slates)[:length]
        if number % 3 == 1:
            a, b = rng.randrange(length), rng.randrange(length)
            ballot[a], ballot[b] = ballot[b], ballot[a]
        yield ballot


ballots = list(make_ballots())
program.write_election(NAMES)
program.write_ballots(map(" > ".join, ballots))
printed = program.timed_report("ballots.txt")
winner = one_seat.check_count(NAMES, ballots, printed)
from_windows = "\ufeff" + "\r\n".join(map(">".join, ballots))
assert program.timed_report("-", piped=from_windows) == printed
recount = by_hand.count_one_seat(NAMES, ballots, [winner])
assert one_seat.figures_in(program.timed_report("ballots.txt", "--withdraw", winner)) == recount
one_seat.check_recounts(NAMES, ballots, program.timed_report("ballots.txt", "--each-withdrawn"))

# With --cast the report is the same, and ballots that have lost their end are refused.
cast = ["--cast", str(BALLOT_COUNT)]
with open("ballots.txt", "rb") as file:
    whole = file.read()
assert program.timed_report("ballots.txt", *cast) == printed
assert program.timed_report("-", *cast, piped=whole.decode()) == printed
for size, expected in [(len(whole) - 1, "cut short"),
                       (whole.rindex(b"\n", 0, -1) + 1, "expected 500000, found 499999")]:
    os.truncate("ballots.txt", size)
    for source, piped in [("ballots.txt", ""), ("-", whole[:size].decode())]:
        code, printed, message = program.finish(program.start(source, *cast), piped)
        assert (code, printed) == (1, "") and expected in message, message
