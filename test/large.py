#!/usr/bin/env python3
"""Runs the built program, $PROGRAM, on half a million ballots for 24 candidates.

Everything that it prints is compared with a count that moves one ballot at a time.
"""
import os
import random
import subprocess

import by_hand

BALLOT_COUNT = 500_000
NAMES = [f"{first} {last}" for first in ["Ann", "Bo", "Christopher", "Zoë"]
         for last in ["Lee", "Diaz", "Okoro", "Nowak", "Fitzgerald", "van der Berg"]]


def make_ballots():
    """A third of the voters follow a slate, a third vary one, and the rest go their own way."""
    rng = random.Random(1)
    slates = [rng.sample(NAMES, len(NAMES)) for _ in range(12)]
    for number in range(BALLOT_COUNT):
        length = rng.choice([1, 2, 3, 3, 4, 5, 8, 13, 24])
        if number % 3 == 0:
            yield rng.sample(NAMES, length)
            continue
        ballot = rng.choice(slates)[:length]
        if number % 3 == 1:
            a, b = rng.randrange(length), rng.randrange(length)
            ballot[a], ballot[b] = ballot[b], ballot[a]
        yield ballot


ballots = list(make_ballots())
by_hand.write_files(NAMES, map(" > ".join, ballots))
printed = by_hand.run()
winner = by_hand.check_count(NAMES, ballots, printed)
assert by_hand.run(piped="\ufeff" + "\r\n".join(map(">".join, ballots))) == printed
recount = by_hand.count(NAMES, ballots, [winner])
assert by_hand.figures_in(by_hand.run("--withdraw", winner)) == recount
by_hand.check_recounts(NAMES, ballots, by_hand.run("--each-withdrawn"))

# With --cast the report is the same, and ballots that have lost their end are refused.
cast = ["--cast", str(BALLOT_COUNT)]
with open("ballots.txt", "rb") as file:
    whole = file.read()
assert by_hand.run(*cast) == printed
assert by_hand.run(*cast, piped=whole.decode()) == printed
for size, message in [(len(whole) - 1, b"cut short"),
                      (whole.rindex(b"\n", 0, -1) + 1, b"expected 500000, found 499999")]:
    os.truncate("ballots.txt", size)
    for source, piped in [("ballots.txt", None), ("-", whole[:size])]:
        command = [os.environ["PROGRAM"], "election.txt", source, *cast]
        done = subprocess.run(command, input=piped, capture_output=True)
        assert (done.returncode, done.stdout) == (1, b"") and message in done.stderr, done.stderr
