#!/usr/bin/env python3
"""Times $PROGRAM on a leadership ballot of 8,000,000 lines, and checks it against a count by hand.

It takes some minutes, and leaves election.txt and ballots.txt (730 MB) in the working folder.
"""
import pathlib
import random
import sys

sys.path.append(str(pathlib.Path(__file__).resolve().parent.parent / "test"))
import one_seat
import program

BALLOT_COUNT = 8_000_000
NAMES = ["Ana Li", "Ana Muñoz", "Ana Kowalczyk", "María García", "María Fernández", "María Ruiz",
         "José Núñez", "José Ortiz", "John Smith", "John Smyth", "John O'Neill", "Zoë Okoro",
         "Zoë Adams", "Li Wei", "Christopher Fitzgerald", "Christopher Vanderbergen", "Søren Holm",
         "Amir Khan", "Amir Haddad", "Chloé Dubois"]
SLATE_WEIGHTS = [24, 21, 18, 15, 12, 10]


def make_ballot(rng, slates):
    """Three in four follow a slate, and half of those swap two names."""
    draw = rng.random()
    length = rng.randint(1, 6) if draw < 0.8 else 20 if draw < 0.9 else rng.randint(7, 19)
    if rng.random() >= 0.75:
        return rng.sample(NAMES, length)
    ballot = rng.choices(slates, SLATE_WEIGHTS)[0][:length]
    if length > 1 and rng.random() < 0.5:
        a, b = rng.sample(range(length), 2)
        ballot[a], ballot[b] = ballot[b], ballot[a]
    return ballot


def make_lines(valid):
    """One line in 200 is invalid. The ballots on the others are added to `valid`."""
    rng = random.Random(1)
    slates = [rng.sample(NAMES, len(NAMES)) for _ in SLATE_WEIGHTS]
    for _ in range(BALLOT_COUNT):
        ballot = make_ballot(rng, slates)
        line = " > ".join(ballot)
        if rng.random() >= 0.005:
            valid.append(ballot)
            yield line
        elif (flaw := rng.randrange(3)) == 0:
            yield ""
        else:
            yield f"{line} > {ballot[0]}" if flaw == 1 else f"{line} = {rng.choice(NAMES)}"


ballots = []
program.write_election(NAMES)
program.write_ballots(make_lines(ballots))
printed = program.timed_report("ballots.txt")
assert printed.startswith(f"Ballots: {BALLOT_COUNT:,} cast, {len(ballots):,} valid\n")
one_seat.check_count(NAMES, ballots, printed)
one_seat.check_recounts(NAMES, ballots, program.timed_report("ballots.txt", "--each-withdrawn"))
