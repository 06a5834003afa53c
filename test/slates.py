#!/usr/bin/env python3
"""Times the built program, $PROGRAM, on voters who agree, against as many who rank at random."""
import random
import resource
import string

import program

# Slates take up to about twice as long, since all of their ballots move at each surplus.
MOST_TIMES_SLOWER = 4
NAMES = string.ascii_uppercase + string.digits
rng = random.Random(1)


def make_lines(count, names, slate, further):
    """Joins each of a few first halves to each of a few second ones, as drawing is slow."""
    others, half, lines = [name for name in names if name not in slate], further // 2, []
    while len(lines) < count:
        chosen = rng.sample(others, further)
        starts = [">".join([*slate, *rng.sample(chosen[:half], half), ""]) for _ in range(16)]
        ends = [">".join(rng.sample(chosen[half:], further - half)) for _ in range(16)]
        lines += [start + end for start in starts for end in ends]
    return lines[:count]


def seconds(file, options):
    """It's the processor's time, which other work on the machine affects least."""
    before = resource.getrusage(resource.RUSAGE_CHILDREN)
    program.report(file, *options)
    after = resource.getrusage(resource.RUSAGE_CHILDREN)
    return after.ru_utime + after.ru_stime - before.ru_utime - before.ru_stime


def check_speed(names, lines, seats, *options):
    program.write_election(names, seats, "lot")
    program.write_ballots(make_lines(len(lines), names, "", lines[0].count(">") + 1), "random.txt")
    program.write_ballots(lines)
    runs = [(seconds("ballots.txt", options), seconds("random.txt", options)) for _ in range(3)]
    taken, usual = map(min, zip(*runs))
    print(f"{taken:.2f} s against {usual:.2f} s for {len(lines):,} such as {lines[0]},",
          f"seats: {seats}", *options, flush=True)
    assert taken < MOST_TIMES_SLOWER * usual


def check_one_slate():
    fifteen, twenty = NAMES[:15], NAMES[:20]
    lines = make_lines(1_600_000, fifteen, "AB", 13)
    check_speed(fifteen, lines, 5)
    check_speed(fifteen, lines, 1, "--withdraw", "A")
    check_speed(twenty, make_lines(800_000, twenty, "ABCD", 8), 5, "--each-withdrawn")


def check_drawn_slates(count):
    """The slates differ in length and support, and the rankings may be too long for a slot."""
    for candidate_count, length in [(15, 15), (26, 12), (20, 20), (36, 24)]:
        for slate_count in [1, rng.randint(2, 3)]:
            names, lines = NAMES[:candidate_count], []
            slates = [rng.sample(names, rng.randint(2, 4)) for _ in range(slate_count)]
            for slate in slates:
                share = 1 if slate is slates[-1] else rng.uniform(0.5, 0.9)
                lines += make_lines(int(share * (count - len(lines))), names, slate,
                                    length - len(slate))
            rng.choice([rng.shuffle, list.sort])(lines)
            seats = rng.choice([1, 3, 5])
            withdrawn = slates[0][:rng.randint(1 if seats == 1 else 0, 2)]
            check_speed(names, lines, seats, *(f"--withdraw={name}" for name in withdrawn))


if __name__ == "__main__":
    check_drawn_slates(1_200_000)
    check_one_slate()
