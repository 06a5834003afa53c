#!/usr/bin/env python3
"""Runs the built program, $PROGRAM, on 800,000 ballots that are split among files.

Each file's figures are compared with what was put in it, and the rounds with those of one file.
"""
import random

import program
import samples

NAMES = samples.names(20)
rng = random.Random(1)


def make_lines():
    """Half of the voters follow a slate, and a few leave the ballot blank."""
    slates = [rng.sample(NAMES, len(NAMES)) for _ in range(4)]
    for _ in range(800_000):
        length = rng.choice([1, 2, 3, 3, 4, 5, 8, 13, 20]) if rng.random() > 0.0001 else 0
        ballot = rng.choice(slates)[:length] if rng.random() < 0.5 else rng.sample(NAMES, length)
        yield " > ".join(ballot)


def text_of(part, is_whole):
    ending = rng.choice(["\n", "\r\n"])
    text = rng.choice(["", "\ufeff"]) + "".join(line + ending for line in part)
    return text if is_whole or not part or not part[-1] else text.removesuffix(ending)


def figures(part):
    return f"{len(part):,} cast, {len(part) - part.count(''):,} valid"


def check_split(lines, cuts, rounds, *options):
    """Names the parts in any order, with one of them piped."""
    parts = [lines[start:end] for start, end in zip([0, *cuts], [*cuts, len(lines)])]
    rng.shuffle(parts)
    files = dict(zip(rng.sample(["-", *(f"branch-{n}" for n in range(1, len(parts)))], len(parts)),
                     parts))
    texts = {name: text_of(part, "--cast" in options).encode() for name, part in files.items()}
    piped = texts.pop("-").decode()
    for name, text in texts.items():
        with open(name, "wb") as file:
            file.write(text)

    printed = program.timed_report(*files, *options, piped=piped)
    first = next(f"{part.index('') + 1} of {name}" for name, part in files.items() if "" in part)
    assert printed.splitlines() == [
        f"Ballots: {figures(lines)}",
        *(f"  {name}: {figures(part)}" for name, part in files.items()),
        f"Rejected: {lines.count(''):,} blank (first on line {first})",
        *rounds,
    ]


lines = list(make_lines())
program.write_ballots(lines)
for seats, options in [(1, []), (5, ["--cast", "800000", "-w", "Bo Lee", "--each-withdrawn"])]:
    program.write_election(NAMES, seats, "lot")
    rounds = program.timed_report("ballots.txt", *options).splitlines()[2:]
    check_split(lines, range(4000, len(lines), 4000), rounds, *options)

    # These are of every size: empty, read on one core, read as a stream and read in stretches.
    check_split(lines, [0, 1, 100, 30_000, 200_000, 500_000], rounds, *options)
