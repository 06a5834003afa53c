"""Compares a report for one seat with a count done by hand."""
import re

import by_hand


def figures_in(printed):
    lines = []
    for line in printed.splitlines():
        if row := re.fullmatch(r"  (.+?) +([\d,]+)", line):
            lines.append((row[1], int(row[2].replace(",", ""))))
        elif decision := re.fullmatch(r"(Eliminated|Elected): (.+)", line):
            lines.append(decision.groups())
    return lines


def check_count(names, ballots, printed):
    """Checks every round's figures and number of piles, and returns the winner."""
    expected = by_hand.count_one_seat(names, ballots, [])
    assert figures_in(printed) == expected

    piles = set(map(tuple, ballots))
    pile_counts = [len(piles)]
    for label, loser in expected:
        if label == "Eliminated":
            piles = {tuple(name for name in pile if name != loser) for pile in piles} - {()}
            pile_counts.append(len(piles))
    assert re.findall(r" in ([\d,]+) piles?,", printed) == [f"{n:,}" for n in pile_counts]
    return expected[-1][1]


def check_recounts(names, ballots, printed):
    rows = [re.split("  +", row) for row in printed.split("If withdrawn")[1].splitlines()[1:]]
    assert rows == [[name, by_hand.count_one_seat(names, ballots, [name])[-1][1]] for name in names]
