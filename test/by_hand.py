"""For the scripts that compare the built program, $PROGRAM, with a count done by hand."""
import re


def count(names, ballots, withdrawn):
    """Returns the report's rows of figures and its decisions, each as a label and a value."""
    held = {name: [] for name in names if name not in withdrawn}
    history = {name: [] for name in held}

    def deal(some_ballots):
        for ballot in some_ballots:
            for name in ballot:
                if name in held:
                    held[name].append(ballot)
                    break

    deal(ballots)
    lines = []
    while True:
        votes = {name: len(pile) for name, pile in held.items()}
        active = sum(votes.values())
        lines += [*votes.items(), ("(exhausted)", len(ballots) - active), ("(valid)", len(ballots))]
        for name, n in votes.items():
            if 2 * n > active:
                return lines + [("Elected", name)]
            history[name].insert(0, n)

        loser = min(held, key=lambda name: (history[name], -names.index(name)))
        deal(held.pop(loser))
        moves = [(f"to {name}", len(pile) - votes[name]) for name, pile in held.items()]
        moves.append(("(exhausted)", votes[loser] - sum(n for _, n in moves)))
        lines += [("Eliminated", loser), *(move for move in moves if move[1] > 0)]


def figures_in(printed):
    lines = []
    for line in printed.splitlines():
        if row := re.fullmatch(r"  (.+?) +([\d,]+)", line):
            lines.append((row[1], int(row[2].replace(",", ""))))
        elif decision := re.fullmatch(r"(Eliminated|Elected): (.+)", line):
            lines.append(decision.groups())
    return lines


def check_count(names, ballots, printed):
    """Checks every round's figures and number of piles, and returns the winner."""
    expected = count(names, ballots, [])
    assert figures_in(printed) == expected

    piles = set(map(tuple, ballots))
    pile_counts = [len(piles)]
    for label, loser in expected:
        if label == "Eliminated":
            piles = {tuple(name for name in pile if name != loser) for pile in piles} - {()}
            pile_counts.append(len(piles))
    assert re.findall(r" in ([\d,]+) piles?,", printed) == [f"{n:,}" for n in pile_counts]
    return expected[-1][1]


def check_recounts(names, ballots, printed):
    rows = [re.split("  +", row) for row in printed.split("If withdrawn")[1].splitlines()[1:]]
    assert rows == [[name, count(names, ballots, [name])[-1][1]] for name in names]
