// The report of a count for one seat.
import random
import server/scenarios { run_command }
import ../main { example_report, with_tool }
import ../model
import ../ranking { Candidate }
import ../samples
import ../ties { Method }
import ./helpers {
  ballots_of, election_of, names_of, ranking_of, refusal, rounds_in, run_count, success,
}

test "one seat is counted as it is without a seats line" with scenarios {
  declared = election_of(["Ann", "Bob", "Cyd"], seats: 1)
  ballots = ballots_of([(3, "Ann"), (3, "Bob"), (1, "Cyd > Bob")])
  expect run_count(declared, ballots) == success("""
    Ballots: 7 cast, 7 valid
    Ties: lot
    Lot: Ann > Bob > Cyd

    Round 1: 7 active ballots in 3 piles, 4 to win
      Ann          3
      Bob          3
      Cyd          1
      (exhausted)  0
      (valid)      7
    Eliminated: Cyd
      to Bob  1

    Round 2: 7 active ballots in 2 piles, 4 to win
      Ann          3
      Bob          4
      (exhausted)  0
      (valid)      7

    Elected: Bob

    """)
}

// Bob leads Cy in round 1, is behind in round 2, and ties in round 3.
fn seesaw_ballots() -> Text {
  ballots_of([
    (9, "Ann"),
    (6, "Bob > Cy"),
    (5, "Cy > Bob"),
    (1, "Dee > Bob"),
    (2, "Dee"),
    (2, "Eve > Cy"),
  ])
}

test "backwards, a tie goes by the latest round that separates it" with scenarios {
  declared = election_of(["Ann", "Bob", "Cy", "Dee", "Eve"], ties: "backwards")
  expect run_count(declared, seesaw_ballots()) == success("""
    Ballots: 25 cast, 25 valid
    Ties: backwards
    Lot: Ann > Bob > Cy > Dee > Eve

    Round 1: 25 active ballots in 6 piles, 13 to win
      Ann           9
      Bob           6
      Cy            5
      Dee           3
      Eve           2
      (exhausted)   0
      (valid)      25
    Eliminated: Eve
      to Cy  2

    Round 2: 25 active ballots in 6 piles, 13 to win
      Ann           9
      Bob           6
      Cy            7
      Dee           3
      (exhausted)   0
      (valid)      25
    Eliminated: Dee
      to Bob       1
      (exhausted)  2

    Round 3: 23 active ballots in 5 piles, 12 to win
      Ann           9
      Bob           7
      Cy            7
      (exhausted)   2
      (valid)      25
    Tied: Bob = Cy, settled by round 2
    Eliminated: Bob
      to Cy        6
      (exhausted)  1

    Round 4: 22 active ballots in 2 piles, 12 to win
      Ann           9
      Cy           13
      (exhausted)   3
      (valid)      25

    Elected: Cy

    """)
}

test "forwards, the same tie goes by the earliest" with scenarios {
  lot = "Eve > Dee > Cy > Bob > Ann"
  declared = election_of(["Ann", "Bob", "Cy", "Dee", "Eve"], ties: "forwards", lot: lot)
  expect run_count(declared, seesaw_ballots()) == success("""
    Ballots: 25 cast, 25 valid
    Ties: forwards
    Lot: Eve > Dee > Cy > Bob > Ann

    Round 1: 25 active ballots in 6 piles, 13 to win
      Ann           9
      Bob           6
      Cy            5
      Dee           3
      Eve           2
      (exhausted)   0
      (valid)      25
    Eliminated: Eve
      to Cy  2

    Round 2: 25 active ballots in 6 piles, 13 to win
      Ann           9
      Bob           6
      Cy            7
      Dee           3
      (exhausted)   0
      (valid)      25
    Eliminated: Dee
      to Bob       1
      (exhausted)  2

    Round 3: 23 active ballots in 5 piles, 12 to win
      Ann           9
      Bob           7
      Cy            7
      (exhausted)   2
      (valid)      25
    Tied: Cy = Bob, settled by round 1
    Eliminated: Cy
      to Bob       5
      (exhausted)  2

    Round 4: 21 active ballots in 2 piles, 11 to win
      Ann           9
      Bob          12
      (exhausted)   4
      (valid)      25

    Elected: Bob

    """)
}

test "a tie that no round separates goes to the lot" with scenarios {
  with_tool(() => {
    printed = run_command("election -", input: "Ann Lee\nCy Diaz\n").stdout
    expect printed.contains("Tied: Di Okoro = Bo Chen, settled by the lot\nEliminated: Bo Chen\n\n")
    expect printed.ends_with("\nElected: Cy Diaz\n")
  })
}

test "without a valid ballot, nobody is elected" with scenarios {
  with_tool(() => {
    printed = run_command("election -", input: "\n\nBo Chen > Bo Chen\n").stdout
    expect printed.starts_with("""
      Ballots: 3 cast, 0 valid
      Rejected: 2 blank (first on line 1)
      Rejected: 1 with a candidate ranked twice (first on line 3)
      """)
    expect printed.ends_with("\nNo winner: no ballot ranks a candidate who is standing\n")
  })
}

test "withdrawn candidates leave before the first round" with scenarios {
  with_tool(() => {
    printed =
      run_command("election ballots -w 'Di Okoro' --withdraw 'Bo Chen' -w 'Di Okoro'").stdout
    expect printed.cut_text("Okoro > Bo Chen\n").1 == """
      Withdrawn: Bo Chen
      Withdrawn: Di Okoro

      Round 1: 18 active ballots in 3 piles, 10 to win
        Ann Lee       8
        Cy Diaz      10
        (exhausted)   2
        (valid)      20

      Elected: Cy Diaz

      """
    expect run_command("election ballots -w Bo") == refusal(2, `--withdraw: "Bo" isn't a candidate`)
  })
}

test "--each-withdrawn lists who would win without each candidate" with scenarios {
  with_tool(() => {
    expect run_command("election ballots --each-withdrawn").stdout == example_report + """

      If withdrawn  Elected
      Ann Lee       Bo Chen
      Bo Chen       Cy Diaz
      Cy Diaz       Bo Chen
      Di Okoro      Bo Chen

      """
    printed = run_command("election - --each-withdrawn -w 'Bo Chen'", input: "Ann Lee").stdout
    expect printed.ends_with("""
      If withdrawn  Elected
      Ann Lee       (nobody)
      Cy Diaz       Ann Lee
      Di Okoro      Ann Lee

      """)
  })
}

test "withdrawals mend no ballot, and can leave none active" with scenarios {
  ballots = "Bob > Cy\nCy\nAnn = Bob\nBob > Ann > Bob\n"
  options = "-w Cy --withdraw Bob -w Cy --each-withdrawn"
  expect run_count(election_of(["Ann", "Bob", "Cy"]), ballots, options) == success("""
    Ballots: 4 cast, 2 valid
    Rejected: 1 with a candidate ranked twice (first on line 4)
    Rejected: 1 with candidates ranked equally (first on line 3)
    Ties: lot
    Lot: Ann > Bob > Cy
    Withdrawn: Bob
    Withdrawn: Cy

    Round 1: 0 active ballots in 0 piles, 1 to win
      Ann          0
      (exhausted)  2
      (valid)      2

    No winner: no ballot ranks a candidate who is standing

    If withdrawn  Elected
    Ann           (nobody)

    """)
}

// Words the model's count as README.md does.
fn expected_rounds(
  outcome: model.Outcome,
  method: Method,
  lot: [Candidate],
  withdrawn: [Candidate],
) -> List<Text> {
  var lines = List<Text>(), standing = lot.filter(each => not withdrawn.has(each))
  for at, round in outcome.rounds {
    active = round.votes.sum()
    piles = round.different_rankings.with_noun("pile", "piles")
    ballots = active.with_noun("active ballot", "active ballots")
    lines.push("Round {at + 1}: {ballots} in {piles}, {active / 2 + 1} to win")
    for each in standing.sorted() { lines.push("C{each} {round.votes[each]}") }
    lines.extend(["(exhausted) {round.exhausted}", "(valid) {active + round.exhausted}"])

    loser = round.eliminated else break
    tied = standing.filter(each => round.votes[each] == round.votes[loser])
    if tied.size > 1 {
      how = settled_by(outcome.rounds[..at], method, tied, loser)
      lines.push("Tied: {tied.map(each => "C{each}").join(" = ")}, settled by {how}")
    }

    lines.push("Eliminated: C{loser}")
    for to, received in round.received {
      if received > 0 { lines.push("to C{to} {received}") }
    }

    if round.newly_exhausted > 0 { lines.push("(exhausted) {round.newly_exhausted}") }
    standing.retain(each => each != loser)
  }

  lines + [
    if outcome.winner is some(winner) {
      "Elected: C{winner}"
    } else {
      "No winner: no ballot ranks a candidate who is standing"
    },
  ]
}

// Names the round that parted the loser from the last of the others.
fn settled_by(earlier: [model.Round], method: Method, tied: [Candidate], loser: Int) -> Text {
  if method == :lot { return "the lot" }
  var level = tied.list()
  for step in 0..earlier.size {
    at = if method == :forwards { step } else { earlier.size - 1 - step }
    level.retain(each => earlier[at].votes[each] == earlier[at].votes[loser])
    if level.size == 1 { return "round {at + 1}" }
  }

  "the lot"
}

test "what's printed is a count done one ballot at a time, under each tie rule" with scenarios {
  method = each(Method.all)
  for seed in 0..20 {
    var rng = random.new(seed)
    everyone = samples.everyone(samples.close_candidate_count)
    ballots = samples.close_ballots(edit rng)
    lot = rng.sample(everyone, everyone.size)
    withdrawn = rng.sample(everyone, rng.below(3))
    var expected =
      expected_rounds(model.count(ballots, method.name, lot, withdrawn), method, lot, withdrawn)
    options = withdrawn.map(each => " -w C{each}").join("")
    input = ballots.map(ballot => ranking_of(ballot) + "\n").join("")
    declared = election_of(names_of(everyone), ties: method.name, lot: ranking_of(lot))
    expect rounds_in(run_count(declared, input, options)) == expected

    expected.push("If withdrawn Elected")
    for without in everyone.filter(each => not withdrawn.has(each)) {
      winner = model.count(ballots, method.name, lot, withdrawn + [without]).winner
      expected.push("C{without} {winner.map(each => "C{each}") else "(nobody)"}")
    }

    expect rounds_in(run_count(declared, input, "--each-withdrawn{options}")) == expected
  }
}
