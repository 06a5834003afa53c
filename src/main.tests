// These tests run the real main on a simulated machine.
import random
import server/scenarios { run_command, start_command, write_file }
import ./model
import ./samples
import ./ties { Method }
import ./end_to_end/helpers {
  ballots_of, election_of, names_of, ranking_of, refusal, rounds_in, run_count, success,
}

const example_election: Str = embed "../example/election.txt"
pub const example_ballots: Str = embed "../example/ballots.txt"
pub const example_report: Str = embed "../example/report.txt"

pub fn with_tool(scene: fn()) {
  scenarios.run(
    main,
    autostart: false,
    files: [("election", example_election), ("ballots", example_ballots)],
    scene,
  )
}

test "the example, from a file and from standard input" with scenarios {
  with_tool(() => {
    expect run_command("election ballots") == success(example_report)
    from_windows = "\u{feff}" + example_ballots.trim_end().replace("\n", "\r\n")
    expect run_command("election -", input: from_windows) == success(example_report)
  })
}

test "a tie that no round separates goes to the lot" with scenarios {
  with_tool(() => {
    printed = run_command("election -", input: "Ann Lee\nCy Diaz\n").stdout
    expect printed.contains("Tied: Di Okoro = Bo Chen, settled by the lot\nEliminated: Bo Chen\n\n")
    expect printed.ends_with("\nElected: Cy Diaz\n")
  })
}

test "without a valid ballot, nobody is elected" with scenarios {
  with_tool(() => {
    printed = run_command("election -", input: "\n\nBo Chen > Bo Chen\n").stdout
    expect printed.starts_with("""
      Ballots: 3 cast, 0 valid
      Rejected: 2 blank (first on line 1)
      Rejected: 1 with a candidate ranked twice (first on line 3)
      """)
    expect printed.ends_with("\nNo winner: no ballot ranks a candidate who is standing\n")
  })
}

test "an empty file that was saved with a byte-order mark has no ballots" with scenarios {
  with_tool(() => {
    write_file("empty", "\u{feff}")
    expect run_command("election empty").stdout.starts_with("Ballots: 0 cast, 0 valid\nTies:")
  })
}

// The larger file is read in stretches.
test "a name that begins with a byte-order mark's first byte is read whole" with scenarios {
  with_tool(() => {
    write_file("kana", election_of(["ｱﾝ", "Bob"]))
    ballots = "ｱﾝ > Bob\nBob\nｱﾝ\n"
    write_file("few", ballots)
    expect run_command("kana few") == success("""
      Ballots: 3 cast, 3 valid
      Ties: lot
      Lot: ｱﾝ > Bob

      Round 1: 3 active ballots in 3 piles, 2 to win
        ｱﾝ           2
        Bob          1
        (exhausted)  0
        (valid)      3

      Elected: ｱﾝ

      """)

    write_file("many", ballots.repeat(200_000))
    expect rounds_in(run_command("kana many")) == [
      "Round 1: 600,000 active ballots in 3 piles, 300,001 to win",
      "ｱﾝ 400,000",
      "Bob 200,000",
      "(exhausted) 0",
      "(valid) 600,000",
      "Elected: ｱﾝ",
    ]
  })
}

test "a mistake in a file stops the count, and nothing is printed" with scenarios {
  with_tool(() => {
    write_file("typo", "Ann Lee\nAnn Lee > Bo Chan\n")
    expect run_command("election typo") == refusal(1, `typo:2: "Bo Chan" isn't a candidate`)
    write_file("no-rule", "candidate: Ann\n")
    expect run_command("no-rule ballots") == refusal(1, `no-rule: there's no "ties:" line`)
    expect run_command("x ballots") == refusal(2, `"x": no such file or folder`)
    expect run_command("election x") == refusal(2, `"x": no such file or folder`)
    expect run_command("election").exit_code == 2
  })
}

test "a reader that goes away ends the tool with 141" with scenarios {
  with_tool(() => {
    process = start_command("election ballots")
    process.close_output()
    expect process.wait_for_exit(1m) == 141
  })
}

test "withdrawn candidates leave before the first round" with scenarios {
  with_tool(() => {
    printed =
      run_command("election ballots -w 'Di Okoro' --withdraw 'Bo Chen' -w 'Di Okoro'").stdout
    expect printed.cut_text("Okoro > Bo Chen\n").1 == """
      Withdrawn: Bo Chen
      Withdrawn: Di Okoro

      Round 1: 18 active ballots in 3 piles, 10 to win
        Ann Lee       8
        Cy Diaz      10
        (exhausted)   2
        (valid)      20

      Elected: Cy Diaz

      """
    expect run_command("election ballots -w Bo") == refusal(2, `--withdraw: "Bo" isn't a candidate`)
  })
}

test "--each-withdrawn lists who would win without each candidate" with scenarios {
  with_tool(() => {
    expect run_command("election ballots --each-withdrawn").stdout == example_report + """

      If withdrawn  Elected
      Ann Lee       Bo Chen
      Bo Chen       Cy Diaz
      Cy Diaz       Bo Chen
      Di Okoro      Bo Chen

      """
    printed = run_command("election - --each-withdrawn -w 'Bo Chen'", input: "Ann Lee").stdout
    expect printed.ends_with("""
      If withdrawn  Elected
      Ann Lee       (nobody)
      Cy Diaz       Ann Lee
      Di Okoro      Ann Lee

      """)
  })
}

// Words the model's count as README.md does.
fn expected_rounds(
  outcome: model.Outcome,
  method: Method,
  lot: [Candidate],
  withdrawn: [Candidate],
) -> List<Text> {
  var lines = List<Text>(), standing = lot.filter(each => not withdrawn.has(each))
  for at, round in outcome.rounds {
    active = round.votes.sum()
    piles = round.different_rankings.with_noun("pile", "piles")
    ballots = active.with_noun("active ballot", "active ballots")
    lines.push("Round {at + 1}: {ballots} in {piles}, {active / 2 + 1} to win")
    for each in standing.sorted() { lines.push("C{each} {round.votes[each]}") }
    lines.extend(["(exhausted) {round.exhausted}", "(valid) {active + round.exhausted}"])

    loser = round.eliminated else break
    tied = standing.filter(each => round.votes[each] == round.votes[loser])
    if tied.size > 1 {
      how = settled_by(outcome.rounds[..at], method, tied, loser)
      lines.push("Tied: {tied.map(each => "C{each}").join(" = ")}, settled by {how}")
    }

    lines.push("Eliminated: C{loser}")
    for to, received in round.received {
      if received > 0 { lines.push("to C{to} {received}") }
    }

    if round.newly_exhausted > 0 { lines.push("(exhausted) {round.newly_exhausted}") }
    standing.retain(each => each != loser)
  }

  lines + [
    if outcome.winner is some(winner) {
      "Elected: C{winner}"
    } else {
      "No winner: no ballot ranks a candidate who is standing"
    },
  ]
}

// Names the round that parted the loser from the last of the others.
fn settled_by(earlier: [model.Round], method: Method, tied: [Candidate], loser: Int) -> Text {
  if method == :lot { return "the lot" }
  var level = tied.list()
  for step in 0..earlier.size {
    at = if method == :forwards { step } else { earlier.size - 1 - step }
    level.retain(each => earlier[at].votes[each] == earlier[at].votes[loser])
    if level.size == 1 { return "round {at + 1}" }
  }

  "the lot"
}

test "what's printed is a count done one ballot at a time, under each tie rule" with scenarios {
  method = each(Method.all)
  for seed in 0..20 {
    var rng = random.new(seed)
    everyone = samples.everyone(samples.close_candidate_count)
    ballots = samples.close_ballots(edit rng)
    lot = rng.sample(everyone, everyone.size)
    withdrawn = rng.sample(everyone, rng.below(3))
    var expected =
      expected_rounds(model.count(ballots, method.name, lot, withdrawn), method, lot, withdrawn)
    options = withdrawn.map(each => " -w C{each}").join("")
    input = ballots.map(ballot => ranking_of(ballot) + "\n").join("")
    declared = election_of(names_of(everyone), ties: method.name, lot: ranking_of(lot))
    expect rounds_in(run_count(declared, input, options)) == expected

    expected.push("If withdrawn Elected")
    for without in everyone.filter(each => not withdrawn.has(each)) {
      winner = model.count(ballots, method.name, lot, withdrawn + [without]).winner
      expected.push("C{without} {winner.map(each => "C{each}") else "(nobody)"}")
    }

    expect rounds_in(run_count(declared, input, "--each-withdrawn{options}")) == expected
  }
}

test "a slate with 55% of the ballots takes two seats of three" with scenarios {
  declared = election_of(["Ann", "Amy", "Abe", "Bob", "Bea"], seats: 3, ties: "backwards")
  ballots = ballots_of([(11, "Ann > Amy > Abe"), (9, "Bob > Bea")])
  expect run_count(declared, ballots) == success("""
    Ballots: 20 cast, 20 valid
    Seats: 3
    Ties: backwards
    Lot: Ann > Amy > Abe > Bob > Bea

    Round 1: 20 active ballots in 2 piles, 6 to win
      Ann          11.00000
      Amy           0.00000
      Abe           0.00000
      Bob           9.00000
      Bea           0.00000
      (exhausted)   0.00000
      (rounding)    0.00000
      (valid)      20.00000
    Reached the quota: Ann
    Reached the quota: Bob
    Surplus: Ann, 5.00000 of 11.00000
      to Amy      4.99994
      (rounding)  0.00006

    Round 2: 20 active ballots in 2 piles, 6 to win
      Ann           6.00000
      Amy           4.99994
      Abe           0.00000
      Bob           9.00000
      Bea           0.00000
      (exhausted)   0.00000
      (rounding)    0.00006
      (valid)      20.00000
    Surplus: Bob, 3.00000 of 9.00000
      to Bea      2.99997
      (rounding)  0.00003

    Round 3: 20 active ballots in 2 piles, 6 to win
      Ann           6.00000
      Amy           4.99994
      Abe           0.00000
      Bob           6.00000
      Bea           2.99997
      (exhausted)   0.00000
      (rounding)    0.00009
      (valid)      20.00000
    Eliminated: Abe

    Round 4: 20 active ballots in 2 piles, 6 to win
      Ann           6.00000
      Amy           4.99994
      Bob           6.00000
      Bea           2.99997
      (exhausted)   0.00000
      (rounding)    0.00009
      (valid)      20.00000
    Eliminated: Bea
      (exhausted)  2.99997

    Round 5: 11 active ballots in 1 pile, 6 to win
      Ann           6.00000
      Amy           4.99994
      Bob           6.00000
      (exhausted)   2.99997
      (rounding)    0.00009
      (valid)      20.00000
    Elected without the quota: Amy

    Elected: Ann
    Elected: Bob
    Elected: Amy

    """)
}

test "a ballot's value is cut again at each surplus" with scenarios {
  declared = election_of(
    ["Ann", "Bob", "Cyd", "Dee", "Eve"],
    seats: 3,
    ties: "backwards",
    lot: "Eve > Dee > Cyd > Bob > Ann",
  )
  ballots = ballots_of([
    (9, "Ann > Bob > Dee"),
    (2, "Ann > Cyd"),
    (1, "Ann"),
    (4, "Bob > Dee"),
    (1, "Bob > Ann > Eve"),
    (2, "Cyd > Dee"),
    (2, "Dee"),
    (3, "Eve"),
  ])
  expect run_count(declared, ballots) == success("""
    Ballots: 24 cast, 24 valid
    Seats: 3
    Ties: backwards
    Lot: Eve > Dee > Cyd > Bob > Ann

    Round 1: 24 active ballots in 8 piles, 7 to win
      Ann          12.00000
      Bob           5.00000
      Cyd           2.00000
      Dee           2.00000
      Eve           3.00000
      (exhausted)   0.00000
      (rounding)    0.00000
      (valid)      24.00000
    Reached the quota: Ann
    Surplus: Ann, 5.00000 of 12.00000
      to Bob       3.74994
      to Cyd       0.83332
      (exhausted)  0.41666
      (rounding)   0.00008

    Round 2: 23 active ballots in 7 piles, 7 to win
      Ann           7.00000
      Bob           8.74994
      Cyd           2.83332
      Dee           2.00000
      Eve           3.00000
      (exhausted)   0.41666
      (rounding)    0.00008
      (valid)      24.00000
    Reached the quota: Bob
    Surplus: Bob, 1.74994 of 8.74994
      to Dee      1.54984
      to Eve      0.19999
      (rounding)  0.00011

    Round 3: 23 active ballots in 7 piles, 7 to win
      Ann           7.00000
      Bob           7.00000
      Cyd           2.83332
      Dee           3.54984
      Eve           3.19999
      (exhausted)   0.41666
      (rounding)    0.00019
      (valid)      24.00000
    Eliminated: Cyd
      to Dee       2.00000
      (exhausted)  0.83332

    Round 4: 21 active ballots in 5 piles, 7 to win
      Ann           7.00000
      Bob           7.00000
      Dee           5.54984
      Eve           3.19999
      (exhausted)   1.24998
      (rounding)    0.00019
      (valid)      24.00000
    Eliminated: Eve
      (exhausted)  3.19999

    Round 5: 17 active ballots in 3 piles, 7 to win
      Ann           7.00000
      Bob           7.00000
      Dee           5.54984
      (exhausted)   4.44997
      (rounding)    0.00019
      (valid)      24.00000
    Elected without the quota: Dee

    Elected: Ann
    Elected: Bob
    Elected: Dee

    """)
}

test "winners who are level go by the lot, and one with no surplus keeps the ballots"
    with scenarios {
  declared = election_of(
    ["Ann", "Bob", "Cyd", "Dee", "Eve", "Fay"],
    seats: 4,
    lot: "Fay > Bob > Ann > Eve > Dee > Cyd",
  )
  ballots = ballots_of([
    (8, "Ann > Bob > Dee"),
    (8, "Bob > Ann > Eve"),
    (6, "Cyd > Fay"),
    (1, "Dee > Fay"),
    (1, "Eve > Dee"),
    (3, "Fay"),
  ])
  expect run_count(declared, ballots) == success("""
    Ballots: 27 cast, 27 valid
    Seats: 4
    Ties: lot
    Lot: Fay > Bob > Ann > Eve > Dee > Cyd

    Round 1: 27 active ballots in 6 piles, 6 to win
      Ann           8.00000
      Bob           8.00000
      Cyd           6.00000
      Dee           1.00000
      Eve           1.00000
      Fay           3.00000
      (exhausted)   0.00000
      (rounding)    0.00000
      (valid)      27.00000
    Reached the quota: Bob
    Reached the quota: Ann
    Reached the quota: Cyd
    Tied: Bob = Ann, settled by the lot
    Surplus: Bob, 2.00000 of 8.00000
      to Eve  2.00000

    Round 2: 21 active ballots in 5 piles, 6 to win
      Ann           8.00000
      Bob           6.00000
      Cyd           6.00000
      Dee           1.00000
      Eve           3.00000
      Fay           3.00000
      (exhausted)   0.00000
      (rounding)    0.00000
      (valid)      27.00000
    Surplus: Ann, 2.00000 of 8.00000
      to Dee  2.00000

    Round 3: 21 active ballots in 5 piles, 6 to win
      Ann           6.00000
      Bob           6.00000
      Cyd           6.00000
      Dee           3.00000
      Eve           3.00000
      Fay           3.00000
      (exhausted)   0.00000
      (rounding)    0.00000
      (valid)      27.00000
    Tied: Fay = Eve = Dee, settled by the lot
    Eliminated: Dee
      to Fay       1.00000
      (exhausted)  2.00000

    Round 4: 13 active ballots in 3 piles, 6 to win
      Ann           6.00000
      Bob           6.00000
      Cyd           6.00000
      Eve           3.00000
      Fay           4.00000
      (exhausted)   2.00000
      (rounding)    0.00000
      (valid)      27.00000
    Eliminated: Eve
      (exhausted)  3.00000

    Round 5: 4 active ballots in 1 pile, 6 to win
      Ann           6.00000
      Bob           6.00000
      Cyd           6.00000
      Fay           4.00000
      (exhausted)   5.00000
      (rounding)    0.00000
      (valid)      27.00000
    Elected without the quota: Fay

    Elected: Bob
    Elected: Ann
    Elected: Cyd
    Elected: Fay

    """)
}

test "winners who are level go by an earlier round" with scenarios {
  declared = election_of(["Ann", "Bob", "Cyd", "Dee", "Eve"], seats: 3, ties: "forwards")
  ballots = ballots_of([
    (6, "Ann > Dee"),
    (7, "Bob > Eve"),
    (3, "Cyd > Ann > Dee"),
    (2, "Cyd > Bob"),
    (6, "Dee"),
    (6, "Eve"),
  ])
  expect run_count(declared, ballots) == success("""
    Ballots: 30 cast, 30 valid
    Seats: 3
    Ties: forwards
    Lot: Ann > Bob > Cyd > Dee > Eve

    Round 1: 30 active ballots in 6 piles, 8 to win
      Ann           6.00000
      Bob           7.00000
      Cyd           5.00000
      Dee           6.00000
      Eve           6.00000
      (exhausted)   0.00000
      (rounding)    0.00000
      (valid)      30.00000
    Eliminated: Cyd
      to Ann  3.00000
      to Bob  2.00000

    Round 2: 30 active ballots in 5 piles, 8 to win
      Ann           9.00000
      Bob           9.00000
      Dee           6.00000
      Eve           6.00000
      (exhausted)   0.00000
      (rounding)    0.00000
      (valid)      30.00000
    Reached the quota: Bob
    Reached the quota: Ann
    Tied: Ann = Bob, settled by round 1
    Surplus: Bob, 1.00000 of 9.00000
      to Eve       0.77777
      (exhausted)  0.22222
      (rounding)   0.00001

    Round 3: 28 active ballots in 4 piles, 8 to win
      Ann           9.00000
      Bob           8.00000
      Dee           6.00000
      Eve           6.77777
      (exhausted)   0.22222
      (rounding)    0.00001
      (valid)      30.00000
    Surplus: Ann, 1.00000 of 9.00000
      to Dee      0.99999
      (rounding)  0.00001

    Round 4: 28 active ballots in 4 piles, 8 to win
      Ann           8.00000
      Bob           8.00000
      Dee           6.99999
      Eve           6.77777
      (exhausted)   0.22222
      (rounding)    0.00002
      (valid)      30.00000
    Eliminated: Eve
      (exhausted)  6.77777

    Round 5: 15 active ballots in 2 piles, 8 to win
      Ann           8.00000
      Bob           8.00000
      Dee           6.99999
      (exhausted)   6.99999
      (rounding)    0.00002
      (valid)      30.00000
    Elected without the quota: Dee

    Elected: Bob
    Elected: Ann
    Elected: Dee

    """)
}

test "one seat is counted as it is without a seats line" with scenarios {
  declared = election_of(["Ann", "Bob", "Cyd"], seats: 1)
  ballots = ballots_of([(3, "Ann"), (3, "Bob"), (1, "Cyd > Bob")])
  expect run_count(declared, ballots) == success("""
    Ballots: 7 cast, 7 valid
    Ties: lot
    Lot: Ann > Bob > Cyd

    Round 1: 7 active ballots in 3 piles, 4 to win
      Ann          3
      Bob          3
      Cyd          1
      (exhausted)  0
      (valid)      7
    Eliminated: Cyd
      to Bob  1

    Round 2: 7 active ballots in 2 piles, 4 to win
      Ann          3
      Bob          4
      (exhausted)  0
      (valid)      7

    Elected: Bob

    """)
}

test "a mistake in the seats stops the count" with scenarios {
  expect run_count(election_of(["Ann", "Bob"], seats: 0), "Ann\n")
    == refusal(1, "e:1: the seats have to be a whole number, 1 or more")
}

test "with no active ballot, no seat is filled" with scenarios {
  declared = election_of(["Ann", "Bob"], seats: 2)
  expect rounds_in(run_count(declared, "Bob\n".repeat(1204), "-w Bob")) == [
    "Round 1: 0 active ballots in 0 piles, 1 to win",
    "Ann 0.00000",
    "(exhausted) 1,204.00000",
    "(rounding) 0.00000",
    "(valid) 1,204.00000",
    "No winner: no ballot ranks a candidate who is standing",
  ]
}

test "there can be far more seats than candidates" with scenarios {
  result = run_count(election_of(["Ann"], seats: Int.max_value()), "Ann\n")
  expect result == success(result.stdout)
  expect result.stdout.ends_with(
    "Reached the quota: Ann\n\nElected: Ann\nUnfilled seats: 9,223,372,036,854,775,806\n"
  )
}

test "each recount for several seats has its own quota" with scenarios {
  declared = election_of(
    ["Ann", "Bob", "Cyd", "Dee"],
    seats: 2,
    ties: "backwards",
    lot: "Dee > Cyd > Bob > Ann",
  )
  ballots = ballots_of([
    (3, "Dee"),
    (1, "Ann = Bob"),
    (2, "Dee > Ann > Cyd"),
    (4, "Ann > Cyd"),
    (3, "Bob"),
    (2, "Cyd > Bob"),
  ])
  expect run_count(declared, ballots, "--withdraw Dee --each-withdrawn --cast 15") == success("""
    Ballots: 15 cast, 14 valid
    Rejected: 1 with candidates ranked equally (first on line 4)
    Seats: 2
    Ties: backwards
    Lot: Dee > Cyd > Bob > Ann
    Withdrawn: Dee

    Round 1: 11 active ballots in 3 piles, 4 to win
      Ann           6.00000
      Bob           3.00000
      Cyd           2.00000
      (exhausted)   3.00000
      (rounding)    0.00000
      (valid)      14.00000
    Reached the quota: Ann
    Surplus: Ann, 2.00000 of 6.00000
      to Cyd      1.99998
      (rounding)  0.00002

    Round 2: 11 active ballots in 3 piles, 4 to win
      Ann           4.00000
      Bob           3.00000
      Cyd           3.99998
      (exhausted)   3.00000
      (rounding)    0.00002
      (valid)      14.00000
    Eliminated: Bob
      (exhausted)  3.00000

    Round 3: 8 active ballots in 2 piles, 4 to win
      Ann           4.00000
      Cyd           3.99998
      (exhausted)   6.00000
      (rounding)    0.00002
      (valid)      14.00000
    Elected without the quota: Cyd

    Elected: Ann
    Elected: Cyd

    If withdrawn  Elected
    Ann           Cyd > Bob
    Bob           Ann > Cyd
    Cyd           Ann > Bob

    """)
}

test "seats are left unfilled if too few stand" with scenarios {
  declared = election_of(["Ann", "Bob", "Cyd", "Dee"], seats: 4, lot: "Dee > Cyd > Bob > Ann")
  ballots = ballots_of([(3, "Ann"), (1, "Dee")])
  expect run_count(declared, ballots, "--withdraw Dee --each-withdrawn") == success("""
    Ballots: 4 cast, 4 valid
    Seats: 4
    Ties: lot
    Lot: Dee > Cyd > Bob > Ann
    Withdrawn: Dee

    Round 1: 3 active ballots in 1 pile, 1 to win
      Ann          3.00000
      Bob          0.00000
      Cyd          0.00000
      (exhausted)  1.00000
      (rounding)   0.00000
      (valid)      4.00000
    Reached the quota: Ann
    Elected without the quota: Cyd
    Elected without the quota: Bob

    Elected: Ann
    Elected: Cyd
    Elected: Bob
    Unfilled seats: 1

    If withdrawn  Elected
    Ann           (nobody)
    Bob           Ann > Cyd
    Cyd           Ann > Bob

    """)
}

test "a slate's ballots all pass through each of its winners" with scenarios {
  with_tool(() => {
    write_file("e", election_of(["Ann", "Amy", "Bob", "Cy", "Dee"], seats: 3))
    write_file(
      "north",
      """
        Ann > Amy > Bob > Cy > Dee
        Ann > Amy > Bob > Dee > Cy
        Ann > Amy > Cy > Bob > Dee
        Ann > Amy > Cy > Dee > Bob
        Ann > Amy > Dee > Cy > Bob
        Ann > Amy > Bob > Cy > Dee

        """,
    )
    write_file("south", "Ann > Amy > Cy > Dee\nAnn > Amy > Dee > Cy\nAnn > Amy > Bob\nAnn > Amy\n")
    expect run_command("e north south --cast 10 --each-withdrawn") == success("""
      Ballots: 10 cast, 10 valid
        north: 6 cast, 6 valid
        south: 4 cast, 4 valid
      Seats: 3
      Ties: lot
      Lot: Ann > Amy > Bob > Cy > Dee

      Round 1: 10 active ballots in 9 piles, 3 to win
        Ann          10.00000
        Amy           0.00000
        Bob           0.00000
        Cy            0.00000
        Dee           0.00000
        (exhausted)   0.00000
        (rounding)    0.00000
        (valid)      10.00000
      Reached the quota: Ann
      Surplus: Ann, 7.00000 of 10.00000
        to Amy  7.00000

      Round 2: 10 active ballots in 9 piles, 3 to win
        Ann           3.00000
        Amy           7.00000
        Bob           0.00000
        Cy            0.00000
        Dee           0.00000
        (exhausted)   0.00000
        (rounding)    0.00000
        (valid)      10.00000
      Reached the quota: Amy
      Surplus: Amy, 4.00000 of 7.00000
        to Bob       1.60000
        to Cy        1.20000
        to Dee       0.80000
        (exhausted)  0.40000

      Round 3: 9 active ballots in 8 piles, 3 to win
        Ann           3.00000
        Amy           3.00000
        Bob           1.60000
        Cy            1.20000
        Dee           0.80000
        (exhausted)   0.40000
        (rounding)    0.00000
        (valid)      10.00000
      Eliminated: Dee
        to Cy  0.80000

      Round 4: 9 active ballots in 4 piles, 3 to win
        Ann           3.00000
        Amy           3.00000
        Bob           1.60000
        Cy            2.00000
        (exhausted)   0.40000
        (rounding)    0.00000
        (valid)      10.00000
      Eliminated: Bob
        to Cy        1.20000
        (exhausted)  0.40000

      Round 5: 8 active ballots in 1 pile, 3 to win
        Ann           3.00000
        Amy           3.00000
        Cy            3.20000
        (exhausted)   0.80000
        (rounding)    0.00000
        (valid)      10.00000
      Reached the quota: Cy

      Elected: Ann
      Elected: Amy
      Elected: Cy

      If withdrawn  Elected
      Ann           Amy > Cy > Bob
      Amy           Ann > Cy > Bob
      Bob           Ann > Amy > Cy
      Cy            Ann > Amy > Bob
      Dee           Ann > Amy > Cy

      """)
  })
}
