// The report of a count for several seats.
import server/scenarios { run_command, write_file }
import ../main { with_tool }
import ./helpers { ballots_of, election_of, refusal, rounds_in, run_count, success }

test "a slate with 55% of the ballots takes two seats of three" with scenarios {
  declared = election_of(["Ann", "Amy", "Abe", "Bob", "Bea"], seats: 3, ties: "backwards")
  ballots = ballots_of([(11, "Ann > Amy > Abe"), (9, "Bob > Bea")])
  expect run_count(declared, ballots) == success("""
    Ballots: 20 cast, 20 valid
    Seats: 3
    Ties: backwards
    Lot: Ann > Amy > Abe > Bob > Bea

    Round 1: 20 active ballots in 2 piles, 6 to win
      Ann          11.00000
      Amy           0.00000
      Abe           0.00000
      Bob           9.00000
      Bea           0.00000
      (exhausted)   0.00000
      (rounding)    0.00000
      (valid)      20.00000
    Reached the quota: Ann
    Reached the quota: Bob
    Surplus: Ann, 5.00000 of 11.00000
      to Amy      4.99994
      (rounding)  0.00006

    Round 2: 20 active ballots in 2 piles, 6 to win
      Ann           6.00000
      Amy           4.99994
      Abe           0.00000
      Bob           9.00000
      Bea           0.00000
      (exhausted)   0.00000
      (rounding)    0.00006
      (valid)      20.00000
    Surplus: Bob, 3.00000 of 9.00000
      to Bea      2.99997
      (rounding)  0.00003

    Round 3: 20 active ballots in 2 piles, 6 to win
      Ann           6.00000
      Amy           4.99994
      Abe           0.00000
      Bob           6.00000
      Bea           2.99997
      (exhausted)   0.00000
      (rounding)    0.00009
      (valid)      20.00000
    Eliminated: Abe

    Round 4: 20 active ballots in 2 piles, 6 to win
      Ann           6.00000
      Amy           4.99994
      Bob           6.00000
      Bea           2.99997
      (exhausted)   0.00000
      (rounding)    0.00009
      (valid)      20.00000
    Eliminated: Bea
      (exhausted)  2.99997

    Round 5: 11 active ballots in 1 pile, 6 to win
      Ann           6.00000
      Amy           4.99994
      Bob           6.00000
      (exhausted)   2.99997
      (rounding)    0.00009
      (valid)      20.00000
    Elected without the quota: Amy

    Elected: Ann
    Elected: Bob
    Elected: Amy

    """)
}

test "a slate's ballots all pass through each of its winners" with scenarios {
  with_tool(() => {
    write_file("e", election_of(["Ann", "Amy", "Bob", "Cy", "Dee"], seats: 3))
    write_file(
      "north",
      """
        Ann > Amy > Bob > Cy > Dee
        Ann > Amy > Bob > Dee > Cy
        Ann > Amy > Cy > Bob > Dee
        Ann > Amy > Cy > Dee > Bob
        Ann > Amy > Dee > Cy > Bob
        Ann > Amy > Bob > Cy > Dee

        """,
    )
    write_file("south", "Ann > Amy > Cy > Dee\nAnn > Amy > Dee > Cy\nAnn > Amy > Bob\nAnn > Amy\n")
    expect run_command("e north south --cast 10 --each-withdrawn") == success("""
      Ballots: 10 cast, 10 valid
        north: 6 cast, 6 valid
        south: 4 cast, 4 valid
      Seats: 3
      Ties: lot
      Lot: Ann > Amy > Bob > Cy > Dee

      Round 1: 10 active ballots in 9 piles, 3 to win
        Ann          10.00000
        Amy           0.00000
        Bob           0.00000
        Cy            0.00000
        Dee           0.00000
        (exhausted)   0.00000
        (rounding)    0.00000
        (valid)      10.00000
      Reached the quota: Ann
      Surplus: Ann, 7.00000 of 10.00000
        to Amy  7.00000

      Round 2: 10 active ballots in 9 piles, 3 to win
        Ann           3.00000
        Amy           7.00000
        Bob           0.00000
        Cy            0.00000
        Dee           0.00000
        (exhausted)   0.00000
        (rounding)    0.00000
        (valid)      10.00000
      Reached the quota: Amy
      Surplus: Amy, 4.00000 of 7.00000
        to Bob       1.60000
        to Cy        1.20000
        to Dee       0.80000
        (exhausted)  0.40000

      Round 3: 9 active ballots in 8 piles, 3 to win
        Ann           3.00000
        Amy           3.00000
        Bob           1.60000
        Cy            1.20000
        Dee           0.80000
        (exhausted)   0.40000
        (rounding)    0.00000
        (valid)      10.00000
      Eliminated: Dee
        to Cy  0.80000

      Round 4: 9 active ballots in 4 piles, 3 to win
        Ann           3.00000
        Amy           3.00000
        Bob           1.60000
        Cy            2.00000
        (exhausted)   0.40000
        (rounding)    0.00000
        (valid)      10.00000
      Eliminated: Bob
        to Cy        1.20000
        (exhausted)  0.40000

      Round 5: 8 active ballots in 1 pile, 3 to win
        Ann           3.00000
        Amy           3.00000
        Cy            3.20000
        (exhausted)   0.80000
        (rounding)    0.00000
        (valid)      10.00000
      Reached the quota: Cy

      Elected: Ann
      Elected: Amy
      Elected: Cy

      If withdrawn  Elected
      Ann           Amy > Cy > Bob
      Amy           Ann > Cy > Bob
      Bob           Ann > Amy > Cy
      Cy            Ann > Amy > Bob
      Dee           Ann > Amy > Cy

      """)
  })
}

test "a ballot's value is cut again at each surplus" with scenarios {
  declared = election_of(
    ["Ann", "Bob", "Cyd", "Dee", "Eve"],
    seats: 3,
    ties: "backwards",
    lot: "Eve > Dee > Cyd > Bob > Ann",
  )
  ballots = ballots_of([
    (9, "Ann > Bob > Dee"),
    (2, "Ann > Cyd"),
    (1, "Ann"),
    (4, "Bob > Dee"),
    (1, "Bob > Ann > Eve"),
    (2, "Cyd > Dee"),
    (2, "Dee"),
    (3, "Eve"),
  ])
  expect run_count(declared, ballots) == success("""
    Ballots: 24 cast, 24 valid
    Seats: 3
    Ties: backwards
    Lot: Eve > Dee > Cyd > Bob > Ann

    Round 1: 24 active ballots in 8 piles, 7 to win
      Ann          12.00000
      Bob           5.00000
      Cyd           2.00000
      Dee           2.00000
      Eve           3.00000
      (exhausted)   0.00000
      (rounding)    0.00000
      (valid)      24.00000
    Reached the quota: Ann
    Surplus: Ann, 5.00000 of 12.00000
      to Bob       3.74994
      to Cyd       0.83332
      (exhausted)  0.41666
      (rounding)   0.00008

    Round 2: 23 active ballots in 7 piles, 7 to win
      Ann           7.00000
      Bob           8.74994
      Cyd           2.83332
      Dee           2.00000
      Eve           3.00000
      (exhausted)   0.41666
      (rounding)    0.00008
      (valid)      24.00000
    Reached the quota: Bob
    Surplus: Bob, 1.74994 of 8.74994
      to Dee      1.54984
      to Eve      0.19999
      (rounding)  0.00011

    Round 3: 23 active ballots in 7 piles, 7 to win
      Ann           7.00000
      Bob           7.00000
      Cyd           2.83332
      Dee           3.54984
      Eve           3.19999
      (exhausted)   0.41666
      (rounding)    0.00019
      (valid)      24.00000
    Eliminated: Cyd
      to Dee       2.00000
      (exhausted)  0.83332

    Round 4: 21 active ballots in 5 piles, 7 to win
      Ann           7.00000
      Bob           7.00000
      Dee           5.54984
      Eve           3.19999
      (exhausted)   1.24998
      (rounding)    0.00019
      (valid)      24.00000
    Eliminated: Eve
      (exhausted)  3.19999

    Round 5: 17 active ballots in 3 piles, 7 to win
      Ann           7.00000
      Bob           7.00000
      Dee           5.54984
      (exhausted)   4.44997
      (rounding)    0.00019
      (valid)      24.00000
    Elected without the quota: Dee

    Elected: Ann
    Elected: Bob
    Elected: Dee

    """)
}

// Dee's surplus leaves the first two ballots with Eve, at value 0. They're one pile once Fay is
// out.
test "ballots that are worth nothing still lose a later preference" with scenarios {
  names: List<Text> = ["Ann", "Bob", "Cy", "Dee", "Eve", "Fay", "Gus", "Hal", "Ida"]
  ballots = ballots_of([
    (1, "Ann > Cy > Dee > Eve > Fay"),
    (1, "Ann > Cy > Dee > Eve"),
    (9, "Ann"),
    (5, "Bob > Cy"),
    (7, "Bob"),
    (9, "Cy"),
    (9, "Dee"),
    (3, "Eve"),
    (2, "Fay"),
    (5, "Gus"),
    (4, "Hal"),
    (1, "Ida > Dee"),
  ])
  expect run_count(election_of(names, seats: 5), ballots) == success("""
    Ballots: 56 cast, 56 valid
    Seats: 5
    Ties: lot
    Lot: Ann > Bob > Cy > Dee > Eve > Fay > Gus > Hal > Ida

    Round 1: 56 active ballots in 12 piles, 10 to win
      Ann          11.00000
      Bob          12.00000
      Cy            9.00000
      Dee           9.00000
      Eve           3.00000
      Fay           2.00000
      Gus           5.00000
      Hal           4.00000
      Ida           1.00000
      (exhausted)   0.00000
      (rounding)    0.00000
      (valid)      56.00000
    Reached the quota: Bob
    Reached the quota: Ann
    Surplus: Bob, 2.00000 of 12.00000
      to Cy        0.83330
      (exhausted)  1.16662
      (rounding)   0.00008

    Round 2: 49 active ballots in 11 piles, 10 to win
      Ann          11.00000
      Bob          10.00000
      Cy            9.83330
      Dee           9.00000
      Eve           3.00000
      Fay           2.00000
      Gus           5.00000
      Hal           4.00000
      Ida           1.00000
      (exhausted)   1.16662
      (rounding)    0.00008
      (valid)      56.00000
    Surplus: Ann, 1.00000 of 11.00000
      to Cy        0.18180
      (exhausted)  0.81810
      (rounding)   0.00010

    Round 3: 40 active ballots in 10 piles, 10 to win
      Ann          10.00000
      Bob          10.00000
      Cy           10.01510
      Dee           9.00000
      Eve           3.00000
      Fay           2.00000
      Gus           5.00000
      Hal           4.00000
      Ida           1.00000
      (exhausted)   1.98472
      (rounding)    0.00018
      (valid)      56.00000
    Reached the quota: Cy
    Surplus: Cy, 0.01510 of 10.01510
      to Dee       0.00026
      (exhausted)  0.01475
      (rounding)   0.00009

    Round 4: 26 active ballots in 8 piles, 10 to win
      Ann          10.00000
      Bob          10.00000
      Cy           10.00000
      Dee           9.00026
      Eve           3.00000
      Fay           2.00000
      Gus           5.00000
      Hal           4.00000
      Ida           1.00000
      (exhausted)   1.99947
      (rounding)    0.00027
      (valid)      56.00000
    Eliminated: Ida
      to Dee  1.00000

    Round 5: 26 active ballots in 7 piles, 10 to win
      Ann          10.00000
      Bob          10.00000
      Cy           10.00000
      Dee          10.00026
      Eve           3.00000
      Fay           2.00000
      Gus           5.00000
      Hal           4.00000
      (exhausted)   1.99947
      (rounding)    0.00027
      (valid)      56.00000
    Reached the quota: Dee
    Surplus: Dee, 0.00026 of 10.00026
      (exhausted)  0.00020
      (rounding)   0.00006

    Round 6: 16 active ballots in 6 piles, 10 to win
      Ann          10.00000
      Bob          10.00000
      Cy           10.00000
      Dee          10.00000
      Eve           3.00000
      Fay           2.00000
      Gus           5.00000
      Hal           4.00000
      (exhausted)   1.99967
      (rounding)    0.00033
      (valid)      56.00000
    Eliminated: Fay
      (exhausted)  2.00000

    Round 7: 14 active ballots in 4 piles, 10 to win
      Ann          10.00000
      Bob          10.00000
      Cy           10.00000
      Dee          10.00000
      Eve           3.00000
      Gus           5.00000
      Hal           4.00000
      (exhausted)   3.99967
      (rounding)    0.00033
      (valid)      56.00000
    Eliminated: Eve
      (exhausted)  3.00000

    Round 8: 9 active ballots in 2 piles, 10 to win
      Ann          10.00000
      Bob          10.00000
      Cy           10.00000
      Dee          10.00000
      Gus           5.00000
      Hal           4.00000
      (exhausted)   6.99967
      (rounding)    0.00033
      (valid)      56.00000
    Eliminated: Hal
      (exhausted)  4.00000

    Round 9: 5 active ballots in 1 pile, 10 to win
      Ann          10.00000
      Bob          10.00000
      Cy           10.00000
      Dee          10.00000
      Gus           5.00000
      (exhausted)  10.99967
      (rounding)    0.00033
      (valid)      56.00000
    Elected without the quota: Gus

    Elected: Bob
    Elected: Ann
    Elected: Cy
    Elected: Dee
    Elected: Gus

    """)
}

test "winners who are level go by the lot, and one with no surplus keeps the ballots"
    with scenarios {
  declared = election_of(
    ["Ann", "Bob", "Cyd", "Dee", "Eve", "Fay"],
    seats: 4,
    lot: "Fay > Bob > Ann > Eve > Dee > Cyd",
  )
  ballots = ballots_of([
    (8, "Ann > Bob > Dee"),
    (8, "Bob > Ann > Eve"),
    (6, "Cyd > Fay"),
    (1, "Dee > Fay"),
    (1, "Eve > Dee"),
    (3, "Fay"),
  ])
  expect run_count(declared, ballots) == success("""
    Ballots: 27 cast, 27 valid
    Seats: 4
    Ties: lot
    Lot: Fay > Bob > Ann > Eve > Dee > Cyd

    Round 1: 27 active ballots in 6 piles, 6 to win
      Ann           8.00000
      Bob           8.00000
      Cyd           6.00000
      Dee           1.00000
      Eve           1.00000
      Fay           3.00000
      (exhausted)   0.00000
      (rounding)    0.00000
      (valid)      27.00000
    Reached the quota: Bob
    Reached the quota: Ann
    Reached the quota: Cyd
    Tied: Bob = Ann, settled by the lot
    Surplus: Bob, 2.00000 of 8.00000
      to Eve  2.00000

    Round 2: 21 active ballots in 5 piles, 6 to win
      Ann           8.00000
      Bob           6.00000
      Cyd           6.00000
      Dee           1.00000
      Eve           3.00000
      Fay           3.00000
      (exhausted)   0.00000
      (rounding)    0.00000
      (valid)      27.00000
    Surplus: Ann, 2.00000 of 8.00000
      to Dee  2.00000

    Round 3: 21 active ballots in 5 piles, 6 to win
      Ann           6.00000
      Bob           6.00000
      Cyd           6.00000
      Dee           3.00000
      Eve           3.00000
      Fay           3.00000
      (exhausted)   0.00000
      (rounding)    0.00000
      (valid)      27.00000
    Tied: Fay = Eve = Dee, settled by the lot
    Eliminated: Dee
      to Fay       1.00000
      (exhausted)  2.00000

    Round 4: 13 active ballots in 3 piles, 6 to win
      Ann           6.00000
      Bob           6.00000
      Cyd           6.00000
      Eve           3.00000
      Fay           4.00000
      (exhausted)   2.00000
      (rounding)    0.00000
      (valid)      27.00000
    Eliminated: Eve
      (exhausted)  3.00000

    Round 5: 4 active ballots in 1 pile, 6 to win
      Ann           6.00000
      Bob           6.00000
      Cyd           6.00000
      Fay           4.00000
      (exhausted)   5.00000
      (rounding)    0.00000
      (valid)      27.00000
    Elected without the quota: Fay

    Elected: Bob
    Elected: Ann
    Elected: Cyd
    Elected: Fay

    """)
}

test "winners who are level go by an earlier round" with scenarios {
  declared = election_of(["Ann", "Bob", "Cyd", "Dee", "Eve"], seats: 3, ties: "forwards")
  ballots = ballots_of([
    (6, "Ann > Dee"),
    (7, "Bob > Eve"),
    (3, "Cyd > Ann > Dee"),
    (2, "Cyd > Bob"),
    (6, "Dee"),
    (6, "Eve"),
  ])
  expect run_count(declared, ballots) == success("""
    Ballots: 30 cast, 30 valid
    Seats: 3
    Ties: forwards
    Lot: Ann > Bob > Cyd > Dee > Eve

    Round 1: 30 active ballots in 6 piles, 8 to win
      Ann           6.00000
      Bob           7.00000
      Cyd           5.00000
      Dee           6.00000
      Eve           6.00000
      (exhausted)   0.00000
      (rounding)    0.00000
      (valid)      30.00000
    Eliminated: Cyd
      to Ann  3.00000
      to Bob  2.00000

    Round 2: 30 active ballots in 5 piles, 8 to win
      Ann           9.00000
      Bob           9.00000
      Dee           6.00000
      Eve           6.00000
      (exhausted)   0.00000
      (rounding)    0.00000
      (valid)      30.00000
    Reached the quota: Bob
    Reached the quota: Ann
    Tied: Ann = Bob, settled by round 1
    Surplus: Bob, 1.00000 of 9.00000
      to Eve       0.77777
      (exhausted)  0.22222
      (rounding)   0.00001

    Round 3: 28 active ballots in 4 piles, 8 to win
      Ann           9.00000
      Bob           8.00000
      Dee           6.00000
      Eve           6.77777
      (exhausted)   0.22222
      (rounding)    0.00001
      (valid)      30.00000
    Surplus: Ann, 1.00000 of 9.00000
      to Dee      0.99999
      (rounding)  0.00001

    Round 4: 28 active ballots in 4 piles, 8 to win
      Ann           8.00000
      Bob           8.00000
      Dee           6.99999
      Eve           6.77777
      (exhausted)   0.22222
      (rounding)    0.00002
      (valid)      30.00000
    Eliminated: Eve
      (exhausted)  6.77777

    Round 5: 15 active ballots in 2 piles, 8 to win
      Ann           8.00000
      Bob           8.00000
      Dee           6.99999
      (exhausted)   6.99999
      (rounding)    0.00002
      (valid)      30.00000
    Elected without the quota: Dee

    Elected: Bob
    Elected: Ann
    Elected: Dee

    """)
}

test "each recount for several seats has its own quota" with scenarios {
  declared = election_of(
    ["Ann", "Bob", "Cyd", "Dee"],
    seats: 2,
    ties: "backwards",
    lot: "Dee > Cyd > Bob > Ann",
  )
  ballots = ballots_of([
    (3, "Dee"),
    (1, "Ann = Bob"),
    (2, "Dee > Ann > Cyd"),
    (4, "Ann > Cyd"),
    (3, "Bob"),
    (2, "Cyd > Bob"),
  ])
  expect run_count(declared, ballots, "--withdraw Dee --each-withdrawn --cast 15") == success("""
    Ballots: 15 cast, 14 valid
    Rejected: 1 with candidates ranked equally (first on line 4)
    Seats: 2
    Ties: backwards
    Lot: Dee > Cyd > Bob > Ann
    Withdrawn: Dee

    Round 1: 11 active ballots in 3 piles, 4 to win
      Ann           6.00000
      Bob           3.00000
      Cyd           2.00000
      (exhausted)   3.00000
      (rounding)    0.00000
      (valid)      14.00000
    Reached the quota: Ann
    Surplus: Ann, 2.00000 of 6.00000
      to Cyd      1.99998
      (rounding)  0.00002

    Round 2: 11 active ballots in 3 piles, 4 to win
      Ann           4.00000
      Bob           3.00000
      Cyd           3.99998
      (exhausted)   3.00000
      (rounding)    0.00002
      (valid)      14.00000
    Eliminated: Bob
      (exhausted)  3.00000

    Round 3: 8 active ballots in 2 piles, 4 to win
      Ann           4.00000
      Cyd           3.99998
      (exhausted)   6.00000
      (rounding)    0.00002
      (valid)      14.00000
    Elected without the quota: Cyd

    Elected: Ann
    Elected: Cyd

    If withdrawn  Elected
    Ann           Cyd > Bob
    Bob           Ann > Cyd
    Cyd           Ann > Bob

    """)
}

test "seats are left unfilled if too few stand" with scenarios {
  declared = election_of(["Ann", "Bob", "Cyd", "Dee"], seats: 4, lot: "Dee > Cyd > Bob > Ann")
  ballots = ballots_of([(3, "Ann"), (1, "Dee")])
  expect run_count(declared, ballots, "--withdraw Dee --each-withdrawn") == success("""
    Ballots: 4 cast, 4 valid
    Seats: 4
    Ties: lot
    Lot: Dee > Cyd > Bob > Ann
    Withdrawn: Dee

    Round 1: 3 active ballots in 1 pile, 1 to win
      Ann          3.00000
      Bob          0.00000
      Cyd          0.00000
      (exhausted)  1.00000
      (rounding)   0.00000
      (valid)      4.00000
    Reached the quota: Ann
    Elected without the quota: Cyd
    Elected without the quota: Bob

    Elected: Ann
    Elected: Cyd
    Elected: Bob
    Unfilled seats: 1

    If withdrawn  Elected
    Ann           (nobody)
    Bob           Ann > Cyd
    Cyd           Ann > Bob

    """)
}

test "there can be far more seats than candidates" with scenarios {
  result = run_count(election_of(["Ann"], seats: Int.max_value()), "Ann\n")
  expect result == success(result.stdout)
  expect result.stdout.ends_with(
    "Reached the quota: Ann\n\nElected: Ann\nUnfilled seats: 9,223,372,036,854,775,806\n"
  )
}

test "with no active ballot, no seat is filled" with scenarios {
  declared = election_of(["Ann", "Bob"], seats: 2)
  expect rounds_in(run_count(declared, "Bob\n".repeat(1204), "-w Bob")) == [
    "Round 1: 0 active ballots in 0 piles, 1 to win",
    "Ann 0.00000",
    "(exhausted) 1,204.00000",
    "(rounding) 0.00000",
    "(valid) 1,204.00000",
    "No winner: no ballot ranks a candidate who is standing",
  ]
}

test "a mistake in the seats stops the count" with scenarios {
  expect run_count(election_of(["Ann", "Bob"], seats: 0), "Ann\n")
    == refusal(1, "e:1: the seats have to be a whole number, 1 or more")
}
