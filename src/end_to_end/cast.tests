// The option --cast, with one ballots file and with several.
import server/scenarios { run_command, write_file }
import ../main { example_ballots, example_report, with_tool }
import ./helpers { election_of, refusal, run_count, success, with_branches }

const seven_ballots = "Ann\nAnn\nAnn\nBob\nBob\nBob\nCyd > Bob\n"

test "ballots that are all there pass --cast" with scenarios {
  declared = election_of(["Ann", "Bob", "Cyd"])
  expect run_count(declared, seven_ballots, "--cast 7") == success("""
    Ballots: 7 cast, 7 valid
    Ties: lot
    Lot: Ann > Bob > Cyd

    Round 1: 7 active ballots in 3 piles, 4 to win
      Ann          3
      Bob          3
      Cyd          1
      (exhausted)  0
      (valid)      7
    Eliminated: Cyd
      to Bob  1

    Round 2: 7 active ballots in 2 piles, 4 to win
      Ann          3
      Bob          4
      (exhausted)  0
      (valid)      7

    Elected: Bob

    """)

  empty = each("", "\u{feff}")
  expect run_count(declared, empty, "--cast 0") == run_count(declared, empty)
}

test "--cast includes the rejected ballots, and works with the other options" with scenarios {
  with_tool(() => {
    write_file("three", election_of(["Ann", "Bob", "Cyd"]))
    write_file(
      "untidy",
      "\u{feff}Ann > Cyd\r\n\r\nAnn = Bob\r\nBob > Cyd\r\nCyd\r\nBob > Ann > Bob\r\nCyd > Ann\r\n",
    )

    expect run_command("--cast 7 --withdraw Bob --each-withdrawn three untidy") == success("""
      Ballots: 7 cast, 4 valid
      Rejected: 1 blank (first on line 2)
      Rejected: 1 with a candidate ranked twice (first on line 6)
      Rejected: 1 with candidates ranked equally (first on line 3)
      Ties: lot
      Lot: Ann > Bob > Cyd
      Withdrawn: Bob

      Round 1: 4 active ballots in 3 piles, 3 to win
        Ann          1
        Cyd          3
        (exhausted)  0
        (valid)      4

      Elected: Cyd

      If withdrawn  Elected
      Ann           Cyd
      Cyd           Ann

      """)
  })
}

test "--cast takes only a whole number" with scenarios {
  number = each("seven", "-1", "7.5", "''", "")
  with_tool(() => {
    result = run_command("election ballots --cast {number}")
    expect result.exit_code == 2 and result.stdout == "" and result.stderr.contains("--cast")
  })
}

test "--cast reports an unknown name, then a wrong number, then a cut" with scenarios {
  (lost, cast, message) = each(
    ("Cyd > Bob\n", 7, ": wrong number of ballots: expected 7, found 6"),
    ("", 6, ": wrong number of ballots: expected 6, found 7"),
    ("", 0, ": wrong number of ballots: expected 0, found 7"),
    (" > Bob\n", 7, ":7: the last line has no line feed, so the ballots may have been cut short"),
    (" > Bob\n", 8, ": wrong number of ballots: expected 8, found 7"),
    ("b\n", 7, `:7: "Bo" isn't a candidate`),
    ("b\n", 8, `:7: "Bo" isn't a candidate`),
  )

  ballots = seven_ballots.trim_suffix(lost)
  expect run_count(election_of(["Ann", "Bob", "Cyd"]), ballots, "--cast {cast}")
    == refusal(1, "b{message}")
}

test "--cast reports a wrong total, and then the first file that may be cut" with scenarios {
  with_branches(() => {
    expect run_command("e north.txt south.txt --cast 4")
      == refusal(1, "wrong number of ballots: expected 4, found 8")

    write_file("east.txt", "Ann\nCy")
    expect run_command("e north.txt east.txt - --cast 8", input: "Bob")
      == refusal(1, "wrong number of ballots: expected 8, found 7")
    expect run_command("e north.txt east.txt - --cast 7", input: "Bob") == refusal(
      1,
      "east.txt:2: the last line has no line feed, so the ballots may have been cut short",
    )
  })
}

test "a file that may be cut is reported ahead of standard input that follows it" with scenarios {
  with_tool(() => {
    write_file("e", election_of(["Ann", "Bob", "Cy"]))
    write_file("north", "Ann\nAnn\n")
    write_file("south", "Bob\nCy")
    expect run_command("e north south - --cast 5", input: "Bob") == refusal(
      1,
      "south:2: the last line has no line feed, so the ballots may have been cut short",
    )
  })
}

test "--cast refuses ballots for several seats that were cut short" with scenarios {
  expect run_count(election_of(["Ann", "Bob", "Cyd"], seats: 2), seven_ballots, "--cast 8")
    == refusal(1, "b: wrong number of ballots: expected 8, found 7")
}

test "with --cast, the example is refused if it's cut at any byte" with scenarios {
  whole = "\u{feff}" + example_ballots.replace("\n", "\r\n")
  with_tool(() => {
    expect run_command("election - --cast 21", input: whole) == success(example_report)
    for size in 0..whole.size {
      result = run_command("election - --cast 21", input: whole.bytes[..size])
      expect result.exit_code == 1 and result.stdout == ""
    }
  })
}

test "with --cast, the ballots are refused if any file is cut at any byte" with scenarios {
  files = each("cut north.txt south.txt", "north.txt cut south.txt", "north.txt south.txt cut")
  whole = "\u{feff}Cy > Ann\r\n\r\nBob > Cy\r\n"
  with_branches(() => {
    for size in 0..whole.size {
      write_file("cut", whole.bytes[..size])
      result = run_command("e {files} --cast 11")
      expect result.exit_code == 1 and result.stdout == ""
    }

    write_file("cut", whole)
    expect run_command("e {files} --cast 11") == success(run_command("e {files}").stdout)
  })
}
