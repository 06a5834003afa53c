// These tests run the real main on a simulated machine, and try its input and output. Those in
// end_to_end/ do the same, with a file for each other subject.
import server/scenarios { run_command, start_command, write_file }
import ./end_to_end/helpers { election_of, refusal, rounds_in, run_count, success }

const example_election: Str = embed "../example/election.txt"
pub const example_ballots: Str = embed "../example/ballots.txt"
pub const example_report: Str = embed "../example/report.txt"

pub fn with_tool(scene: fn()) {
  scenarios.run(
    main,
    autostart: false,
    files: [("election", example_election), ("ballots", example_ballots)],
    scene,
  )
}

test "the example, from a file and from standard input" with scenarios {
  with_tool(() => {
    expect run_command("election ballots") == success(example_report)
    from_windows = "\u{feff}" + example_ballots.trim_end().replace("\n", "\r\n")
    expect run_command("election -", input: from_windows) == success(example_report)
  })
}

test "an empty file that was saved with a byte-order mark has no ballots" with scenarios {
  with_tool(() => {
    write_file("empty", "\u{feff}")
    expect run_command("election empty").stdout.starts_with("Ballots: 0 cast, 0 valid\nTies:")
  })
}

// The larger file is read in stretches.
test "a name that begins with a byte-order mark's first byte is read whole" with scenarios {
  with_tool(() => {
    write_file("kana", election_of(["ｱﾝ", "Bob"]))
    ballots = "ｱﾝ > Bob\nBob\nｱﾝ\n"
    write_file("few", ballots)
    expect run_command("kana few") == success("""
      Ballots: 3 cast, 3 valid
      Ties: lot
      Lot: ｱﾝ > Bob

      Round 1: 3 active ballots in 3 piles, 2 to win
        ｱﾝ           2
        Bob          1
        (exhausted)  0
        (valid)      3

      Elected: ｱﾝ

      """)

    write_file("many", ballots.repeat(200_000))
    expect rounds_in(run_command("kana many")) == [
      "Round 1: 600,000 active ballots in 3 piles, 300,001 to win",
      "ｱﾝ 400,000",
      "Bob 200,000",
      "(exhausted) 0",
      "(valid) 600,000",
      "Elected: ｱﾝ",
    ]
  })
}

test "a mistake in a file stops the count, and nothing is printed" with scenarios {
  with_tool(() => {
    write_file("typo", "Ann Lee\nAnn Lee > Bo Chan\n")
    expect run_command("election typo") == refusal(1, `typo:2: "Bo Chan" isn't a candidate`)
    write_file("no-rule", "candidate: Ann\n")
    expect run_command("no-rule ballots") == refusal(1, `no-rule: there's no "ties:" line`)
    expect run_command("x ballots") == refusal(2, `"x": no such file or folder`)
    expect run_command("election x") == refusal(2, `"x": no such file or folder`)
    expect run_command("election").exit_code == 2
  })
}

test "a candidate who isn't in the lot stops the count" with scenarios {
  expect run_count(election_of(["Ann", "Bob", "Cy"], lot: "Cy > Ann"), "Ann\n")
    == refusal(1, `e:5: "Bob" isn't in the lot`)
}

test "a reader that goes away ends the tool with 141" with scenarios {
  with_tool(() => {
    process = start_command("election ballots")
    process.close_output()
    expect process.wait_for_exit(1m) == 141
  })
}
