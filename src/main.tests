// These tests run the real main on a simulated machine.
import server/scenarios { CommandResult, run_command, start_command, write_file }

const example_election: Str = embed "../example/election.txt"
const example_ballots: Str = embed "../example/ballots.txt"
const example_report: Str = embed "../example/report.txt"

fn with_tool(scene: fn()) {
  scenarios.run(
    main,
    autostart: false,
    files: [("election", example_election), ("ballots", example_ballots)],
    scene,
  )
}

fn refusal(exit_code: u8, message: Str) -> CommandResult {
  CommandResult { exit_code, stderr: "pilecount: {message}\n" }
}

test "the example, from a file and from standard input" with scenarios {
  with_tool(() => {
    expect run_command("election ballots") == CommandResult { stdout: example_report }
    from_windows = "\u{feff}" + example_ballots.trim_end().replace("\n", "\r\n")
    expect run_command("election -", input: from_windows)
      == CommandResult { stdout: example_report }
  })
}

test "a tie that no round separates goes to the lot" with scenarios {
  with_tool(() => {
    printed = run_command("election -", input: "Ann Lee\nCy Diaz\n").stdout
    expect printed.contains("Tied: Di Okoro = Bo Chen, settled by the lot\nEliminated: Bo Chen\n\n")
    expect printed.ends_with("\nElected: Cy Diaz\n")
  })
}

test "without a valid ballot, nobody is elected" with scenarios {
  with_tool(() => {
    printed = run_command("election -", input: "\n\nBo Chen > Bo Chen\n").stdout
    expect printed.starts_with("""
      Ballots: 3 cast, 0 valid
      Rejected: 2 blank (first on line 1)
      Rejected: 1 with a candidate ranked twice (first on line 3)
      """)
    expect printed.ends_with("\nNo winner: no ballot ranks a candidate who is standing\n")
  })
}

test "a mistake in a file stops the count, and nothing is printed" with scenarios {
  with_tool(() => {
    write_file("typo", "Ann Lee\nAnn Lee > Bo Chan\n")
    expect run_command("election typo") == refusal(1, `typo:2: "Bo Chan" isn't a candidate`)
    write_file("no-rule", "candidate: Ann\n")
    expect run_command("no-rule ballots") == refusal(1, `no-rule: there's no "ties:" line`)
    expect run_command("x ballots") == refusal(2, `"x": no such file or folder`)
    expect run_command("election x") == refusal(2, `"x": no such file or folder`)
    expect run_command("election").exit_code == 2
  })
}

test "a reader that goes away ends the tool with 141" with scenarios {
  with_tool(() => {
    process = start_command("election ballots")
    process.close_output()
    expect process.wait_for_exit(1m) == 141
  })
}

test "withdrawn candidates leave before the first round" with scenarios {
  with_tool(() => {
    printed =
      run_command("election ballots -w 'Di Okoro' --withdraw 'Bo Chen' -w 'Di Okoro'").stdout
    expect printed.cut_text("Okoro > Bo Chen\n").1 == """
      Withdrawn: Bo Chen
      Withdrawn: Di Okoro

      Round 1: 18 active ballots in 3 piles, 10 to win
        Ann Lee       8
        Cy Diaz      10
        (exhausted)   2
        (valid)      20

      Elected: Cy Diaz

      """
    expect run_command("election ballots -w Bo") == refusal(2, `--withdraw: "Bo" isn't a candidate`)
  })
}

test "--each-withdrawn lists who would win without each candidate" with scenarios {
  with_tool(() => {
    expect run_command("election ballots --each-withdrawn").stdout == example_report + """

      If withdrawn  Elected
      Ann Lee       Bo Chen
      Bo Chen       Cy Diaz
      Cy Diaz       Bo Chen
      Di Okoro      Bo Chen

      """
    printed = run_command("election - --each-withdrawn -w 'Bo Chen'", input: "Ann Lee").stdout
    expect printed.ends_with("""
      If withdrawn  Elected
      Ann Lee       (nobody)
      Cy Diaz       Ann Lee
      Di Okoro      Ann Lee

      """)
  })
}
