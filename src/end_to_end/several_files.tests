// Ballots that come in several files.
import random
import server/scenarios { run_command, write_file }
import ../main { with_tool }
import ../samples
import ../ties { Method }
import ./helpers { election_of, names_of, ranking_of, refusal, success, with_branches }

test "the branches' files are counted together, and each has its own line" with scenarios {
  with_branches(() => {
    result = run_command("e north.txt south.txt")
    expect result == success("""
      Ballots: 8 cast, 8 valid
        north.txt: 4 cast, 4 valid
        south.txt: 4 cast, 4 valid
      Ties: backwards
      Lot: Ann > Bob > Cy

      Round 1: 8 active ballots in 5 piles, 5 to win
        Ann          3
        Bob          3
        Cy           2
        (exhausted)  0
        (valid)      8
      Eliminated: Cy
        to Bob  2

      Round 2: 8 active ballots in 3 piles, 5 to win
        Ann          3
        Bob          5
        (exhausted)  0
        (valid)      8

      Elected: Bob

      """)
  })
}

test "a rejected ballot is placed in its own file, and a file may be empty" with scenarios {
  with_branches(() => {
    write_file("north.txt", "Ann\nBob > Bob\nAnn\n")
    write_file("west.txt", "")
    write_file("returns/south.txt", "Bob\n\nAnn = Cy\nCy > Ann > Cy\n")
    result = run_command("e north.txt west.txt returns/south.txt")
    expect result == success("""
      Ballots: 7 cast, 3 valid
        north.txt: 3 cast, 2 valid
        west.txt: 0 cast, 0 valid
        returns/south.txt: 4 cast, 1 valid
      Rejected: 1 blank (first on line 2 of returns/south.txt)
      Rejected: 2 with a candidate ranked twice (first on line 2 of north.txt)
      Rejected: 1 with candidates ranked equally (first on line 3 of returns/south.txt)
      Ties: backwards
      Lot: Ann > Bob > Cy

      Round 1: 3 active ballots in 2 piles, 2 to win
        Ann          2
        Bob          1
        Cy           0
        (exhausted)  0
        (valid)      3

      Elected: Ann

      """)
  })
}

test "each file may begin with a mark, and its last ballot never runs on" with scenarios {
  with_branches(() => {
    write_file("north.txt", "Cy > Bob\nBob\nAnn >")
    write_file("south.txt", "\u{feff}Bob\r\nCy > Ann\r\nAnn > Bob")
    result = run_command("e north.txt south.txt")
    expect result == success("""
      Ballots: 6 cast, 6 valid
        north.txt: 3 cast, 3 valid
        south.txt: 3 cast, 3 valid
      Ties: backwards
      Lot: Ann > Bob > Cy

      Round 1: 6 active ballots in 5 piles, 4 to win
        Ann          2
        Bob          2
        Cy           2
        (exhausted)  0
        (valid)      6
      Tied: Ann = Bob = Cy, settled by the lot
      Eliminated: Cy
        to Ann  1
        to Bob  1

      Round 2: 6 active ballots in 3 piles, 4 to win
        Ann          3
        Bob          3
        (exhausted)  0
        (valid)      6
      Tied: Ann = Bob, settled by the lot
      Eliminated: Bob
        (exhausted)  3

      Round 3: 3 active ballots in 1 pile, 2 to win
        Ann          3
        (exhausted)  3
        (valid)      6

      Elected: Ann

      """)
  })
}

test "standard input can be among the files, with seats, --cast and recounts" with scenarios {
  with_branches(() => {
    write_file("e", election_of(["Ann", "Bob", "Cy"], seats: 2, ties: "backwards"))
    result = run_command(
      "e north.txt - south.txt --cast 11 --each-withdrawn",
      input: "Ann > Cy\n\nAnn > Cy\n",
    )
    expect result == success("""
      Ballots: 11 cast, 10 valid
        north.txt: 4 cast, 4 valid
        -: 3 cast, 2 valid
        south.txt: 4 cast, 4 valid
      Rejected: 1 blank (first on line 2 of -)
      Seats: 2
      Ties: backwards
      Lot: Ann > Bob > Cy

      Round 1: 10 active ballots in 6 piles, 4 to win
        Ann           5.00000
        Bob           3.00000
        Cy            2.00000
        (exhausted)   0.00000
        (rounding)    0.00000
        (valid)      10.00000
      Reached the quota: Ann
      Surplus: Ann, 1.00000 of 5.00000
        to Bob       0.20000
        to Cy        0.40000
        (exhausted)  0.40000

      Round 2: 8 active ballots in 5 piles, 4 to win
        Ann           4.00000
        Bob           3.20000
        Cy            2.40000
        (exhausted)   0.40000
        (rounding)    0.00000
        (valid)      10.00000
      Eliminated: Cy
        to Bob       2.00000
        (exhausted)  0.40000

      Round 3: 6 active ballots in 2 piles, 4 to win
        Ann           4.00000
        Bob           5.20000
        (exhausted)   0.80000
        (rounding)    0.00000
        (valid)      10.00000
      Reached the quota: Bob

      Elected: Ann
      Elected: Bob

      If withdrawn  Elected
      Ann           Bob > Cy
      Bob           Ann > Cy
      Cy            Ann > Bob

      """)
  })
}

test "a file's name is shown as it was written, but can't add a line to the report" with scenarios {
  with_branches(() => {
    write_file("Nord Süd.txt", "Ann\n".repeat(1200))
    write_file("x\nElected: Cy", "\n")
    expect run_command("e './Nord Süd.txt' 'x\nElected: Cy'").stdout.lines()[..4] == [
      "Ballots: 1,201 cast, 1,200 valid",
      "  ./Nord Süd.txt: 1,200 cast, 1,200 valid",
      `  x\x0aElected: Cy: 1 cast, 0 valid`,
      `Rejected: 1 blank (first on line 1 of x\x0aElected: Cy)`,
    ]
  })
}

test "the first file that has a mistake or can't be read is reported" with scenarios {
  (files, expected) = each(
    ("north.txt south.txt east.txt", refusal(1, `south.txt:2: "Sy" isn't a candidate`)),
    ("north.txt east.txt south.txt", refusal(1, `east.txt:1: "Anne" isn't a candidate`)),
    ("south.txt west.txt", refusal(1, `south.txt:2: "Sy" isn't a candidate`)),
    ("north.txt west.txt", refusal(2, `"west.txt": no such file or folder`)),
    ("north.txt west.txt south.txt", refusal(2, `"west.txt": no such file or folder`)),
    ("north.txt - south.txt", refusal(1, `-:3: "Bo" isn't a candidate`)),
  )

  option = each("", " --cast 1")
  with_branches(() => {
    write_file("south.txt", "Bob\nBob > Sy\n")
    write_file("east.txt", "Anne\n")
    expect run_command("e {files}{option}", input: "Ann\n\nBo\n") == expected
  })
}

test "a second - is a wrong option" with scenarios {
  with_branches(() => {
    expect run_command("e - missing.txt -", input: "Ann\n")
      == refusal(2, "BALLOTS: can have - only once (see --help)")
  })
}

test "no ballot is counted twice because its file is named twice" with scenarios {
  again = each("north.txt", "./north.txt")
  with_branches(() => {
    expect run_command("e north.txt south.txt {again}") == refusal(
      2,
      "{again}: it's the same file as north.txt, so its ballots would be counted twice",
    )

    write_file("empty", "")
    expect run_command("e empty north.txt empty").stdout.starts_with("Ballots: 4 cast, 4 valid\n")
  })
}

test "a file that's named twice is reported ahead of a later mistake" with scenarios {
  with_tool(() => {
    write_file("e", election_of(["Ann", "Bob", "Cy"]))
    write_file("west", "")
    write_file("north", "Ann\nAnn\n")
    write_file("south", "Bo\n")
    expect run_command("e west north west ./north south --cast 1")
      == refusal(2, "./north: it's the same file as north, so its ballots would be counted twice")
  })
}

test "two files that have the same ballots are both counted" with scenarios {
  with_branches(() => {
    write_file("north.txt", "Cy > Ann\nBob\n")
    write_file("south.txt", "Cy > Ann\nBob\n")
    write_file("east.txt", "Ann\n")
    result = run_command("e north.txt south.txt east.txt --withdraw Cy")
    expect result == success("""
      Ballots: 5 cast, 5 valid
        north.txt: 2 cast, 2 valid
        south.txt: 2 cast, 2 valid
        east.txt: 1 cast, 1 valid
      Ties: backwards
      Lot: Ann > Bob > Cy
      Withdrawn: Cy

      Round 1: 5 active ballots in 2 piles, 3 to win
        Ann          3
        Bob          2
        (exhausted)  0
        (valid)      5

      Elected: Ann

      """)
  })
}

type Cut = Int where 0 <= it <= 30
type FewSeats = Int where 1 <= it <= 3

// Returns what follows the lines that are about the files.
fn count_in(printed: Str) -> List<Text> {
  lines = printed.lines()
  lines[lines.find_where(line => line.starts_with("Ties:")) else 0..].map(line => "{line}")
}

test "how the ballots are split, and the order of the files, make no difference" (
  cuts: [Cut; 3],
  seat_count: FewSeats,
  method: Method,
  seed: u32,
) with scenarios {
  var rng = random.new(seed)
  everyone = samples.everyone(6)
  lines = List.filled_by(30, _ => ranking_of(rng.sample(everyone, rng.below(5))) + "\n")
  edges = [0, cuts[0], cuts[1], cuts[2], lines.size].sorted()
  options = " --each-withdrawn" + if rng.chance(0.5) { " -w C0" } else { "" }
  with_tool(() => {
    write_file("e", election_of(names_of(everyone), seat_count, method.name, "C3>C1>C5>C0>C2>C4"))
    whole = run_command("e -{options}", input: lines.join(""))
    var names = "", heading: List<Text> = [whole.stdout.lines()[0]]
    for i in rng.sample(samples.everyone(4), 4) {
      part = lines[edges[i]..edges[i + 1]]
      var text = (if rng.chance(0.5) { "\u{feff}" } else { "" }) + part.join("")
      if part.last() != "\n" and rng.chance(0.5) { text = text.trim_suffix("\n") }
      write_file("part{i}", text)
      names.add(" part{i}")
      heading.push("  part{i}: {part.size} cast, {part.count(line => line != "\n")} valid")
    }

    split = run_command("e{names}{options}")
    expect whole.exit_code == 0 and split.exit_code == 0
    expect split.stdout.starts_with(heading.join("\n") + "\n")
    expect count_in(split.stdout) == count_in(whole.stdout)
  })
}
