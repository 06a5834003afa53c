// Ballots files that change during the count.
import random
import sim
import tasks
import server/scenarios {
  CommandResult, read_file, remove_file, run_command, start_command, write_file,
}
import ../main { example_ballots, example_report, with_tool }
import ./helpers { refusal, success, with_branches }

type Operation = Int where 1 <= it <= 90

type Change = left_alone | written_over | added_to | replaced | removed

fn Change.apply(self, file: Str) {
  before = read_file(file) else panic("the file is there")
  match self {
    :left_alone => {}
    :written_over => write_file(file, before.replace("Ann", "Bob"))
    :added_to => write_file(file, before + "Cy\n")
    :replaced => {
      remove_file(file)
      write_file(file, before)
    }
    :removed => remove_file(file)
  }
}

fn changed(file: Str) -> CommandResult {
  refusal(2, "\"{file}\": it has changed since it was read")
}

// Does something while a count waits for standard input, which then ends with no ballots.
fn run_interrupted(arguments: Str, meanwhile: fn()) -> CommandResult {
  process = start_command(arguments)
  _ = tasks.sleep(1s)
  meanwhile()
  process.close_input()
  exit_code = process.wait_for_exit(1m) else panic("the count never ended")
  CommandResult { exit_code, stdout: process.stdout(), stderr: process.stderr() }
}

// Returns that many bytes of ballots, in a few runs of equal ones.
fn drawn_ballots(size: Size, seed: Int) -> Text {
  var rng = random.new(seed), text = ""
  for _ in 0..4 {
    names = rng.sample(["Ann Lee", "Bo Chen", "Cy Diaz", "Di Okoro"], 1 + rng.below(4))
    line = names.join(" > ") + "\n"
    text.add(line.repeat(size / 4 / line.size))
  }

  text.pad_end(size)
}

// The first half of one file and the second half of the other would elect Bo.
test "ballots that are written over during the count aren't mixed with the new ones"
    with scenarios {
  operation = each(1..=20)
  with_tool(() => {
    write_file("ballots", "Bo Chen\n".repeat(400) + "Ann Lee\n".repeat(600))
    (result, rewrite) = sim.pause_at_file_operation(
      operation,
      1m,
      () => run_command("election ballots"),
      _ => write_file("ballots", "Cy Diaz\n".repeat(600) + "Bo Chen\n".repeat(400)),
    )

    if operation == 20 { expect rewrite is none }  // So no operation was left out.
    expect result.stdout.ends_with("Elected: Ann Lee\n")
      or result.stdout.ends_with("Elected: Cy Diaz\n")
      or result == changed("ballots")
  })
}

// The larger size is read in stretches, and the smaller as a stream.
test "whenever the ballots change, one version is counted whole, or the count says why not" (
  seed: u32,
  operation: Operation,
) with scenarios {
  set_time_limit(120s)
  (size, at) = each((20_000, 1 + operation % 10), (4_400_000, operation))
  before = drawn_ballots(size, seed)
  other = drawn_ballots(size, Int(seed) + 1)
  after = each(other, before + other, before.first_bytes(size / 2))
  with_tool(() => {
    write_file("before", before)
    write_file("ballots", before)
    (result, _) = sim.pause_at_file_operation(
      at,
      1m,
      () => run_command("election ballots"),
      _ => write_file("ballots", after),
    )

    expect result == changed("ballots")
      or result == run_command("election before")
      or result == run_command("election ballots")
  })
}

// A write that comes before the opening or after the reading leaves just the mistake.
test "a write during the reading is reported ahead of an unknown name" with scenarios {
  with_branches(() => {
    var results = List<CommandResult>()
    for operation in 1..=20 {
      write_file("typo", "Ann\nSy\n")
      (result, rewrite) = sim.pause_at_file_operation(
        operation,
        1m,
        () => run_command("e typo"),
        _ => Change.added_to.apply("typo"),
      )

      if operation == 20 { expect rewrite is none }  // So no operation was left out.
      results.push_unique(result)
    }

    expect results == [refusal(1, `typo:2: "Sy" isn't a candidate`), changed("typo")]
  })
}

// Neither version has the declared number, so only the order of the checks decides.
test "a file that changed is reported ahead of a wrong number" with scenarios {
  operation = each(1..=20)
  with_tool(() => {
    results = ["", " --cast 1"].map(option => {
      write_file("ballots", "Bo Chen\n".repeat(1000))
      (result, _) = sim.pause_at_file_operation(
        operation,
        1m,
        () => run_command("election ballots{option}"),
        _ => write_file("ballots", "Bo Chen\n".repeat(900)),
      )

      result
    })

    if results[0].exit_code == 0 {
      expect results[1].exit_code == 1 and results[1].stderr.contains("expected 1,")
    } else {
      expect results[1] == changed("ballots")
    }
  })
}

test "a later file that's written over is counted in one version, or refused" with scenarios {
  operation = each(1..=30)
  with_branches(() => {
    write_file("south.txt", "Bob\n".repeat(40) + "Ann\n".repeat(60))
    command = "e north.txt south.txt"
    before = run_command(command)
    (result, rewrite) = sim.pause_at_file_operation(
      operation,
      1m,
      () => run_command(command),
      _ => write_file("south.txt", "Cy\n".repeat(100) + "Bob\n".repeat(90)),
    )

    if operation == 30 { expect rewrite is none }  // So no operation was left out.
    expect result == before or result == run_command(command) or result == changed("south.txt")
  })
}

test "two files that are swapped between their readings aren't counted" with scenarios {
  with_branches(() => {
    write_file("north", "Ann\nAnn\nBob\n")
    write_file("south", "Bob\nBob\nBob\n")
    result = run_interrupted("e north - south --cast 6", () => {
      write_file("north", "Bob\nBob\nBob\n")
      write_file("south", "Ann\nAnn\nBob\n")
    })

    expect result == changed("north")
  })
}

// A file may be named twice, be empty or have a mistake, and --cast may be wrong.
test "the first file that changed after it was opened stops the count, and no other does" (
  changes: [Change; 4],
  seed: u32,
) with scenarios {
  var rng = random.new(seed)
  files: List<Text> = ["north.txt", "south.txt", "empty", "typo"]
  earlier = rng.sample(files[..3], rng.below(4))
  later = List.filled_by(rng.below(3), _ => files[rng.below(4)])
  command = "e {earlier.join(" ")} - {later.join(" ")}{each("", " --cast 8")}"
  with_branches(() => {
    write_file("empty", "")
    write_file("typo", "Anne\n")
    result = run_interrupted(command, () => {
      for at, change in changes { change.apply(files[at]) }
    })

    first = earlier.first_where(file => files.find(file) is some(at) and changes[at] != :left_alone)
    expect result == if first is some(file) { changed(file) } else { run_command(command) }
  })
}

test "whenever the files change, what's counted is what they all held at one moment"
    with scenarios {
  operation = each(1..=40)
  (one, other) = each(("a", "b"), ("a", "c"), ("b", "c"))
  with_branches(() => {
    for (file, text) in [("a", "Ann\n"), ("b", "Bob\n"), ("c", "Cy \n")] { write_file(file, text) }
    before = run_command("e a b c")
    (result, rewrite) = sim.pause_at_file_operation(
      operation,
      1m,
      () => run_command("e a b c"),
      _ => for file in [one, other] { write_file(file, "   \n") },
    )

    if operation == 40 { expect rewrite is none }  // So no operation was left out.
    expect [before, run_command("e a b c"), changed(one), changed(other)].has(result)
  })
}

test "a pipe is counted even where /dev/stdin is forbidden" with scenarios {
  with_tool(() => {
    scenarios.main_host().edit_disk(disk => disk.denied.push("/dev/stdin"))
    expect run_command("election -", input: example_ballots) == success(example_report)
  })
}
