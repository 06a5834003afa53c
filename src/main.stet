// pilecount [--cast N] [--withdraw NAME]... [--each-withdrawn] ELECTION BALLOTS...
//
// Counts a ranked-choice election, and prints every round's votes and transfers.
import cli
import io
import system
import ./ballots { BallotBox, Roll }
import ./census { Census, Incomplete }
import ./count
import ./election { Election, Mistake }
import ./ranking { Candidate }
import ./reading
import ./recount
import ./report
import ./seats
import ./watch { Watch }

// Counts a ranked-choice election, and prints every round's votes and transfers.
data Options {
  election: cli.File,    // the declared seats, candidates, tie rule and lot
  ballots: BallotFiles,  // one or more files with a ballot on each line, or - for standard input
  cast: BallotCount?,    // how many ballots were received in all: stop unless they're all there
  withdraw: List<Text>,  // count as if this candidate hadn't stood
  each_withdrawn: Bool,  // also recount without each candidate in turn, and list who would win
}

type BallotFiles = List<cli.FileOrDash>
  where it.size > 0, "needs at least one file",
    it.count(file => file.file() is none) <= 1, "can have - only once"

type BallotCount = Int where it >= 0, "has to be a whole number, 0 or more"

Options is cli.Cli {
  election as "ELECTION", ballots as "BALLOTS", cast as "--cast N", withdraw as "-w --withdraw NAME"
}

table Trouble | exit_code: u8 {
  bad_input   | 1
  bad_option  | 2
  unreadable  | 2
  output_lost | 3
}

type Failure { trouble: Trouble, message: Text }

fn mistake_in(file: Str, mistake: Mistake) -> Failure {
  place = if mistake.line is some(line) { "{file}:{line}" } else { file }
  Failure { trouble: :bad_input, message: "{place}: {mistake.message}" }
}

fn unreadable(error: io.Error) -> Failure { Failure { trouble: :unreadable, message: "{error}" } }

fn read_election(file: cli.File) -> Election {
  election.parse(io.read_text(file.path())) catch e {
    fail match e {
      Mistake(mistake) => mistake_in(file.text(), mistake)
      io.Error(error) => unreadable(error)
    }
  }
}

// Returns the named candidates once each, in the order that they were declared.
fn find_withdrawn(declared: Election, names: [Text]) -> List<Candidate> {
  var withdrawn = List<Candidate>()
  for name in names {
    candidate = declared.find(name) else fail Failure {
      trouble: :bad_option,
      message: "--withdraw: {election.not_a_candidate(name)}",
    }

    withdrawn.push_unique(candidate)
  }

  withdrawn.sorted()
}

// Reads the files in turn, so the first that has a mistake or has changed is the one that's
// reported. If a number of ballots is expected, it fails unless they're all there.
fn read_ballots(files: [cli.FileOrDash], names: [Text], expected: Int?) -> BallotBox {
  claim if succeeds { result.files.size == files.size }
  claim if succeeds and expected is some(number) {
    result.cast == number and census.require_complete(expected: number) returned _
  }

  // The check for a cut is given each file's own census, which has been confirmed.
  claim before census.require_complete(given, _) {
    given.size == files.size and every reading.read_ballots(_, _, _) returned file_read {
      given.get(file_read.box.files.size - 1) == file_read.seen
    }
  }

  // The check for a change comes after the last file has been read, and ahead of --cast's.
  claim if succeeds {
    after reading.read_ballots(_, _, _) returned _ { require_unchanged returned _ }
  }

  claim before census.require_complete(_, _) { require_unchanged returned _ }

  roll = Roll.new(names)
  var box = BallotBox.new(roll), censuses = List<Census>()
  var watches = files.map(file => watch_if_open(file)), counted_as = Map<watch.FileId, Text>()
  for at, file in files {
    invariant box.files.size == at and censuses.size == at
    invariant box.cast == censuses.sum(each => each.lines())
    invariant every reading.read_ballots(_, _, _) returned file_read {
      censuses.get(file_read.box.files.size - 1) == file_read.seen
    }

    read = reading.read_ballots(file.path(), roll, take box) catch e {
      require_unchanged(watches[..at + 1])
      fail match e {
        Mistake(mistake) => mistake_in(file.text(), mistake)
        io.Error(error) => unreadable(error)
      }
    }

    if watches[at] is none { watches[at] = take read.watch }
    if watches[at]?.file_id() is some(id) and read.seen.lines() > 0 {
      if counted_as.get(id) is some(earlier) {
        require_unchanged(watches[..at + 1])  // A new file may have the id of one that's gone.
        fail named_twice(file.text(), earlier)
      }

      counted_as[id] = file.text()
    }

    censuses.push(read.seen)
    box = take read.box
  }

  prove box.files.size == files.size  // Without this, the first claim needs a long search.
  require_unchanged(watches)
  if expected is some(number) {
    census.require_complete(censuses, number) catch e { fail incomplete(files, e) }
  }

  box
}

// Standard input is open from the start, but any other file only once its turn has come.
fn watch_if_open(file: cli.FileOrDash) -> Watch? {
  if file.path() is not none { return none }
  Watch.of_stdin() catch e { fail unreadable(e) }
}

// A pipe has no watch, as its bytes can't be changed or read twice.
fn require_unchanged(watches: [Watch?]) {
  for each in watches {
    some(watched) = each else continue
    watched.require_unchanged() catch e { fail unreadable(e) }
  }
}

fn named_twice(file: Str, earlier: Str) -> Failure {
  Failure {
    trouble: :bad_option,
    message: "{file}: it's the same file as {earlier}, so its ballots would be counted twice",
  }
}

fn incomplete(files: [cli.FileOrDash], why: Incomplete) -> Failure {
  match why {
    :wrong_number(expected, found) => {
      message = "wrong number of ballots: expected {expected}, found {found}"
      [only] = files else return Failure { trouble: :bad_input, message }
      mistake_in(only.text(), Mistake { message })
    }
    :no_line_feed(input, line) => mistake_in(files[input].text(), Mistake {
      line,
      message: "the last line has no line feed, so the ballots may have been cut short",
    })
  }
}

// Nothing is printed until the count has finished and passed its checks.
fn run(options: Options) {
  // The rounds that are reported add up to the valid ballots that were read, and keep the rules.
  claim before report.rounds(_, reported) {
    last read_election returned election_read
      and last find_withdrawn returned leavers
      and last read_ballots returned box_read
      and reported.keeps_the_rules(box_read.piles.added, election_read.rule, leavers)
  }

  claim before report.recounts(_, reported) {
    last read_election returned election_read
      and last find_withdrawn returned leavers
      and last read_ballots returned box_read
      and recount.are_recounts(reported, box_read.piles.added, election_read.rule, leavers)
  }

  claim before report.seats_rounds(_, reported) {
    last read_election returned election_read
      and last find_withdrawn returned leavers
      and last read_ballots returned box_read
      and reported.keeps_the_rules(
        box_read.piles.added, election_read.rule, election_read.seats, leavers,
      )
  }

  claim before report.seats_recounts(_, reported) {
    last read_election returned election_read
      and last find_withdrawn returned leavers
      and last read_ballots returned box_read
      and seats.are_recounts(
        reported, box_read.piles.added, election_read.rule, election_read.seats, leavers,
      )
  }

  // With --cast, nothing is printed unless that many ballots were read, and none was cut short.
  claim before io.with_stdout(_) {
    if options.cast is some(number) {
      last read_ballots returned box_read
        and box_read.cast == number
        and census.require_complete(expected: number) returned _
    }
  }

  declared = read_election(options.election)
  withdrawn = find_withdrawn(declared, options.withdraw)
  box = read_ballots(options.ballots, declared.names, options.cast)
  file_names = options.ballots.map(file => "{system.unquoted_line(file.text())}")
  var text = report.heading(declared, box, file_names, withdrawn)

  var piles = box.into_piles()
  if declared.seats > 1 {
    // The recounts are done first, so that the count can use up the piles.
    table = if options.each_withdrawn {
      recounts = seats.recount_each(piles, declared.rule, declared.seats, withdrawn)
      report.seats_recounts(declared.names, recounts)
    } else {
      ""
    }

    result = seats.run(take piles, declared.rule, declared.seats, withdrawn)
    text.add(report.seats_rounds(declared.names, result) + table)
  } else if options.each_withdrawn {
    (result, recounts) = recount.count_and_recount(piles, declared.rule, withdrawn)
    text.add(report.rounds(declared.names, result) + report.recounts(declared.names, recounts))
  } else {
    text.add(report.rounds(declared.names, count.run(edit piles, declared.rule, withdrawn)))
  }

  io.with_stdout(print => print(text)) catch e {
    fail Failure { trouble: :output_lost, message: "the output is incomplete: {e}" }
  }
}

fn main() -> u8 {
  options = cli.read<Options>("pilecount") catch e { return cli.report(e) }
  run(options) catch e {
    return io.report(e.trouble.exit_code, "pilecount: {system.unquoted_line(e.message)}")
  }

  0
}
