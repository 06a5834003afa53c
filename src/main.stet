// pilecount [--cast N] [--withdraw NAME]... [--each-withdrawn] ELECTION BALLOTS...
//
// Counts a ranked-choice election, and prints every round's votes and transfers.
import cli
import io
import system
import ./election { Election, Mistake }
import ./failure { Failure, mistake_in, unreadable }
import ./intake
import ./outcome
import ./ranking { Candidate }
import ./report
import ./census

// Counts a ranked-choice election, and prints every round's votes and transfers.
data Options {
  election: cli.File,    // the declared seats, candidates, tie rule and lot
  ballots: BallotFiles,  // one or more files with a ballot on each line, or - for standard input
  cast: BallotCount?,    // how many ballots were received in all: stop unless they're all there
  withdraw: List<Text>,  // count as if this candidate hadn't stood
  each_withdrawn: Bool,  // also recount without each candidate in turn, and list who would win
}

type BallotFiles = List<cli.FileOrDash>
  where it.size > 0, "needs at least one file",
    it.count(file => file.file() is none) <= 1, "can have - only once"

type BallotCount = Int where it >= 0, "has to be a whole number, 0 or more"

Options is cli.Cli {
  election as "ELECTION", ballots as "BALLOTS", cast as "--cast N", withdraw as "-w --withdraw NAME"
}

fn read_election(file: cli.File) -> Election {
  election.parse(io.read_text(file.path())) catch e {
    fail match e {
      Mistake(mistake) => mistake_in(file.text(), mistake)
      io.Error(error) => unreadable(error)
    }
  }
}

// Returns the named candidates once each, in the order that they were declared.
fn find_withdrawn(declared: Election, names: [Text]) -> List<Candidate> {
  var withdrawn = List<Candidate>()
  for name in names {
    candidate = declared.find(name) else fail Failure {
      trouble: :bad_option,
      message: "--withdraw: {election.not_a_candidate(name)}",
    }

    withdrawn.push_unique(candidate)
  }

  withdrawn.sorted()
}

// Nothing is printed until the count has finished and passed its checks.
fn run(options: Options) {
  // The rounds that are reported add up to the valid ballots that were read, and keep the rules.
  claim before report.body(_, reported) {
    last read_election returned election_read
      and last find_withdrawn returned leavers
      and last intake.read_ballots returned box_read
      and reported.keeps_the_rules(box_read.piles.added, election_read, leavers)
  }

  // With --cast, nothing is printed unless that many ballots were read, and none was cut short.
  claim before io.with_stdout(_) {
    if options.cast is some(number) {
      last intake.read_ballots returned box_read
        and box_read.cast == number
        and census.require_complete(expected: number) returned _
    }
  }

  declared = read_election(options.election)
  withdrawn = find_withdrawn(declared, options.withdraw)
  box = intake.read_ballots(options.ballots, declared.names, options.cast) catch io.Error(error) {
    fail unreadable(error)
  }

  file_names = options.ballots.map(file => "{system.unquoted_line(file.text())}")
  heading = report.heading(declared, box, file_names, withdrawn)
  decided = outcome.decide(box.into_piles(), declared, withdrawn, options.each_withdrawn)
  text = heading + report.body(declared.names, decided)
  io.with_stdout(print => print(text)) catch e {
    fail Failure { trouble: :output_lost, message: "the output is incomplete: {e}" }
  }
}

fn main() -> u8 {
  options = cli.read<Options>("pilecount") catch e { return cli.report(e) }
  run(options) catch e {
    return io.report(e.trouble.exit_code, "pilecount: {system.unquoted_line(e.message)}")
  }

  0
}
