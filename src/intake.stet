// Takes in the ballots files, and decides whether they can be counted.
import cli
import io
import ./ballots
import ./census
import ./election
import ./failure
import ./reading
import ./watch

// Reads the files in turn, so the first that has a mistake or has changed is the one that's
// reported. If a number of ballots is expected, it fails unless they're all there.
pub fn read_ballots(files: [cli.FileOrDash], names: [Text], expected: Int?) -> ballots.BallotBox {
  claim if succeeds { result.files.size == files.size }
  claim if succeeds and expected is some(number) {
    result.cast == number and census.require_complete(expected: number) returned _
  }

  // The check for a cut is given each file's own census, which has been confirmed.
  claim before census.require_complete(given, _) {
    given.size == files.size and every reading.read_ballots(_, _, _) returned file_read {
      given.get(file_read.box.files.size - 1) == file_read.seen
    }
  }

  // The check for a change comes after the last file has been read, and ahead of --cast's.
  claim if succeeds {
    after reading.read_ballots(_, _, _) returned _ { require_unchanged returned _ }
  }

  claim before census.require_complete(_, _) { require_unchanged returned _ }

  roll = ballots.Roll.new(names)
  var box = ballots.BallotBox.new(roll), censuses = List<census.Census>()
  var watches = files.map(file => watch_if_open(file)), counted_as = Map<watch.FileId, Text>()
  for at, file in files {
    invariant box.files.size == at and censuses.size == at
    invariant box.cast == censuses.sum(each => each.lines())
    invariant every reading.read_ballots(_, _, _) returned file_read {
      censuses.get(file_read.box.files.size - 1) == file_read.seen
    }

    read = reading.read_ballots(file.path(), roll, take box) catch e {
      require_unchanged(watches[..at + 1])
      fail match e {
        election.Mistake(mistake) => failure.mistake_in(file.text(), mistake)
        io.Error(error) => failure.unreadable(error)
      }
    }

    if watches[at] is none { watches[at] = take read.watch }
    if watches[at]?.file_id() is some(id) and read.seen.lines() > 0 {
      if counted_as.get(id) is some(earlier) {
        require_unchanged(watches[..at + 1])  // A new file may have the id of one that's gone.
        fail named_twice(file.text(), earlier)
      }

      counted_as[id] = file.text()
    }

    censuses.push(read.seen)
    box = take read.box
  }

  prove box.files.size == files.size  // Without this, the first claim needs a long search.
  require_unchanged(watches)
  if expected is some(number) {
    census.require_complete(censuses, number) catch e { fail incomplete(files, e) }
  }

  box
}

// Standard input is open from the start, but any other file only once its turn has come.
fn watch_if_open(file: cli.FileOrDash) -> watch.Watch? {
  if file.path() is not none { return none }
  watch.Watch.of_stdin() catch e { fail failure.unreadable(e) }
}

// A pipe has no watch, as its bytes can't be changed or read twice.
fn require_unchanged(watches: [watch.Watch?]) {
  for each in watches {
    some(watched) = each else continue
    watched.require_unchanged() catch e { fail failure.unreadable(e) }
  }
}

fn named_twice(file: Str, earlier: Str) -> failure.Failure {
  failure.Failure {
    trouble: :bad_option,
    message: "{file}: it's the same file as {earlier}, so its ballots would be counted twice",
  }
}

fn incomplete(files: [cli.FileOrDash], why: census.Incomplete) -> failure.Failure {
  match why {
    :wrong_number(expected, found) => {
      message = "wrong number of ballots: expected {expected}, found {found}"
      [only] = files else return failure.Failure { trouble: :bad_input, message }
      failure.mistake_in(only.text(), election.Mistake { message })
    }
    :no_line_feed(input, line) => failure.mistake_in(files[input].text(), election.Mistake {
      line,
      message: "the last line has no line feed, so the ballots may have been cut short",
    })
  }
}
