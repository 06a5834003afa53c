// Takes in the ballots files, and decides whether they can be counted.
//
// The files are read in the order that they were named, until one has a fault. Of these failures,
// the first that applies is reported:
//
// 1. A file that came earlier has changed since it was opened.
// 2. The file was written to while it was read. For standard input, any change counts.
// 3. The file can't be read, or has an unknown name.
// 4. The file has ballots, and was named before.
//
// Once they've all been read, it goes on:
//
// 5. Any file has changed since it was opened.
// 6. The ballots don't pass --cast.
import cli
import file_details
import io
import ./ballots { BallotBox, Roll }
import ./census { Census, Incomplete }
import ./election { Mistake }
import ./failure { Failure, mistake_in }
import ./reading { Reading }
import ./watch { FileId, Watch }

// If a number of ballots is expected, it fails unless they're all there.
pub fn read_ballots(files: [cli.FileOrDash], names: [Text], expected: Int?) -> BallotBox {
  claim if succeeds { result.files.size == files.size }
  claim if succeeds and expected is some(number) {
    result.cast == number and census.require_complete(expected: number) returned _
  }

  // The check for a cut is given each file's own census, which has been confirmed.
  claim before census.require_complete(given, _) {
    given.size == files.size and every open_and_read(_, _, _, _) returned file_read {
      given.get(file_read.box.files.size - 1) == file_read.seen
    }
  }

  // The check for a change comes after the last file has been read, and ahead of --cast's.
  claim if succeeds {
    after open_and_read(_, _, _, _) returned _ { watch.require_unchanged returned _ }
  }

  claim before census.require_complete(_, _) { watch.require_unchanged returned _ }

  roll = Roll.new(names)
  var box = BallotBox.new(roll), censuses = List<Census>(), counted = CountedFiles {}

  // Standard input is open from the start, but any other file only once its turn has come.
  var watches = files.map(file => if file.path() is none { Watch.of_stdin() } else { none })
  for at, file in files {
    invariant box.files.size == at and censuses.size == at
    invariant box.cast == censuses.sum(each => each.lines())
    invariant every open_and_read(_, _, _, _) returned file_read {
      censuses.get(file_read.box.files.size - 1) == file_read.seen
    }

    box = {
      read = open_and_read(file.path(), edit watches[at], roll, take box) catch Mistake(mistake) {
        fail mistake_in(file.text(), mistake)
      }

      if read.seen.lines() > 0 and watches[at] is some(watched) {
        counted.add(watched.file_id(), file.text())
      }

      censuses.push(read.seen)
      take read.box
    } catch e {
      // A change can cause any of the faults. Even a file's id may be that of one that's gone.
      watch.require_unchanged(watches[..at + 1])
      fail e
    }
  }

  prove box.files.size == files.size  // Without this, the first claim needs a long search.
  watch.require_unchanged(watches)
  if expected is some(number) {
    census.require_complete(censuses, number) catch e { fail incomplete(files, e) }
  }

  box
}

// Adds a file's ballots to those in a box, or standard input's if there's no path. Once a regular
// file has been read, it's given a watch, unless it has one already.
fn open_and_read(path: Path?, edit watched: Watch?, roll: Roll, take box: BallotBox) -> Reading {
  claim never uses files except [files.read]

  // The box gains a file, with a ballot for each line in the census that was confirmed.
  claim if succeeds {
    result.box.follows(old box)
      and result.box.cast == (old box).cast + result.seen.lines()
      and Census.confirm(result.seen, cast: result.box.cast - (old box).cast) returned _
  }

  // The lines of a large file are confirmed for the whole of it, whatever was read.
  claim before Census.confirm(_, size, _) {
    every file_details.metadata_of<io.File>(input) returned found {
      every contents: List<u8> {
        if found.kind is :file
            and found.size > reading.stretch_bytes
            and found.size == contents.size
            and io.holds(input.name, contents) {
          size == reading.size_without_mark(contents)
        }
      }
    }
  }

  file = if path is some(named) {
    io.open(named)
  } else {
    io.open_stdin() else return reading.from_pipe(io.stdin(), roll, box).confirmed()
  }

  opened =
    watch.version_of(file) else return reading.from_pipe(file.into_reader(), roll, box).confirmed()

  // After a write, what was read may be a mix of two versions, so even its mistakes mean nothing.
  read = reading.from_file(file, opened.size, roll, box) catch e {
    watch.require_no_write(file, since: opened)
    fail e
  }

  watch.require_no_write(file, since: opened)
  if watched is none { watched = Watch.new(path, file, opened) }
  read.confirmed()
}

// The files whose ballots are in the box, and what each was named.
type CountedFiles { names: Map<FileId, Text> = Map() }

fn CountedFiles.add(edit self, id: FileId, name: Str) {
  if @names.get(id) is some(earlier) {
    fail Failure {
      trouble: :bad_option,
      message: "{name}: it's the same file as {earlier}, so its ballots would be counted twice",
    }
  }

  @names[id] = name
}

fn incomplete(files: [cli.FileOrDash], why: Incomplete) -> Failure {
  match why {
    :wrong_number(expected, found) => {
      message = "wrong number of ballots: expected {expected}, found {found}"
      [only] = files else return Failure { trouble: :bad_input, message }
      mistake_in(only.text(), Mistake { message })
    }
    :no_line_feed(input, line) => mistake_in(files[input].text(), Mistake {
      line,
      message: "the last line has no line feed, so the ballots may have been cut short",
    })
  }
}
