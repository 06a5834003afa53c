// Reads a ballots file on all cores, a stretch of whole lines at a time.
import cores
import io
import streams
import system
import ./ballots { BallotBox, Batch, Clerk, Roll }
import ./census { Census }
import ./section
import ./separators
import ./watch { Watch, version_of }

// How much is given to a core at a time, from a file and from a stream.
const stretch_bytes = 4 << 20
const stream_bytes = 1 << 20

// One small file isn't worth sharing among the cores, but a run of them is. So those after the
// first are given out in smaller pieces.
const later_file_bytes = 1 << 16

// How much of a stretch is read at a time. It stays in the core's cache until it's parsed.
const buffer_bytes = 1 << 16

// How much is read at a time to find the end of one line.
const peek_bytes = 4096

// It isn't part of the input, whose offsets and size count from after it.
const byte_order_mark = "\u{feff}"

spec fn size_without_mark(contents: [u8]) -> Int {
  contents.size - if contents.starts_with([0xef, 0xbb, 0xbf]) { 3 } else { 0 }
}

// Adds a file's ballots to those in a box, or standard input's if there's no path.
pub fn read_ballots(path: Path?, roll: Roll, take box: BallotBox) -> Reading {
  claim never uses files except [files.read]

  // The box gains a file, with a ballot for each line in the census that was confirmed.
  claim if succeeds {
    result.box.follows(old box)
      and result.box.cast == (old box).cast + result.seen.lines()
      and Census.confirm(result.seen, cast: result.box.cast - (old box).cast) returned _
  }

  // The lines of a large file are confirmed for the whole of it, whatever was read.
  claim before Census.confirm(_, size, _) {
    every io.File.stat(opened) returned found {
      every contents: List<u8> {
        if found.kind is :file
            and found.size > stretch_bytes
            and found.size == contents.size
            and io.holds(opened.name, contents) {
          size == size_without_mark(contents)
        }
      }
    }
  }

  file = if path is some(named) {
    io.open(named)
  } else {
    io.open_stdin() else return read_stream(io.stdin(), roll, box, stream_bytes).confirmed()
  }

  version = version_of(file)
  stat = file.stat()
  if stat.kind is :file {
    reading = read_unchanged(file, stat, roll, box)
    Reading { ..reading, watch: Watch.new(path, file, version) }.confirmed()
  } else {
    read_stream(file.into_reader(), roll, box, stream_bytes).confirmed()
  }
}

// A box whose last file is an input of `size` bytes, and the second count of that input's lines.
pub data Reading {
  box: BallotBox,
  seen: Census,
  size: Size,
  watch: Watch? = none,  // There's none unless it was opened as a regular file.
}

fn Reading.confirmed(take self) -> Reading {
  @seen.confirm(@size, @box.files[@box.files.size - 1].cast)
  self
}

// Fails if the file changes meanwhile. What was read may then be a mix of two versions, so even a
// mistake that was found in it isn't reported.
fn read_unchanged(file: io.File, before: io.Stat, roll: Roll, take box: BallotBox) -> Reading {
  claim if succeeds { result.box.follows(old box) }

  reading = {
    // A small file is read to its end, as those in /proc aren't the size that they say.
    if before.size > stretch_bytes {
      read_file(file, before.size, roll, box, stretch_bytes)
    } else {
      step = if box.files.is_empty() { stream_bytes } else { later_file_bytes }
      read_stream(file.reader(), roll, box, step)
    }
  } catch e {
    require_unchanged(file, before)
    fail e
  }

  require_unchanged(file, before)
  reading
}

fn require_unchanged(file: io.File, before: io.Stat) {
  now = file.stat()
  if now.size != before.size or now.modified != before.modified { fail file.error(:changed) }
}

// Each core reads its own stretches.
fn read_file(
  file: io.File,
  file_size: Size,
  roll: Roll,
  take box: BallotBox,
  step: Size,
) -> Reading {
  claim if succeeds { result.box.follows(old box) }
  claim if succeeds {
    result.size == file_size or result.size == file_size - byte_order_mark.size
  }

  claim every contents: List<u8> {
    if succeeds and contents.size == file_size and io.holds(file.name, contents) {
      result.size == size_without_mark(contents)
    }
  }

  head = file.read_exact(0, byte_order_mark.size)
  start = if head == byte_order_mark.bytes { byte_order_mark.size } else { 0 }
  size = file_size - start
  box.begin_file()
  (full_box, whole) = cores.fold(
    List.filled_by(size.ceil_div(step), i => i * step),
    :in_order,
    (box, Census.new(0)),
    from => {
      stretch = Stretch { from, to: min(from + step, size), size }
      var seen = Census.new(from)
      batch = stretch.read(roll, (at, edit into) => {
        if file.read_at(start + at, edit into) < into.size { fail file.error(:busy) }
        seen.see(at, into, limit: stretch.to)
      })

      (batch, seen)
    },
    (edit so_far, take done) => {
      so_far.0.add(done.0, growth: section.growth_to_end(done.1.to, size))
      so_far.1.append(done.1)
    },
  )

  Reading { box: full_box, seen: whole, size }
}

type Stream { reader: io.Reader, lines: streams.LineReader, seen: Census }

// Returns some more whole lines.
fn Stream.next(edit self) -> List<u8>? {
  has_more = @lines.next(() => {
    chunk = try @reader.next()
    @seen.see(@seen.to, chunk, limit: @seen.to + chunk.size)
    chunk
  }) catch streams.LineTooLong(_) {
    panic("lines have no limit")
  }

  if has_more { @lines.take_line_with_ending() } else { none }
}

fn read_piece(piece: [u8], roll: Roll) -> Batch {
  stretch = Stretch { from: 0, to: piece.size, size: piece.size }
  stretch.read(roll, (at, edit into) => { into.copy_from(piece[at..at + into.size]) })
}

// The cores take turns to read from the stream.
fn read_stream(take reader: io.Reader, roll: Roll, take box: BallotBox, step: Size) -> Reading {
  claim if succeeds { result.box.follows(old box) }

  _ = reader.fill(byte_order_mark.size)
  if reader.buffered().starts_with(byte_order_mark) { reader.skip(byte_order_mark.size) }

  lines = streams.LineReader.new_batching(system.no_limit, step)
  var stream = Stream { reader, lines, seen: Census.new(0) }
  box.begin_file()

  // A short input takes less time to read than the cores do to start.
  while stream.lines.at < step {
    invariant box.follows(old box)

    piece = stream.next() else return stream.finish(box)
    box.add(read_piece(piece, roll))
  }

  (full_box, ended) = cores.fold_stream(
    stream,
    Stream.next,
    :in_order,
    box,
    piece => read_piece(piece, roll),
    (edit so_far, take batch) => so_far.add(batch),
  )

  ended.finish(full_box)
}

fn Stream.finish(self, take box: BallotBox) -> Reading {
  Reading { box, seen: @seen, size: @seen.to }
}

// The lines that begin at the offsets in `from..to`, in an input of `size` bytes. The last of them
// may end much later.
data Stretch { from: Size, to: Size, size: Size }

// `fill` has to fill a slice with the input's bytes at an offset.
fn Stretch.read<E>(self, roll: Roll, fill: fn(Int, edit [u8]) fails E) -> Batch {
  var clerk = Clerk.new(roll), buffer = List.filled(buffer_bytes + separators.reach, u8(0))
  var at = @first_line(edit buffer, fill)
  while at < @to {
    edit text = buffer[..min(buffer_bytes, @to - at)]
    fill(at, edit text)

    // A line that's cut off is read again, from its start.
    if text.find_last('\n') is some(last) {
      clerk.add_lines(roll, buffer, last + 1)
      at += last + 1
    } else {
      line = @line_at(at, edit buffer, fill)
      clerk.add_line(roll, line)
      at += line.size + 1
    }
  }

  clerk.finish()
}

// Returns where the first line begins, or `to` if none does.
fn Stretch.first_line<E>(self, edit buffer: [u8], fill: fn(Int, edit [u8]) fails E) -> Int {
  if @from == 0 { return 0 }
  var at = @from - 1
  while at < @to {
    edit text = buffer.first_items(min(peek_bytes, @to - at))
    fill(at, edit text)
    if text.find('\n') is some(end) { return at + end + 1 }
    at += text.size
  }

  @to
}

// Returns the line that begins at an offset, however long it is, without its line feed.
fn Stretch.line_at<E>(
  self,
  at: Int,
  edit buffer: [u8],
  fill: fn(Int, edit [u8]) fails E,
) -> List<u8> {
  var line = List<u8>()
  while at + line.size < @size {
    edit text = buffer.first_items(min(peek_bytes, @size - at - line.size))
    fill(at + line.size, edit text)
    (part, rest) = text.cut('\n')
    line.extend(part)
    if rest is not none { break }
  }

  line
}
