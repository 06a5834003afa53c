// Reads a ballots file on all cores, a stretch of whole lines at a time.
import cores
import io
import streams
import system
import ./ballots { BallotBox, Batch, Clerk, Roll }
import ./census { Census }
import ./section
import ./separators

// How much is given to a core at a time, from a file and from a stream.
pub const stretch_bytes = 4 << 20
const stream_bytes = 1 << 20

// One small file isn't worth sharing among the cores, but a run of them is. So those after the
// first are given out in smaller pieces.
const later_file_bytes = 1 << 16

// How much of a stretch is read at a time. It stays in the core's cache until it's parsed.
const buffer_bytes = 1 << 16

// How much is read at a time to find the end of one line.
const peek_bytes = 4096

// It isn't part of the input, whose offsets and size count from after it.
const byte_order_mark = "\u{feff}"

pub spec fn size_without_mark(contents: [u8]) -> Int {
  contents.size - if contents.starts_with([0xef, 0xbb, 0xbf]) { 3 } else { 0 }
}

// A box whose last file is an input of `size` bytes, and the second count of that input's lines.
pub data Reading { box: BallotBox, seen: Census, size: Size }

// A file that was written to meanwhile could fail this check, so the caller rules that out first.
pub fn Reading.confirmed(take self) -> Reading {
  @seen.confirm(@size, @box.files[@box.files.size - 1].cast)
  self
}

// Adds the ballots in a regular file, which had this size when it was opened, to those in a box.
pub fn from_file(file: io.File, size: Int, roll: Roll, take box: BallotBox) -> Reading {
  claim if succeeds { result.box.follows(old box) }

  if size > stretch_bytes { return read_file(file, size, roll, box, stretch_bytes) }

  // A small file is read to its end, as those in /proc aren't the size that they say.
  step = if box.files.is_empty() { stream_bytes } else { later_file_bytes }
  read_stream(file.reader(), roll, box, step)
}

// Does the same for a pipe, or any other input that has to be read in order.
pub fn from_pipe(take reader: io.Reader, roll: Roll, take box: BallotBox) -> Reading {
  claim if succeeds { result.box.follows(old box) }

  read_stream(reader, roll, box, stream_bytes)
}

// Each core reads its own stretches.
fn read_file(
  file: io.File,
  file_size: Size,
  roll: Roll,
  take box: BallotBox,
  step: Size,
) -> Reading {
  claim if succeeds { result.box.follows(old box) }
  claim if succeeds {
    result.size == file_size or result.size == file_size - byte_order_mark.size
  }

  claim every contents: List<u8> {
    if succeeds and contents.size == file_size and io.holds(file.name, contents) {
      result.size == size_without_mark(contents)
    }
  }

  head = file.read_exact(0, byte_order_mark.size)
  start = if head == byte_order_mark.bytes { byte_order_mark.size } else { 0 }
  size = file_size - start
  box.begin_file()
  (full_box, whole) = cores.fold(
    List.filled_by(size.ceil_div(step), i => i * step),
    :in_order,
    (box, Census.new(0)),
    from => {
      stretch = Stretch { from, to: min(from + step, size), size }
      var seen = Census.new(from)
      batch = stretch.read(roll, (at, edit into) => {
        // A short read means that the file was cut, which the intake reports as a change. This
        // failure is only seen if the size and the time show none, so a second try may work.
        if file.read_at(start + at, edit into) < into.size { fail file.error(:busy) }
        seen.see(at, into, limit: stretch.to)
      })

      (batch, seen)
    },
    (edit so_far, take done) => {
      so_far.0.add(done.0, growth: section.growth_to_end(done.1.to, size))
      so_far.1.append(done.1)
    },
  )

  Reading { box: full_box, seen: whole, size }
}

type Stream { reader: io.Reader, lines: streams.LineReader, seen: Census }

// Returns some more whole lines.
fn Stream.next(edit self) -> List<u8>? {
  has_more = @lines.next(() => {
    chunk = try @reader.next()
    @seen.see(@seen.to, chunk, limit: @seen.to + chunk.size)
    chunk
  }) catch streams.LineTooLong(_) {
    panic("lines have no limit")
  }

  if has_more { @lines.take_line_with_ending() } else { none }
}

fn read_piece(piece: [u8], roll: Roll) -> Batch {
  stretch = Stretch { from: 0, to: piece.size, size: piece.size }
  stretch.read(roll, (at, edit into) => { into.copy_from(piece[at..at + into.size]) })
}

// The cores take turns to read from the stream.
fn read_stream(take reader: io.Reader, roll: Roll, take box: BallotBox, step: Size) -> Reading {
  claim if succeeds { result.box.follows(old box) }

  _ = reader.fill(byte_order_mark.size)
  if reader.buffered().starts_with(byte_order_mark) { reader.skip(byte_order_mark.size) }

  lines = streams.LineReader.new_batching(system.no_limit, step)
  var stream = Stream { reader, lines, seen: Census.new(0) }
  box.begin_file()

  // A short input takes less time to read than the cores do to start.
  while stream.lines.at < step {
    invariant box.follows(old box)

    piece = stream.next() else return stream.finish(box)
    box.add(read_piece(piece, roll))
  }

  (full_box, ended) = cores.fold_stream(
    stream,
    Stream.next,
    :in_order,
    box,
    piece => read_piece(piece, roll),
    (edit so_far, take batch) => so_far.add(batch),
  )

  ended.finish(full_box)
}

fn Stream.finish(self, take box: BallotBox) -> Reading {
  Reading { box, seen: @seen, size: @seen.to }
}

// The lines that begin at the offsets in `from..to`, in an input of `size` bytes. The last of them
// may end much later.
data Stretch { from: Size, to: Size, size: Size }

// `fill` has to fill a slice with the input's bytes at an offset.
fn Stretch.read<E>(self, roll: Roll, fill: fn(Int, edit [u8]) fails E) -> Batch {
  var clerk = Clerk.new(roll), buffer = List.filled(buffer_bytes + separators.reach, u8(0))
  var at = @first_line(edit buffer, fill)
  while at < @to {
    edit text = buffer[..min(buffer_bytes, @to - at)]
    fill(at, edit text)

    // A line that's cut off is read again, from its start.
    if text.find_last('\n') is some(last) {
      clerk.add_lines(roll, buffer, last + 1)
      at += last + 1
    } else {
      line = @line_at(at, edit buffer, fill)
      clerk.add_line(roll, line)
      at += line.size + 1
    }
  }

  clerk.finish()
}

// Returns where the first line begins, or `to` if none does.
fn Stretch.first_line<E>(self, edit buffer: [u8], fill: fn(Int, edit [u8]) fails E) -> Int {
  if @from == 0 { return 0 }
  var at = @from - 1
  while at < @to {
    edit text = buffer.first_items(min(peek_bytes, @to - at))
    fill(at, edit text)
    if text.find('\n') is some(end) { return at + end + 1 }
    at += text.size
  }

  @to
}

// Returns the line that begins at an offset, however long it is, without its line feed.
fn Stretch.line_at<E>(
  self,
  at: Int,
  edit buffer: [u8],
  fill: fn(Int, edit [u8]) fails E,
) -> List<u8> {
  var line = List<u8>()
  while at + line.size < @size {
    edit text = buffer.first_items(min(peek_bytes, @size - at - line.size))
    fill(at + line.size, edit text)
    (part, rest) = text.cut('\n')
    line.extend(part)
    if rest is not none { break }
  }

  line
}
