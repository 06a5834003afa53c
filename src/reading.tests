import sim
import system { FakeDisk }
import tasks
import ./election { Mistake }

with Fs, Disk, FileInfo, FileControl = FakeDisk.new()

type Step = Int where 1 <= it <= 40
type Part = ann | bo | then | equal | line_feed | return_and_line_feed | spaces | mark

fn text_of(parts: [Part]) -> Text {
  parts
    .map(part => {
      word: Text = match part {
        :ann => "Ann > "
        :bo => "Bo\n"
        :then => ">"
        :equal => "Ann = Bo >"
        :line_feed => "\n"
        :return_and_line_feed => "\r\n"
        :spaces => " ".repeat(50)
        :mark => byte_order_mark
      }

      word
    })
    .join("")
}

fn sample_roll() -> Roll { Roll.new(["Ann", "Bo"]) }

fn outcome<E>(read: fn() -> BallotBox fails E | Mistake) -> Text {
  box = read() catch Mistake(mistake) { return "{mistake.line else 0}: {mistake.message}" }
  rejected = ballots.Flaw.all.map(flaw => box.rejected.get(flaw).map(each => "{each}") else "")
  "{box.cast} {box.files} {rejected} {box.piles.size()} {box.piles.first_preferences()}"
}

// The plain way to read the file.
fn line_by_line(path: Path, roll: Roll, take box: BallotBox) -> BallotBox {
  var clerk = Clerk.new(roll)
  for line in io.read_text(path).lines() { clerk.add_line(roll, line) }
  box.begin_file()
  box.add(clerk.finish())
  box
}

// Reads the text as the first file, and as one that follows another.
fn check_cuts(text: Str, step: Step) {
  roll = sample_roll()
  io.save("ballots", text)
  io.save("earlier", "Bo\n\nAnn >")
  for box in [BallotBox.new(roll), line_by_line("earlier", roll, BallotBox.new(roll))] {
    expected = outcome(() => line_by_line("ballots", roll, box))
    expect outcome(() => read_file(io.open("ballots"), text.size, roll, box, step).confirmed().box)
      == expected
    expect outcome(() => read_stream(io.reader("ballots"), roll, box, step).confirmed().box)
      == expected
  }
}

test "where the input is cut makes no difference" (parts: List<Part>, step: Step) {
  check_cuts(text_of(parts), step)
  check_cuts(text_of(parts.filter(part => part != :mark)), step)
}

test "a byte-order mark is dropped only at the start, and the last line needs no line feed" {
  step = each(1, 2, 3, 4, 7, 40)
  for text in ["", "\u{feff}", "\u{feff}Bo\n\nAnn > Bo", "Bo\n\u{feff}Bo\n", "Bo\r\n\r"] {
    check_cuts(text, step)
  }
}

test "a byte-order mark before the ballots makes no difference" (parts: List<Part>, step: Step) {
  text = text_of(parts.filter(part => part != :mark))
  roll = sample_roll()
  io.save("plain", text)
  io.save("marked", byte_order_mark + text)
  size = byte_order_mark.size + text.size
  expected = outcome(() => line_by_line("plain", roll, BallotBox.new(roll)))
  expect outcome(
    () => read_file(io.open("marked"), size, roll, BallotBox.new(roll), step).confirmed().box
  ) == expected
  expect outcome(
    () => read_stream(io.reader("marked"), roll, BallotBox.new(roll), step).confirmed().box
  ) == expected
}

// In UTF-8 the mark is EF BB BF, and these letters are EF BD B1, EF BB BB, EF BA BF and E7 BB BF.
test "a first letter whose bytes are nearly a byte-order mark's is kept" {
  name = each("\u{ff71}", "\u{fefb}", "\u{febf}", "\u{7eff}") + "n"
  text = "{each("", byte_order_mark)}{name}\n"
  io.save("ballots", text)
  roll = Roll.new([name, "n"])
  expect read_file(io.open("ballots"), text.size, roll, BallotBox.new(roll), 4)
      .confirmed().box.piles
      .first_preferences()
    == [1, 0]
  expect read_stream(io.reader("ballots"), roll, BallotBox.new(roll), 4)
      .confirmed().box.piles
      .first_preferences()
    == [1, 0]
}

test "an end of the file that wasn't read stops the count" {
  sim.allow_panics(1)
  io.save("ballots", "Ann\nBo\nBo\n")
  Reading { box, seen, .. } =
    read_file(io.open("ballots"), 4, sample_roll(), BallotBox.new(sample_roll()), 4)
  expect tasks.isolated(
    () => Reading { box, seen, size: 10 }.confirmed().box.cast
  ) fails tasks.StopReport { .. }
}

// Reads the file "ballots" in stretches, or else as a stream.
fn read_either_way(in_stretches: Bool, step: Step, expected: Int?) -> BallotBox {
  (file, roll) = (io.open("ballots"), sample_roll())
  read = if in_stretches {
    read_file(file, file.size(), roll, BallotBox.new(roll), step).confirmed()
  } else {
    read_stream(file.reader(), roll, BallotBox.new(roll), step).confirmed()
  }

  if expected is some(number) {
    census.require_complete([read.seen], number) catch e { fail Mistake { message: "{e}" } }
  }

  read.box
}

test "with their true number, whole ballots are read as usual, and cut ones never are" (
  parts: List<Part>,
  step: Step,
  place: u16,
) {
  text = each("", byte_order_mark) + text_of(parts.filter(part => part != :mark)) + "\n"
  (cast, in_stretches) = (text.count("\n"), each(true, false))
  io.save("ballots", text)
  expect outcome(() => read_either_way(in_stretches, step, cast))
    == outcome(() => read_either_way(in_stretches, step, none))

  for size in [place % text.size, max(text.size - 2, 0), text.size - 1] {
    io.save("ballots", text.bytes[..size])
    expect read_either_way(in_stretches, step, cast) fails Mistake { .. }
  }
}

test "a line may be longer than the buffer, and than a stretch" {
  text = "Bo\nAnn >{" ".repeat(2 * buffer_bytes)}Bo\nAnn\n"
  io.save("ballots", text)
  step = each(50_000, stretch_bytes)
  read = read_file(io.open("ballots"), text.size, sample_roll(), BallotBox.new(sample_roll()), step)
    .confirmed()
  box = read.box
  expect box.cast == 3 and box.piles.size() == 3 and box.piles.first_preferences() == [2, 1]
}

test "a file that gets shorter while it's read isn't counted" {
  io.save("ballots", "Ann\nBo\n")
  expect read_file(
    io.open("ballots"),
    11,
    sample_roll(),
    BallotBox.new(sample_roll()),
    4,
  ) fails io.Error { reason: :busy, .. }
}

test "the first unknown name is reported, whichever core finishes first" {
  text = "Ann\nBo\nBo\nAl\nAnn\nCy\nDi\n"
  io.save("ballots", text)
  (file, roll) = (io.open("ballots"), sample_roll())
  simulate(() => {
    found = outcome(
      () => read_file(file, text.size, roll, BallotBox.new(roll), 4).box
    ) catch io.Error(_) {
      return
    }

    expect found == `4: "Al" isn't a candidate`
  })
}
