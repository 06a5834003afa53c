import random
import sim
import tasks
import ./election { Mistake }
import ./samples

fn sample_roll() -> Roll { Roll.new(["Ann", "Ann Lee", "Zoë"]) }

fn batch_of(roll: Roll, lines: [u8]) -> Batch {
  // What's left in the buffer from earlier lines mustn't be read.
  var clerk = Clerk.new(roll), buffer = concat([lines, "Ann >\n".repeat(20)])
  buffer.grow_by(reach, '>')
  clerk.add_lines(roll, buffer, lines.size)
  clerk.finish()
}

// Each line is a batch.
fn box_of(lines: [Str]) -> BallotBox {
  roll = sample_roll()
  var box = BallotBox.new(roll)
  box.begin_file()
  for line in lines { box.add(batch_of(roll, "{line}\n")) }
  box
}

test "spaces around a name and skipped ranks make no difference" {
  box = box_of(["Ann Lee > Zoë", "Ann Lee>Zoë", "\tAnn Lee  >  Zoë ", "> Ann Lee > > Zoë >"])
  var piles = copy box.piles
  expect piles.size() == 1 and piles.first_preferences() == [0, 4, 0]
  expect piles.strike(1).received == [0, 0, 4]
  expect piles.strike(2).exhausted == 4
}

test "invalid ballots are set aside, and counted by their first flaw" {
  box = box_of(["Ann", "", "Ann > Zoë > Ann", " > ", "Zoë > Ann = Ann Lee > Zoë", "Zoë > Ann"])
  expect box.cast == 6 and box.piles.added == 2
  expect box.rejected[:blank] == Rejected { ballots: 2, first_line: 2 }
  expect box.rejected[:repeated] == Rejected { ballots: 1, first_line: 3 }
  expect box.rejected[:equal_ranks] == Rejected { ballots: 1, first_line: 5 }
}

test "each file has its own figures and line numbers" {
  var box = box_of(["Ann", "Ann > Ann", "Ann"])
  box.begin_file()
  box.begin_file()
  for lines in ["Ann\n", "Zoë > Zoë\n\n"] { box.add(batch_of(sample_roll(), lines)) }
  expect box.files.map(file => (file.cast, file.valid)) == [(3, 2), (0, 0), (3, 1)]
  expect box.cast == 6 and box.piles.added == 3 and box.piles.size() == 1
  expect box.rejected[:repeated] == Rejected { ballots: 2, first_line: 2, first_file: 0 }
  expect box.rejected[:blank] == Rejected { ballots: 1, first_line: 3, first_file: 2 }
  expect box.add(batch_of(sample_roll(), "Ann\nAl\n")) fails Mistake { line: some(5), .. }
}

test "an unknown name stops the count, even on an invalid ballot" {
  expect box_of(["Ann", each("ann", "Zoë > ann", "Zoë > Zoë > ann", "Zoë = ann")]) fails Mistake {
    line: some(2),
    message: `"ann" isn't a candidate`,
  }
}

test "a line that's neither valid nor rejected stops the count" {
  sim.allow_panics(1)
  expect tasks.isolated(() => {
    var box = box_of([]), batch = batch_of(sample_roll(), "Ann\n\n")
    batch.cast += 1
    box.add(batch) catch _ {}
  }) fails tasks.StopReport { .. }
}

type Token = ann | lee | zoe | space | then | equal | byte(u8)

test "any line is valid, rejected or a mistake" (lines: List<List<Token>>) {
  roll = sample_roll()
  var box = box_of([])
  for tokens in lines {
    var line = List<u8>()
    for token in tokens {
      match token {
        :ann => line.extend("Ann")
        :lee => line.extend(" Lee")
        :zoe => line.extend("Zoë")
        :space => line.push(' ')
        :then => line.push('>')
        :equal => line.push('=')
        :byte(byte) => line.push(byte)
      }
    }

    var clerk = Clerk.new(roll)
    clerk.add_line(roll, line)
    box.add(clerk.finish()) catch e {
      expect e.line == box.cast + 1
      return
    }

    expect box.piles.added + box.rejected.values().sum(each => each.ballots) == box.cast
  }
}

// Returns how many of a batch's valid ballots have each ranking.
fn Batch.rankings(self) -> Map<List<u64>, Int> {
  var found = Map<List<u64>, Int>()
  for first, packet in @valid.packets {
    small = packet.small.map(pile => bundle.LargePile {
      later: pile >> bundle.count_bits,
      ballots: Int(pile & bundle.count_mask),
    })

    for pile in small + packet.large {
      found.get_or_insert([@valid.packing.with_first(first, pile.later)], 0) += pile.ballots
    }

    for pile in packet.long {
      words = ranking.leading(packet.long_rankings[pile.place..])
      expect pile.hash == ranking.hash_at(words, 0) and @valid.packing.first_of(words[0]) == first
      found.get_or_insert(words, 0) += pile.ballots
    }
  }

  found
}

// Expects lines that are read together to give what they do one at a time, by the plain parser.
fn check_lines(roll: Roll, lines: [List<u8>]) {
  var clerk = Clerk.new(roll), text = List<u8>()
  for line in lines {
    if text.size > 3 * window { break }
    clerk.add_line(roll, line)
    text.extend(concat([line, "\n"]))
  }

  (plain, fast) = (clerk.finish(), batch_of(roll, text))
  expect fast.unknown == plain.unknown
  if plain.unknown is none {
    expect fast.cast == plain.cast and fast.rejected == plain.rejected
    expect fast.rankings() == plain.rankings()
  }
}

// Most lines are written in one of the usual ways. The others have a flaw, odd spacing or a typo.
fn any_line(
  names: [Text],
  preferences: [Candidate],
  edit rng: random.Rng,
  has_typos: Bool,
) -> List<u8> {
  var ranks = preferences.map(candidate => copy names[candidate].bytes)
  at = rng.below(ranks.size)
  match rng.below(40) {
    0 => ranks.clear()
    1 => ranks.push(ranks[at])
    2 => ranks.insert(at, [])
    3 => ranks[at].extend(" = {names[0]}")
    4 => ranks[at].extend(" ".repeat(255 + rng.below(3)))
    5 => ranks.grow_by(256, copy names[0].bytes)
    6 => ranks[at].insert(0, '\t')
    7 if has_typos => {
      place = rng.below(ranks[at].size)
      ranks[at][place] ^= u8(1) << rng.below(5)
    }
    else => {}
  }

  concat([
    ranks.join(if rng.chance(0.8) { " > " } else { ">" }),
    if rng.chance(0.2) { "\r" } else { "" },
  ])
}

type CandidateCount = Int where 1 <= it <= 135
type Padding = Int where 0 <= it <= 40

test "lines that are read together give the plain parser's batch" (
  candidate_count: CandidateCount,
  padding: Padding,
  has_typos: Bool,
  seed: u32,
) {
  var rng = random.new(seed)

  // The names differ only in the middle, and some are too long for the table.
  names = List.filled_by(candidate_count, i => {
    "{"é".repeat(rng.below(padding / 2 + 1))}{i}{"o".repeat(rng.below(padding + 1))}"
  })

  rankings = samples.ballots(candidate_count, 40, seed)
  check_lines(Roll.new(names), rankings.map(each => any_line(names, each, edit rng, has_typos)))
}

test "every byte of a name is compared" {
  name = "Ann{"-".repeat(each(0, 3, 26, 27, 58, 59))}"
  roll = Roll.new([name, "Bo"])
  for place in 0..name.size {
    var typo = copy name.bytes
    typo[place] = 'x'
    line = concat(["Bo > ", typo, " > Bo > Bo > Bo > Bo > Bo > Bo\n"])
    expect batch_of(roll, line).unknown == UnknownName { line: 1, name: typo }
  }
}

// Some of the lines begin as others do, and some are too long for the cache.
test "lines that repeat those of an earlier window are counted once each" (seed: u32) {
  names = List.filled_by(40, i => "{i}")
  roll = Roll.new(names)
  var rng = random.new(seed), plain = Clerk.new(roll), fast = Clerk.new(roll)
  lines = samples.ballots(40, 100, seed).map(each => any_line(names, each, edit rng, false))
  for _ in 0..4 {
    var text = List<u8>()
    for line in rng.sample(lines, 50) {
      plain.add_line(roll, line)
      text.extend(concat([line, "\n"]))
    }

    size = text.size
    text.grow_by(reach, 0)
    fast.add_lines(roll, text, size)
  }

  (expected, found) = (plain.finish(), fast.finish())
  expect found.rejected == expected.rejected and found.rankings() == expected.rankings()
}

test "a line isn't taken for a repeat of one that differs in a single rank" {
  size = each(1, 8, 9, 17, 31, 32, 33, 41)
  names = List.filled_by(42, i => "{i}")
  roll = Roll.new(names)
  for place in 0..size {
    var other = names[..size].list(), plain = Clerk.new(roll), fast = Clerk.new(roll)
    other[place] = names[41]

    // Each is read in a window of its own.
    for line in [names[..size].join(" > "), other.join(" > ")].repeat(2) {
      plain.add_line(roll, line)
      fast.add_lines(roll, concat([line, "\n".repeat(reach + 1)]), line.size + 1)
    }

    expect fast.finish().rankings() == plain.finish().rankings()
  }
}

// An odd rank's code is 0, and so are those in an unused slot of the cache.
test "a long line of odd ranks isn't taken for a repeat" {
  names = List.filled_by(40, i => "{i}")
  lines = [names.join(" > "), names.join("\t>"), names.join(" > ")]
  check_lines(Roll.new(names), lines.map(line => copy line.bytes))
}

test "a flaw is reported on its own line, however far into a window that is" {
  (line, flaw) = each(("", Flaw.blank), ("Ann > Ann", :repeated), ("Ann = Zoë", :equal_ranks))
  before = each(255, 256, 2000, 5000)
  expect batch_of(sample_roll(), "Ann\n".repeat(before) + "{line}\nAnn\n").rejected[flaw]
    == Rejected { ballots: 1, first_line: before + 1 }
}

test "a repeated line takes no more room" {
  roll = sample_roll()
  var clerk = Clerk.new(roll), text = copy "Ann > Zoë\n".bytes
  size = text.size
  text.grow_by(reach, 0)
  for _ in 0..10 { clerk.add_lines(roll, text, size) }
  expect clerk.finish().valid.packets[0].small.map(pile => pile & bundle.count_mask) == [1, 9]
}

test "a line may be longer than a window" {
  long = "Zoë >{" ".repeat(window - 12 + each(0..8))}Ann"
  check_lines(sample_roll(), ["Ann", long, "Ann Lee", long, "Zoë"].map(line => copy line.bytes))
}

test "a window may be full of lines" {
  line = each("\n", "Ann\n")
  batch = batch_of(Roll.new(["Ann"]), line.repeat(window / line.size))
  expect batch.cast == window / line.size
  expect batch.valid.ballots() == if line == "\n" { 0 } else { batch.cast }
}
