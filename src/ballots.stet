// Reads the ballots, which are lines such as `Ann Lee > Bo Chen`, and piles up the valid ones.
//
// Each file is cut into stretches of whole lines. Any core can read one into a Batch, and the
// batches go into the BallotBox in order, one file after another.
part windows

import cpu/simd512
import ./bundle { Bundle }
import ./election
import ./piles { Piles }
import ./ranking { Candidate, Packing }
import ./repeats { Repeats }
import ./section { Growth }
import ./separators { ends_line, reach, room, window }
import ./spellings { Odd, Spellings }

// Why a ballot is invalid.
pub table Flaw | description: Str {
  blank        | "blank"
  repeated     | "with a candidate ranked twice"
  equal_ranks  | "with candidates ranked equally"
}

// A batch is all from one file, so only the box says which has the first.
pub data Rejected { ballots: Size, first_line: Size, first_file: Size = 0 }

pub data FileFigures { cast: Size = 0, valid: Size = 0 }

// The candidates, as the ballots name them. With too many for codes, there are no spellings.
pub type Roll { candidates: Map<List<u8>, Candidate>, spellings: Spellings? }

pub fn Roll.new(names: [Text]) -> Roll {
  require not names.is_empty()

  var candidates = Map<List<u8>, Candidate>()
  for candidate, name in names { candidates[name.bytes] = candidate }
  has_codes = names.size <= spellings.most_candidates
  Roll { candidates, spellings: if has_codes { Spellings.new(names) } else { none } }
}

pub type BallotBox {
  pub readonly cast: Size,
  pub readonly rejected: Map<Flaw, Rejected>,
  pub readonly piles: Piles,
  pub readonly files: List<FileFigures>,  // the last is the one that's being read
}
  // Every ballot that was cast is either valid or rejected.
  claim @cast == @piles.added + @rejected.values().sum(each => each.ballots)

  // The files' figures add up to the totals.
  claim @cast == @files.sum(file => file.cast) and @piles.added == @files.sum(file => file.valid)

pub fn BallotBox.new(roll: Roll) -> BallotBox {
  BallotBox { cast: 0, rejected: Map(), piles: Piles.new(roll.candidates.size), files: [] }
}

pub fn BallotBox.into_piles(take self) -> Piles { take @piles }

// Whether it has one more file than it had, and the earlier files' figures are as they were.
pub spec fn BallotBox.follows(self, before: BallotBox) -> Bool {
  @files.size == before.files.size + 1 and @files[..before.files.size] == before.files
}

// The lines that are added from now on are another file's, and are numbered from 1.
pub fn BallotBox.begin_file(edit self) { @files.push(FileFigures {}) }

// Takes the file's next lines. It fails if one has a name that isn't a candidate's.
pub fn BallotBox.add(edit self, batch: Batch, growth: Growth = section.usual_growth) {
  require not @files.is_empty()
  claim @files.size == (old @files).size
  claim @files[..@files.size - 1] == (old @files)[..@files.size - 1]

  file = @files.size - 1
  so_far = @files[file]
  if batch.unknown is some(UnknownName { line, name }) {
    fail election.unknown_name(so_far.cast + line, name)
  }

  var accounted_for = batch.valid.ballots()
  for flaw, Rejected { ballots, first_line, .. } in batch.rejected {
    invariant @rejected.values().sum(each => each.ballots) + @piles.added + batch.valid.ballots()
      == @cast + accounted_for

    first = Rejected { ballots: 0, first_line: so_far.cast + first_line, first_file: file }
    @rejected.get_or_insert(flaw, first).ballots += ballots
    accounted_for += ballots
  }

  if accounted_for != batch.cast { panic("the valid and rejected ballots don't add up") }
  @files[file] = FileFigures {
    cast: so_far.cast + batch.cast,
    valid: so_far.valid + batch.valid.ballots(),
  }

  @cast += batch.cast
  @piles.add(batch.valid, growth)
}

type UnknownName { line: Size, name: List<u8> }

// The ballots on some consecutive lines, which are numbered from 1.
pub type Batch {
  cast: Size = 0,
  rejected: Map<Flaw, Rejected> = Map(),
  valid: Bundle,
  unknown: UnknownName? = none,  // the first, after which the batch is incomplete
}

fn Batch.reject(edit self, flaw: Flaw, line: Size) {
  @rejected.get_or_insert(flaw, Rejected { ballots: 0, first_line: line }).ballots += 1
}

// Fills a batch.
pub type Clerk {
  batch: Batch,
  last_ranked_on: List<Size>,    // for each candidate, the latest line with that name
  preferences: List<Candidate>,  // the current line's, kept here to save an allocation
  words: List<u64>,              // and its packed form
  repeats: Repeats,

  // These are about the current window.
  sizes: List<u8>,  // of each rank's text
  codes: List<u8>,  // for each rank
  odd_ranks: List<Odd>,
  line_starts: List<u16>,     // in `codes`
  new_lines: List<u16>,       // those that aren't repeats
  short_rankings: List<u64>,  // those of them that are valid and fit in a word
}

pub fn Clerk.new(roll: Roll) -> Clerk {
  Clerk {
    batch: Batch { valid: Bundle.new(roll.candidates.size) },
    last_ranked_on: List.filled(roll.candidates.size, 0),
    preferences: [],
    words: [],
    odd_ranks: [],
    new_lines: List.filled(room, 0),
    short_rankings: [],
    repeats: Repeats.new(),
    codes: List.filled(reach, 0),
    sizes: List.filled(room, 0),
    line_starts: List.filled(room, 0),
  }
}

pub fn Clerk.finish(take self) -> Batch {
  var batch = take @batch
  @repeats.add_to(edit batch.valid)
  batch
}

// Takes the whole lines in the first `size` bytes of a buffer.
pub fn Clerk.add_lines(edit self, roll: Roll, buffer: [u8], size: Size) {
  require size + reach <= buffer.size, buffer[..size].ends_with("\n")

  var done = 0
  while done < size {
    text = buffer[done..size]
    if roll.spellings is some(table) and text.first_items(window).find_last('\n') is some(last) {
      @add_window(roll, table, buffer[done..], last + 1)
      done += last + 1
    } else {
      (line, _) = text.cut('\n')
      @add_line(roll, line)
      done += line.size + 1
    }
  }
}

// Takes one line, by the plain parser.
pub fn Clerk.add_line(edit self, roll: Roll, line: [u8]) {
  @batch.cast += 1
  @read_line(roll, line, @batch.cast)
}

fn Clerk.read_line(edit self, roll: Roll, line: [u8], number: Size) {
  if @batch.unknown is not none { return }
  found = @read_preferences(roll, line, number) catch unknown {
    @batch.unknown = unknown
    return
  }

  if found is some(flaw) {
    @batch.reject(flaw, number)
  } else {
    @words.clear()
    @batch.valid.packing.pack(@preferences, edit @words)
    @batch.valid.add(@words, 1)
  }
}

// Returns the ballot's first flaw, if it has one. It reads on past a flaw, so that an unknown name
// always stops the count.
fn Clerk.read_preferences(edit self, roll: Roll, line: [u8], number: Size) -> Flaw? {
  @preferences.clear()
  var flaw: Flaw? = none
  for rank in line.split('>') {
    name = rank.trim()
    if roll.candidates.get(name) is some(candidate) {
      if @last_ranked_on[candidate] == number { flaw = flaw else Flaw.repeated }
      @last_ranked_on[candidate] = number
      @preferences.push(candidate)
    } else if not name.is_empty() {
      roll.require_known_names(name, number)
      flaw = flaw else Flaw.equal_ranks
    }
  }

  if flaw is none and @preferences.is_empty() { :blank } else { flaw }
}

// Accepts a rank that several candidates share, such as `Ann Lee = Bo Chen`.
fn Roll.require_known_names(self, rank: [u8], line: Size) {
  for part in rank.split('=') {
    if not @candidates.has(part.trim()) { fail UnknownName { line, name: part.trim() } }
  }
}
