// Reads the ballots, which are lines such as `Ann Lee > Bo Chen`, and piles up the valid ones.
//
// The file is cut into stretches of whole lines. Any core can read one into a Batch, and the
// batches go into the BallotBox in the file's order.
import chip { VectorWidth }
import hint
import cpu/simd512
import ./bundle { Bundle }
import ./election
import ./piles { Piles }
import ./ranking { Candidate, Packing }
import ./repeats { Repeats }
import ./section { Growth }
import ./separators { ends_line, reach, room, window }
import ./spellings { Odd, Spellings }

// Why a ballot is invalid.
pub table Flaw | description: Str {
  blank        | "blank"
  repeated     | "with a candidate ranked twice"
  equal_ranks  | "with candidates ranked equally"
}

pub data Rejected { ballots: Size, first_line: Size }

// The candidates, as the ballots name them.
pub type Roll { candidates: Map<List<u8>, Candidate>, spellings: Spellings?, width: VectorWidth }

pub fn Roll.new(names: [Text], width: VectorWidth) -> Roll {
  require not names.is_empty()

  var candidates = Map<List<u8>, Candidate>()
  for candidate, name in names { candidates[name.bytes] = candidate }
  has_codes = names.size <= spellings.most_candidates
  Roll { candidates, spellings: if has_codes { Spellings.new(names) } else { none }, width }
}

pub type BallotBox {
  pub readonly cast: Size,
  pub readonly rejected: Map<Flaw, Rejected>,
  pub readonly piles: Piles,
}

pub fn BallotBox.new(roll: Roll) -> BallotBox {
  BallotBox { cast: 0, rejected: Map(), piles: Piles.new(roll.candidates.size) }
}

pub fn BallotBox.into_piles(take self) -> Piles { take @piles }

// Takes the file's next lines. It fails if one has a name that isn't a candidate's.
pub fn BallotBox.add(edit self, batch: Batch, growth: Growth = section.usual_growth) {
  if batch.unknown is some(UnknownName { line, name }) {
    fail election.unknown_name(@cast + line, name)
  }

  var accounted_for = batch.valid.ballots()
  for flaw, Rejected { ballots, first_line } in batch.rejected {
    first = Rejected { ballots: 0, first_line: @cast + first_line }
    @rejected.get_or_insert(flaw, first).ballots += ballots
    accounted_for += ballots
  }

  if accounted_for != batch.cast { panic("the valid and rejected ballots don't add up") }
  @cast += batch.cast
  @piles.add(batch.valid, growth)
}

type UnknownName { line: Size, name: List<u8> }

// The ballots on some consecutive lines, which are numbered from 1.
pub type Batch {
  cast: Size = 0,
  rejected: Map<Flaw, Rejected> = Map(),
  valid: Bundle,
  unknown: UnknownName? = none,  // the first, after which the batch is incomplete
}

fn Batch.reject(edit self, flaw: Flaw, line: Size) {
  @rejected.get_or_insert(flaw, Rejected { ballots: 0, first_line: line }).ballots += 1
}

// Fills a batch.
pub type Clerk {
  batch: Batch,
  last_ranked_on: List<Size>,    // for each candidate, the latest line with that name
  preferences: List<Candidate>,  // the current line's, kept here to save an allocation
  words: List<u64>,
  sizes: List<u8>,
  codes: List<u8>,
  line_starts: List<u16>,
  odd_ranks: List<Odd>,
  new_lines: List<u16>,
  short_rankings: List<u64>,
  repeats: Repeats,
}

pub fn Clerk.new(roll: Roll) -> Clerk {
  Clerk {
    batch: Batch { valid: Bundle.new(roll.candidates.size) },
    last_ranked_on: List.filled(roll.candidates.size, 0),
    preferences: [],
    words: [],
    odd_ranks: [],
    new_lines: List.filled(room, 0),
    short_rankings: [],
    repeats: Repeats.new(),
    codes: List.filled(reach, 0),
    sizes: List.filled(room, 0),
    line_starts: List.filled(room, 0),
  }
}

pub fn Clerk.finish(take self) -> Batch {
  var batch = take @batch
  @repeats.add_to(edit batch.valid)
  batch
}

// Takes the whole lines in the first `size` bytes of a buffer.
pub fn Clerk.add_lines(edit self, roll: Roll, buffer: [u8], size: Size) {
  require size + reach <= buffer.size, buffer[..size].ends_with("\n")

  var done = 0
  while done < size {
    text = buffer[done..size]
    if roll.spellings is some(table) and text.first_items(window).find_last('\n') is some(last) {
      @add_window(roll, table, buffer[done..], last + 1)
      done += last + 1
    } else {
      (line, _) = text.cut('\n')
      @add_line(roll, line)
      done += line.size + 1
    }
  }
}

simd fn Clerk.add_window(edit self, roll: Roll, table: Spellings, text: [u8], size: Size) {
  require size <= window, text.size >= reach

  simd512.enable()
  @odd_ranks.clear()
  rank_count = separators.measure_ranks(text, size, roll.width, edit @sizes)
  table.encode(text, @sizes[..rank_count], edit @codes[..rank_count], edit @odd_ranks)

  // Few of these lines could be read from their codes.
  if 2 * @odd_ranks.size > rank_count {
    for line in text[..size - 1].split('\n') { @add_line(roll, line) }
    return
  }

  line_count = separators.find_lines(@codes, rank_count, edit @line_starts)
  new_count = @repeats.sift(@codes, @line_starts, line_count, edit @new_lines)
  @short_rankings.grow_to(max(new_count, @short_rankings.size), 0)
  other_count = pack_short(
    @codes,
    @line_starts,
    @batch.valid.packing,
    edit @new_lines[..new_count],
    edit @short_rankings[..new_count],
    edit @repeats,
  )

  @batch.valid.add_each(@short_rankings[..new_count - other_count])
  for i in 0..other_count {
    line = Int(@new_lines[i])
    start = @line_starts[line]
    count = @line_starts[line + 1] - start
    if is_plainly_valid(@codes, start, count) {
      @batch.valid.add_bytes(@codes, start, count, 1)
    } else {
      @read_doubtful(roll, text, start, count, @batch.cast + line + 1)
    }
  }

  @batch.cast += line_count
}

// Reads a line whose codes may not make a valid ballot. If any rank is odd, it goes back to the
// text.
fn Clerk.read_doubtful(edit self, roll: Roll, text: [u8], start: Size, count: Size, number: Size) {
  first_odd = @odd_ranks.get(@odd_ranks.partition_point(odd => odd.rank < start))
  if first_odd is some(Odd { rank, place }) and rank < start + count {
    from = (text[..place].find_last('\n') else -1) + 1
    @read_line(roll, text[from..].cut('\n').0, number)
    return
  }

  for code in @codes[start..start + count] {
    candidate = Int(code & ~ends_line) - 1
    if @last_ranked_on[candidate] == number { return @batch.reject(:repeated, number) }
    @last_ranked_on[candidate] = number
  }

  @batch.valid.add_bytes(@codes, start, count, 1)
}

// Packs the lines that are plainly valid and fit in a word. It moves the others to the front of
// `lines`, and returns their number.
simd fn pack_short(
  codes: [u8],
  starts: [u16],
  packing: Packing,
  edit lines: [u16],
  edit words: [u64],
  edit seen: Repeats,
) -> Size {
  require codes.size >= reach, starts.size >= room, words.size == lines.size

  hint.no_inline()
  simd512.enable()
  var packed = 0
  for i in 0..lines.size {
    line = lines[i]
    start = starts[line]
    count = starts[Int(line) + 1] -% start
    is_valid = is_plainly_valid(codes, start, count)
    seen.offer(codes, start, count, is_valid)
    words[packed] = packing.pack_bytes(codes, start, min(Int(count), packing.fields_per_word))
    lines[i - packed] = line
    packed += Int(is_valid & (count <= packing.fields_per_word))
  }

  lines.size - packed
}

// Returns true only if the codes make a valid ballot: each sets a bit of its own, and none is odd.
// With more than 31 candidates some share a bit, so a valid ballot may get false too.
inline fn is_plainly_valid(codes: [u8], at: u16, count: u16) -> Bool {
  require codes.size >= reach

  var seen = u32(0)
  for k in 0..32 {
    bit = u32(1) << (u32(codes[Int(at) + k]) & 31)
    seen |= if u32(k) < u32(count) { bit } else { 0 }
  }

  (seen >> 1).count_ones() == count
}

pub fn Clerk.add_line(edit self, roll: Roll, line: [u8]) {
  @batch.cast += 1
  @read_line(roll, line, @batch.cast)
}

fn Clerk.read_line(edit self, roll: Roll, line: [u8], number: Size) {
  if @batch.unknown is not none { return }
  found = @read_preferences(roll, line, number) catch unknown {
    @batch.unknown = unknown
    return
  }

  if found is some(flaw) {
    @batch.reject(flaw, number)
  } else {
    @words.clear()
    @batch.valid.packing.pack(@preferences, edit @words)
    @batch.valid.add(@words, 1)
  }
}

// Returns the ballot's first flaw, if it has one. It reads on past a flaw, so that an unknown name
// always stops the count.
fn Clerk.read_preferences(edit self, roll: Roll, line: [u8], number: Size) -> Flaw? {
  @preferences.clear()
  var flaw: Flaw? = none
  for rank in line.split('>') {
    name = rank.trim()
    if roll.candidates.get(name) is some(candidate) {
      if @last_ranked_on[candidate] == number { flaw = flaw else Flaw.repeated }
      @last_ranked_on[candidate] = number
      @preferences.push(candidate)
    } else if not name.is_empty() {
      roll.require_known_names(name, number)
      flaw = flaw else Flaw.equal_ranks
    }
  }

  if flaw is none and @preferences.is_empty() { :blank } else { flaw }
}

// Accepts a rank that several candidates share, such as `Ann Lee = Bo Chen`.
fn Roll.require_known_names(self, rank: [u8], line: Size) {
  for part in rank.split('=') {
    if not @candidates.has(part.trim()) { fail UnknownName { line, name: part.trim() } }
  }
}
