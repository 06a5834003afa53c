// Reads the ballots, which are lines such as `Ann Lee > Bo Chen`, and piles up the valid ones.
import ./election
import ./piles { Piles }
import ./ranking { Candidate }

// Why a ballot is invalid.
pub table Flaw | description: Str {
  blank        | "blank"
  repeated     | "with a candidate ranked twice"
  equal_ranks  | "with candidates ranked equally"
}

pub data Rejected { ballots: Size, first_line: Size }

pub type BallotBox {
  pub readonly cast: Size,
  pub readonly rejected: Map<Flaw, Rejected>,
  pub readonly piles: Piles,
  candidates: Map<List<u8>, Candidate>,
  last_ranked_on: List<Size>,    // for each candidate, the latest line with that name
  preferences: List<Candidate>,  // the current line's, kept here to save an allocation
}

pub fn BallotBox.new(names: [Text]) -> BallotBox {
  require not names.is_empty()

  var candidates = Map<List<u8>, Candidate>()
  for candidate, name in names { candidates[name.bytes] = candidate }
  BallotBox {
    cast: 0,
    rejected: Map(),
    piles: Piles.new(names.size),
    candidates,
    last_ranked_on: List.filled(names.size, 0),
    preferences: [],
  }
}

// Takes the file's next line. It fails if the line has a name that isn't a candidate's.
pub fn BallotBox.add(edit self, line: [u8]) {
  @cast += 1
  if @read_preferences(line) is some(flaw) {
    @rejected.get_or_insert(flaw, Rejected { ballots: 0, first_line: @cast }).ballots += 1
  } else {
    @piles.add(@preferences)
  }
}

// Returns the ballot's first flaw, if it has one. It reads on past a flaw, so that an unknown name
// always stops the count.
fn BallotBox.read_preferences(edit self, line: [u8]) -> Flaw? {
  @preferences.clear()
  var flaw: Flaw? = none
  for rank in line.split('>') {
    name = rank.trim()
    if @candidates.get(name) is some(candidate) {
      if @last_ranked_on[candidate] == @cast { flaw = flaw else Flaw.repeated }
      @last_ranked_on[candidate] = @cast
      @preferences.push(candidate)
    } else if not name.is_empty() {
      @require_known_names(name)
      flaw = flaw else Flaw.equal_ranks
    }
  }

  if flaw is none and @preferences.is_empty() { :blank } else { flaw }
}

// Accepts a rank that several candidates share, such as `Ann Lee = Bo Chen`.
fn BallotBox.require_known_names(self, rank: [u8]) {
  for part in rank.split('=') {
    if not @candidates.has(part.trim()) { fail election.unknown_name(@cast, part.trim()) }
  }
}
