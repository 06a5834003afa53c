// Chooses who is eliminated. It sees only the rounds' votes and the declared rule, so the order of
// the piles can't affect it.
import ./ranking { Candidate }
import ./tally { Tally }

// Which earlier rounds are looked at to separate a tie, before it goes to the lot.
pub type Method =
  | backwards  // the latest first
  | forwards   // the earliest first
  | lot        // none

// The lot ranks every candidate, and the lowest of those who are still tied goes out.
pub data TieRule { method: Method, lot: List<Candidate> }

pub fn TieRule.ranks_all(self, candidate_count: Size) -> Bool {
  claim result == every candidate in 0..candidate_count { @lot.has(candidate) }

  for candidate in 0..candidate_count {
    if not @lot.has(candidate) { return false }
  }

  true
}

pub data Weakest {
  candidate: Candidate,
  tied: List<Candidate>,  // all who have the fewest votes now, in the lot's order
  settled_in: Size?,      // the round that left just one of them, or none if it took the lot
}

// Returns the weakest of those who are standing in the last of the rounds.
pub fn weakest(rounds: [Tally], rule: TieRule) -> Weakest {
  require not rounds.is_empty()

  // Nobody is eliminated twice, or while a rival has fewer votes.
  spec last = rounds[rounds.size - 1]
  claim last.standing[result.candidate]
  claim every rival in rule.lot {
    if last.standing[rival] { last.votes[result.candidate] <= last.votes[rival] }
  }

  claim is_weakest(rounds, rule, result.candidate)

  // The report names just those who were tied.
  claim every each: Candidate {
    result.tied.has(each)
      == (rule.lot.has(each)
        and last.standing[each]
        and last.votes[each] == last.votes[result.candidate])
  }

  now = rounds.size - 1
  tied = with_fewest_votes(rule.lot.filter(each => rounds[now].standing[each]), rounds[now])
  var still_tied = copy tied, settled_in: Size? = if tied.size == 1 { now } else { none }
  steps = if rule.method == :lot { 0 } else { now }
  for step in 0..steps {
    invariant every each in still_tied { tied.has(each) }
    invariant every each in still_tied {
      every rival in rule.lot {
        if last.standing[rival] {
          margin = lead(rounds, rule.method, step, rival, each)
          if still_tied.has(rival) { margin == 0 } else { margin > 0 }
        }
      }
    }

    round = if rule.method == :forwards { step } else { now - 1 - step }
    still_tied = with_fewest_votes(still_tied, rounds[round])
    if still_tied.size == 1 and settled_in is none { settled_in = round }
  }

  candidate = rule.lot.last_where(each => still_tied.has(each)) else panic("nobody is standing")
  Weakest { candidate, tied, settled_in }
}

fn with_fewest_votes(candidates: [Candidate], tally: Tally) -> List<Candidate> {
  claim every each in result { candidates.has(each) }
  claim every each in result {
    every rival in candidates {
      tally.votes[each] <= tally.votes[rival]
        and result.has(rival) == (tally.votes[rival] == tally.votes[each])
    }
  }

  fewest = candidates.map(candidate => tally.votes[candidate]).min()
  candidates.filter(candidate => tally.votes[candidate] == fewest)
}

// Every rival in the last round is ahead by the declared method, or else is level and no lower in
// the lot.
pub spec fn is_weakest(rounds: [Tally], rule: TieRule, loser: Candidate) -> Bool {
  last = rounds.last() else return false
  depth = if rule.method == :lot { 0 } else { rounds.size - 1 }
  every at, rival in rule.lot {
    if last.standing.get(rival) == true {
      margin = lead(rounds, rule.method, depth, rival, loser)
      margin > 0 or (margin == 0 and rule.lot[at..].has(loser))
    }
  }
}

// The declared method, for two candidates: how far `a` leads `b` in the first round that separates
// them, looking at the last round and then at `depth` earlier ones. It's 0 if none does.
spec fn lead(rounds: [Tally], method: Method, depth: Int, a: Int, b: Int) -> Int {
  if depth <= 0 { return lead_in(rounds, rounds.size - 1, a, b) }
  so_far = lead(rounds, method, depth - 1, a, b)
  if so_far != 0 { return so_far }
  lead_in(rounds, if method == :backwards { rounds.size - 1 - depth } else { depth - 1 }, a, b)
}

spec fn lead_in(rounds: [Tally], round: Int, a: Int, b: Int) -> Int {
  tally = rounds.get(round) else return 0
  (tally.votes.get(a) else 0) - (tally.votes.get(b) else 0)
}
