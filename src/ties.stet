// Chooses the weakest or the strongest candidate. It sees only the rounds' votes and the declared
// rule, so the order of the piles can't affect it.
import ./ranking { Candidate }
import ./tally { OneSeatTally }

// Which earlier rounds are looked at to separate a tie, before it goes to the lot.
pub type Method =
  | backwards  // the latest first
  | forwards   // the earliest first
  | lot        // none

// The lot ranks every candidate, and the lowest of those who are still tied is the weakest.
pub data TieRule { method: Method, lot: List<Candidate> }

pub fn TieRule.ranks_all(self, candidate_count: Size) -> Bool {
  claim result == every candidate in 0..candidate_count { @lot.has(candidate) }

  for candidate in 0..candidate_count {
    if not @lot.has(candidate) { return false }
  }

  true
}

// A round's figures, in a count for one seat or for several.
pub trait Figures {
  // A candidate's votes. Only their order matters here, so a count can use any unit.
  score(self, candidate: Candidate) -> Int
    claim result == @score_or_zero(candidate)

  spec score_or_zero(self, candidate: Int) -> Int
}

pub OneSeatTally is Figures {
  fn score(self, candidate: Candidate) -> Int { @votes[candidate] }
  spec fn score_or_zero(self, candidate: Int) -> Int { @votes.get(candidate) else 0 }
}

// The strongest is found by the same rule as the weakest, turned round.
pub type End = weakest | strongest

pub data Choice {
  candidate: Candidate,
  tied: List<Candidate>,  // all who have that candidate's votes now, in the lot's order
  settled_in: Size?,      // the round that left just one of them, or none if it took the lot
}

// Returns the weakest of those who are standing in the last of the rounds.
pub fn weakest(rounds: [OneSeatTally], rule: TieRule) -> Choice {
  require not rounds.is_empty()

  // Nobody is eliminated twice, or while a rival has fewer votes.
  spec last = rounds[rounds.size - 1]
  claim last.standing[result.candidate]
  claim every rival in rule.lot {
    if last.standing[rival] { last.votes[result.candidate] <= last.votes[rival] }
  }

  claim is_weakest(rounds, rule, result.candidate)

  // The report names just those who were tied.
  claim every each: Candidate {
    result.tied.has(each)
      == (rule.lot.has(each)
        and last.standing[each]
        and last.votes[each] == last.votes[result.candidate])
  }

  choose(rounds, rule, :weakest, among: rounds[rounds.size - 1].standing)
}

// Returns the weakest or the strongest of some of the candidates, in the last of the rounds.
pub fn choose<F: Figures>(rounds: [F], rule: TieRule, end: End, among: [Bool]) -> Choice {
  require not rounds.is_empty()

  spec last = rounds[rounds.size - 1]
  claim among[result.candidate]
  claim every rival in rule.lot {
    if among[rival] { lead_in(last, end, rival, result.candidate) >= 0 }
  }

  claim is_chosen(rounds, rule, end, among, result.candidate)
  claim every each: Candidate {
    result.tied.has(each)
      == (rule.lot.has(each) and among[each] and lead_in(last, end, each, result.candidate) == 0)
  }

  now = rounds.size - 1
  tied = at_end(rule.lot.filter(each => among[each]), rounds[now], end)
  var still_tied = copy tied, settled_in: Size? = if tied.size == 1 { now } else { none }
  steps = if rule.method == :lot { 0 } else { now }
  for step in 0..steps {
    invariant every each in still_tied { tied.has(each) }
    invariant every each in still_tied {
      every rival in rule.lot {
        if among[rival] {
          margin = lead(rounds, rule.method, end, step, rival, each)
          if still_tied.has(rival) { margin == 0 } else { margin > 0 }
        }
      }
    }

    round = if rule.method == :forwards { step } else { now - 1 - step }
    still_tied = at_end(still_tied, rounds[round], end)
    if still_tied.size == 1 and settled_in is none { settled_in = round }
  }

  drawn = match end {
    :weakest => rule.lot.last_where(each => still_tied.has(each))
    :strongest => rule.lot.first_where(each => still_tied.has(each))
  }

  Choice { candidate: drawn else panic("there's nobody to choose"), tied, settled_in }
}

// Returns some of the candidates in order of strength, in the last of the rounds.
pub fn strongest_first<F: Figures>(rounds: [F], rule: TieRule, among: [Bool]) -> List<Candidate> {
  require not rounds.is_empty()
  claim every each: Candidate { result.has(each) == (among.get(each) == true) }
  claim result.size == among.count(is_among => is_among)
  claim is_strongest_first(rounds, rule, result)

  var left = among.list(), order = List<Candidate>()
  while left.has(true) {
    invariant every each, is_left in left { is_left == (among[each] and not order.has(each)) }
    invariant order.size + left.count(is_left => is_left) == among.count(is_among => is_among)
    invariant every place, candidate in order {
      every at, rival in rule.lot {
        if left.get(rival) == true or order[place..].has(rival) {
          goes_before(rounds, rule, :strongest, candidate, at)
        }
      }
    }

    strongest = choose(rounds, rule, :strongest, among: left).candidate
    left[strongest] = false
    order.push(strongest)
  }

  order
}

// Returns those with the fewest votes in a round, or those with the most.
fn at_end<F: Figures>(candidates: [Candidate], round: F, end: End) -> List<Candidate> {
  claim every each in result { candidates.has(each) }
  claim every each in result {
    every rival in candidates {
      lead_in(round, end, rival, each) >= 0
        and result.has(rival) == (lead_in(round, end, rival, each) == 0)
    }
  }

  scores = candidates.map(candidate => round.score(candidate))
  extreme = (if end == :weakest { scores.min() } else { scores.max() }) else return []
  found = candidates.filter(candidate => round.score(candidate) == extreme)
  prove every each in found { round.score_or_zero(each) == extreme }
  prove every each in candidates { found.has(each) == (round.score_or_zero(each) == extreme) }

  found
}

pub spec fn is_weakest(rounds: [OneSeatTally], rule: TieRule, loser: Candidate) -> Bool {
  last = rounds.last() else return false
  is_chosen(rounds, rule, :weakest, last.standing, loser)
}

pub spec fn is_chosen<F: Figures>(
  rounds: [F],
  rule: TieRule,
  end: End,
  among: [Bool],
  chosen: Candidate,
) -> Bool {
  every at, rival in rule.lot {
    if among.get(rival) == true { goes_before(rounds, rule, end, chosen, at) }
  }
}

pub spec fn is_strongest_first<F: Figures>(rounds: [F], rule: TieRule, order: [Candidate]) -> Bool {
  every place, candidate in order {
    every at, rival in rule.lot {
      if order[place..].has(rival) { goes_before(rounds, rule, :strongest, candidate, at) }
    }
  }
}

// The rival at that place in the lot is farther from that end by the declared method, or else is
// level and no nearer to it in the lot.
spec fn goes_before<F: Figures>(
  rounds: [F],
  rule: TieRule,
  end: End,
  chosen: Candidate,
  at: Int,
) -> Bool {
  rival = rule.lot.get(at) else return false
  depth = if rule.method == :lot { 0 } else { rounds.size - 1 }
  margin = lead(rounds, rule.method, end, depth, rival, chosen)
  nearer = if end == :weakest { rule.lot[at..] } else { rule.lot[..at + 1] }
  margin > 0 or (margin == 0 and nearer.has(chosen))
}

// The declared method, for two candidates: how much farther `a` is than `b` from that end, in the
// first round that separates them, looking at the last round and then at `depth` earlier ones. It's
// 0 if none does.
spec fn lead<F: Figures>(
  rounds: [F],
  method: Method,
  end: End,
  depth: Int,
  a: Candidate,
  b: Candidate,
) -> Int {
  if depth <= 0 { return lead_at(rounds, rounds.size - 1, end, a, b) }
  so_far = lead(rounds, method, end, depth - 1, a, b)
  if so_far != 0 { return so_far }
  at = if method == :backwards { rounds.size - 1 - depth } else { depth - 1 }
  lead_at(rounds, at, end, a, b)
}

spec fn lead_at<F: Figures>(rounds: [F], at: Int, end: End, a: Candidate, b: Candidate) -> Int {
  if rounds.get(at) is some(round) { lead_in(round, end, a, b) } else { 0 }
}

spec fn lead_in<F: Figures>(round: F, end: End, a: Candidate, b: Candidate) -> Int {
  margin = round.score_or_zero(a) - round.score_or_zero(b)
  if end == :weakest { margin } else { -margin }
}
