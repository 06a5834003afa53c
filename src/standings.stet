// The figures of one round for several seats: who is standing, who has won, and where the votes
// are.
import ./parcels { Moves, Votes }
import ./ranking { Candidate }
import ./ties { Figures }

pub type Standings {
  pub readonly valid: Votes,
  pub readonly standing: List<Bool>,
  pub readonly winners: List<Candidate> = [],  // in order of election
  pub readonly votes: List<Votes>,
  pub readonly exhausted: Votes = 0,
  pub readonly rounding: Votes = 0,
}
  claim @standing.size == @votes.size

  // Nothing is lost or counted twice, and only those who are standing or have won hold any of it.
  claim @votes.sum() + @exhausted + @rounding == @valid
  claim every candidate, votes in @votes {
    @standing[candidate] or @winners.has(candidate) or votes == 0
  }

  // Nobody wins twice.
  claim @winners.all_distinct(each => each)
  claim every winner in @winners { @standing.get(winner) == false }

pub Standings is Figures {
  fn score(self, candidate: Candidate) -> Int { @votes[candidate].units }
  spec fn score_or_zero(self, candidate: Int) -> Int { @votes.get(candidate)?.units else 0 }
}

pub fn Standings.new(valid: Votes, first_preferences: [Votes]) -> Standings {
  if first_preferences.sum() != valid { panic("the piles don't add up to the valid ballots") }
  Standings {
    valid,
    standing: List.filled(first_preferences.size, true),
    votes: first_preferences.list(),
  }
}

pub fn Standings.elect(edit self, winners: [Candidate]) {
  for winner in winners {
    if not @standing[winner] { panic("a winner wasn't standing") }
    @standing[winner] = false
    @winners.push(winner)
  }
}

// Passes on exactly the votes that a candidate had, less those that a winner keeps.
pub fn Standings.move_on(edit self, holder: Candidate, kept: Votes, moves: Moves) {
  require holder < @votes.size, moves.received.size == @votes.size
  require kept == 0 or @winners.has(holder)

  if kept + moves.received.sum() + moves.exhausted + moves.rounding != @votes[holder] {
    panic("the transfers don't add up to the candidate's votes")
  }

  @standing[holder] = false
  @votes[holder] = kept
  @exhausted += moves.exhausted
  @rounding += moves.rounding
  for candidate, votes in moves.received {
    if votes > 0 and not @standing[candidate] { panic("votes went to someone who isn't standing") }
    @votes[candidate] += votes
  }
}
