// The figures of one round for several seats: who is standing, who has won, and where the votes
// are.
import ./parcels { MultiSeatTransfers, Votes }
import ./ranking { Candidate }
import ./ties { Figures }

pub type MultiSeatTally {
  pub readonly valid: Votes,
  pub readonly standing: List<Bool>,
  pub readonly winners: List<Candidate> = [],  // in order of election
  pub readonly votes: List<Votes>,
  pub readonly exhausted: Votes = 0,
  pub readonly rounding: Votes = 0,
}
  claim @standing.size == @votes.size

  // Nothing is lost or counted twice, and only those who are standing or have won hold any of it.
  claim @votes.sum() + @exhausted + @rounding == @valid
  claim every candidate, votes in @votes {
    @standing[candidate] or @winners.has(candidate) or votes == 0
  }

  // Nobody wins twice.
  claim @winners.all_distinct(each => each)
  claim every winner in @winners { @standing.get(winner) == false }

pub MultiSeatTally is Figures {
  fn score(self, candidate: Candidate) -> Int { @votes[candidate].units }
  spec fn score_or_zero(self, candidate: Int) -> Int { @votes.get(candidate)?.units else 0 }
}

pub fn MultiSeatTally.new(valid: Votes, first_preferences: [Votes]) -> MultiSeatTally {
  claim result.valid == valid and result.votes == first_preferences and result.winners.is_empty()
  claim every stands in result.standing { stands }

  if first_preferences.sum() != valid { panic("the piles don't add up to the valid ballots") }
  MultiSeatTally {
    valid,
    standing: List.filled(first_preferences.size, true),
    votes: first_preferences.list(),
  }
}

// Whether a candidate has neither withdrawn nor been eliminated.
pub fn MultiSeatTally.is_in_the_count(self, candidate: Candidate) -> Bool {
  @standing[candidate] or @winners.has(candidate)
}

pub fn MultiSeatTally.elect(edit self, winners: [Candidate]) {
  claim (old self).elects(winners, self)

  for winner in winners {
    if not @standing[winner] { panic("a winner wasn't standing") }
    @standing[winner] = false
    @winners.push(winner)
  }
}

// Passes on exactly the votes that a candidate had, less those that a winner keeps.
pub fn MultiSeatTally.move_on(
  edit self,
  holder: Candidate,
  kept: Votes,
  transfers: MultiSeatTransfers,
) {
  require holder < @votes.size, transfers.received.size == @votes.size
  require kept == 0 or @winners.has(holder)
  claim (old self).passes_on(holder, kept, transfers, self)

  if kept + transfers.received.sum() + transfers.exhausted + transfers.rounding != @votes[holder] {
    panic("the transfers don't add up to the candidate's votes")
  }

  @standing[holder] = false
  @votes[holder] = kept
  @exhausted += transfers.exhausted
  @rounding += transfers.rounding
  for candidate, votes in transfers.received {
    if votes > 0 and not @standing[candidate] { panic("votes went to someone who isn't standing") }
    @votes[candidate] += votes
  }
}

pub spec fn MultiSeatTally.standing_count(self) -> Int { @standing.count(stands => stands) }

// Whether `next` differs only in that these have won, and no longer stand.
pub spec fn MultiSeatTally.elects(self, winners: [Candidate], next: MultiSeatTally) -> Bool {
  (next.valid, next.votes, next.exhausted, next.rounding) == (@valid, @votes, @exhausted, @rounding)
    and next.winners == @winners + winners
    and next.standing_count() == @standing_count() - winners.size
    and (every winner in winners { @standing.get(winner) == true })
    and every each, stands in @standing {
      next.standing[each] == (stands and not winners.has(each))
    }
}

// Whether the transfers are the whole difference from `next`. They're exactly the votes that the
// holder doesn't keep, and only those who are still standing get any.
pub spec fn MultiSeatTally.passes_on(
  self,
  holder: Candidate,
  kept: Votes,
  transfers: MultiSeatTransfers,
  next: MultiSeatTally,
) -> Bool {
  MultiSeatTransfers { received, exhausted, rounding } = transfers
  (next.valid, next.winners, next.votes.size) == (@valid, @winners, @votes.size)
    and holder < @votes.size
    and received.size == @votes.size
    and kept + received.sum() + exhausted + rounding == @votes[holder]
    and next.standing == @standing.with_item_at(holder, false)
    and next.exhausted == @exhausted + exhausted
    and next.rounding == @rounding + rounding
    and every each, votes in received {
      next.votes[each] == (if each == holder { kept } else { @votes[each] }) + votes
        and (next.standing[each] or votes == 0)
    }
}
