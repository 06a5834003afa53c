// The figures of one round for one seat: who is standing, their votes, and the exhausted ballots.
import ./piles { OneSeatTransfers }
import ./ranking { Candidate }

pub type OneSeatTally {
  pub readonly valid: Size,
  pub readonly standing: List<Bool>,
  pub readonly votes: List<Size>,
  pub readonly exhausted: Size,
}
  claim @standing.size == @votes.size

  // Every valid ballot is either exhausted or a vote for someone who is still standing.
  claim @votes.sum() + @exhausted == @valid
  claim every candidate, votes in @votes { @standing[candidate] or votes == 0 }

pub fn OneSeatTally.new(valid: Size, first_preferences: [Size]) -> OneSeatTally {
  claim result.valid == valid and result.votes == first_preferences and result.exhausted == 0
  claim every is_standing in result.standing { is_standing }

  if first_preferences.sum() != valid { panic("the piles don't add up to the valid ballots") }
  OneSeatTally {
    valid,
    standing: List.filled(first_preferences.size, true),
    votes: first_preferences.list(),
    exhausted: 0,
  }
}

pub fn OneSeatTally.active(self) -> Int {
  claim result == @votes.sum()

  @valid - @exhausted
}

// Returns the fewest votes that are more than half of the active ballots.
pub fn OneSeatTally.majority(self) -> Int {
  claim 2 * result > @votes.sum() and 2 * (result - 1) <= @votes.sum()

  @active() / 2 + 1
}

pub fn OneSeatTally.winner(self) -> Candidate? {
  claim if result is some(winner) { @standing[winner] and 2 * @votes[winner] > @votes.sum() }
  claim if result is none {
    every votes in @votes { 2 * votes <= @votes.sum() }
  }

  majority = @majority()
  try @votes.find_where(votes => votes >= majority)
}

// Takes a candidate out of the count, and passes on exactly the votes that the candidate had.
pub fn OneSeatTally.remove(edit self, leaver: Candidate, transfers: OneSeatTransfers) {
  require leaver < @votes.size, transfers.received.size == @votes.size
  claim @valid == old @valid and @votes.size == (old @votes).size
  claim @exhausted == old @exhausted + transfers.exhausted
  claim not @standing[leaver] and transfers.received[leaver] == 0
  claim transfers.received.sum() + transfers.exhausted == (old @votes)[leaver]
  claim every other in 0..@votes.size {
    if other != leaver {
      @standing[other] == (old @standing)[other]
        and @votes[other] == (old @votes)[other] + transfers.received[other]
    }
  }

  if transfers.received.sum() + transfers.exhausted != @votes[leaver] {
    panic("the transfers don't add up to the candidate's votes")
  }

  @standing[leaver] = false
  @votes[leaver] = 0
  @exhausted += transfers.exhausted
  for candidate, ballots in transfers.received {
    if ballots > 0 and not @standing[candidate] { panic("ballots went to a candidate who is out") }
    @votes[candidate] += ballots
  }
}
