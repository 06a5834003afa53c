// Checks rounds that were worked out elsewhere against the piles, while those are being counted.
//
// The piles can answer for a round until one of its candidates is struck from them. Each check
// waits until then, when the most piles have merged, so it usually has few to look at.
import ./count { Papers }
import ./piles { Piles, OneSeatTransfers }
import ./ranking { Candidate }
import ./tally { OneSeatTally }

pub type Audit { piles: Piles, unchecked: List<OneSeatTally> }

pub fn Audit.new(take piles: Piles, rounds: [OneSeatTally]) -> Audit {
  var unchecked = List<OneSeatTally>()
  for round in rounds { unchecked.push_unique(round) }
  Audit { piles, unchecked }
}

pub Audit is Papers {
  fn valid(self) -> Size { @piles.valid() }
  fn pile_count(self) -> Size { @piles.pile_count() }
  fn votes(self) -> List<Size> { @piles.votes() }

  fn take_out(edit self, leaver: Candidate) -> OneSeatTransfers {
    for round in @unchecked {
      if round.standing[leaver] { check(@piles, round) }
    }

    @unchecked.retain(round => not round.standing[leaver])
    @piles.take_out(leaver)
  }
}

// Checks the rounds whose candidates are all still standing.
pub fn Audit.finish(take self) {
  for round in @unchecked { check(@piles, round) }
}

fn check(piles: Piles, round: OneSeatTally) {
  if piles.votes_among(round.standing) != round.votes { panic("the piles don't match a recount") }
}
