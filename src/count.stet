// The count: it eliminates the weakest candidate in each round, until one has a majority.
import ./piles { Piles, Transfers }
import ./ranking { Candidate }
import ./tally { Tally }
import ./ties { TieRule, Weakest }

pub data Elimination { weakest: Weakest, transfers: Transfers }

// The first two lists have an item for each round, and every round but the last has an elimination.
pub data Count { tallies: List<Tally>, pile_counts: List<Size>, eliminations: List<Elimination> }

// The ballots that are being counted.
pub trait Papers {
  valid(self) -> Size
  pile_count(self) -> Size

  // Returns how many ballots have each candidate first.
  votes(self) -> List<Size>

  // Takes a candidate out of every ranking.
  take_out(edit self, leaver: Candidate) -> Transfers
}

pub Piles is Papers {
  fn valid(self) -> Size { @added }
  fn pile_count(self) -> Size { @size() }
  fn votes(self) -> List<Size> { @first_preferences() }
  fn take_out(edit self, leaver: Candidate) -> Transfers { @strike(leaver) }
}

// There's no winner only if no ballot was active to begin with.
pub fn Count.winner(self) -> Candidate? {
  claim if @tallies.last() is some(last) {
    match result {
      some(winner) => last.standing[winner] and 2 * last.votes[winner] > last.votes.sum()
      none => every votes in last.votes { 2 * votes <= last.votes.sum() }
    }
  }

  (try @tallies.last()).winner()
}

// The withdrawn leave before the first round, so their votes never count in a tie.
pub fn run<P: Papers>(take piles: P, rule: TieRule, withdrawn: [Candidate] = []) -> Count {
  claim result.tallies.size == result.eliminations.size + 1
  claim every round in result.tallies { round.votes.sum() + round.exhausted == (old piles).valid() }

  // A round without a majority eliminates someone who has the fewest votes in it.
  claim every at, elimination in result.eliminations {
    is_fair(result.tallies[at], elimination.weakest.candidate, rule.lot)
      and is_out(result.tallies[at + 1], elimination.weakest.candidate)
  }

  // It stops only when someone has a majority, or no ballot is active.
  claim result.tallies.last() is some(last)
    and (last.votes.sum() == 0 or any votes in last.votes { 2 * votes > last.votes.sum() })

  // The withdrawn are out of every round.
  claim every round in result.tallies {
    every leaver in withdrawn { is_out(round, leaver) }
  }

  var tally = Tally.new(piles.valid(), piles.votes())
  for at, leaver in withdrawn {
    invariant every earlier in withdrawn[..at] { is_out(tally, earlier) }

    tally.remove(leaver, piles.take_out(leaver))
  }

  var tallies = List<Tally>(), pile_counts = List<Size>(), eliminations = List<Elimination>()
  loop {
    invariant tallies.size == eliminations.size
    invariant every round in tallies + [tally] {
      every leaver in withdrawn { is_out(round, leaver) }
    }

    invariant every at, elimination in eliminations {
      is_fair(tallies[at], elimination.weakest.candidate, rule.lot)
        and is_out(tallies.get(at + 1) else tally, elimination.weakest.candidate)
    }

    tallies.push(tally)
    pile_counts.push(piles.pile_count())
    if tally.winner() is not none or tally.active() == 0 { break }
    weakest = ties.weakest(tallies, rule)
    transfers = piles.take_out(weakest.candidate)
    tally.remove(weakest.candidate, transfers)
    eliminations.push(Elimination { weakest, transfers })
  }

  // The tally has only followed the transfers, so this would notice a pile that had gone astray.
  if piles.votes() != tally.votes { panic("the piles don't match the last round") }
  Count { tallies, pile_counts, eliminations }
}

spec fn is_out(round: Tally, candidate: Candidate) -> Bool {
  round.standing.get(candidate) == false
}

spec fn is_fair(round: Tally, loser: Candidate, candidates: [Candidate]) -> Bool {
  round.standing.get(loser) == true and every rival in candidates {
    if round.standing.get(rival) == true {
      round.votes[loser] <= round.votes[rival] and 2 * round.votes[rival] <= round.votes.sum()
    }
  }
}
