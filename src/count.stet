// The count for one seat. It eliminates the weakest candidate in each round, until one has a
// majority.
import ./piles { Piles, OneSeatTransfers }
import ./ranking { Candidate }
import ./tally { OneSeatTally }
import ./ties { TieRule, Choice }

pub data Elimination { weakest: Choice, transfers: OneSeatTransfers }

// The first two lists have an item for each round, and every round but the last has an elimination.
pub data OneSeatCount {
  tallies: List<OneSeatTally>,
  pile_counts: List<Size>,
  eliminations: List<Elimination>,
}

// The ballots that are being counted.
pub trait Papers {
  valid(self) -> Size
  pile_count(self) -> Size

  // Returns how many ballots have each candidate first.
  votes(self) -> List<Size>

  // Takes a candidate out of every ranking.
  take_out(edit self, leaver: Candidate) -> OneSeatTransfers
}

pub Piles is Papers {
  fn valid(self) -> Size { @added }
  fn pile_count(self) -> Size { @size() }
  fn votes(self) -> List<Size> { @first_preferences() }
  fn take_out(edit self, leaver: Candidate) -> OneSeatTransfers { @strike(leaver) }
}

// There's no winner only if no ballot was active to begin with.
pub fn OneSeatCount.winner(self) -> Candidate? {
  claim if @tallies.last() is some(last) {
    match result {
      some(winner) => last.standing[winner] and 2 * last.votes[winner] > last.votes.sum()
      none => every votes in last.votes { 2 * votes <= last.votes.sum() }
    }
  }

  (try @tallies.last()).winner()
}

// All that's claimed of a count's rounds, whichever way its ballots were dealt.
pub spec fn OneSeatCount.keeps_the_rules(
  self,
  valid: Size,
  rule: TieRule,
  withdrawn: [Candidate],
) -> Bool {
  if @tallies.size != @eliminations.size + 1 { return false }
  (first, last) = (@tallies[0], @tallies[@eliminations.size])
  adds_up = every round in @tallies { round.votes.sum() + round.exhausted == valid }

  // The withdrawn are out of every round, and everyone else is in the first.
  has_the_right_candidates = (every round in @tallies {
    every leaver in withdrawn { is_out(round, leaver) }
  }) and (every candidate, stands in first.standing { stands or withdrawn.has(candidate) })

  // A round without a majority eliminates someone who has the fewest votes in it.
  is_always_fair = every at, step in @eliminations { is_fair(@tallies[at], step.weakest.candidate) }

  // The declared rule settles each tie, from that round and all those before it.
  settles_ties = every at, step in @eliminations {
    ties.is_weakest(@tallies[..at + 1], rule, step.weakest.candidate)
  }

  // The transfers are the whole difference between one round's figures and the next's.
  shows_transfers = every at, step in @eliminations {
    leads_to(@tallies[at], step, @tallies[at + 1])
  }

  // It stops only when someone has a majority, or no ballot is active.
  is_over = last.votes.sum() == 0 or any votes in last.votes { 2 * votes > last.votes.sum() }

  adds_up
    and has_the_right_candidates
    and is_always_fair
    and settles_ties
    and shows_transfers
    and is_over
}

// The withdrawn leave before the first round, so their votes never count in a tie.
pub fn run<P: Papers>(edit piles: P, rule: TieRule, withdrawn: [Candidate] = []) -> OneSeatCount {
  claim result.keeps_the_rules((old piles).valid(), rule, withdrawn)

  var tally = OneSeatTally.new(piles.valid(), piles.votes())
  if not rule.ranks_all(tally.votes.size) { panic("the lot doesn't have every candidate") }
  for at, leaver in withdrawn {
    invariant every earlier in withdrawn[..at] { is_out(tally, earlier) }
    invariant every candidate, stands in tally.standing { stands or withdrawn.has(candidate) }

    tally.remove(leaver, piles.take_out(leaver))
  }

  var tallies = List<OneSeatTally>(), pile_counts = List<Size>(), eliminations = List<Elimination>()
  spec first = tally
  loop {
    invariant tallies.size == eliminations.size
    invariant (tallies.get(0) else tally).standing == first.standing
    invariant tally.votes.size == first.votes.size
    invariant every round in tallies + [tally] {
      every leaver in withdrawn { is_out(round, leaver) }
    }

    invariant every at, elimination in eliminations {
      is_fair(tallies[at], elimination.weakest.candidate)
    }

    invariant every at, elimination in eliminations {
      ties.is_weakest(tallies[..at + 1], rule, elimination.weakest.candidate)
    }

    invariant every at, elimination in eliminations {
      leads_to(tallies[at], elimination, tallies.get(at + 1) else tally)
    }

    tallies.push(tally)
    pile_counts.push(piles.pile_count())
    if tally.winner() is not none or tally.active() == 0 { break }
    weakest = ties.weakest(tallies, rule)
    transfers = piles.take_out(weakest.candidate)
    tally.remove(weakest.candidate, transfers)
    eliminations.push(Elimination { weakest, transfers })
  }

  // The tally has only followed the transfers, so this would notice a pile that had gone astray.
  if piles.votes() != tally.votes { panic("the piles don't match the last round") }
  OneSeatCount { tallies, pile_counts, eliminations }
}

spec fn is_out(round: OneSeatTally, candidate: Candidate) -> Bool {
  round.standing.get(candidate) == false
}

spec fn is_fair(round: OneSeatTally, loser: Candidate) -> Bool {
  round.standing.get(loser) == true and every rival, votes in round.votes {
    if round.standing[rival] {
      round.votes[loser] <= votes and 2 * votes <= round.votes.sum()
    }
  }
}

// Only the loser leaves, and exactly the loser's votes are passed on.
spec fn leads_to(round: OneSeatTally, elimination: Elimination, next: OneSeatTally) -> Bool {
  loser = elimination.weakest.candidate
  OneSeatTransfers { received, exhausted } = elimination.transfers
  next.votes.size == round.votes.size
    and received.size == round.votes.size
    and is_out(next, loser)
    and received[loser] == 0
    and received.sum() + exhausted == round.votes[loser]
    and next.exhausted == round.exhausted + exhausted
    and every other in 0..round.votes.size {
      if other != loser {
        next.standing[other] == round.standing[other]
          and next.votes[other] == round.votes[other] + received[other]
      }
    }
}
