// The count for several seats, by transferable vote.
import parallel
import ./election { Seats }
import ./parcels { Moves, Parcels, Votes }
import ./piles { Piles }
import ./ranking { Candidate }
import ./standings { Standings }
import ./steps { Step }
import ./ties { TieRule }

pub data Round {
  active: Size,  // ballots, as the round begins
  pile_count: Size,
  reached_quota: List<Candidate>,
  step: Step,
  moves: Moves?,  // in every round but the last
}

// There are figures for each round, as it begins. The winners are in order of election.
pub data Count {
  seats: Seats,
  quota: Votes,
  figures: List<Standings>,
  rounds: List<Round>,
  winners: List<Candidate>,
}

// The withdrawn leave before the first round, so they affect neither the quota nor a tie.
pub fn run(take piles: Piles, rule: TieRule, seats: Seats, withdrawn: [Candidate] = []) -> Count {
  valid = Votes(piles.added)
  var held = Parcels.new(piles)
  var now = Standings.new(valid, held.holdings().map(holding => holding.votes))
  if not rule.ranks_all(now.votes.size) { panic("the lot doesn't have every candidate") }
  for leaver in withdrawn { _ = take_out(edit held, edit now, leaver) }

  quota = steps.quota_for(now.votes.sum().to_int(:floor), seats)
  var figures = List<Standings>(), rounds = List<Round>()
  loop {
    figures.push(now)
    (active, pile_count) = (count_active(held, now, quota), held.pile_count())
    reached_quota = steps.with_quota(figures, rule, quota)
    now.elect(reached_quota)
    for winner in reached_quota {
      if now.votes[winner] == quota { held.set_aside(winner) }
      held.pass_over(winner)
    }

    step = steps.next(figures, now, rule, seats, quota)
    var moves: Moves? = none
    match step {
      :no_ballots | :seats_full => {}
      :elect_the_rest(rest) => now.elect(rest)
      :move_surplus(winner) => moves = move_on(edit held, edit now, winner.candidate, kept: quota)
      :eliminate(loser) => moves = take_out(edit held, edit now, loser.candidate)
    }

    rounds.push(Round { active, pile_count, reached_quota, step, moves })
    if moves is none {
      return Count { seats, quota, figures, rounds, winners: now.winners }
    }
  }
}

pub data Recount { without: Candidate, winners: List<Candidate> }

// Returns who would win if each of the other candidates withdrew too. Values depend on the path
// that a count takes, so each recount moves a copy of the piles, and shares no round with another.
pub fn recount_each(
  piles: Piles,
  rule: TieRule,
  seats: Seats,
  withdrawn: [Candidate],
) -> List<Recount> {
  standing = rule.lot.filter(candidate => not withdrawn.has(candidate)).sorted()
  parallel.map(standing, without => {
    Recount { without, winners: run(piles, rule, seats, withdrawn + [without]).winners }
  })
}

fn take_out(edit held: Parcels, edit now: Standings, leaver: Candidate) -> Moves {
  held.pass_over(leaver)
  move_on(edit held, edit now, leaver, kept: 0)
}

fn move_on(edit held: Parcels, edit now: Standings, holder: Candidate, kept: Votes) -> Moves {
  moves = held.move_on(holder, kept)
  now.move_on(holder, kept, moves)
  moves
}

// Returns the active ballots. The figures have only followed the transfers, so this also checks
// them against the piles.
fn count_active(held: Parcels, now: Standings, quota: Votes) -> Size {
  holdings = held.holdings()
  for candidate, votes in now.votes {
    is_settled = not now.standing[candidate] and votes == quota
    if holdings[candidate].votes != if is_settled { 0 } else { votes } {
      panic("the piles don't match the round")
    }
  }

  holdings.sum(holding => holding.ballots)
}
