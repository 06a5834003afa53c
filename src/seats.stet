// The count for several seats, by transferable vote.
import parallel
import ./election { Seats }
import ./parcels { MultiSeatTransfers, Parcels, Votes }
import ./piles { Piles }
import ./ranking { Candidate }
import ./seats_tally { MultiSeatTally }
import ./steps { Step }
import ./ties { TieRule }

pub data Round {
  active: Size,  // ballots, as the round begins
  pile_count: Size,
  reached_quota: List<Candidate>,
  then: ProofOnly<MultiSeatTally>,  // once those are elected
  step: Step,
  transfers: MultiSeatTransfers?,  // in every round but the last
}

// There are figures for each round, as it begins. The winners are in order of election.
pub data MultiSeatCount {
  seats: Seats,
  quota: Votes,
  figures: List<MultiSeatTally>,
  rounds: List<Round>,
  winners: List<Candidate>,
}

// All that's claimed of a count's rounds, whichever way its ballots were dealt.
pub spec fn MultiSeatCount.keeps_the_rules(
  self,
  valid: Size,
  rule: TieRule,
  seats: Seats,
  withdrawn: [Candidate],
) -> Bool {
  if @seats != seats or @rounds.is_empty() or @figures.size != @rounds.size { return false }
  (first, last) = (@figures[0], @rounds[@rounds.size - 1])
  vote = Votes(1).units
  adds_up = every each in @figures {
    (each.votes.sum() + each.exhausted + each.rounding).units == valid * vote
  }

  // The withdrawn are out before the first round, and the others stand. All are in the lot.
  has_the_right_candidates = first.winners.is_empty()
    and every candidate, stands in first.standing {
      rule.lot.has(candidate) and stands == not withdrawn.has(candidate)
    }

  has_the_right_quota = @quota.units == (first.votes.sum().units / vote / (seats + 1) + 1) * vote

  // Each round is decided by the declared rule, from its figures and all those before it.
  takes_the_steps = every at, round in @rounds {
    round.is_decided_by(@figures[..at + 1], rule, seats, @quota)
  }

  shows_transfers = every at in 1..@rounds.size { @rounds[at - 1].leads_to(@quota, @figures[at]) }
  names_the_winners = match last.step {
    :no_ballots | :seats_full => @winners == last.then.winners
    :elect_the_rest(rest) => @winners == last.then.winners + rest
    :move_surplus(_) | :eliminate(_) => false
  }

  adds_up
    and has_the_right_candidates
    and has_the_right_quota
    and takes_the_steps
    and shows_transfers
    and names_the_winners
    and @seats_the_right_people()
}

// What mustn't go wrong with the result, whatever the steps are.
spec fn MultiSeatCount.seats_the_right_people(self) -> Bool {
  first = @figures.first() else return false
  is_within_the_seats = @winners.size <= @seats and @winners.all_distinct(each => each)
  only_those_who_stood = every winner in @winners { first.standing.get(winner) == true }
  everyone_with_the_quota = every round in @figures {
    every candidate, votes in round.votes { votes < @quota or @winners.has(candidate) }
  }

  leaves_no_seat_needlessly =
    @winners.size == @seats or @winners.size == first.standing_count() or first.votes.sum() == 0

  is_within_the_seats
    and only_those_who_stood
    and everyone_with_the_quota
    and leaves_no_seat_needlessly
}

spec fn Round.is_decided_by(
  self,
  figures: [MultiSeatTally],
  rule: TieRule,
  seats: Seats,
  quota: Votes,
) -> Bool {
  last = figures.last() else return false
  steps.have_the_quota(figures, rule, quota, @reached_quota)
    and last.elects(@reached_quota, @then)
    and steps.is_next(figures, @then, rule, seats, quota, @step)
}

// A winner keeps just the quota, and a loser nothing.
spec fn Round.leads_to(self, quota: Votes, next: MultiSeatTally) -> Bool {
  transfers = @transfers else return false
  match @step {
    :move_surplus(winner) => @then.passes_on(winner.candidate, quota, transfers, next)
    :eliminate(loser) => @then.passes_on(loser.candidate, 0, transfers, next)
    :no_ballots | :seats_full | :elect_the_rest(_) => false
  }
}

pub fn run(
  take piles: Piles,
  rule: TieRule,
  seats: Seats,
  withdrawn: [Candidate] = [],
) -> MultiSeatCount {
  claim result.keeps_the_rules((old piles).added, rule, seats, withdrawn)

  valid = Votes(piles.added)
  var held = Parcels.new(piles)
  var now = first_round(edit held, valid, withdrawn)
  if not rule.ranks_all(now.votes.size) { panic("the lot doesn't have every candidate") }

  quota = steps.quota_for(now.votes.sum().to_int(:floor), seats)
  var figures = List<MultiSeatTally>(), rounds = List<Round>()
  spec first = now
  loop {
    invariant figures.size == rounds.size and (figures.get(0) else now) == first
    invariant every each in figures + [now] { each.valid == valid }
    invariant every at, round in rounds {
      round.is_decided_by(figures[..at + 1], rule, seats, quota)
    }

    invariant every at, round in rounds { round.leads_to(quota, figures.get(at + 1) else now) }
    invariant now.votes.size == first.votes.size and now.votes.sum() <= first.votes.sum()
    invariant every each, stands in first.standing {
      stands or not (now.standing[each] or now.winners.has(each))
    }

    invariant every winner in now.winners { now.votes[winner] >= quota }
    invariant every round in figures {
      every candidate, votes in round.votes { votes < quota or now.winners.has(candidate) }
    }

    invariant min(seats, first.standing_count())
      <= now.winners.size + now.standing_count()
      <= first.standing_count()

    figures.push(now)
    (active, pile_count) = (count_active(held, now, quota), held.pile_count())
    reached_quota = steps.with_quota(figures, rule, quota)
    now.elect(reached_quota)
    for winner in reached_quota {
      if now.votes[winner] == quota { held.set_aside(winner) }
      held.pass_over(winner)
    }

    spec then = now
    proof steps.quotas_fit(now.votes, now.winners, quota)
    prove now.winners.size <= seats
    step = steps.next(figures, now, rule, seats, quota)
    var transfers: MultiSeatTransfers? = none
    match step {
      :no_ballots | :seats_full => {}
      :elect_the_rest(rest) => now.elect(rest)
      :move_surplus(winner) =>
        transfers = move_on(edit held, edit now, winner.candidate, kept: quota)
      :eliminate(loser) => transfers = take_out(edit held, edit now, loser.candidate)
    }

    rounds.push(Round {
      active,
      pile_count,
      reached_quota,
      then: proof_only(then),
      step,
      transfers,
    })

    if transfers is none {
      count = MultiSeatCount { seats, quota, figures, rounds, winners: now.winners }
      prove count.seats_the_right_people()
      return count
    }
  }
}

// Only the winners are kept, but the claims are about the whole count.
pub data MultiSeatRecount {
  without: Candidate,
  winners: List<Candidate>,
  whole: ProofOnly<MultiSeatCount>,
}

// Whether its winners are those of a count by the same rules, with one more candidate withdrawn.
spec fn MultiSeatRecount.is_by_the_rules(
  self,
  valid: Size,
  rule: TieRule,
  seats: Seats,
  withdrawn: [Candidate],
) -> Bool {
  @whole.keeps_the_rules(valid, rule, seats, withdrawn + [@without]) and @whole.winners == @winners
}

// Whether there's such a recount for each candidate who hasn't withdrawn, and for nobody else.
pub spec fn are_recounts(
  recounts: [MultiSeatRecount],
  valid: Size,
  rule: TieRule,
  seats: Seats,
  withdrawn: [Candidate],
) -> Bool {
  is_permutation(
    recounts.map(each => each.without),
    rule.lot.filter(each => not withdrawn.has(each)),
  ) and every each in recounts { each.is_by_the_rules(valid, rule, seats, withdrawn) }
}

// Returns who would win if each of the other candidates withdrew too. Values depend on the path
// that a count takes, so each recount moves a copy of the piles, and shares no round with another.
pub fn recount_each(
  piles: Piles,
  rule: TieRule,
  seats: Seats,
  withdrawn: [Candidate],
) -> List<MultiSeatRecount> {
  claim are_recounts(result, piles.added, rule, seats, withdrawn)

  standing = rule.lot.filter(candidate => not withdrawn.has(candidate)).sorted()
  recounts = parallel.map(standing, without => recount(piles, rule, seats, withdrawn, without))
  prove recounts.map(each => each.without) == standing
  recounts
}

fn recount(
  piles: Piles,
  rule: TieRule,
  seats: Seats,
  withdrawn: [Candidate],
  without: Candidate,
) -> MultiSeatRecount {
  claim result.without == without and result.is_by_the_rules(piles.added, rule, seats, withdrawn)

  whole = run(piles, rule, seats, withdrawn + [without])
  MultiSeatRecount { without, winners: whole.winners, whole: proof_only(whole) }
}

// The withdrawn leave before the first round, so they affect neither the quota nor a tie.
fn first_round(edit held: Parcels, valid: Votes, withdrawn: [Candidate]) -> MultiSeatTally {
  claim result.valid == valid and result.winners.is_empty()
  claim every each, stands in result.standing { stands == not withdrawn.has(each) }

  var now = MultiSeatTally.new(valid, held.holdings().map(holding => holding.votes))
  for leaver in withdrawn { _ = take_out(edit held, edit now, leaver) }

  now
}

fn take_out(edit held: Parcels, edit now: MultiSeatTally, leaver: Candidate) -> MultiSeatTransfers {
  claim (old now).passes_on(leaver, 0, result, now)

  held.pass_over(leaver)
  move_on(edit held, edit now, leaver, kept: 0)
}

fn move_on(
  edit held: Parcels,
  edit now: MultiSeatTally,
  holder: Candidate,
  kept: Votes,
) -> MultiSeatTransfers {
  claim (old now).passes_on(holder, kept, result, now)

  transfers = held.move_on(holder, kept)
  now.move_on(holder, kept, transfers)
  transfers
}

// Returns the active ballots. The figures have only followed the transfers, so this also checks
// them against the piles.
fn count_active(held: Parcels, now: MultiSeatTally, quota: Votes) -> Size {
  holdings = held.holdings()
  for candidate, votes in now.votes {
    is_settled = not now.standing[candidate] and votes == quota
    if holdings[candidate].votes != if is_settled { 0 } else { votes } {
      panic("the piles don't match the round")
    }
  }

  holdings.sum(holding => holding.ballots)
}
