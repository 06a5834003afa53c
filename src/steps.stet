// Decides what happens in a round for several seats. It sees only the rounds' figures.
import ./election { Seats }
import ./parcels { Votes }
import ./ranking { Candidate }
import ./seats_tally { MultiSeatTally }
import ./ties { Choice, TieRule }

// What follows the election of those who have the quota.
pub type Step =
  | no_ballots
  | seats_full
  | elect_the_rest(List<Candidate>)
  | move_surplus(Choice)
  | eliminate(Choice)

// Returns the fewest whole votes that can't be had by more candidates than there are seats.
pub fn quota_for(active: Size, seats: Seats) -> Votes {
  claim result == Votes(active / (seats + 1) + 1)
  claim result.units * (seats + 1) >= Votes(1).units * (active + 1)

  // There may be too many seats to add one.
  Votes(if seats >= active { 1 } else { active / (seats + 1) + 1 })
}

// Returns those who are standing and have the quota in the last of the rounds, strongest first.
pub fn with_quota(rounds: [MultiSeatTally], rule: TieRule, quota: Votes) -> List<Candidate> {
  require not rounds.is_empty()
  claim have_the_quota(rounds, rule, quota, result)

  now = rounds[rounds.size - 1]
  among = List.filled_by(now.votes.size, each => now.standing[each] and now.votes[each] >= quota)
  ties.strongest_first(rounds, rule, among)
}

// `now` is the last of the rounds, once those who have the quota are elected.
pub fn next(
  rounds: [MultiSeatTally],
  now: MultiSeatTally,
  rule: TieRule,
  seats: Seats,
  quota: Votes,
) -> Step {
  require not rounds.is_empty()
  claim is_next(rounds, now, rule, seats, quota, result)

  if rounds[0].votes.sum() == 0 { return :no_ballots }
  seats_left = seats - now.winners.size
  if seats_left == 0 { return :seats_full }
  if now.standing.count(stands => stands) <= seats_left {
    return :elect_the_rest(ties.strongest_first(rounds, rule, now.standing))
  }

  has_surplus = now.votes.map(votes => votes > quota)
  if has_surplus.has(true) {
    :move_surplus(ties.choose(rounds, rule, :strongest, among: has_surplus))
  } else {
    :eliminate(ties.choose(rounds, rule, :weakest, among: now.standing))
  }
}

pub spec fn have_the_quota(
  rounds: [MultiSeatTally],
  rule: TieRule,
  quota: Votes,
  winners: [Candidate],
) -> Bool {
  last = rounds.last() else return false
  ties.is_strongest_first(rounds, rule, winners) and every each: Candidate {
    winners.has(each) == (last.standing.get(each) == true and last.votes[each] >= quota)
  }
}

// Each step is taken only when none of those before it applies.
pub spec fn is_next(
  rounds: [MultiSeatTally],
  now: MultiSeatTally,
  rule: TieRule,
  seats: Seats,
  quota: Votes,
  step: Step,
) -> Bool {
  first = rounds.first() else return false
  if first.votes.sum() == 0 { return step is :no_ballots }
  if now.winners.size == seats { return step is :seats_full }
  if now.winners.size + now.standing_count() <= seats {
    return step is :elect_the_rest(rest)
      and ties.is_strongest_first(rounds, rule, rest)
      and every each: Candidate { rest.has(each) == (now.standing.get(each) == true) }
  }

  has_surplus = now.votes.map(votes => votes > quota)
  if has_surplus.has(true) {
    step is :move_surplus(winner) and is_choice(rounds, rule, :strongest, has_surplus, winner)
  } else {
    step is :eliminate(loser) and is_choice(rounds, rule, :weakest, now.standing, loser)
  }
}

spec fn is_choice(
  rounds: [MultiSeatTally],
  rule: TieRule,
  end: ties.End,
  among: [Bool],
  choice: Choice,
) -> Bool {
  last = rounds.last() else return false

  // Nobody is eliminated while a rival has fewer votes, and no surplus moves before a larger one.
  is_fair = every rival in rule.lot {
    margin = last.score_or_zero(rival) - last.score_or_zero(choice.candidate)
    among.get(rival) != true or if end == :weakest { margin >= 0 } else { margin <= 0 }
  }

  among.get(choice.candidate) == true
    and is_fair
    and ties.is_chosen(rounds, rule, end, among, choice.candidate)
}

// No two winners share a vote, so the votes come to a quota for each of them.
pub proof fn quotas_fit(votes: [Votes], winners: [Candidate], quota: Votes) {
  require winners.all_distinct(each => each)
  require every winner in winners { winner < votes.size and votes[winner] >= quota }
  claim winners.size * quota.units <= votes.sum().units

  if winners.last() is some(last) {
    quotas_fit(votes.with_item_at(last, 0), winners[..winners.size - 1], quota)
  }
}
