// The count as it would be done by hand, one ballot at a time. It calls none of the program's code.

pub data Round {
  votes: List<Int>,
  exhausted: Int,
  different_rankings: Int,
  eliminated: Int? = none,
  received: List<Int> = [],
  newly_exhausted: Int = 0,
}

pub data Outcome { rounds: List<Round>, winner: Int? }

// The method is named as in an election file, and the lot has every candidate.
pub fn count(ballots: [List<Size>], method: Str, lot: [Size], withdrawn: [Size] = []) -> Outcome {
  var standing = lot.filter(candidate => not withdrawn.has(candidate)), rounds = List<Round>()
  loop {
    var votes = List.filled(lot.size, 0), exhausted = 0, rankings = Set<List<Size>>()
    for ballot in ballots {
      remaining = ballot.filter(candidate => standing.has(candidate))
      if remaining.is_empty() {
        exhausted += 1
      } else {
        votes[remaining[0]] += 1
        rankings.add(remaining)
      }
    }

    var round = Round { votes, exhausted, different_rankings: rankings.size }
    winner = votes.find_where(n => n > votes.sum() - n)
    if winner is not none or exhausted == ballots.size {
      return Outcome { rounds: rounds + [round], winner }
    }

    earlier = rounds.map(each => each.votes)
    loser = standing.min_by(each => strength(each, votes, earlier, method, lot)) else panic("none")
    round.eliminated = loser
    round.received = List.filled(lot.size, 0)
    for ballot in ballots {
      match ballot.filter(candidate => standing.has(candidate)) {
        [first] if first == loser => round.newly_exhausted += 1
        [first, second, ..] if first == loser => round.received[second] += 1
        else => {}
      }
    }

    standing.retain(candidate => candidate != loser)
    rounds.push(round)
  }
}

// Votes are in hundred-thousandths from here on.
const whole_vote = 100_000

// The holder is none once the ballot is no longer active.
data Paper { ranking: List<Size>, holder: Size?, value: Int = whole_vote }

pub data SeatsRound {
  active: Int,
  piles: Int,
  votes: List<Int>,
  exhausted: Int,
  rounding: Int,
  reached_quota: List<Size> = [],
  moved_from: Size? = none,
  received: List<Int> = [],
}

pub data SeatsOutcome { quota: Int, rounds: List<SeatsRound>, winners: List<Size> }

// The count for two or more seats.
pub fn fill_seats(
  ballots: [List<Size>],
  seats: Int,
  method: Str,
  lot: [Size],
  withdrawn: [Size] = [],
) -> SeatsOutcome {
  var standing = lot.filter(candidate => not withdrawn.has(candidate))
  var papers = ballots.map(ranking => {
    Paper { ranking, holder: ranking.first_where(each => standing.has(each)) }
  })

  first_active = papers.count(paper => paper.holder is not none)
  quota = (first_active / (seats + 1) + 1) * whole_vote
  var outcome = SeatsOutcome { quota, rounds: [], winners: [] }
  var kept = List.filled(lot.size, 0), rounding = 0
  var exhausted = (papers.size - first_active) * whole_vote
  loop {
    var votes = copy kept, active = 0, piles = Set<(Size, Int, List<Size>)>()
    for Paper { ranking, holder, value } in papers {
      holding = holder else continue
      votes[holding] += value
      active += 1
      later = ranking[(ranking.find(holding) else panic("it's ranked")) + 1..]
      piles.add((holding, value, later.filter(each => standing.has(each))))
    }

    earlier = outcome.rounds.map(each => each.votes)
    strongest_first = lot.sorted_by(each => strength(each, votes, earlier, method, lot)).reversed()
    outcome.rounds.push(SeatsRound { active, piles: piles.size, votes, exhausted, rounding })
    if first_active == 0 { return outcome }
    edit round = outcome.rounds[earlier.size]

    round.reached_quota =
      strongest_first.filter(each => standing.has(each) and votes[each] >= quota)
    outcome.winners.extend(round.reached_quota)
    standing = strongest_first.filter(each => standing.has(each) and votes[each] < quota)
    for winner in round.reached_quota.filter(each => votes[each] == quota) {
      kept[winner] = quota
      for edit paper in papers {
        if paper.holder == winner { paper.holder = none }
      }
    }

    if outcome.winners.size == seats { return outcome }
    if standing.size <= seats - outcome.winners.size {
      outcome.winners.extend(standing)
      return outcome
    }

    with_surplus = strongest_first.first_where(each => votes[each] > quota)
    from = with_surplus else standing.pop() else panic("someone is standing")
    if with_surplus is not none { kept[from] = quota }
    round.moved_from = from
    round.received = List.filled(lot.size, 0)
    rounding += votes[from] - kept[from]
    for edit paper in papers {
      if paper.holder != from { continue }
      if with_surplus is not none {
        paper.value = paper.value * (votes[from] - quota) / votes[from]
      }

      rounding -= paper.value
      paper.holder = paper.ranking.first_where(each => standing.has(each))
      if paper.holder is some(to) {
        round.received[to] += paper.value
      } else {
        exhausted += paper.value
      }
    }
  }
}

// These lists are compared as words are in a dictionary, and the least one's candidate is weakest.
fn strength(
  candidate: Size,
  votes: [Int],
  earlier: [List<Int>],
  method: Str,
  lot: [Size],
) -> List<Int> {
  history = earlier.map(round => round[candidate])
  looked_at: List<Int> = match method {
    "forwards" => history
    "backwards" => history.reversed()
    else => []
  }

  place = lot.find(candidate) else panic("the lot has everyone")
  [votes[candidate]] + looked_at + [-place]
}
