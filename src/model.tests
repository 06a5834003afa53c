// The count as it would be done by hand, one ballot at a time. It calls none of the program's code.

pub data Round {
  votes: List<Int>,
  exhausted: Int,
  different_rankings: Int,
  eliminated: Int? = none,
  received: List<Int> = [],
  newly_exhausted: Int = 0,
}

pub data Outcome { rounds: List<Round>, winner: Int? }

// The method is named as in an election file, and the lot has every candidate.
pub fn count(ballots: [List<Size>], method: Str, lot: [Size], withdrawn: [Size] = []) -> Outcome {
  var standing = lot.filter(candidate => not withdrawn.has(candidate)), rounds = List<Round>()
  loop {
    var votes = List.filled(lot.size, 0), exhausted = 0, rankings = Set<List<Size>>()
    for ballot in ballots {
      remaining = ballot.filter(candidate => standing.has(candidate))
      if remaining.is_empty() {
        exhausted += 1
      } else {
        votes[remaining[0]] += 1
        rankings.add(remaining)
      }
    }

    var round = Round { votes, exhausted, different_rankings: rankings.size }
    winner = votes.find_where(n => n > votes.sum() - n)
    if winner is not none or exhausted == ballots.size {
      return Outcome { rounds: rounds + [round], winner }
    }

    loser = standing.min_by(each => strength(each, votes, rounds, method, lot)) else panic("none")
    round.eliminated = loser
    round.received = List.filled(lot.size, 0)
    for ballot in ballots {
      match ballot.filter(candidate => standing.has(candidate)) {
        [first] if first == loser => round.newly_exhausted += 1
        [first, second, ..] if first == loser => round.received[second] += 1
        else => {}
      }
    }

    standing.retain(candidate => candidate != loser)
    rounds.push(round)
  }
}

// These lists are compared as words are in a dictionary, and the least one's candidate goes out.
fn strength(
  candidate: Size,
  votes: [Int],
  earlier: [Round],
  method: Str,
  lot: [Size],
) -> List<Int> {
  history = earlier.map(round => round.votes[candidate])
  looked_at: List<Int> = match method {
    "forwards" => history
    "backwards" => history.reversed()
    else => []
  }

  place = lot.find(candidate) else panic("the lot has everyone")
  [votes[candidate]] + looked_at + [-place]
}
