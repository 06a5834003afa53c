import random
import ./model
import ./samples { drawn_rule }
import ./ties { Method }

type CandidateCount = Int where 1 <= it <= 40

test "recounts from the same piles don't disturb each other" (method: Method, seed: u32) {
  ballots = samples.ballots(17, 30, seed)
  rule = drawn_rule(method, 17, seed)
  (_, recounts) = count_and_recount(samples.piles_of(17, ballots), rule, [16])
  expect recounts.map(recount => recount.without) == samples.everyone(16)
  for OneSeatRecount { without, last_round, .. } in recounts {
    expected = model.count(ballots, method.name, rule.lot, [16, without])
    expect last_round.winner() == expected.winner
    expect last_round.votes.map(n => Int(n)) == expected.rounds.last()?.votes
  }
}

fn moving_count(take piles: Piles, rule: TieRule, withdrawn: [Candidate]) -> OneSeatCount {
  var moving = piles
  count.run(edit moving, rule, withdrawn)
}

test "every round of a recount equals that of a count that moves the piles" (
  candidate_count: CandidateCount,
  ballot_count: u8,
  method: Method,
  seed: u32,
) {
  piles = samples.piles_of(candidate_count, samples.ballots(candidate_count, ballot_count, seed))
  rule = drawn_rule(method, candidate_count, seed)
  archive = Archive.new(piles)
  expected = moving_count(piles, rule, [0])
  for known in [[], moving_count(piles, rule, []).tallies] {
    found = archive.count(rule, [0], known, parts: 1)
    expect found.tallies == expected.tallies and found.eliminations == expected.eliminations
  }
}

// All the ballots are in two sections, which is enough for their shelves to have many groups. Some
// piles need several entries, and with 40 candidates a ranking has up to four words.
test "a large archive gives each ballot to its first preference who is standing" {
  candidate_count = each(7, 15, 20, 40)
  var rng = random.new(candidate_count)
  everyone = samples.everyone(candidate_count)
  var ballots = List.filled_by(5000, _ => {
    [rng.below(2)] + rng.sample(everyone[2..], rng.below(candidate_count - 1))
  })

  for size in [1, 3, candidate_count] { ballots.grow_by(600, everyone[..size].list()) }
  piles = samples.piles_of(candidate_count, ballots)
  archive = Archive.new(piles)
  for standing_count in [0, 1, 2, 5, 14, 15, 30] {
    standing = rng.sample(everyone[1..], min(standing_count, candidate_count - 1))
    is_standing = everyone.map(candidate => standing.has(candidate))
    var votes = List<Size>.filled(candidate_count, 0), exhausted: Size = 0
    for ballot in ballots {
      if ballot.first_where(each => is_standing[each]) is some(first) {
        votes[first] += 1
      } else {
        exhausted += 1
      }
    }

    for parts in [1, rehearsal_parts] {
      expect archive.votes(is_standing, parts) == (votes, exhausted)
    }

    expect piles.votes_among(is_standing) == votes
  }
}
