import random
import sim
import tasks
import ./model
import ./samples { drawn_rule }
import ./ties { Method }

type CandidateCount = Int where 1 <= it <= 30

fn count_of(
  ballots: [List<Candidate>],
  rule: TieRule,
  withdrawn: [Candidate] = [],
) -> OneSeatCount {
  var piles = samples.piles_of(rule.lot.size, ballots)
  run(edit piles, rule, withdrawn)
}

fn OneSeatCount.outcome(self) -> model.Outcome {
  rounds = List.filled_by(@tallies.size, at => {
    var round = model.Round {
      votes: @tallies[at].votes.map(n => Int(n)),
      exhausted: @tallies[at].exhausted,
      different_rankings: @pile_counts[at],
    }

    if @eliminations.get(at) is some(elimination) {
      round.eliminated = elimination.weakest.candidate
      round.received = elimination.transfers.received.map(n => Int(n))
      round.newly_exhausted = elimination.transfers.exhausted
    }

    round
  })

  model.Outcome { rounds, winner: @winner().map(winner => Int(winner)) }
}

test "transfers can overturn the first round's lead" {
  var ballots = List<List<Candidate>>()
  ballots.grow_by(4, [0])
  ballots.grow_by(3, [1, 2])
  ballots.grow_by(2, [2, 1])
  result = count_of(ballots, TieRule { method: :lot, lot: [0, 1, 2] })
  expect result.tallies.map(tally => tally.votes) == [[4, 3, 2], [4, 5, 0]]
  expect result.pile_counts == [3, 2]
  expect result.winner() == 1
}

test "a dead heat goes to the higher in the lot" {
  expect count_of([[0], [1]], TieRule { method: :backwards, lot: [0, 1] }).winner() == 0
  expect count_of([[0], [1]], TieRule { method: :backwards, lot: [1, 0] }).winner() == 1
}

test "nobody wins without a vote" {
  expect count_of([], TieRule { method: :lot, lot: [0] }).winner() is none
}

test "every round equals a count done one ballot at a time" (
  candidate_count: CandidateCount,
  ballot_count: u8,
  method: Method,
  seed: u32,
) {
  ballots = samples.ballots(candidate_count, ballot_count, seed)
  rule = drawn_rule(method, candidate_count, seed)
  expect count_of(ballots, rule).outcome() == model.count(ballots, method.name, rule.lot)
}

test "close elections equal a count done one ballot at a time" {
  method = each(Method.all)
  for seed in 0..100 {
    var rng = random.new(seed)
    ballots = samples.close_ballots(edit rng)
    rule = drawn_rule(method, samples.close_candidate_count, seed)
    expect count_of(ballots, rule).outcome() == model.count(ballots, method.name, rule.lot)
  }
}

// Renumbering the candidates changes every key, and so where each pile is in the table.
test "the order of the table and of the ballots makes no difference" (
  candidate_count: CandidateCount,
  ballot_count: u8,
  method: Method,
  seed: u32,
) {
  var rng = random.stream(seed, 2)
  ballots = samples.ballots(candidate_count, ballot_count, seed)
  rule = drawn_rule(method, candidate_count, seed)
  numbers = rng.sample(samples.everyone(candidate_count), candidate_count)
  reordered = count_of(
    rng.sample(ballots, ballots.size).map(ballot => ballot.map(each => numbers[each])),
    TieRule { method, lot: rule.lot.map(each => numbers[each]) },
  )

  original = count_of(ballots, rule)
  expect reordered.eliminations.map(each => each.weakest.candidate)
    == original.eliminations.map(each => numbers[each.weakest.candidate])
  expect reordered.winner() == original.winner().map(winner => numbers[winner])
}

test "a recount equals a count of the ballots with the withdrawn crossed out" (
  candidate_count: CandidateCount,
  ballot_count: u8,
  method: Method,
  leavers: List<u8>,
  seed: u32,
) {
  ballots = samples.ballots(candidate_count, ballot_count, seed)
  rule = drawn_rule(method, candidate_count, seed)
  withdrawn = Set.of(leavers.map(n => Candidate(Int(n) % candidate_count))).keys()
  crossed_out = ballots.map(ballot => ballot.filter(each => not withdrawn.has(each)))
  expect count_of(ballots, rule, withdrawn).outcome()
    == model.count(crossed_out, method.name, rule.lot, withdrawn)
}

test "the last candidate standing isn't elected without a vote" {
  result = count_of([[0], [0]], TieRule { method: :lot, lot: [0, 1] }, [0])
  expect result.winner() is none and result.tallies.map(tally => tally.exhausted) == [2]
}

test "a lot that leaves a candidate out stops the count" {
  sim.allow_panics(1)
  expect tasks.isolated(() => {
    var piles = samples.piles_of(3, [[0], [0], [1], [1], [2]])
    run(edit piles, TieRule { method: :lot, lot: [0, 1] })
  }) fails tasks.StopReport { .. }
}

// Papers that report their votes truly, and their transfers as they're told.
type Miscounted { piles: Piles, valid_ballots: Size, reported: OneSeatTransfers }

Miscounted is Papers {
  fn valid(self) -> Size { @valid_ballots }
  fn pile_count(self) -> Size { @piles.size() }
  fn votes(self) -> List<Size> { @piles.first_preferences() }

  fn take_out(edit self, leaver: Candidate) -> OneSeatTransfers {
    _ = @piles.strike(leaver)
    @reported
  }
}

fn miscount(valid_ballots: Size, received: List<Size>) -> Candidate? {
  piles = samples.piles_of(3, [[0], [0], [1], [1], [2, 0]])
  var papers = Miscounted {
    piles,
    valid_ballots,
    reported: OneSeatTransfers { received, exhausted: 0 },
  }

  run(edit papers, TieRule { method: :lot, lot: [0, 1, 2] }).winner()
}

test "piles that have lost a ballot, or don't match the transfers, stop the count" {
  sim.allow_panics(2)
  expect miscount(5, [1, 0, 0]) == 0
  expect tasks.isolated(() => miscount(6, [1, 0, 0])) fails tasks.StopReport { .. }
  expect tasks.isolated(() => miscount(5, [0, 1, 0])) fails tasks.StopReport { .. }
}
