import random
import sim
import tasks
import ./model
import ./samples { drawn_rule }
import ./ties { Method }

// From 16 candidates up, a ranking can be long.
type CandidateCount = Int where 1 <= it <= 30
type SeatCount = Int where 2 <= it <= 12

fn count_of(
  ballots: [List<Candidate>],
  rule: TieRule,
  seats: Int,
  withdrawn: [Candidate] = [],
) -> MultiSeatCount {
  run(samples.piles_of(rule.lot.size, ballots), rule, seats, withdrawn)
}

fn MultiSeatCount.outcome(self) -> model.SeatsOutcome {
  rounds = List.filled_by(@rounds.size, at => {
    (round, figures) = (@rounds[at], @figures[at])
    model.SeatsRound {
      active: round.active,
      piles: round.pile_count,
      votes: figures.votes.map(votes => votes.units),
      exhausted: figures.exhausted.units,
      rounding: figures.rounding.units,
      reached_quota: round.reached_quota,
      moved_from: if round.step is :move_surplus(choice) | :eliminate(choice) {
        choice.candidate
      } else {
        none
      },
      received: round.transfers.map(transfers => transfers.received.map(votes => votes.units))
        else [],
    }
  })

  model.SeatsOutcome { quota: @quota.units, rounds, winners: @winners }
}

fn check_count(ballots: [List<Candidate>], rule: TieRule, seats: Int) {
  expect count_of(ballots, rule, seats).outcome()
    == model.fill_seats(ballots, seats, rule.method.name, rule.lot)
}

test "every round equals a count done one ballot at a time" (
  candidate_count: CandidateCount,
  ballot_count: u8,
  seats: SeatCount,
  method: Method,
  seed: u32,
) {
  ballots = samples.ballots(candidate_count, ballot_count, seed)
  check_count(ballots, drawn_rule(method, candidate_count, seed), seats)
}

test "so does every round of a close election" {
  method = each(Method.all)
  for seed in 0..100 {
    var rng = random.new(seed)
    rule = drawn_rule(method, samples.close_candidate_count, seed)
    check_count(samples.close_ballots(edit rng), rule, seats: 2 + seed % 6)
  }
}

// Some piles are too large for their slots' counts, and there are enough for the cores to share.
test "so does every round with many piles, at many values" {
  var rng = random.new(1)
  everyone = samples.everyone(17)
  ballots = List.filled_by(2500, _ => rng.sample(everyone, 10 + rng.below(8)))
    + samples.ballots(17, 8, 1).repeat(200)
  check_count(ballots, drawn_rule(:backwards, 17, 1), seats: each(5, 14))
}

// The quota is 1,000. Two small surpluses leave the first 1,001 ballots with no value.
test "ballots that are worth nothing stay active until they're exhausted" {
  var ballots = List<List<Candidate>>()
  ballots.grow_by(1001, [0, 1, 2])
  ballots.grow_by(999, [1])
  ballots.grow_by(1, [3, 1])
  ballots.grow_by(2, [2])
  for candidate in 4..6 { ballots.grow_by(997, [candidate]) }
  rule = drawn_rule(:lot, 6, 1)
  result = count_of(ballots, rule, seats: 3)
  expect result.figures[3].votes == [1000, 1000, 2, 0, 997, 997]
  expect result.rounds[3].active == 1001 + 2 + 2 * 997 and result.rounds[4].active == 2 * 997
  check_count(ballots, rule, seats: 3)
}

// Renumbering the candidates changes every key, and so where each pile is in the table.
test "the order of the table and of the ballots makes no difference" (
  candidate_count: CandidateCount,
  ballot_count: u8,
  seats: SeatCount,
  method: Method,
  seed: u32,
) {
  var rng = random.stream(seed, 2)
  ballots = samples.ballots(candidate_count, ballot_count, seed)
  rule = drawn_rule(method, candidate_count, seed)
  numbers = rng.sample(samples.everyone(candidate_count), candidate_count)
  reordered = count_of(
    rng.sample(ballots, ballots.size).map(ballot => ballot.map(each => numbers[each])),
    TieRule { method, lot: rule.lot.map(each => numbers[each]) },
    seats,
  )

  original = count_of(ballots, rule, seats)
  expect reordered.winners == original.winners.map(winner => numbers[winner])
  expect reordered.figures.map(round => numbers.map(number => round.votes[number]))
    == original.figures.map(round => round.votes)
}

test "a withdrawal equals a count of the ballots with those names crossed out" (
  candidate_count: CandidateCount,
  ballot_count: u8,
  seats: SeatCount,
  leavers: List<u8>,
  seed: u32,
) {
  ballots = samples.ballots(candidate_count, ballot_count, seed)
  rule = drawn_rule(:forwards, candidate_count, seed)
  withdrawn = Set.of(leavers.map(n => Candidate(Int(n) % candidate_count))).keys()
  crossed_out = ballots.map(ballot => ballot.filter(each => not withdrawn.has(each)))
  expect count_of(ballots, rule, seats, withdrawn).outcome()
    == model.fill_seats(crossed_out, seats, "forwards", rule.lot, withdrawn)
}

test "recounts from the same piles don't disturb each other" (
  seats: SeatCount,
  method: Method,
  seed: u32,
) {
  ballots = samples.ballots(17, 30, seed)
  rule = drawn_rule(method, 17, seed)
  recounts = recount_each(samples.piles_of(17, ballots), rule, seats, [16])
  expect recounts.map(recount => recount.without) == samples.everyone(16)
  for MultiSeatRecount { without, winners, .. } in recounts {
    expect winners == model.fill_seats(ballots, seats, method.name, rule.lot, [16, without]).winners
  }
}

// This is what the count is for, so it's tested without the model. With so few ballots, the
// rounding never comes to a whole vote.
test "voters who put one slate first win a seat for each quota that they have" (
  loyal: u8,
  others: u8,
  seats: SeatCount,
  seed: u32,
) {
  var rng = random.new(seed)
  everyone = samples.everyone(16)
  slate = everyone[..1 + rng.below(8)]
  ballots =
    List.filled_by(loyal, _ => rng.sample(slate, slate.size)) + samples.ballots(16, others, seed)
  result = count_of(ballots, drawn_rule(:backwards, 16, seed), seats)
  quotas = Int(loyal) / result.quota.to_int(:floor)
  expect result.winners.count(winner => slate.has(winner)) >= min(quotas, slate.size)
}

test "figures that add up, but aren't what the piles hold, stop the count" {
  sim.allow_panics(1)
  held = Parcels.new(samples.piles_of(2, [[0], [0], [1]]))
  expect count_active(held, MultiSeatTally.new(3, [2, 1]), quota: 2) == 3
  expect tasks.isolated(
    () => count_active(held, MultiSeatTally.new(3, [1, 2]), quota: 2)
  ) fails tasks.StopReport { .. }
}
