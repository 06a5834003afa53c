import random
import ./samples { piles_of }

// From 16 candidates up, a ranking can be long.
type CandidateCount = Int where 1 <= it <= 40

// Expects one pile for each different ballot.
fn Piles.check_holds(self, ballots: [List<Candidate>]) {
  var expected = Map<List<u64>, Int>(), found = Map<List<u64>, Int>()
  var votes = List<Size>.filled(@sections.size, 0)
  for ballot in ballots {
    expected.increment(samples.packed(@sections.size, ballot))
    votes[ballot[0]] += 1
  }

  for first, each in @sections {
    each.each_short(0, each.block_count(), (later, count) => {
      if count > 0 {
        found.get_or_insert([@packing.with_first(first, later)], 0) += count
      }
    })

    each.each_long(0, each.block_count(), (words, count) => found.get_or_insert(words, 0) += count)
  }

  expect found == expected
  expect @size() == expected.size
  expect @first_preferences() == votes
}

test "the piles hold the ballots that were added" (
  candidate_count: CandidateCount,
  ballot_count: u8,
  seed: u32,
) {
  ballots = samples.ballots(candidate_count, ballot_count, seed)
  piles_of(candidate_count, ballots).check_holds(ballots)
}

test "piles merge when their remaining preferences agree" {
  var piles = piles_of(3, [[0, 1], [2, 0, 1], [0, 2, 1], [2, 1], [2], [2]])
  expect piles.strike(2) == OneSeatTransfers { received: [1, 1, 0], exhausted: 2 }
  piles.check_holds([[0, 1], [0, 1], [0, 1], [1]])
}

test "a long ranking that becomes short joins a short one's pile" {
  thirteen = samples.everyone(13)
  twelve = thirteen[..12].list()
  var piles = piles_of(16, [thirteen, twelve])
  _ = piles.strike(12)
  piles.check_holds([twelve, twelve])
}

fn check_strikes(candidate_count: Size, take ballots: List<List<Candidate>>, seed: Int) {
  var remaining = ballots, rng = random.new(seed), piles = piles_of(candidate_count, remaining)
  for struck in rng.sample(samples.everyone(candidate_count), candidate_count) {
    moving = remaining.filter(ballot => ballot[0] == struck)
    expect piles.strike(struck) == OneSeatTransfers {
      received: List.filled_by(candidate_count, to => moving.count(ballot => ballot.get(1) == to)),
      exhausted: moving.count(ballot => ballot.size == 1),
    }

    for edit ballot in remaining { ballot.retain(candidate => candidate != struck) }
    remaining.retain(ballot => not ballot.is_empty())
    piles.check_holds(remaining)
  }

  expect piles.sections.all(each => each.block_count() == 1)
}

test "striking every candidate in turn agrees with crossing names off each ballot" (
  candidate_count: CandidateCount,
  ballot_count: u8,
  seed: u32,
) {
  check_strikes(candidate_count, samples.ballots(candidate_count, ballot_count, seed), seed)
}

test "so it does when piles are too large for their slots' counts" {
  (candidate_count, seed) = (each(3, 15, 26), each(0..3))
  check_strikes(candidate_count, samples.ballots(candidate_count, 8, seed).repeat(130), seed)
}

test "a large section is dealt out in parts" {
  var rng = random.new(1)
  ballots =
    List.filled_by(9000, _ => [0] + rng.sample(samples.everyone(16)[1..], 4 + rng.below(10)))
  var piles = piles_of(16, ballots)
  expect piles.sections[0].block_count() > blocks_per_deal
  expect piles.strike(0).received.sum() == ballots.size
  piles.check_holds(ballots.map(ballot => ballot[1..].list()))
}

test "a large section's long piles, and its largest, are each struck and dealt out once" {
  var rng = random.new(1)
  everyone = samples.everyone(16)
  var ballots = List.filled_by(9000, _ => [0] + rng.sample(everyone[1..], 15))
  for size in [1, 3, 16] { ballots.grow_by(300, everyone[..size].list()) }
  var piles = piles_of(16, ballots)
  _ = piles.strike(2)
  expect piles.sections[0].block_count() > blocks_per_deal
  expect piles.strike(0).exhausted == 300
  remaining = ballots.map(ballot => ballot.filter(each => each != 0 and each != 2))
  piles.check_holds(remaining.filter(ballot => not ballot.is_empty()))
}

// Most of the rankings are long, and there are enough piles for the cores to share the sections.
test "striking agrees with crossing names off when the table is crowded" {
  var rng = random.new(1)
  everyone = samples.everyone(17)
  check_strikes(17, List.filled_by(2500, _ => rng.sample(everyone, 10 + rng.below(8))), 1)
}
