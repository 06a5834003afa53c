import random
import ./samples { piles_of }

// From 16 candidates up, a ranking can be long.
type CandidateCount = Int where 1 <= it <= 40

fn Piles.words_of(self, key: u64) -> List<u64> {
  if is_long(key) { ranking_of(@long_rankings, key).list() } else { [key] }
}

// Expects one pile for each different ballot, where a search will find it.
fn Piles.check_holds(self, ballots: [List<Candidate>]) {
  var expected = Map<List<u64>, Int>(), found = Map<List<u64>, Int>()
  var votes = List<Size>.filled(@candidate_count, 0)
  for ballot in ballots {
    var words = List<u64>()
    @packing.pack(ballot, edit words)
    expected.increment(words)
    votes[ballot[0]] += 1
  }

  for at, slot in @slots {
    if slot == vacant { continue }
    expect not found.has(@words_of(slot.key))
    found[@words_of(slot.key)] = slot.ballots
    var probe = home(@slots, slot.key)
    while probe != at {
      expect @slots[probe] != vacant
      probe = following(@slots, probe)
    }
  }

  expect found == expected
  expect @size == expected.size and 2 * @size <= @slots.size
  expect @first_preferences() == votes
}

test "identical rankings share a pile, and only a long one takes room in the side array" {
  long = samples.everyone(20)
  piles = piles_of(20, [[1, 0], long, [1, 0], [1], long])
  expect piles.size == 3
  expect piles.long_rankings.size == 2
}

test "the piles hold the ballots that were added" (
  candidate_count: CandidateCount,
  ballot_count: u8,
  seed: u32,
) {
  ballots = samples.ballots(candidate_count, ballot_count, seed)
  piles_of(candidate_count, ballots).check_holds(ballots)
}

// Searches for two long rankings whose keys have the same part of a hash.
fn colliding_rankings() -> List<List<Candidate>> {
  var rng = random.new(1), seen = Map<u64, List<Candidate>>()
  loop {
    ballot = rng.sample(samples.everyone(16), 16)
    var words = List<u64>()
    Packing.new(16).pack(ballot, edit words)
    earlier = seen.get_or_insert(bundle.key_at(words, 0), ballot)
    if earlier != ballot { return [earlier, ballot] }
  }
}

test "long rankings with the same hash stay apart" {
  ballots = colliding_rankings().repeat(2)
  piles_of(16, ballots).check_holds(ballots)
}

test "piles merge when their remaining preferences agree" {
  var piles = piles_of(3, [[0, 1], [2, 0, 1], [0, 2, 1], [2, 1], [2], [2]])
  expect piles.strike(2) == Transfers { received: [1, 1, 0], exhausted: 2 }
  piles.check_holds([[0, 1], [0, 1], [0, 1], [1]])
}

test "a long ranking that becomes short joins a short one's pile" {
  thirteen = samples.everyone(13)
  twelve = thirteen[..12].list()
  var piles = piles_of(16, [thirteen, twelve])
  _ = piles.strike(12)
  piles.check_holds([twelve, twelve])
}

test "striking every candidate in turn agrees with crossing names off each ballot" (
  candidate_count: CandidateCount,
  ballot_count: u8,
  seed: u32,
) {
  var ballots = samples.ballots(candidate_count, ballot_count, seed), rng = random.new(seed)
  var piles = piles_of(candidate_count, ballots)
  for struck in rng.sample(samples.everyone(candidate_count), candidate_count) {
    moving = ballots.filter(ballot => ballot[0] == struck)
    expect piles.strike(struck) == Transfers {
      received: List.filled_by(candidate_count, to => moving.count(ballot => ballot.get(1) == to)),
      exhausted: moving.count(ballot => ballot.size == 1),
    }

    for edit ballot in ballots { ballot.retain(candidate => candidate != struck) }
    ballots.retain(ballot => not ballot.is_empty())
    piles.check_holds(ballots)
  }

  expect piles.slots.size == min_slots
}
