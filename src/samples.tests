// Made-up ballots for the tests.
import random
import ./bundle { Bundle }
import ./piles { Piles }
import ./ranking { Candidate, Packing }
import ./ties { Method, TieRule }

pub fn everyone(candidate_count: Size) -> List<Candidate> {
  List.filled_by(candidate_count, i => i)
}

// Each ballot follows one of a few slates, with a swap or two, and may stop early. So many of them
// agree, or will once a candidate has dropped out.
pub fn ballots(candidate_count: Size, ballot_count: Size, seed: Int) -> List<List<Candidate>> {
  var rng = random.new(seed)
  slates = List.filled_by(rng.between(1, 6), _ => {
    rng.sample(everyone(candidate_count), candidate_count)
  })

  List.filled_by(ballot_count, _ => {
    var ballot = copy slates[rng.below(slates.size)]
    for _ in 0..rng.below(3) { ballot.swap(rng.below(ballot.size), rng.below(ballot.size)) }
    if rng.chance(0.5) { ballot.truncate(1 + rng.below(ballot.size)) }
    ballot
  })
}

pub const close_candidate_count = 8

// With a few short ballots for each candidate, most rounds have a tie.
pub fn close_ballots(edit rng: random.Rng) -> List<List<Candidate>> {
  List.filled_by(24, _ => rng.sample(everyone(close_candidate_count), 1 + rng.below(4)))
}

pub fn drawn_rule(method: Method, candidate_count: Size, seed: Int) -> TieRule {
  var rng = random.stream(seed, 1)
  TieRule { method, lot: rng.sample(everyone(candidate_count), candidate_count) }
}

pub fn packed(candidate_count: Size, preferences: [Candidate]) -> List<u64> {
  var words = List<u64>()
  Packing.new(candidate_count).pack(preferences, edit words)
  words
}

pub fn bundle_of(candidate_count: Size, rankings: [List<Candidate>]) -> Bundle {
  var more = Bundle.new(candidate_count)
  for preferences in rankings { more.add(packed(candidate_count, preferences), 1) }
  more
}

pub fn piles_of(candidate_count: Size, rankings: [List<Candidate>]) -> Piles {
  var piles = Piles.new(candidate_count)
  for some_rankings in rankings.chunks(50) { piles.add(bundle_of(candidate_count, some_rankings)) }
  piles
}
