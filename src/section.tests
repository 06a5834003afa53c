import random
import ./samples

// Every ballot has to have candidate 0 first.
fn section_of(candidate_count: Size, ballots: [List<Candidate>]) -> Section {
  var section = Section.new(Packing.new(candidate_count), 0)
  for some_ballots in ballots.chunks(10) {
    section.add(samples.bundle_of(candidate_count, some_ballots).packets[0])
  }

  section
}

// Expects every pile to be where a search will find it, and the displaced ones to be listed.
fn Section.check_slots(self) {
  var away = List<Size>()
  for at, slot in @slots {
    if slot == vacant { continue }
    hash = if is_long(slot) {
      ranking.hash_at(@long_rankings, place_of(slot))
    } else {
      short_hash(slot >> count_bits)
    }

    var bucket = home(@slots, hash)
    while bucket != at.round_down(bucket_slots) {
      expect not @slots[bucket..bucket + bucket_slots].has(vacant)
      bucket = (bucket + bucket_slots) % @slots.size
      away.push_unique(at)
    }
  }

  expect @displaced.sorted() == away
  expect @used == @slots.count(slot => slot != vacant) and 6 * @used <= 5 * @slots.size
}

test "identical rankings share a pile, and only a long one takes room in the side array" {
  long = samples.everyone(20)
  section = section_of(20, [[0, 1], long, [0, 1], [0], long])
  expect section.pile_count() == 3
  expect section.long_rankings.size == 2
}

test "every pile can be found, before and after each strike" (ballot_count: u8, seed: u32) {
  var rng = random.new(seed)
  others = samples.everyone(16)[1..].list()
  var ballots = List.filled_by(ballot_count, _ => [0] + rng.sample(others, rng.below(16)))
  var section = section_of(16, ballots)
  for leaver in rng.sample(others, others.size) {
    section.check_slots()
    section.strike(leaver)
    for edit ballot in ballots { ballot.retain(candidate => candidate != leaver) }
    expect section.pile_count() == Set.of(ballots).size and section.ballots() == ballots.size
  }

  expect section.slots.size == block_slots
}

// Searches for two long rankings that have the same home and the same part of a hash in their keys.
// They have the same first preferences.
fn colliding_rankings(candidate_count: Size, in_common: Size) -> List<List<Candidate>> {
  var rng = random.new(1), seen = Map<(Int, u64), List<Candidate>>()
  everyone = samples.everyone(candidate_count)
  loop {
    ballot =
      everyone[..in_common].list() + rng.sample(everyone[in_common..], candidate_count - in_common)
    hash = ranking.hash_at(samples.packed(candidate_count, ballot), 0)
    earlier = seen.get_or_insert((home([vacant; block_slots], hash), tag_of(hash)), ballot)
    if earlier != ballot { return [earlier, ballot] }
  }
}

test "long rankings with the same hash stay apart" {
  // With 40 candidates, they differ only in the last of their four words.
  (candidate_count, in_common) = each((16, 1), (40, 30))
  ballots = colliding_rankings(candidate_count, in_common).repeat(2)
  section = section_of(candidate_count, ballots)
  expect section.slots.filter(slot => slot != vacant).map(slot => count_of(slot)) == [2, 2]

  // They also meet when they're rehashed.
  var struck = section_of(candidate_count + 1, ballots.map(ballot => ballot + [candidate_count]))
  struck.strike(candidate_count)
  expect struck.slots.filter(slot => slot != vacant).map(slot => count_of(slot)) == [2, 2]
}

test "a pile can have any number of ballots" {
  var more = bundle.Bundle.new(20), section = Section.new(Packing.new(20), 0)
  words = samples.packed(20, samples.everyone(each(1, 2, 20)))
  for ballots in [127, 1, 127, 1 << 40, 5] { more.add(words, ballots) }
  section.add(more.packets[0])
  section.strike(19)
  expect section.pile_count() == 1 and section.ballots() == (1 << 40) + 260
}

test "a forecast of growth is kept within its bounds" {
  expect [1, 40, 100].map(bytes_read => Int(growth_to_end(bytes_read, 100))) == [400, 250, 120]
}
