import random

fn packed(packing: Packing, preferences: [Candidate]) -> List<u64> {
  var words = List<u64>()
  packing.pack(preferences, edit words)
  words
}

// Strikes each candidate in turn, and compares the words with those of the plain list.
fn check_strikes(candidate_count: Size, preferences: [Candidate], struck: [Candidate]) {
  packing = Packing.new(candidate_count)
  var words = packed(packing, preferences), remaining = preferences.list()
  for candidate in struck {
    expect packing.strike(edit words, candidate) == remaining.has(candidate)
    remaining.retain(other => other != candidate)
    expect leading(words) == packed(packing, remaining)
    expect (if words[0] == empty { none } else { some(packing.first_of(words[0])) })
      == remaining.first()
  }
}

test "the first preference is in the lowest field" {
  expect packed(Packing.new(15), [2, 0, 14]) == [0xf13]
  expect packed(Packing.new(15), []) == [empty]
}

test "with 16 candidates, a word holds twelve preferences" {
  everyone = List<Candidate>.filled_by(16, i => i)
  expect packed(Packing.new(16), everyone[..12]).map(word => is_continued(word)) == [false]
  expect packed(Packing.new(16), everyone[..13]).map(word => is_continued(word)) == [true, false]
}

test "striking leaves the ranking that follows alone" {
  packing = Packing.new(3)
  var words = packed(packing, [0, 1]) + packed(packing, [2, 1])
  expect not packing.strike(edit words, 2)
  expect packing.strike(edit words, 1)
  expect words == packed(packing, [0]) + packed(packing, [2, 1])
}

test "striking agrees with a plain list" (extra_candidates: u8, length: u8, seed: u32) {
  var rng = random.new(seed)
  var everyone = List<Candidate>.filled_by(Int(extra_candidates) % 70 + 1, i => i)
  rng.shuffle(edit everyone)
  preferences = everyone.first_items(length).list()
  rng.shuffle(edit everyone)
  check_strikes(everyone.size, preferences, everyone)
}

test "striking works at every width, with the lowest and highest numbers" {
  candidate_count = (1 << each(1..=56)) - each(0, 1)
  var rng = random.new(candidate_count), chosen = Set<Candidate>()
  for i in 0..min(candidate_count, 8) {
    chosen.extend([i, candidate_count - 1 - i, rng.below(candidate_count)])
  }

  preferences = chosen.keys()
  check_strikes(candidate_count, preferences, rng.sample(preferences, preferences.size))
}
