// Facts about whole rankings.
part of ranking

proof fn field_of_place(packing: Packing, words: [u64], ranking: [Candidate], place: Int) {
  spec per_word = packing.fields_per_word

  require packing.begins_with(words, ranking), place >= 0

  claim code_at(ranking, place)
    == if place / per_word < packing.word_count(ranking) {
      field(packing.width, words[place / per_word], place % per_word)
    } else {
      0
    }
}

// Where a candidate is in a ranking, or its size if the candidate isn't in it.
spec fn rank_of(ranking: [Candidate], candidate: Candidate) -> Int {
  claim 0 <= result <= ranking.size and (result < ranking.size) == ranking.has(candidate)
  claim result == ranking.size or ranking[result] == candidate
  claim every place in 0..result { ranking[place] != candidate }

  ranking.find_where(each => each == candidate) else ranking.size
}

proof fn crossing_out(ranking: [Candidate], candidate: Candidate) {
  spec rank = rank_of(ranking, candidate)
  spec rest = crossed_out(ranking, candidate)

  require has_no_repeats(ranking)

  claim rest.size == if rank < ranking.size { ranking.size - 1 } else { ranking.size }
  claim rest == if rank < ranking.size { ranking.without(rank) } else { ranking }
}

proof fn code_after_crossing_out(ranking: [Candidate], candidate: Candidate, place: Int) {
  require has_no_repeats(ranking), place >= 0
  claim code_at(crossed_out(ranking, candidate), place)
    == code_at(ranking, if place < rank_of(ranking, candidate) { place } else { place + 1 })

  crossing_out(ranking, candidate)
}

// Finds a candidate in a word, if no earlier word of the ranking has the candidate.
proof fn place_in_word(
  packing: Packing,
  word: u64,
  ranking: [Candidate],
  from: Int,
  candidate: Candidate,
) {
  spec rank = rank_of(ranking, candidate)

  require packing.is_word_of(word, ranking, from), 0 <= from <= rank

  claim packing.place_of(word, candidate)
    == if rank < ranking.size {
      min(rank - from, packing.fields_per_word)
    } else {
      packing.fields_per_word
    }
}

proof fn has_in_short(packing: Packing, word: u64, ranking: [Candidate], candidate: Candidate) {
  require packing.fits(candidate), packing.is_short(word, ranking)
  claim (packing.marks(word, candidate) != 0) == ranking.has(candidate)

  first_mark(packing, word, candidate)
}

proof fn without_in_short(packing: Packing, word: u64, ranking: [Candidate], candidate: Candidate) {
  spec after = packing.keeping(word, packing.before(packing.marks(word, candidate)))
  spec rest = crossed_out(ranking, candidate)

  require packing.fits(candidate), packing.is_short(word, ranking), has_no_repeats(ranking)

  claim packing.is_short(after, rest)

  without_in_word(packing, word, candidate)
  place_in_word(packing, word, ranking, 0, candidate)
  crossing_out(ranking, candidate)
  prove every k in 0..packing.fields_per_word {
    field(packing.width, after, k) == code_at(rest, k)
  } by {
    code_after_crossing_out(ranking, candidate, k)
  }
}

proof fn after_first_in_short(packing: Packing, word: u64, ranking: [Candidate]) {
  spec later = (word & ~continues) >> packing.width

  require packing.is_short(word, ranking), ranking.size > 0

  claim packing.is_short(later, ranking[1..])

  closing_up(packing.width, word, 0)
  prove is_closed_up(packing.width, word, 0, later)
}
