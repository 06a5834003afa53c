// Why `Packing.strike` is right. Its loop is only shown to write `struck_word` in each place, and
// the lemmas here say which preferences that word has.
part of ranking

spec fn Packing.is_found_before(self, words: [u64], at: Int, candidate: Candidate) -> Bool {
  require at <= words.size

  at > 0 and (@is_found_before(words, at - 1, candidate) or @marks(words[at - 1], candidate) != 0)
}

// The fields that stay in a word. Once the candidate has been found, the first moves out.
spec fn Packing.remaining_fields(self, words: [u64], at: Int, candidate: Candidate) -> u64 {
  require 0 <= at < words.size

  if @is_found_before(words, at, candidate) { return @keeping(words[at], 0) }
  @keeping(words[at], @before(@marks(words[at], candidate)))
}

spec fn Packing.struck_word(self, words: [u64], at: Int, candidate: Candidate) -> u64 {
  require 0 <= at < words.size

  fields = @remaining_fields(words, at, candidate)
  if not is_continued(words[at]) or at + 1 == words.size { return fields }
  next = words[at + 1]
  moved_up = if @is_found_before(words, at + 1, candidate) { @first_field(next) } else { 0 }
  is_last = @remaining_fields(words, at + 1, candidate) == empty and not is_continued(next)
  topped_up(@width, fields, moved_up, is_last)
}

spec fn topped_up(width: Width, fields: u64, last_field: u64, is_last: Bool) -> u64 {
  fields
    | (last_field <<% ((payload_bits / width - 1) * width))
    | if is_last { 0 } else { continues }
}

proof fn topping_up(width: Width, fields: u64, code: u64, is_last: Bool) {
  spec last = payload_bits / width - 1
  spec word = topped_up(width, fields, code & ones(width), is_last)

  require has_only_fields(width, fields), not is_continued(fields)

  claim has_only_fields(width, word) and is_continued(word) != is_last
  claim every k in 0..last + 1 {
    field(width, word, k)
      == field(width, fields, k) | if k == last { code & ones(width) } else { 0 }
  } by {
    lone_field(width, code, last, k)
    field_of_both(width, fields, (code & ones(width)) <<% (last * width), k)
    flag_is_no_field(width, fields | ((code & ones(width)) <<% (last * width)))
  }
}

// Each of a ranking's words has a preference, unless the ranking has none.
proof fn word_is_in_use(packing: Packing, ranking: [Candidate], at: Int) {
  require at >= 0
  claim (at < packing.word_count(ranking))
    == (at == 0 or at * packing.fields_per_word < ranking.size)
}

// Only the last word of a ranking isn't continued.
proof fn ends_at(packing: Packing, words: [u64], ranking: [Candidate], last: Int) {
  require packing.begins_with(words, ranking), 0 <= last < words.size
  require not is_continued(words[last]), every i in 0..last { is_continued(words[i]) }
  claim packing.word_count(ranking) == last + 1

  spec count = packing.word_count(ranking)
  word_is_in_use(packing, ranking, count)
  prove packing.is_word_of(words[count - 1], ranking, (count - 1) * packing.fields_per_word)
}

proof fn found_before(
  packing: Packing,
  words: [u64],
  ranking: [Candidate],
  candidate: Candidate,
  at: Int,
) {
  spec per_word = packing.fields_per_word

  require packing.fits(candidate), packing.begins_with(words, ranking)
  require 0 <= at <= packing.word_count(ranking)

  claim packing.is_found_before(words, at, candidate)
    == (rank_of(ranking, candidate) < min(at * per_word, ranking.size))

  if at > 0 {
    found_before(packing, words, ranking, candidate, at - 1)
    if not packing.is_found_before(words, at - 1, candidate) {
      first_mark(packing, words[at - 1], candidate)
      place_in_word(packing, words[at - 1], ranking, (at - 1) * per_word, candidate)
    }
  }
}

// They're the word's new preferences, but for any that has yet to move up from the next word.
proof fn fields_that_remain(
  packing: Packing,
  words: [u64],
  ranking: [Candidate],
  candidate: Candidate,
  at: Int,
) {
  spec width = packing.width
  spec per_word = packing.fields_per_word
  spec fields = packing.remaining_fields(words, at, candidate)

  require packing.fits(candidate), packing.begins_with(words, ranking), has_no_repeats(ranking)
  require 0 <= at < packing.word_count(ranking)

  claim has_only_fields(width, fields) and not is_continued(fields)
  claim every k in 0..per_word {
    field(width, fields, k)
      == if k == per_word - 1 and packing.is_found_before(words, at + 1, candidate) {
        0
      } else {
        code_at(crossed_out(ranking, candidate), at * per_word + k)
      }
  } by {
    code_after_crossing_out(ranking, candidate, at * per_word + k)
  }

  found_before(packing, words, ranking, candidate, at)
  if packing.is_found_before(words, at, candidate) {
    closing_up(width, words[at], 0)
    prove is_closed_up(width, words[at], 0, fields)
  } else {
    without_in_word(packing, words[at], candidate)
    place_in_word(packing, words[at], ranking, at * per_word, candidate)
  }
}

// A ranking ends a word sooner if its last word is left with nothing.
proof fn last_word_empties(
  packing: Packing,
  words: [u64],
  ranking: [Candidate],
  candidate: Candidate,
  at: Int,
) {
  spec width = packing.width
  spec fields = packing.remaining_fields(words, at, candidate)
  spec rest = crossed_out(ranking, candidate)

  require packing.fits(candidate), packing.begins_with(words, ranking), has_no_repeats(ranking)
  require 0 <= at < packing.word_count(ranking)

  claim (fields == empty and not is_continued(words[at]))
    == (rest.size <= at * packing.fields_per_word)

  fields_that_remain(packing, words, ranking, candidate, at)
  found_before(packing, words, ranking, candidate, at + 1)
  crossing_out(ranking, candidate)
  if rest.size <= at * packing.fields_per_word {
    same_fields(width, fields, empty)
  } else if not is_continued(words[at]) {
    prove field(width, fields, 0) != 0
  }
}

proof fn one_word_struck(
  packing: Packing,
  words: [u64],
  ranking: [Candidate],
  candidate: Candidate,
  at: Int,
) {
  spec width = packing.width
  spec per_word = packing.fields_per_word
  spec rest = crossed_out(ranking, candidate)
  spec word = packing.struck_word(words, at, candidate)

  require packing.fits(candidate), packing.begins_with(words, ranking), has_no_repeats(ranking)
  require 0 <= at < packing.word_count(ranking)

  claim packing.is_word_of(word, rest, at * per_word)

  spec fields = packing.remaining_fields(words, at, candidate)
  fields_that_remain(packing, words, ranking, candidate, at)
  found_before(packing, words, ranking, candidate, at + 1)
  if is_continued(words[at]) {
    spec next = words[at + 1]
    spec is_found = packing.is_found_before(words, at + 1, candidate)
    spec moved_up = if is_found { next } else { 0 }
    spec is_last = rest.size <= (at + 1) * per_word
    prove packing.is_word_of(next, ranking, (at + 1) * per_word)
    last_word_empties(packing, words, ranking, candidate, at + 1)
    prove word == topped_up(width, fields, moved_up & ones(width), is_last)
    topping_up(width, fields, moved_up, is_last)
    code_after_crossing_out(ranking, candidate, at * per_word + per_word - 1)
    prove field(width, next, 0) == next & ones(width)
    prove every k in 0..per_word { field(width, word, k) == code_at(rest, at * per_word + k) }
  }
}

proof fn all_words_struck(
  packing: Packing,
  before: [u64],
  after: [u64],
  ranking: [Candidate],
  candidate: Candidate,
) {
  spec count = packing.word_count(ranking)
  spec rest = crossed_out(ranking, candidate)

  require packing.fits(candidate), packing.begins_with(before, ranking), has_no_repeats(ranking)
  require after.size == before.size
  require every i in 0..count { after[i] == packing.struck_word(before, i, candidate) }

  claim packing.begins_with(after, rest)
  claim packing.is_found_before(before, count, candidate) == ranking.has(candidate)

  found_before(packing, before, ranking, candidate, count)
  prove every i in 0..count {
    packing.is_word_of(after[i], rest, i * packing.fields_per_word)
  } by {
    one_word_struck(packing, before, ranking, candidate, i)
  }
}
