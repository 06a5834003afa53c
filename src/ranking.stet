// Rankings, packed into 64-bit words.
//
// Each preference is a field that's just wide enough for the number of candidates. It holds the
// candidate's number plus one, so unused fields are 0, and the first preference is in the lowest
// bits. A word's top bit is set if another word follows, and then all of its fields are in use. So
// a ranking has only one packed form, and two rankings agree exactly when their words do.
part proofs/fields, proofs/gathered, proofs/packed, proofs/struck

import cpu/simd

// A position in the election's list of candidates.
pub type Candidate = Size

const payload_bits = 63
pub const continues: u64 = 1 << payload_bits

// The packed form of a ranking with no preferences.
pub const empty: u64 = 0

// No list has more than 2^56 items, so this is wide enough for any election.
type Width = Int where 1 <= it <= 57
type Shift = Int where 0 <= it < payload_bits

pub type Packing {
  pub readonly width: Width,
  last_shift: Shift,  // where a word's last field begins
  low_bits: u64,      // the lowest bit of every field
  high_bits: u64,     // the highest bit of every field
  pub readonly fields_per_word: Size,
  byte_fields: u64,  // a field at the bottom of every byte, if it fits
}
  claim @fields_per_word == payload_bits / @width and @last_shift == (@fields_per_word - 1) * @width
  claim @low_bits == low_bits_of(@width) and @high_bits == @low_bits <<% (@width - 1)
  claim @byte_fields == byte_fields_of(@width)

// Whether the fields are wide enough for a candidate.
pub spec fn Packing.fits(self, candidate: Int) -> Bool { 0 < candidate + 1 < 1 << @width }

// Whether `words` begins with the packed form of a ranking.
pub spec fn Packing.begins_with(self, words: [u64], ranking: [Candidate]) -> Bool {
  @word_count(ranking) <= words.size
    and every i in 0..@word_count(ranking) { @is_word_of(words[i], ranking, i * @fields_per_word) }
}

// Whether a word is the whole packed form of a ranking.
pub spec fn Packing.is_short(self, word: u64, ranking: [Candidate]) -> Bool {
  ranking.size <= @fields_per_word and @is_word_of(word, ranking, 0)
}

pub spec fn has_no_repeats(ranking: [Candidate]) -> Bool { ranking.all_distinct(each => each) }

// The other preferences keep their order.
pub spec fn crossed_out(ranking: [Candidate], candidate: Candidate) -> [Candidate] {
  ranking.filter(each => each != candidate)
}

pub spec fn Packing.word_count(self, ranking: [Candidate]) -> Int {
  max(ranking.size - 1, 0) / @fields_per_word + 1
}

// Two rankings agree exactly when their words do.
pub proof fn one_packed_form(
  packing: Packing,
  a: [Candidate],
  a_words: [u64],
  b: [Candidate],
  b_words: [u64],
) {
  require packing.begins_with(a_words, a), a_words.size == packing.word_count(a)
  require packing.begins_with(b_words, b), b_words.size == packing.word_count(b)
  claim (a_words == b_words) == (a == b)

  if a == b {
    prove every i in 0..a_words.size { a_words[i] == b_words[i] } by {
      same_fields(packing.width, a_words[i], b_words[i])
    }
  } else if a_words == b_words {
    prove every place in 0..max(a.size, b.size) { code_at(a, place) == code_at(b, place) } by {
      field_of_place(packing, a_words, a, place)
    }

    prove code_at(a, max(a.size, b.size) - 1) == code_at(b, max(a.size, b.size) - 1)
  }
}

// Whether a word has a ranking's preferences from one place on, as many as fit, and nothing else.
spec fn Packing.is_word_of(self, word: u64, ranking: [Candidate], from: Int) -> Bool {
  has_only_fields(@width, word)
    and is_continued(word) == (from + @fields_per_word < ranking.size)
    and every k in 0..@fields_per_word { field(@width, word, k) == code_at(ranking, from + k) }
}

spec fn code_at(ranking: [Candidate], place: Int) -> Int {
  if 0 <= place < ranking.size { ranking[place] + 1 } else { 0 }
}

spec fn field(width: Width, word: u64, k: Int) -> u64 {
  if 0 <= k < payload_bits / width { (word >> (k * width)) & ones(width) } else { 0 }
}

spec fn has_only_fields(width: Width, word: u64) -> Bool {
  word & ~continues & ~ones(payload_bits / width * width) == 0
}

spec fn ones(count: Int) -> u64 {
  if 0 <= count < 64 { (u64(1) << count) - 1 } else { 0 }
}

// In decimal, 111 is 999 over 9.
fn low_bits_of(width: Width) -> u64 {
  ((u64(1) << (payload_bits / width * width)) - 1) / ((u64(1) << width) - 1)
}

fn byte_fields_of(width: Width) -> u64 { 0x0101_0101_0101_0101 * ((u64(1) << min(width, 8)) - 1) }

pub fn Packing.new(candidate_count: Size) -> Packing {
  require candidate_count > 0
  claim every candidate in 0..candidate_count { result.fits(candidate) }

  width = u64(candidate_count).bit_width()
  last_shift = (payload_bits / width - 1) * width
  low_bits = low_bits_of(width)
  Packing {
    width,
    last_shift,
    low_bits,
    high_bits: low_bits << (width - 1),
    fields_per_word: payload_bits / width,
    byte_fields: byte_fields_of(width),
  }
}

// Appends a ranking's words. No candidate may be in it twice.
pub fn Packing.pack(self, preferences: [Candidate], edit words: List<u64>) {
  spec start = (old words).size
  claim words.size >= start and words[..start] == old words
  claim if every candidate in preferences { @fits(candidate) } {
    words.size == start + @word_count(preferences) and @begins_with(words[start..], preferences)
  }

  var word = empty, shift = 0
  spec var full = 0
  spec var used = 0
  spec all_fit = every candidate in preferences { @fits(candidate) }
  for at, candidate in preferences {
    invariant 0 <= full and words.size == start + full and words[..start] == old words
    invariant 0 <= used <= @fields_per_word and (used > 0 or at == 0)
    invariant at == full * @fields_per_word + used and shift == used * @width
    invariant if all_fit {
      every i in 0..full {
        @is_word_of(words[start + i], preferences, i * @fields_per_word)
      }
    }

    invariant if all_fit { word & ~ones(shift) == 0 }
    invariant if all_fit {
      every k in 0..used { field(@width, word, k) == preferences[at - used + k] + 1 }
    }

    if shift > @last_shift {
      prove if all_fit {
        @is_word_of(word | continues, preferences, full * @fields_per_word)
      } by {
        partly_filled(@width, word, used)
        flag_is_no_field(@width, word)
      }

      words.push(word | continues)
      (word, shift) = (empty, 0)
      spec full += 1
      spec used = 0
    }

    proof if all_fit { fill_field(@width, word, used, u64(candidate + 1)) }
    word |= u64(candidate + 1) << shift
    shift += @width
    spec used += 1
  }

  proof if all_fit { partly_filled(@width, word, used) }
  words.push(word)
}

// Returns a word with the first `count` fields of `bytes`, which has one in each byte's low bits.
pub inline fn Packing.pack_bytes(self, bytes: [u8], at: Size, count: Size) -> u64 {
  claim every ranking: List<Candidate> {
    if @are_codes_of(bytes, at, ranking) and ranking.size == count <= @fields_per_word {
      @is_short(result, ranking)
    }
  } by {
    gathered_codes(self, bytes, at, ranking, result)
  }

  low = simd.extract_bits(bytes.load_le64(at), @byte_fields)
  high = simd.extract_bits(bytes.load_le64(at + 8), @byte_fields)
  (low | (high <<% (8 * @width))) & ((u64(1) << (count * @width)) - 1)
}

// Whether the low seven bits of some bytes are a ranking's fields, as they are in a line's codes.
pub spec fn Packing.are_codes_of(self, bytes: [u8], at: Size, ranking: [Candidate]) -> Bool {
  @width <= 7
    and has_no_repeats(ranking)
    and at + ranking.size <= bytes.size
    and every k, candidate in ranking { @fits(candidate) and bytes[at + k] & 0x7f == candidate + 1 }
}

// Returns the ranking that `words` begins with.
pub inline fn leading(words: [u64]) -> [u64] {
  claim 0 < result.size <= words.size and result == words[..result.size]
  claim every i in 0..result.size { is_continued(words[i]) == (i < result.size - 1) }

  var last = 0
  while is_continued(words[last]) { last += 1 }
  words[..last + 1]
}

pub inline fn is_continued(word: u64) -> Bool { word & continues != 0 }

inline fn Packing.first_field(self, word: u64) -> u64 { word & ((u64(1) << @width) - 1) }

// Returns the first preference in a word that isn't empty.
pub inline fn Packing.first_of(self, word: u64) -> Candidate {
  claim every ranking: List<Candidate> {
    if @is_word_of(word, ranking, 0) { ranking.first() == result }
  }

  Int(@first_field(word)) - 1
}

// Returns the later preferences in a word.
pub inline fn Packing.after_first(self, word: u64) -> u64 {
  claim every ranking: List<Candidate> {
    if @is_short(word, ranking) and ranking.size > 0 { @is_short(result, ranking[1..]) }
  } by {
    after_first_in_short(self, word, ranking)
  }

  (word & ~continues) >> @width
}

pub inline fn Packing.with_first(self, first: Candidate, later: u64) -> u64 {
  u64(first + 1) | (later << @width)
}

// A short ranking is kept as its first preference and its later ones, which lose nothing. Those
// take at most 56 bits, and so leave room for a count and a flag in the same word.
pub proof fn splitting(packing: Packing, word: u64, ranking: [Candidate]) {
  require packing.is_short(word, ranking), ranking.size > 0, has_no_repeats(ranking)
  claim packing.with_first(packing.first_of(word), packing.after_first(word)) == word
  claim packing.after_first(word) < 1 << 56

  spec width = packing.width
  first_field_is(width, word)
  prove (word & ones(width)) | (((word & ~continues) >> width) <<% width) == word

  // Narrow fields could take more, but there are too few candidates to fill them.
  prove every place in 0..ranking.size { ranking[place] + 1 < 1 << width }

  pigeonhole_in_range(ranking, each => each, 0, (1 << width) - 1)
  spec most = min(packing.fields_per_word, (1 << width) - 1)
  only_fields_below(width, word, most)
  prove (word & ones(most * width)) >> width < 1 << 56
}

// Returns the first preference in a word that's for someone who is standing.
pub inline fn Packing.first_standing(self, word: u64, is_standing: [Bool]) -> Candidate? {
  claim every ranking: List<Candidate> {
    if @is_short(word & ~continues, ranking) {
      result == ranking.first_where(each => is_standing.get(each) == true)
    }
  }

  var rest = word & ~continues
  spec var passed = 0
  while rest != empty {
    invariant passed >= 0
    invariant every ranking: List<Candidate> {
      if @is_short(word & ~continues, ranking) {
        passed <= ranking.size
          and @is_short(rest, ranking[passed..])
          and every each in ranking[..passed] { is_standing.get(each) != true }
      }
    }

    candidate = @first_of(rest)
    if is_standing[candidate] { return candidate }
    rest = @after_first(rest)
    spec passed += 1
  }

  none
}

// Compares all of a word's fields with a candidate at once, and sets the high bit of the one that
// matches. A field that's 0 after the xor borrows, which may mark later fields too.
pub inline fn Packing.marks(self, word: u64, candidate: Candidate) -> u64 {
  difference = word ^ @in_every_field(candidate)
  (difference -% @low_bits) & ~difference & @high_bits
}

// Returns all the bits of the first field that has a mark, or 0 if none has.
pub inline fn Packing.first_marked_field(self, marks: u64) -> u64 {
  high_bit = marks & (0 -% marks)
  (high_bit +% high_bit) -% (high_bit >> (@width - 1))
}

pub inline fn Packing.in_every_field(self, candidate: Candidate) -> u64 {
  @low_bits *% u64(candidate + 1)
}

pub inline fn Packing.has(self, word: u64, candidate: Candidate) -> Bool {
  claim every ranking: List<Candidate> {
    if @fits(candidate) and @is_short(word, ranking) { result == ranking.has(candidate) }
  } by {
    has_in_short(self, word, ranking, candidate)
  }

  @marks(word, candidate) != 0
}

// Returns a word's fields with the candidate, if any, taken out and the later ones moved up.
pub inline fn Packing.without(self, word: u64, candidate: Candidate) -> u64 {
  claim if word < 1 << 56 {
    result < 1 << 56 and (@has(word, candidate) or result == word)
  }

  claim every ranking: List<Candidate> {
    if @fits(candidate) and @is_short(word, ranking) and has_no_repeats(ranking) {
      @is_short(result, crossed_out(ranking, candidate))
    }
  } by {
    without_in_short(self, word, ranking, candidate)
  }

  @keeping(word, @before(@marks(word, candidate)))
}

// Returns the bits of the fields before the first that has a mark.
inline fn Packing.before(self, marks: u64) -> u64 {
  if marks == 0 { u64.max_value() } else { (marks ^ (marks -% 1)) >> @width }
}

// Returns a word's fields, without the first that isn't kept, and with the later ones moved up.
inline fn Packing.keeping(self, word: u64, kept: u64) -> u64 {
  fields = word & ~continues
  (fields & kept) | ((fields >> @width) & ~kept)
}

// Takes a candidate out of the ranking that `words` begins with, and returns whether the candidate
// was in it. The ranking may then end a word sooner.
pub inline fn Packing.strike(self, edit words: [u64], candidate: Candidate) -> Bool {
  claim if not is_continued((old words)[0]) {
    words[0] == @without((old words)[0], candidate) and not is_continued(words[0])
  }

  claim every ranking: List<Candidate> {
    if @fits(candidate) and @begins_with(old words, ranking) and has_no_repeats(ranking) {
      result == ranking.has(candidate)
        and @begins_with(words, crossed_out(ranking, candidate))
        and words[@word_count(ranking)..] == (old words)[@word_count(ranking)..]
    }
  }

  var at = 0
  var word = words[0]
  var found = @marks(word, candidate)
  var fields = @keeping(word, @before(found))

  // Once the candidate is found, each word is topped up from the next.
  while is_continued(word) {
    // proofs/struck.stet goes on from here, to the preferences that these words have.
    invariant every i in 0..at { words[i] == @struck_word(old words, i, candidate) }
    invariant 0 <= at < words.size and word == (old words)[at]
    invariant every i in at..words.size { words[i] == (old words)[i] }
    invariant fields == @remaining_fields(old words, at, candidate)
    invariant (found != 0) == @is_found_before(old words, at + 1, candidate)

    word = words[at + 1]
    marks = @marks(word, candidate)
    still_missing = 0 -% u64(Int(found == 0))
    moved_up = (@first_field(word) <<% @last_shift) & ~still_missing
    following = @keeping(word, @before(marks) & still_missing)
    words[at] = fields | moved_up | if following == empty { word & continues } else { continues }
    prove moved_up == if found == 0 { 0 } else { @first_field(word) <<% @last_shift }
    prove following == @remaining_fields(old words, at + 1, candidate)
    prove word & continues == if is_continued(word) { continues } else { 0 }
    prove words[at] == @struck_word(old words, at, candidate)
    (at, fields, found) = (at + 1, following, found | marks)
  }

  words[at] = fields
  prove every ranking: List<Candidate> {
    if @fits(candidate) and @begins_with(old words, ranking) and has_no_repeats(ranking) {
      @word_count(ranking) == at + 1
        and (found != 0) == ranking.has(candidate)
        and @begins_with(words, crossed_out(ranking, candidate))
    }
  } by {
    ends_at(self, old words, ranking, at)
    all_words_struck(self, old words, words, ranking, candidate)
  }

  found != 0
}

// Hashes the long ranking that begins at a place.
pub inline fn hash_at(words: [u64], place: Size) -> u64 {
  var at = place + 1, hash = mix(mix(words[place]) ^ words[at])
  while is_continued(words[at]) {
    at += 1
    hash = mix(hash ^ words[at])
  }

  hash
}

// Every bit of the word affects both ends of the result. The factor is 2^64 over the golden ratio.
pub inline fn mix(word: u64) -> u64 {
  factor = u64(0x9e37_79b9_7f4a_7c15)
  (word *% factor) ^ word.mul_high(factor)
}
