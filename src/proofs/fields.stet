// Facts about the fields of one word. Most are decided bit by bit, for each width in turn.
part of ranking

proof fn flag_is_no_field(width: Width, word: u64) {
  claim has_only_fields(width, word | continues) == has_only_fields(width, word)
  claim is_continued(word | continues)
  claim every k in 0..payload_bits / width {
    field(width, word | continues, k) == field(width, word, k)
  }
}

proof fn partly_filled(width: Width, word: u64, used: Int) {
  require 0 <= used <= payload_bits / width, word & ~ones(used * width) == 0
  claim has_only_fields(width, word) and not is_continued(word) by { cases width }
  claim every k in used..payload_bits / width { field(width, word, k) == 0 } by { cases width }
}

proof fn fill_field(width: Width, word: u64, used: Int, code: u64) {
  require 0 <= used < payload_bits / width, word & ~ones(used * width) == 0, code < 1 << width

  spec filled = word | (code <<% (used * width))
  claim filled & ~ones((used + 1) * width) == 0
  claim every k in 0..used + 1 {
    field(width, filled, k) == if k == used { code } else { field(width, word, k) }
  } by {
    prove code & ones(width) == code
    partly_filled(width, word, used)
    field_of_both(width, word, code <<% (used * width), k)
    lone_field(width, code, used, k)
  }
}

proof fn field_of_both(width: Width, a: u64, b: u64, k: Int) {
  claim field(width, a | b, k) == field(width, a, k) | field(width, b, k)
  claim field(width, a ^ b, k) == field(width, a, k) ^ field(width, b, k)
}

proof fn lone_field(width: Width, code: u64, place: Int, k: Int) {
  require 0 <= place < payload_bits / width, 0 <= k < payload_bits / width
  claim field(width, (code & ones(width)) <<% (place * width), k)
    == if k == place { code & ones(width) } else { 0 }
}

proof fn same_fields(width: Width, a: u64, b: u64) {
  require has_only_fields(width, a), has_only_fields(width, b), is_continued(a) == is_continued(b)
  require every k in 0..payload_bits / width { field(width, a, k) == field(width, b, k) }
  claim a == b

  prove every k in 0..payload_bits / width { field(width, a ^ b, k) == 0 } by {
    field_of_both(width, a, b, k)
  }

  zero_fields(width, a ^ b, payload_bits / width)
}

proof fn zero_fields(width: Width, word: u64, count: Int) {
  require 0 <= count <= payload_bits / width, every k in 0..count { field(width, word, k) == 0 }
  claim word & ones(count * width) == 0

  if count > 0 {
    zero_fields(width, word, count - 1)
    one_more_zero_field(width, word, count - 1)
  }
}

proof fn one_more_zero_field(width: Width, word: u64, k: Int) {
  require 0 <= k < payload_bits / width, word & ones(k * width) == 0, field(width, word, k) == 0
  claim word & ones((k + 1) * width) == 0
}

proof fn first_field_is(width: Width, word: u64) {
  claim field(width, word, 0) == word & ((u64(1) << width) - 1)
}

proof fn only_fields_below(width: Width, word: u64, count: Int) {
  require has_only_fields(width, word), not is_continued(word), 0 <= count <= payload_bits / width
  require every k in count..payload_bits / width { field(width, word, k) == 0 }
  decreases payload_bits / width - count
  claim word & ones(count * width) == word

  if count < payload_bits / width { only_fields_below(width, word, count + 1) }
}

proof fn repeated_field(width: Width, code: u64, k: Int) {
  require 0 <= k < payload_bits / width
  claim field(width, low_bits_of(width) *% (code & ones(width)), k) == code & ones(width) by {
    // With the width known, the factor is a constant.
    cases width
  }
}

// What `Packing.marks` makes of a word that has been xored with a candidate.
spec fn zero_marks(width: Width, difference: u64) -> u64 {
  low_bits = low_bits_of(width)
  (difference -% low_bits) & ~difference & (low_bits <<% (width - 1))
}

// Whether a field's high bit is the lowest mark. Past the last field, it's whether there's none.
spec fn is_first_mark(width: Width, marks: u64, place: Int) -> Bool {
  if place == payload_bits / width { return marks == 0 }
  0 <= place < payload_bits / width
    and marks & ones((place + 1) * width) == u64(1) <<% (place * width + width - 1)
}

// No borrow reaches a field until an earlier one has been marked.
proof fn next_mark(width: Width, difference: u64, k: Int) {
  spec marks = zero_marks(width, difference)

  require 0 <= k < payload_bits / width

  claim if marks & ones(k * width) == 0 {
    marks & ones((k + 1) * width)
      == if field(width, difference, k) == 0 { u64(1) <<% (k * width + width - 1) } else { 0 }
  }
}

proof fn marks_are_in_fields(width: Width, difference: u64) {
  spec marks = zero_marks(width, difference)
  claim marks & ones(payload_bits / width * width) == marks
}

proof fn no_marks_before(width: Width, difference: u64, place: Int) {
  require 0 <= place <= payload_bits / width
  require every k in 0..place { field(width, difference, k) != 0 }
  claim zero_marks(width, difference) & ones(place * width) == 0

  if place > 0 {
    no_marks_before(width, difference, place - 1)
    next_mark(width, difference, place - 1)
  }
}

// The first field that has a candidate, or the number of fields if none has.
spec fn Packing.place_of(self, word: u64, candidate: Candidate) -> Int {
  claim 0 <= result <= @fields_per_word
  claim result == @fields_per_word or field(@width, word, result) == candidate + 1
  claim every k in 0..result { field(@width, word, k) != candidate + 1 }

  places = range_list(0, @fields_per_word)
  places.find_where(k => field(@width, word, k) == candidate + 1) else @fields_per_word
}

proof fn first_mark(packing: Packing, word: u64, candidate: Candidate) {
  spec width = packing.width
  spec place = packing.place_of(word, candidate)

  require packing.fits(candidate)

  claim is_first_mark(width, packing.marks(word, candidate), place)
  claim (packing.marks(word, candidate) == 0) == (place == packing.fields_per_word)

  spec code = u64(candidate + 1)
  spec difference = word ^ packing.in_every_field(candidate)
  prove code & ones(width) == code
  prove every k in 0..packing.fields_per_word {
    (field(width, difference, k) == 0) == (field(width, word, k) == code)
  } by {
    repeated_field(width, code, k)
    field_of_both(width, word, packing.in_every_field(candidate), k)
    xor_is_zero(field(width, word, k), code)
  }

  no_marks_before(width, difference, place)
  if place < packing.fields_per_word {
    next_mark(width, difference, place)
    is_marked(width, packing.marks(word, candidate), place)
  } else {
    marks_are_in_fields(width, difference)
  }
}

proof fn xor_is_zero(a: u64, b: u64) { claim (a ^ b == 0) == (a == b) }

proof fn is_marked(width: Width, marks: u64, place: Int) {
  require place < payload_bits / width, is_first_mark(width, marks, place)
  claim marks != 0
  claim (marks ^ (marks -% 1)) >> width == ones(place * width)
}

// Whether `after` has a word's fields, less the one at a place, if there is one.
spec fn is_closed_up(width: Width, word: u64, place: Int, after: u64) -> Bool {
  has_only_fields(width, after) and not is_continued(after) and every k in 0..payload_bits / width {
    field(width, after, k) == field(width, word, if k < place { k } else { k + 1 })
  }
}

proof fn closing_up(width: Width, word: u64, place: Int) {
  spec fields = word & ~continues
  spec kept = ones(place * width)
  spec after = (fields & kept) | ((fields >> width) & ~kept)

  require has_only_fields(width, word), 0 <= place < payload_bits / width

  claim is_closed_up(width, word, place, after)

  no_stray_bits(width, word, kept)
  prove every k in 0..payload_bits / width {
    field(width, after, k) == field(width, word, if k < place { k } else { k + 1 })
  } by {
    // A step for each operation is much quicker to prove than the whole.
    field_of_both(width, fields & kept, (fields >> width) & ~kept, k)
    masked_field(width, fields, place, k)
    masked_field(width, fields >> width, place, k)
    shifted_field(width, word, k)
  }
}

proof fn no_stray_bits(width: Width, word: u64, kept: u64) {
  spec fields = word & ~continues
  spec after = (fields & kept) | ((fields >> width) & ~kept)

  require has_only_fields(width, word)

  claim has_only_fields(width, after) and not is_continued(after) by { cases width }
}

proof fn masked_field(width: Width, word: u64, place: Int, k: Int) {
  require 0 <= place < payload_bits / width, 0 <= k < payload_bits / width
  claim field(width, word & ones(place * width), k)
      == if k < place { field(width, word, k) } else { 0 } by {
    cases width
  }

  claim field(width, word & ~ones(place * width), k)
      == if k < place { 0 } else { field(width, word, k) } by {
    cases width
  }
}

proof fn shifted_field(width: Width, word: u64, k: Int) {
  require has_only_fields(width, word), 0 <= k < payload_bits / width
  claim field(width, word & ~continues, k) == field(width, word, k) by { cases width }
  claim field(width, (word & ~continues) >> width, k) == field(width, word, k + 1) by {
    cases width
  }
}

proof fn without_flag(width: Width, word: u64) {
  require has_only_fields(width, word)
  claim is_closed_up(width, word, payload_bits / width, word & ~continues)
}

proof fn without_in_word(packing: Packing, word: u64, candidate: Candidate) {
  spec place = packing.place_of(word, candidate)
  spec marks = packing.marks(word, candidate)

  require packing.fits(candidate), has_only_fields(packing.width, word)

  claim is_closed_up(packing.width, word, place, packing.keeping(word, packing.before(marks)))

  first_mark(packing, word, candidate)
  if place < packing.fields_per_word {
    is_marked(packing.width, marks, place)
    closing_up(packing.width, word, place)
  } else {
    without_flag(packing.width, word)
  }
}
