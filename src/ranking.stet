// Rankings, packed into 64-bit words.
//
// Each preference is a field that's just wide enough for the number of candidates. It holds the
// candidate's number plus one, so unused fields are 0, and the first preference is in the lowest
// bits. A word's top bit is set if another word follows, and then all of its fields are in use. So
// a ranking has only one packed form, and two rankings agree exactly when their words do.
import cpu/simd

// A position in the election's list of candidates.
pub type Candidate = Size

const payload_bits = 63
pub const continues: u64 = 1 << payload_bits

// The packed form of a ranking with no preferences.
pub const empty: u64 = 0

// No list has more than 2^56 items, so this is wide enough for any election.
type Width = Int where 1 <= it <= 57
type Shift = Int where 0 <= it < payload_bits

pub type Packing {
  width: Width,
  last_shift: Shift,  // where a word's last field begins
  low_bits: u64,      // the lowest bit of every field
  high_bits: u64,     // the highest bit of every field
  pub readonly fields_per_word: Size,
  byte_fields: u64,  // a field at the bottom of every byte, if it fits
}

pub fn Packing.new(candidate_count: Size) -> Packing {
  require candidate_count > 0

  width = u64(candidate_count).bit_width()
  last_shift = (payload_bits / width - 1) * width
  var low_bits = u64(0)
  for shift in 0..=last_shift by width { low_bits |= u64(1) << shift }
  Packing {
    width,
    last_shift,
    low_bits,
    high_bits: low_bits << (width - 1),
    fields_per_word: payload_bits / width,
    byte_fields: 0x0101_0101_0101_0101 * ((u64(1) << min(width, 8)) - 1),
  }
}

// Appends a ranking's words. No candidate may be in it twice.
pub fn Packing.pack(self, preferences: [Candidate], edit words: List<u64>) {
  var word = empty, shift = 0
  for candidate in preferences {
    if shift > @last_shift {
      words.push(word | continues)
      (word, shift) = (empty, 0)
    }

    word |= u64(candidate + 1) << shift
    shift += @width
  }

  words.push(word)
}

// Returns a word with the first `count` fields of `bytes`, which has one in each byte's low bits.
pub inline fn Packing.pack_bytes(self, bytes: [u8], at: Size, count: Size) -> u64 {
  low = simd.extract_bits(bytes.load_le64(at), @byte_fields)
  high = simd.extract_bits(bytes.load_le64(at + 8), @byte_fields)
  (low | (high <<% (8 * @width))) & ((u64(1) << (count * @width)) - 1)
}

// Returns the ranking that `words` begins with.
pub fn leading(words: [u64]) -> [u64] {
  var last = 0
  while is_continued(words[last]) { last += 1 }
  words[..last + 1]
}

pub inline fn is_continued(word: u64) -> Bool { word & continues != 0 }

// Returns the first preference in a word.
pub inline fn Packing.first(self, word: u64) -> Candidate? {
  field = @first_field(word)
  if field == 0 { none } else { Int(field) - 1 }
}

inline fn Packing.first_field(self, word: u64) -> u64 { word & ((u64(1) << @width) - 1) }

// Returns a word's fields with the candidate taken out and the later ones moved up, or none if the
// candidate isn't among them. All of the fields are compared at once.
pub inline fn Packing.without(self, word: u64, candidate: Candidate) -> u64? {
  fields = word & ~continues
  difference = fields ^ (@low_bits * u64(candidate + 1))

  // A field that's 0 borrows, which sets its high bit. The borrow may mark later fields too, so
  // only the lowest mark is used.
  marks = (difference -% @low_bits) & ~difference & @high_bits
  if marks == 0 { return none }
  earlier = (marks ^ (marks - 1)) >> @width
  (fields & earlier) | ((fields >> @width) & ~earlier)
}

// Takes a candidate out of the ranking that `words` begins with, and returns whether the candidate
// was in it. The ranking may then end a word sooner.
pub fn Packing.strike(self, edit words: [u64], candidate: Candidate) -> Bool {
  var at = 0
  loop {
    if @without(words[at], candidate) is some(fields) {
      @close_gap(edit words, at, fields)
      return true
    }

    if not is_continued(words[at]) { return false }
    at += 1
  }
}

// Replaces the word at `from` with `fields`, which has one field fewer. Each word from there on is
// topped up from the next.
inline fn Packing.close_gap(self, edit words: [u64], from: Int, fields: u64) {
  var at = from, rest = fields
  while is_continued(words[at]) {
    next = words[at + 1] & ~continues
    words[at] = rest | (@first_field(next) << @last_shift) | continues
    rest = next >> @width
    at += 1
  }

  words[at] = rest
  if rest == empty and at > 0 { words[at - 1] &= ~continues }
}
