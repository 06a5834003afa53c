// Piles that are on their way to the table. A pile is a ranking, and the number of ballots that
// have it.
//
// A ranking that fits in one word is its pile's key. A longer one is kept in a side array.
import ./ranking { Candidate, Packing }

// From the top, a long ranking's key has a set bit, 27 bits of the ranking's hash, and its place in
// the side array. So its pile can move without a look at the array.
const long_flag: u64 = 1 << 63
const place_bits = 36
const place_mask: u64 = (1 << place_bits) - 1

pub data Pile { key: u64, ballots: Size }

// The piles are in no order, and several may have the same ranking.
pub type Bundle {
  pub readonly ballots: Size,
  pub readonly short: List<Pile>,
  pub readonly long: List<Pile>,
  pub readonly long_rankings: List<u64>,
}

pub fn Bundle.new() -> Bundle {
  Bundle { ballots: 0, short: [], long: [], long_rankings: [] }
}

// Adds one ballot. No candidate may be in it twice.
pub fn Bundle.add(edit self, packing: Packing, preferences: [Candidate]) {
  require not preferences.is_empty()

  @ballots += 1

  // The ranking is packed at the end of the side array, and stays if it's long.
  place = @long_rankings.size
  packing.pack(preferences, edit @long_rankings)
  pile = Pile { key: key_at(@long_rankings, place), ballots: 1 }
  if is_long(pile.key) {
    @long.push(pile)
  } else {
    @short.push(pile)
    @long_rankings.truncate(place)
  }
}

// Adds ballots whose ranking is `count` fields, each in a byte of its own.
pub inline fn Bundle.add_bytes(
  edit self,
  packing: Packing,
  bytes: [u8],
  at: Size,
  count: Size,
  ballots: Size,
) {
  @ballots += ballots
  per_word = packing.fields_per_word
  if count <= per_word {
    @short.push(Pile { key: packing.pack_bytes(bytes, at, count), ballots })
    return
  }

  place = @long_rankings.size
  var done = 0
  while count - done > per_word {
    @long_rankings.push(packing.pack_bytes(bytes, at + done, per_word) | ranking.continues)
    done += per_word
  }

  @long_rankings.push(packing.pack_bytes(bytes, at + done, count - done))
  @long.push(Pile { key: key_at(@long_rankings, place), ballots })
}

// Returns the key of the ranking at a place in a side array, whether it's long or short.
pub inline fn key_at(long_rankings: [u64], place: Int) -> u64 {
  words = ranking.leading(long_rankings[place..])
  if words.size == 1 { return words[0] }
  var hash = u64(0)
  for word in words { hash = mix(hash ^ word) }
  with_place(long_flag | hash, place)
}

// Returns a long ranking's key for another place.
pub inline fn with_place(key: u64, place: Int) -> u64 {
  if place > place_mask { panic("the long rankings take more than 512 GB") }
  without_place(key) | u64(place)
}

// Returns the part of a long ranking's key that's the same wherever the ranking is kept.
pub inline fn without_place(key: u64) -> u64 { key & ~place_mask }

pub inline fn is_long(key: u64) -> Bool { key & long_flag != 0 }

pub inline fn place_of(key: u64) -> Int { Int(key & place_mask) }

// Returns the words of a long key's ranking.
pub inline fn ranking_of(long_rankings: [u64], key: u64) -> [u64] {
  ranking.leading(long_rankings[place_of(key)..])
}

// Every bit of the word affects both ends of the result. The factor is 2^64 over the golden ratio.
pub inline fn mix(word: u64) -> u64 {
  factor = u64(0x9e37_79b9_7f4a_7c15)
  (word *% factor) ^ word.mul_high(factor)
}
