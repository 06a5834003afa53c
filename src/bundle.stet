// Piles that are on their way to the table. A pile is a ranking, and the number of ballots that
// have it.
import ./ranking { Candidate, Packing, mix }

// Most piles are small, and have a ranking of one word. Such a pile is a word too, with its later
// preferences above its count.
pub const count_bits = 7
pub const count_mask: u64 = (1 << count_bits) - 1

// `ranking.splitting` shows why later preferences always fit.
pub type Later = u64 where it < 1 << 56

// A ranking of one word, less its first preference, with too many ballots for that.
pub data LargePile { later: Later, ballots: Size }

// A ranking of several words, which are at a place in a side array.
pub data LongPile { hash: u64, place: Size, ballots: Size }

// Piles that have the same first preference. They're in no order, and may repeat a ranking.
pub type Packet {
  pub readonly ballots: Size = 0,
  pub readonly small: List<u64> = [],
  pub readonly large: List<LargePile> = [],
  pub readonly long: List<LongPile> = [],
  pub readonly long_rankings: List<u64> = [],
}
  // A transfer is reported from `ballots`, so that has to be what the piles hold.
  claim @ballots
    == @small.sum(pile => Int(pile & count_mask))
      + @large.sum(pile => pile.ballots)
      + @long.sum(pile => pile.ballots)

pub fn Packet.pile_count(self) -> Int { @small.size + @large.size + @long.size }

// How many of the ballots in some small piles, or in a table's slots, have these later preferences.
pub spec fn ballots_in(piles: [u64], later: u64) -> Int {
  piles.sum(pile => if pile >> count_bits == later { Int(pile & count_mask) } else { 0 })
}

pub spec fn Packet.ballots_with(self, later: u64) -> Int {
  ballots_in(@small, later) + @large.sum(pile => if pile.later == later { pile.ballots } else { 0 })
}

pub spec fn are_short(piles: [u64]) -> Bool {
  every pile in piles { pile >> count_bits < 1 << 56 }
}

// It has a packet for each candidate.
pub type Bundle { pub readonly packing: Packing, pub readonly packets: List<Packet> }

pub fn Bundle.new(candidate_count: Size) -> Bundle {
  require candidate_count > 0

  Bundle { packing: Packing.new(candidate_count), packets: List.filled(candidate_count, Packet {}) }
}

pub fn Bundle.ballots(self) -> Int { @packets.sum(packet => packet.ballots) }

// Adds ballots whose ranking is packed, and isn't empty.
pub inline fn Bundle.add(edit self, words: [u64], ballots: Size) {
  if words.size == 1 { return @add_short(words[0], ballots) }
  edit packet = @packets[@packing.first_of(words[0])]
  packet.ballots += ballots
  packet.long.push(LongPile {
    hash: ranking.hash_at(words, 0),
    place: packet.long_rankings.size,
    ballots,
  })

  for word in words { packet.long_rankings.push(word) }
}

pub inline fn Bundle.add_short(edit self, word: u64, ballots: Size) {
  // They go to their first preference, with their later ones, and nothing else changes.
  spec first = (old @packing).first_of(word)
  claim @packets.size == (old @packets).size
  claim every other, packet in @packets { other == first or packet == (old @packets)[other] }
  claim if @packing.after_first(word) < 1 << 56 {
    every later: u64 {
      @packets[first].ballots_with(later)
        == (old @packets)[first].ballots_with(later)
          + if later == @packing.after_first(word) { ballots } else { 0 }
    }
  }

  edit packet = @packets[@packing.first_of(word)]
  packet.ballots += ballots
  later = @packing.after_first(word)
  if ballots <= count_mask {
    proof small_pile(later, u64(ballots))
    packet.small.push((later <<% count_bits) | u64(ballots))
  } else {
    packet.large.push(LargePile { later, ballots })
  }
}

proof fn small_pile(later: u64, ballots: u64) {
  spec pile = (later <<% count_bits) | ballots

  require ballots <= count_mask

  claim pile & count_mask == ballots and if later < 1 << 56 { pile >> count_bits == later }
}

// Adds a ballot for each ranking of one word.
pub fn Bundle.add_each(edit self, words: [u64]) {
  for word in words { @add_short(word, 1) }
}

// Adds ballots whose ranking is `count` fields, each in a byte of its own.
pub inline fn Bundle.add_bytes(edit self, bytes: [u8], at: Size, count: Size, ballots: Size) {
  per_word = @packing.fields_per_word
  var word = @packing.pack_bytes(bytes, at, min(count, per_word))
  if count <= per_word { return @add_short(word, ballots) }
  edit packet = @packets[@packing.first_of(word)]
  place = packet.long_rankings.size
  var hash = u64(0)
  for done in per_word..count by per_word {
    packet.long_rankings.push(word | ranking.continues)
    hash = mix(hash ^ (word | ranking.continues))
    word = @packing.pack_bytes(bytes, at + done, min(count - done, per_word))
  }

  packet.long_rankings.push(word)
  packet.ballots += ballots
  packet.long.push(LongPile { hash: mix(hash ^ word), place, ballots })
}
