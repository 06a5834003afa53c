// Piles that are on their way to the table. A pile is a ranking, and the number of ballots that
// have it.
import ./ranking { Candidate, Packing, mix }

// A ranking of one word, less its first preference.
pub data ShortPile { later: u64, ballots: Size }

// A ranking of several words, which are at a place in a side array.
pub data LongPile { hash: u64, place: Size, ballots: Size }

// Piles that have the same first preference. They're in no order, and may repeat a ranking.
pub type Packet {
  pub readonly ballots: Size = 0,
  pub readonly short: List<ShortPile> = [],
  pub readonly long: List<LongPile> = [],
  pub readonly long_rankings: List<u64> = [],
}

// It has a packet for each candidate.
pub type Bundle { pub readonly packing: Packing, pub readonly packets: List<Packet> }

pub fn Bundle.new(candidate_count: Size) -> Bundle {
  require candidate_count > 0

  Bundle { packing: Packing.new(candidate_count), packets: List.filled(candidate_count, Packet {}) }
}

pub fn Bundle.ballots(self) -> Int { @packets.sum(packet => packet.ballots) }

// Adds ballots whose ranking is packed, and isn't empty.
pub inline fn Bundle.add(edit self, words: [u64], ballots: Size) {
  if words.size == 1 { return @add_short(words[0], ballots) }
  edit packet = @packets[@packing.first_of(words[0])]
  packet.ballots += ballots
  packet.long.push(LongPile {
    hash: ranking.hash(words),
    place: packet.long_rankings.size,
    ballots,
  })

  for word in words { packet.long_rankings.push(word) }
}

pub inline fn Bundle.add_short(edit self, word: u64, ballots: Size) {
  edit packet = @packets[@packing.first_of(word)]
  packet.ballots += ballots
  packet.short.push(ShortPile { later: @packing.after_first(word), ballots })
}

// Adds ballots whose ranking is `count` fields, each in a byte of its own.
pub inline fn Bundle.add_bytes(edit self, bytes: [u8], at: Size, count: Size, ballots: Size) {
  per_word = @packing.fields_per_word
  var word = @packing.pack_bytes(bytes, at, min(count, per_word))
  if count <= per_word { return @add_short(word, ballots) }
  edit packet = @packets[@packing.first_of(word)]
  place = packet.long_rankings.size
  var hash = u64(0)
  for done in per_word..count by per_word {
    packet.long_rankings.push(word | ranking.continues)
    hash = mix(hash ^ (word | ranking.continues))
    word = @packing.pack_bytes(bytes, at + done, min(count - done, per_word))
  }

  packet.long_rankings.push(word)
  packet.ballots += ballots
  packet.long.push(LongPile { hash: mix(hash ^ word), place, ballots })
}
