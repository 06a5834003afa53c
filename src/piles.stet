// A flat hash table of piles. A pile is a ranking, and the number of ballots that have it.
//
// A ranking that fits in one word is its slot's key, so finding its pile usually reads one cache
// line. A longer one is kept in a side array. The table uses linear probing, and at least half of
// its slots are empty.
import ./ranking { Candidate, Packing }

// From the top, a long ranking's key has a set bit, 27 bits of the ranking's hash, and its place in
// the side array. So its slot can move without a look at the array.
const long_flag: u64 = 1 << 63
const place_bits = 36
const place_mask: u64 = (1 << place_bits) - 1

const min_slots = 8

// A large table isn't in the cache, so loops start fetching what they'll need this many items
// later.
const prefetch_distance = 32

type Slot { key: u64, ballots: Size }

const vacant = Slot { key: ranking.empty, ballots: 0 }

pub type Piles {
  pub readonly candidate_count: Size,
  pub readonly size: Size,
  pub readonly added: Size,  // how many ballots were ever added
  packing: Packing,
  slots: List<Slot>,  // its size is a power of two
  long_rankings: List<u64>,
}

// Where a candidate's ballots went: to each of the others, or out of the count.
pub data Transfers { received: List<Size>, exhausted: Size }

pub fn Piles.new(candidate_count: Size) -> Piles {
  require candidate_count > 0

  Piles {
    candidate_count,
    size: 0,
    added: 0,
    packing: Packing.new(candidate_count),
    slots: List.filled(min_slots, vacant),
    long_rankings: [],
  }
}

// Adds one ballot. No candidate may be in it twice.
pub fn Piles.add(edit self, preferences: [Candidate]) {
  require not preferences.is_empty()

  @added += 1

  // The ranking is packed at the end of the side array, and stays if it's both long and new.
  place = @long_rankings.size
  @packing.pack(preferences, edit @long_rankings)
  key = @key_at(place)
  is_new = @merge(Slot { key, ballots: 1 })
  if not (is_new and is_long(key)) { @long_rankings.truncate(place) }
  if @size > @slots.size / 2 { @resize(2 * @slots.size) }
}

// Returns how many ballots have each candidate first.
pub fn Piles.first_preferences(self) -> List<Size> {
  var votes = List<Size>.filled(@candidate_count, 0)
  for slot in @slots {
    if @first_preference(slot.key) is some(candidate) { votes[candidate] += slot.ballots }
  }

  votes
}

// Takes a candidate out of every ranking. The piles that had the candidate are rehashed, and merge
// with any whose remaining preferences agree. A pile with no preferences left is dropped.
pub fn Piles.strike(edit self, candidate: Candidate) -> Transfers {
  require candidate < @candidate_count

  var transfers = Transfers { received: List.filled(@candidate_count, 0), exhausted: 0 }
  var affected = List<Slot>()

  // The sweep begins at a vacant slot, so it meets each run of full slots from the run's start.
  var at = @slots.find(vacant) else panic("the table is never full"), run_has_gap = false
  for _ in 1..@slots.size {
    at = following(@slots, at)
    @prefetch_ranking(@slots[(at + prefetch_distance) & (@slots.size - 1)].key)
    slot = @slots[at]
    if slot.key == ranking.empty {
      run_has_gap = false
      continue
    }

    was_first = @first_preference(slot.key) == candidate
    if @strike_from(slot.key, candidate) is some(key) {
      @slots[at] = vacant
      @size -= 1
      run_has_gap = true
      if was_first { transfers.add(@first_preference(key), slot.ballots) }
      if key != ranking.empty { affected.push(Slot { key, ballots: slot.ballots }) }
    } else if run_has_gap {
      // A search would stop at the gap, so this pile moves as near to its home as it can.
      @slots[at] = vacant
      settle(edit @slots, slot)
    }
  }

  for i, pile in affected {
    if affected.get(i + prefetch_distance) is some(later) {
      @slots.prefetch(home(@slots, later.key))
    }

    @merge(pile)
  }

  @shrink()
  transfers
}

// Returns the key of the ranking without the candidate, or none if the candidate wasn't in it. A
// long ranking is edited where it is, since it can only get shorter.
inline fn Piles.strike_from(edit self, key: u64, candidate: Candidate) -> u64? {
  if not is_long(key) { return @packing.without(key, candidate) }
  place = place_of(key)
  if @packing.strike(edit @long_rankings[place..], candidate) { @key_at(place) } else { none }
}

inline fn Transfers.add(edit self, next_preference: Candidate?, ballots: Size) {
  if next_preference is some(next) { @received[next] += ballots } else { @exhausted += ballots }
}

inline fn Piles.first_preference(self, key: u64) -> Candidate? {
  @packing.first(if is_long(key) { @long_rankings[place_of(key)] } else { key })
}

// Adds a pile to the one with the same ranking, or else gives it a slot and returns true.
inline fn Piles.merge(edit self, pile: Slot) -> ignorable Bool {
  var at = home(@slots, pile.key)
  while @slots[at].key != ranking.empty {
    if @is_same_ranking(@slots[at].key, pile.key) {
      @slots[at].ballots += pile.ballots
      return false
    }

    at = following(@slots, at)
  }

  @slots[at] = pile
  @size += 1
  true
}

inline fn Piles.is_same_ranking(self, key: u64, other: u64) -> Bool {
  if not is_long(key) { return key == other }
  key >> place_bits == other >> place_bits
    and @ranking_at(place_of(key)) == @ranking_at(place_of(other))
}

// A sweep visits every slot, so the table shrinks as its piles merge.
fn Piles.shrink(edit self) {
  var slot_count = @slots.size
  while slot_count > min_slots and @size <= slot_count / 4 { slot_count /= 2 }
  if slot_count < @slots.size { @resize(slot_count) }
}

fn Piles.resize(edit self, slot_count: Size) {
  var slots = List.filled(slot_count, vacant)
  for slot in @slots {
    if slot.key != ranking.empty { settle(edit slots, slot) }
  }

  @slots = slots
}

// Gives a slot to a pile whose ranking isn't in the table.
inline fn settle(edit slots: [Slot], pile: Slot) {
  var at = home(slots, pile.key)
  while slots[at].key != ranking.empty { at = following(slots, at) }
  slots[at] = pile
}

fn Piles.ranking_at(self, place: Int) -> [u64] { ranking.leading(@long_rankings[place..]) }

inline fn Piles.prefetch_ranking(self, key: u64) {
  @long_rankings.prefetch(if is_long(key) { place_of(key) } else { 0 })
}

// Returns the key of the ranking at a place in the side array, whether it's long or short.
inline fn Piles.key_at(self, place: Int) -> u64 {
  words = @ranking_at(place)
  if words.size == 1 { return words[0] }
  if place > place_mask { panic("the long rankings take more than 512 GB") }
  var hash = u64(0)
  for word in words { hash = mix(hash ^ word) }
  long_flag | (hash & ~place_mask) | u64(place)
}

inline fn is_long(key: u64) -> Bool { key & long_flag != 0 }

inline fn place_of(key: u64) -> Int { Int(key & place_mask) }

// Returns the slot where the search for a key begins.
inline fn home(slots: [Slot], key: u64) -> Int {
  Int(mix(if is_long(key) { key & ~place_mask } else { key }) & u64(slots.size - 1))
}

inline fn following(slots: [Slot], at: Int) -> Int { (at + 1) & (slots.size - 1) }

// Every bit of the word affects both ends of the result. The factor is 2^64 over the golden ratio.
inline fn mix(word: u64) -> u64 {
  factor = u64(0x9e37_79b9_7f4a_7c15)
  (word *% factor) ^ word.mul_high(factor)
}
