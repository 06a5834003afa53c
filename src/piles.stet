// A flat hash table of piles.
//
// A ranking that fits in one word is its slot's key, so finding its pile usually reads one cache
// line. A longer one is kept in a side array. The table uses linear probing, and at least half of
// its slots are empty.
import ./bundle { Bundle, Pile, is_long, mix, place_of, ranking_of, without_place }
import ./ranking { Candidate, Packing }

const min_slots = 8

// A large table isn't in the cache, so loops start fetching what they'll need this many items
// later.
const prefetch_distance = 32

const vacant = Pile { key: ranking.empty, ballots: 0 }

pub type Piles {
  pub readonly candidate_count: Size,
  pub readonly size: Size,
  pub readonly added: Size,  // how many ballots were ever added
  packing: Packing,
  slots: List<Pile>,  // its size is a power of two
  long_rankings: List<u64>,
}

// Where a candidate's ballots went: to each of the others, or out of the count.
pub data Transfers { received: List<Size>, exhausted: Size }

pub fn Piles.new(candidate_count: Size) -> Piles {
  require candidate_count > 0

  Piles {
    candidate_count,
    size: 0,
    added: 0,
    packing: Packing.new(candidate_count),
    slots: List.filled(min_slots, vacant),
    long_rankings: [],
  }
}

pub fn Piles.add(edit self, more: Bundle) {
  @added += more.ballots
  for pile in more.short {
    @merge(pile)
    @grow()
  }

  // A long ranking is put at the end of the side array, and stays if it's new.
  for pile in more.long {
    place = @long_rankings.size
    @long_rankings.extend(ranking_of(more.long_rankings, pile.key))
    is_new = @merge(Pile { ..pile, key: bundle.with_place(pile.key, place) })
    if not is_new { @long_rankings.truncate(place) }
    @grow()
  }
}

// Returns how many ballots have each candidate first.
pub fn Piles.first_preferences(self) -> List<Size> {
  var votes = List<Size>.filled(@candidate_count, 0)
  for slot in @slots {
    if @first_preference(slot.key) is some(candidate) { votes[candidate] += slot.ballots }
  }

  votes
}

// Takes a candidate out of every ranking. The piles that had the candidate are rehashed, and merge
// with any whose remaining preferences agree. A pile with no preferences left is dropped.
pub fn Piles.strike(edit self, candidate: Candidate) -> Transfers {
  require candidate < @candidate_count

  var transfers = Transfers { received: List.filled(@candidate_count, 0), exhausted: 0 }
  var affected = List<Pile>()

  // The sweep begins at a vacant slot, so it meets each run of full slots from the run's start.
  var at = @slots.find(vacant) else panic("the table is never full"), run_has_gap = false
  for _ in 1..@slots.size {
    at = following(@slots, at)
    @prefetch_ranking(@slots[(at + prefetch_distance) & (@slots.size - 1)].key)
    slot = @slots[at]
    if slot.key == ranking.empty {
      run_has_gap = false
      continue
    }

    was_first = @first_preference(slot.key) == candidate
    if @strike_from(slot.key, candidate) is some(key) {
      @slots[at] = vacant
      @size -= 1
      run_has_gap = true
      if was_first { transfers.add(@first_preference(key), slot.ballots) }
      if key != ranking.empty { affected.push(Pile { key, ballots: slot.ballots }) }
    } else if run_has_gap {
      // A search would stop at the gap, so this pile moves as near to its home as it can.
      @slots[at] = vacant
      settle(edit @slots, slot)
    }
  }

  for i, pile in affected {
    if affected.get(i + prefetch_distance) is some(later) {
      @slots.prefetch(home(@slots, later.key))
    }

    @merge(pile)
  }

  @shrink()
  transfers
}

// Returns the key of the ranking without the candidate, or none if the candidate wasn't in it. A
// long ranking is edited where it is, since it can only get shorter.
inline fn Piles.strike_from(edit self, key: u64, candidate: Candidate) -> u64? {
  if not is_long(key) { return @packing.without(key, candidate) }
  place = place_of(key)
  if not @packing.strike(edit @long_rankings[place..], candidate) { return none }
  bundle.key_at(@long_rankings, place)
}

inline fn Transfers.add(edit self, next_preference: Candidate?, ballots: Size) {
  if next_preference is some(next) { @received[next] += ballots } else { @exhausted += ballots }
}

inline fn Piles.first_preference(self, key: u64) -> Candidate? {
  @packing.first(if is_long(key) { @long_rankings[place_of(key)] } else { key })
}

// Adds a pile to the one with the same ranking, or else gives it a slot and returns true.
inline fn Piles.merge(edit self, pile: Pile) -> ignorable Bool {
  var at = home(@slots, pile.key)
  while @slots[at].key != ranking.empty {
    if @is_same_ranking(@slots[at].key, pile.key) {
      @slots[at].ballots += pile.ballots
      return false
    }

    at = following(@slots, at)
  }

  @slots[at] = pile
  @size += 1
  true
}

inline fn Piles.is_same_ranking(self, key: u64, other: u64) -> Bool {
  if not is_long(key) { return key == other }
  without_place(key) == without_place(other)
    and ranking_of(@long_rankings, key) == ranking_of(@long_rankings, other)
}

inline fn Piles.grow(edit self) {
  if @size > @slots.size / 2 { @resize(2 * @slots.size) }
}

// A sweep visits every slot, so the table shrinks as its piles merge.
fn Piles.shrink(edit self) {
  var slot_count = @slots.size
  while slot_count > min_slots and @size <= slot_count / 4 { slot_count /= 2 }
  if slot_count < @slots.size { @resize(slot_count) }
}

fn Piles.resize(edit self, slot_count: Size) {
  var slots = List.filled(slot_count, vacant)
  for slot in @slots {
    if slot.key != ranking.empty { settle(edit slots, slot) }
  }

  @slots = slots
}

// Gives a slot to a pile whose ranking isn't in the table.
inline fn settle(edit slots: [Pile], pile: Pile) {
  var at = home(slots, pile.key)
  while slots[at].key != ranking.empty { at = following(slots, at) }
  slots[at] = pile
}

inline fn Piles.prefetch_ranking(self, key: u64) {
  @long_rankings.prefetch(if is_long(key) { place_of(key) } else { 0 })
}

// Returns the slot where the search for a key begins.
inline fn home(slots: [Pile], key: u64) -> Int {
  Int(mix(if is_long(key) { without_place(key) } else { key }) & u64(slots.size - 1))
}

inline fn following(slots: [Pile], at: Int) -> Int { (at + 1) & (slots.size - 1) }
