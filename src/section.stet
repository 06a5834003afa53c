// One candidate's section of the table: a flat hash table of the piles that have that candidate
// first.
part slots, striking, proofs/counts, proofs/probing

import masks
import cpu/simd512
import ./bundle { Packet, are_short, ballots_in, count_bits, count_mask }
import ./ranking { Candidate, Packing }

// A percentage. The least keeps the time for growing in proportion to the piles, and the most
// limits what a wrong forecast wastes.
const least_growth = 120
const most_growth = 400
pub const usual_growth = 150
pub type Growth = Int where least_growth <= it <= most_growth

// Forecasts that piles will go on being found as they have been, in an input that's partly read.
pub fn growth_to_end(bytes_read: Size, size: Size) -> Growth {
  require bytes_read > 0

  (100 * size / bytes_read).clamp(least_growth, most_growth)
}

pub type Section {
  packing: Packing,
  candidate: Candidate,
  slots: List<u64>,
  used: Size = 0,              // how many slots have a pile
  displaced: List<Size> = [],  // the slots whose piles aren't in their home buckets
  long_rankings: List<u64> = [],

  // The pile with no later preference, whose key would be that of a vacant slot.
  alone: Size = 0,

  // Most piles are small. When a slot's count overflows, all but one of its ballots move here,
  // under their whole ranking. So no pile is only here, even once it has lost its later
  // preferences.
  overflow: Map<List<u64>, Size> = Map(),
}
  // No short ranking has two slots, and a search finds the one that it has.
  claim is_in_order(@slots, @displaced)

// How many ballots have a short ranking, which is given by its later preferences.
pub spec fn Section.ballots_with(self, later: u64) -> Int {
  (if later == ranking.empty { @alone } else { 0 })
    + ballots_in(@slots, later)
    + (@overflow.get([@whole(later)]) else 0)
}

// Whether these could be the later preferences of a short ranking in this section.
pub spec fn Section.is_later(self, later: u64) -> Bool {
  @packing.fits(@candidate) and later < 1 << 56 and later < 1 << (63 - @packing.width)
}

spec fn Section.whole(self, later: u64) -> u64 { u64(@candidate + 1) | (later <<% @packing.width) }

pub fn Section.new(packing: Packing, candidate: Candidate) -> Section {
  Section { packing, candidate, slots: List.filled(block_slots, vacant) }
}

pub fn Section.pile_count(self) -> Int { @used + Int(@alone > 0) }

pub fn Section.block_count(self) -> Int { @slots.size / block_slots }

pub simd fn Section.ballots(self) -> Int {
  var total = @alone
  for slot in @slots { total += Int(slot & count_mask) }
  for _, ballots in @overflow { total += ballots }
  total
}

// Passes on the later preferences and the ballots of the short piles in some of the blocks. A large
// pile comes in two parts, one of them with block 0.
pub inline fn Section.each_short(self, from_block: Size, to_block: Size, f: fn(u64, Size)) {
  for number in from_block..to_block {
    block = @slots.chunk(number, block_slots)
    each_bit(short_slots(block), k => f(block[k] >> count_bits, count_of(block[k])))
  }

  if from_block > 0 { return }
  if @alone > 0 { f(ranking.empty, @alone) }
  for words, ballots in @overflow {
    if words.size == 1 { f(@packing.after_first(words[0]), ballots) }
  }
}

// Does the same with the whole rankings of the long piles.
pub inline fn Section.each_long(self, from_block: Size, to_block: Size, f: fn([u64], Size)) {
  for number in from_block..to_block {
    block = @slots.chunk(number, block_slots)
    longs = long_slots(block)
    each_bit(longs, k => @long_rankings.prefetch(place_of(block[k])))
    each_bit(longs, k => f(@ranking_at(place_of(block[k])), count_of(block[k])))
  }

  if from_block > 0 { return }
  for words, ballots in @overflow {
    if words.size > 1 { f(words, ballots) }
  }
}

// If the table has to grow, it makes room for that percentage of the piles that it then has.
pub fn Section.add(edit self, packet: Packet, growth: Growth = usual_growth) {
  // Each short ranking gains just the ballots that the packet has for it.
  claim if packet.long.is_empty() and are_short(packet.small) {
    every later: u64 {
      if @is_later(later) {
        @ballots_with(later) == (old self).ballots_with(later) + packet.ballots_with(later)
      }
    }
  }

  @reserve(packet.pile_count(), growth)

  // The table isn't in this core's cache, so the buckets are all fetched before they're needed.
  for pile in packet.small { @prefetch(short_hash(pile >> count_bits)) }
  var small = copy packet.small
  @merge_all_short(edit small)
  @add_large_and_long(packet)
}

simd fn Section.add_large_and_long(edit self, packet: Packet) {
  claim if packet.long.is_empty() { @has_gained_large(old self, packet.large) }

  simd512.enable()
  for i, pile in packet.large {
    invariant @has_gained_large(old self, packet.large[..i])

    @merge_short(pile.later, pile.ballots)
  }

  // A long ranking is put at the end of the side array, and stays if it's new.
  for pile in packet.long { @prefetch(pile.hash) }
  for pile in packet.long {
    place = @long_rankings.size
    for word in ranking.leading(packet.long_rankings[pile.place..]) { @long_rankings.push(word) }
    if not @merge_long(pile.hash, place, pile.ballots) { @long_rankings.truncate(place) }
  }
}

// Most piles are settled in their home buckets by a tight loop, which leaves the rest to the
// general code.
simd fn Section.merge_all_short(edit self, edit piles: [u64]) {
  claim if are_short(old piles) { @has_gained(old self, old piles) }

  simd512.enable()
  (new, left) = merge_at_home(edit @slots, edit piles)
  @used += new
  spec settled = self
  for i, pile in piles[..left] {
    invariant if are_short(old piles) { @has_gained(settled, piles[..i]) }

    @merge_short(pile >> count_bits, count_of(pile))
  }
}

simd fn Section.merge_all_long(edit self, edit piles: [u64]) {
  claim if piles.is_empty() { @has_gained(old self, []) }

  simd512.enable()
  left = settle_at_home(edit @slots, @long_rankings, edit piles)
  @used += piles.size - left
  for pile in piles[..left] {
    _ = @merge_long(ranking.hash_at(@long_rankings, place_of(pile)), place_of(pile), count_of(pile))
  }
}

// Adds ballots to the pile with these later preferences, and gives it a slot if it's new.
inline fn Section.merge_short(edit self, later: u64, ballots: Size) {
  proved require later < 1 << 57
  claim if later < 1 << 56 { @has_gained_one(old self, later, ballots) }

  if later == ranking.empty {
    @alone += ballots
    return
  }

  key = later <<% count_bits
  probe = search(
    @slots,
    short_hash(later),
    bucket => lanes_where(bucket, slot => slot & ~count_mask == key),
  )
  proof keys_in_place(later)
  prove may_put(@slots, probe, later) by {
    spec start = home_in(@slots.size, short_hash(later))
    if probe.is_new {
      prove every at, slot in @slots {
        if bucket_of(at) == bucket_of(probe.at)
            or is_between(start, bucket_of(probe.at), bucket_of(at)) {
          key_of(slot) != later
        }
      }

      // The search passed no such pile, and there can't be one beyond the vacant slot.
      if is_short_key(later) { absent(@slots, @displaced, later, probe.at) }
    }
  }

  prove key_of(@slots[probe.at] | key) == later
  @count_in(probe, @slots[probe.at] | key, ballots)
}

// Does the same for a ranking in the side array, and returns whether it was new.
inline fn Section.merge_long(edit self, hash: u64, place: Size, ballots: Size) -> Bool {
  if place >= 1 << place_bits { panic("the long rankings take more than 512 GB") }
  tag = tag_of(hash)
  probe = search(@slots, hash, bucket => {
    var same: Lanes = 0
    each_bit(lanes_where(bucket, slot => slot & tag_mask == tag), k => {
      if @ranking_at(place_of(bucket[k])) == @ranking_at(place) { same = u64(1) << k }
    })

    same
  })

  slot = if probe.is_new { tag | (u64(place) << count_bits) } else { @slots[probe.at] }
  @count_in(probe, slot, ballots)
  probe.is_new
}

// Adds ballots to the count in `slot`, and puts it where the search ended.
inline fn Section.count_in(edit self, probe: Probe, slot: u64, ballots: Size) {
  proved require may_put(@slots, probe, key_of(slot))
  proved require count_of(slot) == count_of(@slots[probe.at])
  claim if key_of(slot) < 1 << 56 { @has_gained_one(old self, key_of(slot), ballots) }

  total = count_of(slot) + ballots
  proof recounting(@slots, probe.at, slot, if total <= count_mask { u64(total) } else { 1 })
  if total <= count_mask {
    @put(probe, (slot & ~count_mask) | u64(total))
  } else {
    @put(probe, (slot & ~count_mask) | 1)
    @add_overflow(slot, total - 1)
  }
}

inline fn Section.put(edit self, probe: Probe, slot: u64) {
  proved require may_put(@slots, probe, key_of(slot))
  proved require slot != vacant or @slots[probe.at] == vacant
  claim @slots == (old @slots).with_item_at(probe.at, slot)

  proof putting(@slots, @displaced, probe, slot)
  @slots[probe.at] = slot
  @used += Int(probe.is_new)
  if probe.is_away and probe.is_new { @displaced.push(probe.at) }
}

fn Section.add_overflow(edit self, slot: u64, ballots: Size) {
  claim if key_of(slot) < 1 << 56 { @has_gained_one(old self, key_of(slot), ballots) }

  if is_long(slot) {
    @overflow.get_or_insert(ranking.leading(@long_rankings[place_of(slot)..]), 0) += ballots
  } else {
    words = [@packing.with_first(@candidate, slot >> count_bits)]
    prove words[0] == @whole(key_of(slot))
    prove every later: u64 {
      if @is_later(later) { (@whole(later) == words[0]) == (later == key_of(slot)) }
    } by {
      same_whole(@packing.width, u64(@candidate + 1), later, key_of(slot))
    }

    @overflow.get_or_insert(words[..], 0) += ballots
  }
}

// Keeps a sixth of the slots vacant, even if all of these piles are new.
pub inline fn Section.reserve(edit self, more: Size, growth: Growth = least_growth) {
  if 6 * (@used + more) <= 5 * @slots.size { return }
  @resize(6 * (@used + more) * growth / (5 * 100) + 1)
  @long_rankings.reserve(@long_rankings.size * (growth - 100) / 100)
}

simd fn Section.resize(edit self, slot_count: Size) {
  claim has_same_short(@slots, old @slots)

  simd512.enable()
  spec was_displaced = @displaced
  before = replace(edit @slots, List.filled(max(slot_count, 1).round_up(block_slots), vacant))
  @used = 0
  @displaced.clear()
  prove is_in_order(before, was_displaced)
  for number in 0..before.size / block_slots {
    invariant is_in_order(@slots, @displaced) and has_none_of(@slots, before, number * block_slots)

    block = before.chunk(number, block_slots)
    var shorts = short_slots(block)
    spec var done = 0
    while shorts != 0 {
      invariant 0 <= done <= block_slots and is_in_order(@slots, @displaced)
      invariant has_none_of(@slots, before, number * block_slots + done)
      invariant has_same_short(@slots, before[..number * block_slots + done])
      invariant every k in 0..block_slots {
        has_bit(shorts, k) == (k >= done and Int.wrap(block[k]) > 0)
      }

      k = masks.first_set_bit(shorts)
      prove block[k] == before[number * block_slots + k]
      proof skipping(before, number * block_slots + done, number * block_slots + k)
      @settle(short_hash(block[k] >> count_bits), block[k])
      shorts = masks.clear_first_set_bit(shorts)
      spec done = k + 1
    }

    proof skipping(before, number * block_slots + done, (number + 1) * block_slots)
    var longs = long_slots(block)
    while longs != 0 {
      invariant every k in 0..block_slots {
        if has_bit(longs, k) { Int.wrap(block[k]) < 0 }
      }

      slot = block[masks.first_set_bit(longs)]
      @settle(ranking.hash_at(@long_rankings, place_of(slot)), slot)
      longs = masks.clear_first_set_bit(longs)
    }
  }
}

// Gives a slot to a pile whose ranking isn't in the table.
inline fn Section.settle(edit self, hash: u64, slot: u64) {
  proved require if is_short_key(key_of(slot)) {
    hash == short_hash(key_of(slot)) and not has_key(@slots, key_of(slot))
  }

  claim @slots.size == (old @slots).size
  claim every later: u64 {
    ballots_in(@slots, later)
      == ballots_in(old @slots, later) + if key_of(slot) == later { count_of(slot) } else { 0 }
  }

  claim every at, each in @slots { each == slot or each == (old @slots)[at] }

  @put(search(@slots, hash, _ => 0), slot)
}

inline fn Section.prefetch(self, hash: u64) { @slots.prefetch(home(@slots, hash)) }

inline fn Section.ranking_at(self, place: Int) -> [u64] { ranking.leading(@long_rankings[place..]) }
