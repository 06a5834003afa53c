// One candidate's section of the table: a flat hash table of the piles that have that candidate
// first.
//
// A slot is one word, with a pile's key above its count. The key of a short ranking is its later
// preferences. That of a long one is a set bit, part of its hash, and its place in a side array.
//
// A search compares a bucket of eight slots at once, and goes on to the next only if it's full. So
// a pile is either in its home bucket, or is displaced and has only full buckets from its home to
// it.
import hint
import masks
import cpu/simd512
import ./bundle { Packet }
import ./ranking { Candidate, Packing }

const count_bits = 7
const count_mask: u64 = (1 << count_bits) - 1
const place_bits = 36
const place_mask: u64 = ((1 << place_bits) - 1) << count_bits
const long_flag: u64 = 1 << 63
const vacant: u64 = 0

const bucket_slots = 8

// A sweep tests this many slots at once, so the number of slots is a multiple of it.
pub const block_slots = 64

// A large table isn't in the cache, so loops start fetching what they'll need this many items
// later.
const prefetch_distance = 16

// A percentage. The least keeps the time for growing in proportion to the piles, and the most
// limits what a wrong forecast wastes.
const least_growth = 120
const most_growth = 400
pub const usual_growth = 150
pub type Growth = Int where least_growth <= it <= most_growth

// Forecasts that piles will go on being found as they have been, in an input that's partly read.
pub fn growth_to_end(bytes_read: Size, size: Size) -> Growth {
  require bytes_read > 0

  (100 * size / bytes_read).clamp(least_growth, most_growth)
}

pub type Section {
  packing: Packing,
  candidate: Candidate,
  slots: List<u64>,
  used: Size = 0,  // how many slots have a pile
  displaced: List<Size> = [],
  long_rankings: List<u64> = [],

  // The pile with no later preference, whose key would be that of a vacant slot.
  alone: Size = 0,

  // Most piles are small. When a slot's count overflows, all but one of its ballots move here,
  // under their whole ranking. So no pile is only here, even once it has lost its later
  // preferences.
  surplus: Map<List<u64>, Size> = Map(),
}

pub fn Section.new(packing: Packing, candidate: Candidate) -> Section {
  Section { packing, candidate, slots: List.filled(block_slots, vacant) }
}

pub fn Section.pile_count(self) -> Int { @used + Int(@alone > 0) }

pub fn Section.block_count(self) -> Int { @slots.size / block_slots }

pub simd fn Section.ballots(self) -> Int {
  var total = @alone
  for slot in @slots { total += Int(slot & count_mask) }
  for _, ballots in @surplus { total += ballots }
  total
}

// Passes on the later preferences and the ballots of the short piles in some of the blocks. A large
// pile comes in two parts, one of them with block 0.
pub inline fn Section.each_short(self, from_block: Size, to_block: Size, f: fn(u64, Size)) {
  for number in from_block..to_block {
    block = @slots.chunk(number, block_slots)
    each_bit(short_slots(block), k => f(block[k] >> count_bits, count_of(block[k])))
  }

  if from_block > 0 { return }
  if @alone > 0 { f(ranking.empty, @alone) }
  for words, ballots in @surplus {
    if words.size == 1 { f(@packing.after_first(words[0]), ballots) }
  }
}

// Does the same with the whole rankings of the long piles.
pub inline fn Section.each_long(self, from_block: Size, to_block: Size, f: fn([u64], Size)) {
  for number in from_block..to_block {
    block = @slots.chunk(number, block_slots)
    each_bit(long_slots(block), k => f(@ranking_at(place_of(block[k])), count_of(block[k])))
  }

  if from_block > 0 { return }
  for words, ballots in @surplus {
    if words.size > 1 { f(words, ballots) }
  }
}

inline fn short_slots(block: [u64]) -> u64 {
  require block.size == block_slots

  masks.bitmask_x64(k => Int.wrap(block[k]) > 0)
}

inline fn long_slots(block: [u64]) -> u64 {
  require block.size == block_slots

  masks.bitmask_x64(k => is_long(block[k]))
}

inline fn each_bit(mask: u64, f: fn(masks.Lane64)) {
  var rest = mask
  while rest != 0 {
    f(masks.first_set_bit(rest))
    rest = masks.clear_first_set_bit(rest)
  }
}

// If the table has to grow, it makes room for that percentage of the piles that it then has.
pub simd fn Section.add(edit self, packet: Packet, growth: Growth = usual_growth) {
  simd512.enable()
  @reserve(packet.short.size + packet.long.size, growth)
  for i, pile in packet.short {
    if packet.short.get(i + prefetch_distance) is some(next) { @prefetch(short_hash(next.later)) }
    @merge_short(pile.later, pile.ballots)
  }

  // A long ranking is put at the end of the side array, and stays if it's new.
  for i, pile in packet.long {
    if packet.long.get(i + prefetch_distance) is some(next) { @prefetch(next.hash) }
    place = @long_rankings.size
    for word in ranking.leading(packet.long_rankings[pile.place..]) { @long_rankings.push(word) }
    if not @merge_long(pile.hash, place, pile.ballots) { @long_rankings.truncate(place) }
  }
}

// Takes another candidate out of every ranking. The piles that had that candidate are rehashed, and
// merge with any whose remaining preferences agree.
pub simd fn Section.strike(edit self, leaver: Candidate) {
  simd512.enable()
  packing = @packing
  var short = List<u64>(), long = List<u64>()
  short.reserve(@used)

  // The gaps that are about to open would hide the displaced piles, so those are rehashed too.
  for at in replace(edit @displaced, []) {
    slot = replace(edit @slots[at], vacant)
    if is_long(slot) {
      _ = packing.strike(edit @long_rankings[place_of(slot)..], leaver)
      long.push(slot)
    } else {
      short.push(slot)
    }
  }

  for at in 0..@slots.size by block_slots {
    edit block = @slots[at..at + block_slots]
    longs = long_slots(block)
    ranks_leaver = masks.bitmask_x64(k => packing.has(block[k] >> count_bits, leaver))
    each_bit(ranks_leaver & ~longs, k => short.push(replace(edit block[k], vacant)))

    // A long ranking is edited where it is, since it can only get shorter.
    each_bit(longs, k => {
      if packing.strike(edit @long_rankings[place_of(block[k])..], leaver) {
        long.push(replace(edit block[k], vacant))
      }
    })
  }

  @used -= short.size + long.size
  @strike_from_surplus(leaver)
  for edit slot in short {
    slot = (packing.without(slot >> count_bits, leaver) <<% count_bits) | (slot & count_mask)
  }

  for slot in short { @merge_short(slot >> count_bits, count_of(slot)) }
  for slot in long {
    words = @ranking_at(place_of(slot))
    if words.size == 1 {
      @merge_short(packing.after_first(words[0]), count_of(slot))
    } else {
      _ = @merge_long(ranking.hash(words), place_of(slot), count_of(slot))
    }
  }

  // A sweep visits every slot, so the table shrinks as its piles merge.
  if @used < @slots.size / 8 and @slots.size > block_slots { @resize(2 * @used) }
}

fn Section.strike_from_surplus(edit self, leaver: Candidate) {
  var words = List<u64>()
  for before, ballots in replace(edit @surplus, Map()) {
    words.clear()
    words.extend(before)
    _ = @packing.strike(edit words, leaver)
    @surplus.get_or_insert(ranking.leading(words), 0) += ballots
  }
}

// Adds ballots to the pile with these later preferences, and gives it a slot if it's new.
inline fn Section.merge_short(edit self, later: u64, ballots: Size) {
  if later == ranking.empty {
    @alone += ballots
    return
  }

  key = later <<% count_bits
  probe = search(
    @slots,
    short_hash(later),
    bucket => lanes_where(bucket, slot => slot & ~count_mask == key),
  )
  @count_in(probe, @slots[probe.at] | key, ballots)
}

// Does the same for a ranking in the side array, and returns whether it was new.
inline fn Section.merge_long(edit self, hash: u64, place: Size, ballots: Size) -> Bool {
  if place >= 1 << place_bits { panic("the long rankings take more than 512 GB") }
  tag = tag_of(hash)
  probe = search(@slots, hash, bucket => {
    var same = u64(0)
    each_bit(lanes_where(bucket, slot => slot & ~(place_mask | count_mask) == tag), k => {
      if @ranking_at(place_of(bucket[k])) == @ranking_at(place) { same = u64(1) << k }
    })

    same
  })

  @count_in(
    probe,
    if probe.is_new { tag | (u64(place) << count_bits) } else { @slots[probe.at] },
    ballots,
  )
  probe.is_new
}

data Probe { at: Size, is_new: Bool, is_away: Bool }

// Finds the slot that `matching` picks from its bucket, or else the vacant one where a new pile
// goes.
inline fn search(slots: [u64], hash: u64, matching: fn([u64]) -> u64) -> Probe {
  var at = home(slots, hash), is_away = false
  loop {
    bucket = slots[at..at + bucket_slots]
    found = matching(bucket) | (lanes_where(bucket, slot => slot == vacant) << bucket_slots)
    if found != 0 {
      lane = masks.first_set_bit(found)
      return Probe { at: at + lane % bucket_slots, is_new: lane >= bucket_slots, is_away }
    }

    at = if at + bucket_slots == slots.size { 0 } else { at + bucket_slots }
    is_away = true
  }
}

inline fn Section.count_in(edit self, probe: Probe, slot: u64, ballots: Size) {
  total = count_of(slot) + ballots
  if total <= count_mask {
    @put(probe, slot +% u64(ballots))
  } else {
    @put(probe, (slot & ~count_mask) | 1)
    @add_surplus(slot, total - 1)
  }
}

inline fn Section.put(edit self, probe: Probe, slot: u64) {
  @slots[probe.at] = slot
  @used += Int(probe.is_new)
  if probe.is_away and probe.is_new { @displaced.push(probe.at) }
}

fn Section.add_surplus(edit self, slot: u64, ballots: Size) {
  hint.no_inline()
  if is_long(slot) {
    @surplus.get_or_insert(ranking.leading(@long_rankings[place_of(slot)..]), 0) += ballots
  } else {
    words = [@packing.with_first(@candidate, slot >> count_bits)]
    @surplus.get_or_insert(words[..], 0) += ballots
  }
}

// Keeps a sixth of the slots vacant, even if all of these piles are new.
inline fn Section.reserve(edit self, more: Size, growth: Growth) {
  if 6 * (@used + more) <= 5 * @slots.size { return }
  @resize(6 * (@used + more) * growth / (5 * 100) + 1)
  @long_rankings.reserve(@long_rankings.size * (growth - 100) / 100)
}

simd fn Section.resize(edit self, slot_count: Size) {
  hint.no_inline()
  simd512.enable()
  before = replace(edit @slots, List.filled(max(slot_count, 1).round_up(block_slots), vacant))
  @used = 0
  @displaced.clear()
  for from in 0..before.size by block_slots {
    block = before[from..from + block_slots]
    each_bit(short_slots(block), k => @settle(short_hash(block[k] >> count_bits), block[k]))
    each_bit(
      long_slots(block),
      k => @settle(ranking.hash(@ranking_at(place_of(block[k]))), block[k]),
    )
  }
}

// Gives a slot to a pile whose ranking isn't in the table.
inline fn Section.settle(edit self, hash: u64, slot: u64) {
  @put(search(@slots, hash, _ => 0), slot)
}

inline fn Section.prefetch(self, hash: u64) {
  at = home(@slots, hash)
  @slots.prefetch(at)
  @slots.prefetch(at + bucket_slots - 1)
}

inline fn Section.ranking_at(self, place: Int) -> [u64] { ranking.leading(@long_rankings[place..]) }

// Returns the first slot of the bucket where a search begins.
inline fn home(slots: [u64], hash: u64) -> Int {
  Int(hash.mul_high(u64(slots.size))) & ~(bucket_slots - 1)
}

inline fn short_hash(later: u64) -> u64 { ranking.mix(later) }

inline fn lanes_where(bucket: [u64], test: fn(u64) -> Bool) -> u64 {
  require bucket.size == bucket_slots

  var lanes = u8(0)
  for k in 0..bucket_slots {
    lanes |= if test(bucket[k]) { u8(1) << k } else { 0 }
  }

  u64(lanes)
}

inline fn is_long(slot: u64) -> Bool { slot & long_flag != 0 }

// Returns the part of a long ranking's key that's the same wherever the ranking is kept.
inline fn tag_of(hash: u64) -> u64 { long_flag | (hash <<% (place_bits + count_bits)) }

inline fn place_of(slot: u64) -> Size { Int((slot & place_mask) >> count_bits) }

inline fn count_of(slot: u64) -> Size { Int(slot & count_mask) }
