// The slots of a section, and how they're searched.
//
// A slot is one word, with a pile's key above its count. The key of a short ranking is its later
// preferences. That of a long one is a set bit, part of its hash, and its place in a side array.
//
// A search compares a bucket of eight slots at once, and goes on to the next only if it's full. So
// a pile is either in its home bucket, or is displaced and has only full buckets from its home to
// it.
part of section

const place_bits = 36
const place_mask: u64 = ((1 << place_bits) - 1) << count_bits
const long_flag: u64 = 1 << 63
const tag_mask: u64 = ~(place_mask | count_mask)
const vacant: u64 = 0

const bucket_slots = 8

// A sweep tests this many slots at once, so the number of slots is a multiple of it.
pub const block_slots = 64

// Each short pile is in one slot, which a search would reach, and is listed if it's displaced. Of
// the long piles it says nothing.
spec fn is_in_order(slots: [u64], displaced: [Size]) -> Bool {
  is_whole_blocks(slots.size) and every at, slot in slots {
    if is_short_key(key_of(slot)) {
      start = home_in(slots.size, short_hash(key_of(slot)))
      is_full_between(slots, start, bucket_of(at))
        and (start == bucket_of(at) or displaced.has(at))
        and every other in 0..slots.size { other == at or key_of(slots[other]) != key_of(slot) }
    }
  }
}

spec fn key_of(slot: u64) -> u64 { slot >> count_bits }

spec fn is_short_key(key: u64) -> Bool { 0 < key < 1 << 56 }

inline fn is_long(slot: u64) -> Bool { slot & long_flag != 0 }

// Returns the part of a long ranking's key that's the same wherever the ranking is kept.
inline fn tag_of(hash: u64) -> u64 { long_flag | (hash <<% (place_bits + count_bits)) }

inline fn place_of(slot: u64) -> Size { Int((slot & place_mask) >> count_bits) }

inline fn count_of(slot: u64) -> Size { Int(slot & count_mask) }

// Returns the first slot of the bucket where a search begins.
inline fn home(slots: [u64], hash: u64) -> Int {
  claim result == home_in(slots.size, hash)

  Int(hash.mul_high(u64(slots.size))) & ~(bucket_slots - 1)
}

inline fn short_hash(later: u64) -> u64 { ranking.mix(later) }

// A bit for each slot of a bucket.
type Lanes = u64 where it < 1 << bucket_slots

data Probe { at: Size, is_new: Bool, is_away: Bool }

// Finds the slot that `matching` picks from its bucket, or else the vacant one where a new pile
// goes.
inline fn search(slots: [u64], hash: u64, matching: fn([u64]) -> Lanes) -> Probe {
  proved require is_whole_blocks(slots.size)
  spec last = bucket_of(result.at)
  claim is_reached(slots, hash, result)
  claim if result.is_new {
    slots[result.at] == vacant and matching(slots[last..last + bucket_slots]) == 0
  } else {
    has_bit(matching(slots[last..last + bucket_slots]), result.at - last)
  }

  claim every from in 0..slots.size {
    if from % bucket_slots == 0 and is_between(home_in(slots.size, hash), last, from) {
      matching(slots[from..from + bucket_slots]) == 0
    }
  }

  var at = home(slots, hash), is_away = false
  loop {
    invariant 0 <= at < slots.size and at % bucket_slots == 0
    invariant is_full_between(slots, home_in(slots.size, hash), at)
    invariant every from in 0..slots.size {
      if from % bucket_slots == 0 and is_between(home_in(slots.size, hash), at, from) {
        matching(slots[from..from + bucket_slots]) == 0
      }
    }

    bucket = slots[at..at + bucket_slots]
    found = matching(bucket) | (lanes_where(bucket, slot => slot == vacant) << bucket_slots)
    proof first_lane(matching(bucket), lanes_where(bucket, slot => slot == vacant))
    if found != 0 {
      lane = masks.first_set_bit(found)
      return Probe { at: at + lane % bucket_slots, is_new: lane >= bucket_slots, is_away }
    }

    at = if at + bucket_slots == slots.size { 0 } else { at + bucket_slots }
    is_away = true
  }
}

// Returns how many of the short piles were new, and how many it has left at the front of the list.
simd fn merge_at_home(edit slots: [u64], edit piles: [u64]) -> (Int, Int) {
  claim 0 <= result.1 <= piles.size and if are_short(old piles) { are_short(piles) }
  claim every later: u64 {
    ballots_in(slots, later) + ballots_in(piles[..result.1], later)
      == ballots_in(old slots, later) + ballots_in(old piles, later)
  }

  claim every displaced: List<Size> {
    if is_in_order(old slots, displaced) { is_in_order(slots, displaced) }
  }

  simd512.enable()
  var new = 0, left = 0
  for i in 0..piles.size {
    invariant 0 <= left <= i and if are_short(old piles) { are_short(piles) }
    invariant every j in i..piles.size { piles[j] == (old piles)[j] }
    invariant every later: u64 {
      ballots_in(slots, later) + ballots_in(piles[..left], later)
        == ballots_in(old slots, later) + ballots_in((old piles)[..i], later)
    }

    invariant every displaced: List<Size> {
      if is_in_order(old slots, displaced) { is_in_order(slots, displaced) }
    }

    pile = piles[i]
    key = pile & ~count_mask
    at = home(slots, short_hash(pile >> count_bits))
    spec before = slots
    edit bucket = slots[at..at + bucket_slots]
    same = lanes_where(bucket, slot => slot & ~count_mask == key)
    room = lanes_where(bucket, slot => slot == vacant)
    found = same | (room << bucket_slots)
    lane = masks.first_set_bit(found)
    total = (bucket[lane % bucket_slots] & count_mask) + (pile & count_mask)
    if found != 0 and key != vacant and total <= count_mask {
      prove every displaced: List<Size> {
        if is_in_order(before, displaced) {
          is_in_order(before.with_item_at(at + lane % bucket_slots, key | total), displaced)
        }
      } by {
        merging_at_home(before, displaced, pile, at, same, room, total)
      }

      proof first_lane(same, room)
      proof adding_to_slot(before, at + lane % bucket_slots, pile)
      bucket[lane % bucket_slots] = key | total
      new += lane / bucket_slots
      prove slots == before.with_item_at(at + lane % bucket_slots, key | total)
    } else {
      piles[left] = pile
      left += 1
    }
  }

  (new, left)
}

// Gives slots to the long piles that are plainly new. Returns how many it has left at the front of
// the list.
simd fn settle_at_home(edit slots: [u64], long_rankings: [u64], edit piles: [u64]) -> Int {
  claim if piles.is_empty() { result == 0 and slots == old slots }
  claim every displaced: List<Size> {
    if is_in_order(old slots, displaced) { is_in_order(slots, displaced) }
  }

  simd512.enable()
  var left = 0
  for i in 0..piles.size {
    invariant every displaced: List<Size> {
      if is_in_order(old slots, displaced) { is_in_order(slots, displaced) }
    }

    pile = piles[i]
    hash = ranking.hash_at(long_rankings, place_of(pile))
    at = home(slots, hash)
    edit bucket = slots[at..at + bucket_slots]
    room = lanes_where(bucket, slot => slot == vacant)
    if room != 0 and lanes_where(bucket, slot => slot & tag_mask == tag_of(hash)) == 0 {
      bucket[masks.first_set_bit(room)] = tag_of(hash) | (pile & ~tag_mask)
    } else {
      piles[left] = pile
      left += 1
    }
  }

  left
}

// Each of these returns a bit for each slot of a block, or of a bucket.
inline fn short_slots(block: [u64]) -> u64 {
  require block.size == block_slots

  slots_where(block, slot => Int.wrap(slot) > 0)
}

inline fn long_slots(block: [u64]) -> u64 {
  require block.size == block_slots

  slots_where(block, slot => Int.wrap(slot) < 0)
}

inline fn slots_where(block: [u64], test: fn(u64) -> Bool) -> u64 {
  require block.size == block_slots
  claim every k in 0..block_slots { has_bit(result, k) == test(block[k]) }

  var mask = u64(0)
  for at in 0..block_slots by bucket_slots {
    invariant every k in 0..block_slots { has_bit(mask, k) == (k < at and test(block[k])) }

    mask |= lanes_where(block[at..at + bucket_slots], test) <<% at
  }

  mask
}

inline fn lanes_where(bucket: [u64], test: fn(u64) -> Bool) -> Lanes {
  require bucket.size == bucket_slots
  claim every k in 0..bucket_slots { has_bit(result, k) == test(bucket[k]) }

  var lanes = u8(0)
  for k in 0..bucket_slots {
    lanes |= if test(bucket[k]) { u8(1) << k } else { 0 }
  }

  u64(lanes)
}

inline fn each_bit(mask: u64, f: fn(masks.Lane64)) {
  var rest = mask
  while rest != 0 {
    f(masks.first_set_bit(rest))
    rest = masks.clear_first_set_bit(rest)
  }
}
