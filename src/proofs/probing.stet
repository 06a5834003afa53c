// Why a search finds a short pile, and so why no short ranking has two slots.
part of section

spec fn is_whole_blocks(size: Int) -> Bool { size > 0 and size % block_slots == 0 }

spec fn bucket_of(at: Int) -> Int { at - at % bucket_slots }

spec fn home_in(size: Int, hash: u64) -> Int {
  opaque

  claim result >= 0 and result % bucket_slots == 0 and (size <= 0 or result < size)

  if size <= 0 { 0 } else { bucket_of(Int(hash) * size / (1 << 64)) }
}

// A search goes on from the table's last bucket to its first.
spec fn is_between(from: Int, to: Int, at: Int) -> Bool {
  if from <= to { from <= at < to } else { from <= at or at < to }
}

spec fn is_full_between(slots: [u64], from: Int, to: Int) -> Bool {
  every at, slot in slots { slot != vacant or not is_between(from, to, at) }
}

spec fn has_key(slots: [u64], key: u64) -> Bool {
  key != 0 and any slot in slots { key_of(slot) == key }
}

// Whether a search for a hash would get as far as a probe's slot.
spec fn is_reached(slots: [u64], hash: u64, probe: Probe) -> Bool {
  start = home_in(slots.size, hash)
  probe.at < slots.size
    and is_full_between(slots, start, bucket_of(probe.at))
    and (probe.is_away or start == bucket_of(probe.at))
}

// A slot keeps its key. A vacant one can be given a long pile, or a short one that has no slot.
spec fn may_put(slots: [u64], probe: Probe, key: u64) -> Bool {
  if probe.at >= slots.size { return false }
  if not probe.is_new { return key_of(slots[probe.at]) == key }
  slots[probe.at] == vacant
    and if is_short_key(key) {
      not has_key(slots, key) and is_reached(slots, short_hash(key), probe)
    }
}

proof fn putting(slots: [u64], displaced: [Size], probe: Probe, slot: u64) {
  require is_in_order(slots, displaced), may_put(slots, probe, key_of(slot))
  require slot != vacant or slots[probe.at] == vacant
  claim is_in_order(
    slots.with_item_at(probe.at, slot),
    if probe.is_away and probe.is_new { displaced + [probe.at] } else { displaced },
  )
}

// A match comes before a vacant slot.
proof fn first_lane(same: Lanes, room: Lanes) {
  spec found = same | (room << bucket_slots)
  spec lane = masks.first_set_bit(found)
  claim (found == 0) == (same == 0 and room == 0)
  claim if same != 0 { lane < bucket_slots and has_bit(same, lane) }
  claim if same == 0 and room != 0 {
    bucket_slots <= lane < 2 * bucket_slots and has_bit(room, lane - bucket_slots)
  }
}

// A short pile can't be beyond a vacant slot, so if a search got to one first, there's no such
// pile.
proof fn absent(slots: [u64], displaced: [Size], key: u64, gap: Int) {
  spec start = home_in(slots.size, short_hash(key))

  require is_in_order(slots, displaced),
    is_short_key(key),
    0 <= gap < slots.size,
    slots[gap] == vacant
  require every at, slot in slots {
    if bucket_of(at) == bucket_of(gap) or is_between(start, bucket_of(gap), bucket_of(at)) {
      key_of(slot) != key
    }
  }

  claim not has_key(slots, key)

  prove every at, slot in slots { key_of(slot) != key } by {
    if key_of(slot) == key { prove not is_between(start, bucket_of(at), gap) }
  }
}

proof fn keys_in_place(key: u64) {
  require key < 1 << 57
  claim every slot: u64 {
    (slot & ~count_mask == key <<% count_bits) == (key_of(slot) == key)
  }
}

// Whether none of the short piles in `others`, from one place on, has a slot.
spec fn has_none_of(slots: [u64], others: [u64], from: Int) -> Bool {
  every at, other in others {
    if at >= from and is_short_key(key_of(other)) {
      every slot in slots { key_of(slot) != key_of(other) }
    }
  }
}

// What `merge_at_home` does with one pile.
proof fn merging_at_home(
  slots: [u64],
  displaced: [Size],
  pile: u64,
  start: Int,
  same: Lanes,
  room: Lanes,
  total: u64,
) {
  spec key = pile & ~count_mask
  spec lane = masks.first_set_bit(same | (room << bucket_slots))

  require is_in_order(slots, displaced), key != vacant, total <= count_mask
  require start == home_in(slots.size, short_hash(key_of(pile))), same | (room << bucket_slots) != 0
  require every k in 0..bucket_slots { has_bit(same, k) == (slots[start + k] & ~count_mask == key) }
  require every k in 0..bucket_slots { has_bit(room, k) == (slots[start + k] == vacant) }

  claim is_in_order(slots.with_item_at(start + lane % bucket_slots, key | total), displaced)

  spec probe = Probe {
    at: start + lane % bucket_slots,
    is_new: lane >= bucket_slots,
    is_away: false,
  }

  first_lane(same, room)
  keys_in_place(key_of(pile))
  prove key == key_of(pile) <<% count_bits and key_of(key | total) == key_of(pile)
  if probe.is_new and is_short_key(key_of(pile)) {
    prove every at in start..start + bucket_slots { key_of(slots[at]) != key_of(pile) }

    absent(slots, displaced, key_of(pile), probe.at)
  }

  putting(slots, displaced, probe, key | total)
}

// Whether `after` is `before` with some piles lifted out.
spec fn is_thinned(before: [u64], after: [u64]) -> Bool {
  after.size == before.size and every at, slot in after { slot == vacant or slot == before[at] }
}

// Once the displaced piles are out, no gap can hide any of the rest.
proof fn thinning(before: [u64], displaced: [Size], after: [u64]) {
  require is_in_order(before, displaced), is_thinned(before, after)
  require every at in displaced { after.get(at) == vacant }
  claim is_in_order(after, [])
}
