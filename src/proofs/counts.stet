// Why each short ranking keeps its own ballots, as piles are merged and moved.
part of section

spec fn Section.has_gained_one(self, before: Section, later: u64, ballots: Int) -> Bool {
  every each: u64 {
    if @is_later(each) {
      @ballots_with(each) == before.ballots_with(each) + if each == later { ballots } else { 0 }
    }
  }
}

spec fn Section.has_gained(self, before: Section, piles: [u64]) -> Bool {
  every later: u64 {
    if @is_later(later) {
      @ballots_with(later) == before.ballots_with(later) + ballots_in(piles, later)
    }
  }
}

spec fn Section.has_gained_large(self, before: Section, piles: [bundle.LargePile]) -> Bool {
  every later: u64 {
    if @is_later(later) {
      @ballots_with(later)
        == before.ballots_with(later)
          + piles.sum(pile => if pile.later == later { pile.ballots } else { 0 })
    }
  }
}

spec fn has_same_short(slots: [u64], others: [u64]) -> Bool {
  every later: u64 {
    if later < 1 << 56 { ballots_in(slots, later) == ballots_in(others, later) }
  }
}

proof fn same_whole(width: Int, first: u64, a: u64, b: u64) {
  require 1 <= width <= 57, first < 1 << width, a < 1 << (64 - width), b < 1 << (64 - width)
  claim (first | (a <<% width) == first | (b <<% width)) == (a == b) by { cases width }
}

// Vacant slots and long piles have no ballots for a short ranking.
proof fn skipping(slots: [u64], from: Int, to: Int) {
  require 0 <= from <= to <= slots.size, every at in from..to { Int.wrap(slots[at]) <= 0 }
  claim has_same_short(slots[..to], slots[..from])

  if from < to { skipping(slots, from, to - 1) }
}

proof fn recounting(slots: [u64], at: Int, slot: u64, count: u64) {
  spec after = (slot & ~count_mask) | count

  require 0 <= at < slots.size,
    count <= count_mask,
    slots[at] == vacant or key_of(slots[at]) == key_of(slot)

  claim key_of(after) == key_of(slot) and after & count_mask == count
  claim every later: u64 {
    ballots_in(slots.with_item_at(at, after), later)
      == ballots_in(slots, later)
        + if later == key_of(slot) { Int(count) - count_of(slots[at]) } else { 0 }
  }
}

proof fn adding_to_slot(slots: [u64], at: Int, pile: u64) {
  require 0 <= at < slots.size, slots[at] == vacant or slots[at] & ~count_mask == pile & ~count_mask

  spec total = (slots[at] & count_mask) + (pile & count_mask)

  require total <= count_mask

  claim every later: u64 {
    ballots_in(slots.with_item_at(at, (pile & ~count_mask) | total), later)
      == ballots_in(slots, later) + if later == key_of(pile) { count_of(pile) } else { 0 }
  }

  recounting(slots, at, pile, total)
}

spec fn ranks(packing: Packing, slot: u64, leaver: Candidate) -> Bool {
  slot != vacant and packing.has(key_of(slot), leaver)
}

spec fn none_ranks(packing: Packing, slots: [u64], to: Int, leaver: Candidate) -> Bool {
  every at, slot in slots { at >= to or not ranks(packing, slot, leaver) }
}

// Whether piles have only been moved between the slots and a tray.
spec fn is_same_when_struck(
  packing: Packing,
  leaver: Candidate,
  slots: [u64],
  tray: [u64],
  slots_after: [u64],
  tray_after: [u64],
) -> Bool {
  every later: u64 {
    struck_in(packing, slots_after, leaver, later) + struck_in(packing, tray_after, leaver, later)
      == struck_in(packing, slots, leaver, later) + struck_in(packing, tray, leaver, later)
  }
}

proof fn unaffected(packing: Packing, slots: [u64], leaver: Candidate) {
  require are_short(slots), none_ranks(packing, slots, slots.size, leaver)
  claim every later: u64 {
    struck_in(packing, slots, leaver, later) == ballots_in(slots, later)
  }
}

proof fn rekeying(pile: u64, key: u64) {
  spec after = (key <<% count_bits) | (pile & count_mask)

  require key < 1 << 56

  claim key_of(after) == key and after & count_mask == pile & count_mask
}
