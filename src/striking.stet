// Takes a candidate out of a section's rankings, in a few passes that have no unpredictable
// branches.
part of section

// The side array isn't in the cache, so a ranking is fetched this many piles before it's needed.
const prefetch_distance = 16

// How many ballots will have some later preferences, once a candidate is out of their rankings.
spec fn Section.ballots_becoming(self, later: u64, leaver: Candidate) -> Int {
  (if later == ranking.empty { @alone } else { 0 })
    + struck_in(@packing, @slots, leaver, later)
    + struck_in_overflow(@packing, @overflow.entry_list(), leaver, @whole(later))
}

spec fn struck_in(packing: Packing, piles: [u64], leaver: Candidate, later: u64) -> Int {
  piles.sum(pile => if packing.without(key_of(pile), leaver) == later {
    Int(pile & count_mask)
  } else {
    0
  })
}

spec fn struck_in_overflow(
  packing: Packing,
  overflow: [MapEntry<List<u64>, Size>],
  leaver: Candidate,
  word: u64,
) -> Int {
  overflow.sum(entry => if packing.without(entry.key.first() else 0, leaver) == word {
    entry.value
  } else {
    0
  })
}

spec fn has_only_short(overflow: Map<List<u64>, Size>) -> Bool {
  every words, _ in overflow { words.size == 1 and not ranking.is_continued(words[0]) }
}

// Takes another candidate out of every ranking. The piles that had that candidate are rehashed, and
// merge with any whose remaining preferences agree.
pub fn Section.strike(edit self, leaver: Candidate) {
  // Each short ranking ends up with the ballots of just those that differed from it by that name.
  spec is_all_short = are_short(old @slots) and has_only_short(old @overflow)
  claim if is_all_short {
    every later: u64 {
      if @is_later(later) {
        @ballots_with(later) == (old self).ballots_becoming(later, leaver)
      }
    }
  }

  var short = Tray.new(@used), long = Tray.new(min(@used, @long_rankings.size / 2))

  // The gaps that are about to open would hide the displaced piles, so those are rehashed too.
  var displaced_long = List<u64>()
  for done, at in replace(edit @displaced, []) {
    invariant is_thinned(old @slots, @slots)
    invariant 0 <= short.size <= short.items.size
    invariant if is_all_short { displaced_long.is_empty() and are_short(short.held()) }
    invariant if is_all_short {
      every later: u64 {
        struck_in(@packing, @slots, leaver, later)
            + struck_in(@packing, short.held(), leaver, later)
          == struck_in(@packing, old @slots, leaver, later)
      }
    }

    invariant every earlier in (old @displaced)[..done] { @slots.get(earlier) == vacant }

    slot = replace(edit @slots[at], vacant)
    if is_long(slot) { displaced_long.push(slot) } else { short.add_if(true, slot) }
  }

  sweep(edit @slots, @packing, leaver, edit short, edit long)
  lift_long(edit @slots, edit @long_rankings, @packing, leaver, edit long)
  for slot in displaced_long {
    invariant if is_all_short { long.size == 0 }

    _ = @packing.strike(edit @long_rankings[place_of(slot)..], leaver)
    long.add_if(true, slot)
  }

  proof thinning(old @slots, old @displaced, @slots)
  @used -= short.size + long.size
  move_shortened(@long_rankings, @packing, edit long, edit short)
  @strike_from_overflow(leaver)
  @merge_all_short(edit short.items[..short.size])
  @merge_all_long(edit long.items[..long.size])

  // A sweep visits every slot, so the table shrinks as its piles merge.
  if @used < @slots.size / 8 and @slots.size > block_slots { @resize(2 * @used) }
}

// A list that has all its room already, so that adding to it takes no branch.
type Tray { items: List<u64>, size: Int }

fn Tray.new(room: Size) -> Tray { Tray { items: List.filled(room + 1, 0), size: 0 } }

spec fn Tray.held(self) -> [u64] { @items[..@size.clamp(0, @items.size)] }

inline fn Tray.add_if(edit self, is_wanted: Bool, item: u64) {
  @items[@size] = item
  @size += Int(is_wanted)
}

// Lifts out the short piles that rank a candidate, and strikes the candidate from all that are out.
// Lists where the long piles are.
simd fn sweep(
  edit slots: [u64],
  packing: Packing,
  leaver: Candidate,
  edit short: Tray,
  edit long: Tray,
) {
  spec is_all_short = are_short(old slots) and are_short((old short).held())
  proved require 0 <= short.size <= short.items.size
  claim is_thinned(old slots, slots) and 0 <= short.size <= short.items.size
  claim if is_all_short { long.size == (old long).size and are_short(short.held()) }
  claim if is_all_short and is_whole_blocks(slots.size) {
    every later: u64 {
      ballots_in(slots, later) + ballots_in(short.held(), later)
        == struck_in(packing, old slots, leaver, later)
          + struck_in(packing, (old short).held(), leaver, later)
    }
  }

  simd512.enable()
  for number in 0..slots.size / block_slots {
    invariant is_thinned(old slots, slots) and 0 <= short.size <= short.items.size
    invariant if is_all_short { long.size == (old long).size and are_short(short.held()) }
    invariant if is_all_short { none_ranks(packing, slots, number * block_slots, leaver) }
    invariant is_same_when_struck(
      packing,
      leaver,
      old slots,
      (old short).held(),
      slots,
      short.held(),
    )

    spec start = number * block_slots
    edit block = slots.chunk(number, block_slots)
    longs = long_slots(block)
    var affected = slots_where(block, slot => packing.has(slot >> count_bits, leaver)) & ~longs
    prove if is_all_short { longs == 0 } by {
      prove every k in 0..block_slots { not has_bit(longs, k) } by {
        prove key_of(block[k]) < 1 << 56
      }

      prove masks.first_set_bit(longs) == 64
    }

    while affected != 0 {
      invariant is_thinned(old slots, slots) and 0 <= short.size <= short.items.size
      invariant if is_all_short {
        are_short(short.held()) and none_ranks(packing, slots, start, leaver)
      }

      invariant if is_all_short {
        every k in 0..block_slots {
          has_bit(affected, k) or not ranks(packing, slots[start + k], leaver)
        }
      }

      invariant is_same_when_struck(
        packing,
        leaver,
        old slots,
        (old short).held(),
        slots,
        short.held(),
      )

      short.add_if(true, replace(edit block[masks.first_set_bit(affected)], vacant))
      affected = masks.clear_first_set_bit(affected)
    }

    prove if is_all_short { none_ranks(packing, slots, start + block_slots, leaver) } by {
      prove every at in start..start + block_slots { not ranks(packing, slots[at], leaver) } by {
        prove not has_bit(affected, at - start)
      }
    }

    each_bit(longs, k => {
      invariant if is_all_short { long.size == (old long).size }

      long.add_if(true, u64(number * block_slots + k))
    })
  }

  proof if is_all_short and is_whole_blocks(slots.size) { unaffected(packing, slots, leaver) }
  strike_each(edit short.items[..short.size], packing, leaver)
}

inline fn strike_each(edit piles: [u64], packing: Packing, leaver: Candidate) {
  claim if are_short(old piles) {
    are_short(piles) and every later: u64 {
      ballots_in(piles, later) == struck_in(packing, old piles, leaver, later)
    }
  }

  for i, edit pile in piles {
    invariant every j in i..piles.size { piles[j] == (old piles)[j] }
    invariant if are_short(old piles) {
      are_short(piles[..i]) and every later: u64 {
        ballots_in(piles[..i], later) == struck_in(packing, (old piles)[..i], leaver, later)
      }
    }

    proof if key_of(pile) < 1 << 56 { rekeying(pile, packing.without(key_of(pile), leaver)) }
    pile = (packing.without(pile >> count_bits, leaver) <<% count_bits) | (pile & count_mask)
  }
}

// Strikes a candidate from the long piles in the listed slots. It lifts out those that had the
// candidate, and lists them instead. A ranking is edited where it is, since it can only get
// shorter.
simd fn lift_long(
  edit slots: [u64],
  edit long_rankings: [u64],
  packing: Packing,
  leaver: Candidate,
  edit long: Tray,
) {
  claim is_thinned(old slots, slots)
  claim if (old long).size == 0 { slots == old slots and long.size == 0 }

  edit items = long.items[..long.size]
  var lifted = 0
  for i in 0..items.size {
    if items.get(i + prefetch_distance) is some(later) {
      long_rankings.prefetch(place_of(slots[Int(later)]))
    }

    edit slot = slots[Int(items[i])]
    is_affected = packing.strike(edit long_rankings[place_of(slot)..], leaver)
    items[lifted] = slot
    lifted += Int(is_affected)
    slot = if is_affected { vacant } else { slot }
  }

  long.size = lifted
}

// Moves the piles whose rankings have come down to one word.
simd fn move_shortened(long_rankings: [u64], packing: Packing, edit long: Tray, edit short: Tray) {
  claim if (old long).size == 0 { long.size == 0 and short == old short }

  count = replace(edit long.size, 0)
  for i in 0..count {
    slot = long.items[i]
    word = long_rankings[place_of(slot)]
    long.add_if(ranking.is_continued(word), slot)
    short.add_if(
      not ranking.is_continued(word),
      (packing.after_first(word) <<% count_bits) | (slot & count_mask),
    )
  }
}

fn Section.strike_from_overflow(edit self, leaver: Candidate) {
  claim if has_only_short(old @overflow) {
    every word: u64 {
      (@overflow.get([word]) else 0)
        == struck_in_overflow(@packing, (old @overflow).entry_list(), leaver, word)
    }
  }

  var words = List<u64>()
  unstruck = replace(edit @overflow, Map())
  spec var done = 0
  for before, ballots in unstruck {
    invariant 0 <= done <= unstruck.size and _rest.entry_list() == unstruck.entry_list()[done..]
    invariant if has_only_short(unstruck) {
      every word: u64 {
        (@overflow.get([word]) else 0)
          == struck_in_overflow(@packing, unstruck.entry_list()[..done], leaver, word)
      }
    }

    spec done += 1
    words.clear()
    words.extend(before)
    _ = @packing.strike(edit words, leaver)
    @overflow.get_or_insert(ranking.leading(words), 0) += ballots
  }
}
