// Takes a candidate out of a section's rankings, in a few passes that have no unpredictable
// branches.
part of section

// The side array isn't in the cache, so a ranking is fetched this many piles before it's needed.
const prefetch_distance = 16

// Takes another candidate out of every ranking. The piles that had that candidate are rehashed, and
// merge with any whose remaining preferences agree.
pub fn Section.strike(edit self, leaver: Candidate) {
  var short = Tray.new(@used), long = Tray.new(min(@used, @long_rankings.size / 2))

  // The gaps that are about to open would hide the displaced piles, so those are rehashed too.
  var displaced_long = List<u64>()
  for done, at in replace(edit @displaced, []) {
    invariant is_thinned(old @slots, @slots)
    invariant every earlier in (old @displaced)[..done] { @slots.get(earlier) == vacant }

    slot = replace(edit @slots[at], vacant)
    if is_long(slot) { displaced_long.push(slot) } else { short.add_if(true, slot) }
  }

  sweep(edit @slots, @packing, leaver, edit short, edit long)
  lift_long(edit @slots, edit @long_rankings, @packing, leaver, edit long)
  for slot in displaced_long {
    _ = @packing.strike(edit @long_rankings[place_of(slot)..], leaver)
    long.add_if(true, slot)
  }

  proof thinning(old @slots, old @displaced, @slots)
  @used -= short.size + long.size
  move_shortened(@long_rankings, @packing, edit long, edit short)
  @strike_from_surplus(leaver)
  @merge_all_short(edit short.items[..short.size])
  @merge_all_long(edit long.items[..long.size])

  // A sweep visits every slot, so the table shrinks as its piles merge.
  if @used < @slots.size / 8 and @slots.size > block_slots { @resize(2 * @used) }
}

// A list that has all its room already, so that adding to it takes no branch.
type Tray { items: List<u64>, size: Int }

fn Tray.new(room: Size) -> Tray { Tray { items: List.filled(room + 1, 0), size: 0 } }

inline fn Tray.add_if(edit self, is_wanted: Bool, item: u64) {
  @items[@size] = item
  @size += Int(is_wanted)
}

// Lifts out the short piles that rank a candidate, and strikes the candidate from all that are out.
// Lists where the long piles are.
simd fn sweep(
  edit slots: [u64],
  packing: Packing,
  leaver: Candidate,
  edit short: Tray,
  edit long: Tray,
) {
  claim is_thinned(old slots, slots)

  simd512.enable()
  for number in 0..slots.size / block_slots {
    invariant is_thinned(old slots, slots)

    edit block = slots.chunk(number, block_slots)
    longs = long_slots(block)
    affected = slots_where(block, slot => packing.has(slot >> count_bits, leaver))
    each_bit(affected & ~longs, k => short.add_if(true, replace(edit block[k], vacant)))
    each_bit(longs, k => long.add_if(true, u64(number * block_slots + k)))
  }

  for edit slot in short.items[..short.size] {
    slot = (packing.without(slot >> count_bits, leaver) <<% count_bits) | (slot & count_mask)
  }
}

// Strikes a candidate from the long piles in the listed slots. It lifts out those that had the
// candidate, and lists them instead. A ranking is edited where it is, since it can only get
// shorter.
simd fn lift_long(
  edit slots: [u64],
  edit long_rankings: [u64],
  packing: Packing,
  leaver: Candidate,
  edit long: Tray,
) {
  claim is_thinned(old slots, slots)

  edit items = long.items[..long.size]
  var lifted = 0
  for i in 0..items.size {
    invariant is_thinned(old slots, slots)

    if items.get(i + prefetch_distance) is some(later) {
      long_rankings.prefetch(place_of(slots[Int(later)]))
    }

    edit slot = slots[Int(items[i])]
    is_affected = packing.strike(edit long_rankings[place_of(slot)..], leaver)
    items[lifted] = slot
    lifted += Int(is_affected)
    slot = if is_affected { vacant } else { slot }
  }

  long.size = lifted
}

// Moves the piles whose rankings have come down to one word.
simd fn move_shortened(long_rankings: [u64], packing: Packing, edit long: Tray, edit short: Tray) {
  count = replace(edit long.size, 0)
  for i in 0..count {
    slot = long.items[i]
    word = long_rankings[place_of(slot)]
    long.add_if(ranking.is_continued(word), slot)
    short.add_if(
      not ranking.is_continued(word),
      (packing.after_first(word) <<% count_bits) | (slot & count_mask),
    )
  }
}

fn Section.strike_from_surplus(edit self, leaver: Candidate) {
  var words = List<u64>()
  for before, ballots in replace(edit @surplus, Map()) {
    words.clear()
    words.extend(before)
    _ = @packing.strike(edit words, leaver)
    @surplus.get_or_insert(ranking.leading(words), 0) += ballots
  }
}
