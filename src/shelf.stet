// A read-only copy of one section's piles, which says where they'd all be with any set of
// candidates standing.
//
// The piles are sorted into groups by their next few preferences. If one of those is standing, the
// whole group goes there, so most rounds of a recount look at few of the piles.
import cpu/simd512
import ./ranking { Candidate, Packing }
import ./section { Section }

// An entry has the preferences in a ranking's first word that follow its group's, above a count of
// ballots. A larger pile has several entries. The count has one more bit than a slot's, since an
// entry needs no flag for a long ranking.
const entry_ballot_bits = 8
const max_entry_ballots = (1 << entry_ballot_bits) - 1

// This many entries are compared at once.
const row_size = 32
const lanes = 8

// A row is compared with each candidate who is standing, so with more it's quicker to go through
// each entry's preferences.
const max_compared = 14

// A group's entries are in `from..to`. The first `long_count` have long rankings, whose tails are
// listed from `first_tail` on.
data Group { prefix: u64, ballots: Size, from: Size, to: Size, long_count: Size, first_tail: Size }

pub type Shelf {
  packing: Packing,
  groups: List<Group>,
  entries: List<u64>,  // followed by a row's margin

  // The second word of a ranking that ends there. For a longer one, it's the bit that says so, with
  // the place of its later words in `longer_tails`.
  tails: List<u64>,
  longer_tails: List<u64>,
}

pub simd fn Shelf.new(packing: Packing, section: Section) -> Shelf {
  // The prefix is as long as leaves the groups a row's worth of piles each.
  depth = max(u64(section.pile_count() / row_size).bit_width() - 1, 0) / packing.width
  prefix_bits = min(depth, packing.fields_per_word - 1) * packing.width
  prefix_mask = (u64(1) << prefix_bits) - 1
  var groups = List.filled_by(1 << prefix_bits, prefix => {
    Group { prefix: u64(prefix), ballots: 0, from: 0, to: 0, long_count: 0, first_tail: 0 }
  })

  // For now, `to` counts a group's short entries.
  section.each_short(0, section.block_count(), (later, ballots) => {
    edit group = groups[Int(later & prefix_mask)]
    group.ballots += ballots
    group.to += entry_count(ballots)
  })

  section.each_long(0, section.block_count(), (words, ballots) => {
    edit group = groups[Int(packing.after_first(words[0]) & prefix_mask)]
    group.ballots += ballots
    group.long_count += entry_count(ballots)
  })

  // Each group's short and long entries are written outward from where they meet.
  var entry_total = 0, long_total = 0
  for edit group in groups {
    size = group.to + group.long_count
    (group.from, group.to) = (entry_total + group.long_count, entry_total + group.long_count)
    entry_total += size
    long_total += group.long_count
    group.first_tail = long_total
  }

  var entries = List.filled(entry_total + row_size, u64(0))
  var tails = List.filled(long_total, u64(0)), longer_tails = List<u64>()
  section.each_short(0, section.block_count(), (later, ballots) => {
    edit group = groups[Int(later & prefix_mask)]
    each_entry(later >> prefix_bits, ballots, entry => {
      entries[group.to] = entry
      group.to += 1
    })
  })

  section.each_long(0, section.block_count(), (words, ballots) => {
    later = packing.after_first(words[0])
    tail = if words.size == 2 { words[1] } else { ranking.continues | u64(longer_tails.size) }
    if words.size > 2 { longer_tails.extend(words[1..]) }
    edit group = groups[Int(later & prefix_mask)]
    each_entry(later >> prefix_bits, ballots, entry => {
      (group.from, group.first_tail) = (group.from - 1, group.first_tail - 1)
      entries[group.from] = entry
      tails[group.first_tail] = tail
    })
  })

  groups.retain(group => group.ballots > 0)
  Shelf { packing, groups, entries, tails, longer_tails }
}

inline fn entry_count(ballots: Size) -> Int { ballots.ceil_div(max_entry_ballots) }

inline fn each_entry(fields: u64, ballots: Size, f: fn(u64)) {
  var left = ballots
  while left > max_entry_ballots {
    f((fields <<% entry_ballot_bits) | max_entry_ballots)
    left -= max_entry_ballots
  }

  f((fields <<% entry_ballot_bits) | u64(left))
}

inline fn fields_of(entry: u64) -> u64 { entry >> entry_ballot_bits }

inline fn count_of(entry: u64) -> u64 { entry & max_entry_ballots }

// Where ballots have gone, with some of the candidates standing.
pub type Destinations {
  is_standing: List<Bool>,
  standing: List<Candidate>,
  votes: List<Size>,
  exhausted: Size = 0,
  row_votes: List<[u64; lanes]>,  // more votes for each of `standing`, which are yet to be added up
}

pub fn Destinations.new(is_standing: [Bool]) -> Destinations {
  var standing = List<Candidate>()
  for candidate, stands in is_standing {
    if stands { standing.push(candidate) }
  }

  Destinations {
    is_standing: is_standing.list(),
    standing,
    votes: List.filled(is_standing.size, 0),
    row_votes: List.filled(min(standing.size, max_compared), [0; lanes]),
  }
}

// Returns each candidate's votes, and the ballots that are exhausted.
pub fn Destinations.totals(self) -> (List<Size>, Size) {
  var votes = copy @votes
  for i, row in @row_votes { votes[@standing[i]] += Int(row.sum()) }
  (votes, @exhausted)
}

// Gives ballots to the first in a word who is standing, or returns false if nobody there is.
inline fn Destinations.give(edit self, packing: Packing, fields: u64, ballots: Size) -> Bool {
  candidate = packing.first_standing(fields, @is_standing) else return false
  @votes[candidate] += ballots
  true
}

pub fn Shelf.ballots(self) -> Size { @groups.sum(group => group.ballots) }

// Passes on all of the ballots, as if their first preference were out.
pub simd fn Shelf.deal(self, edit to: Destinations) {
  simd512.enable()
  packing = @packing
  for group in @groups {
    if to.give(packing, group.prefix, group.ballots) { continue }
    if to.standing.size <= max_compared {
      for at in group.from..group.to by row_size { @deal_row(group, at, edit to) }
    } else {
      for at in group.from..group.to {
        entry = @entries[at]
        if not to.give(packing, fields_of(entry), Int(count_of(entry))) {
          @deal_rest(group, at, edit to)
        }
      }
    }
  }
}

// Deals a row of a group's entries, or as many as are left.
inline fn Shelf.deal_row(self, group: Group, at: Size, edit to: Destinations) {
  packing = @packing
  entries = @entries[at..at + row_size]
  var fields = [u64(0); row_size], counts = [u64(0); row_size], marks = [u64(0); row_size]
  left = u64(group.to - at)
  for k in 0..row_size {
    fields[k] = fields_of(entries[k])
    counts[k] = if u64(k) < left { count_of(entries[k]) } else { 0 }
  }

  for candidate in to.standing {
    for k in 0..row_size { marks[k] |= packing.marks(fields[k], candidate) }
  }

  // With nobody standing in its first word, a short ranking is exhausted, and a long one goes on.
  long_left = u64(max(group.from + group.long_count - at, 0))
  var exhausted = u64(0), going_on = u32(0), chosen = [u64(0); row_size]
  for k in 0..row_size {
    exhausted +%= if marks[k] == 0 and u64(k) >= long_left { counts[k] } else { 0 }
    going_on |= if marks[k] == 0 and u64(k) < long_left { u32(1) << k } else { 0 }
    counts[k] = if marks[k] == 0 { 0 } else { counts[k] }
    chosen[k] = packing.first_marked_field(marks[k])
  }

  for i, candidate in to.standing {
    pattern = packing.in_every_field(candidate)
    var sums = to.row_votes[i]
    for part in 0..row_size / lanes {
      for k in 0..lanes {
        j = part * lanes + k
        sums[k] +%= if (fields[j] ^ pattern) & chosen[j] == 0 { counts[j] } else { 0 }
      }
    }

    to.row_votes[i] = sums
  }

  to.exhausted += Int(exhausted)
  while going_on != 0 {
    @deal_rest(group, at + going_on.trailing_zeros(), edit to)
    going_on &= going_on - 1
  }
}

// Deals an entry that has nobody standing in its first word.
inline fn Shelf.deal_rest(self, group: Group, at: Size, edit to: Destinations) {
  ballots = Int(count_of(@entries[at]))
  if at - group.from < group.long_count {
    tail = @tails[group.first_tail + at - group.from]
    if not ranking.is_continued(tail) {
      if to.give(@packing, tail, ballots) { return }
    } else {
      for word in ranking.leading(@longer_tails[Int(tail & ~ranking.continues)..]) {
        if to.give(@packing, word, ballots) { return }
      }
    }
  }

  to.exhausted += ballots
}
