// The table of piles. A pile is a ranking, and the number of ballots that have it.
//
// It has a section for each first preference. Striking a candidate moves a pile to another section
// only if it had that candidate first, so the cores can work on a section each.
import parallel
import ./bundle { Bundle }
import ./ranking { Candidate, Packing }
import ./section { Growth, Section }
import ./sharing

// How many blocks of a section a core deals out at a time.
const blocks_per_deal = 128

pub type Piles {
  pub readonly added: Size,  // how many ballots were ever added
  pub readonly packing: Packing,
  pub readonly sections: List<Section>,
}

// Where a candidate's ballots went: to each of the others, or out of the count.
pub data OneSeatTransfers { received: List<Size>, exhausted: Size }

pub fn Piles.new(candidate_count: Size) -> Piles {
  require candidate_count > 0

  packing = Packing.new(candidate_count)
  Piles {
    added: 0,
    packing,
    sections: List.filled_by(candidate_count, first => Section.new(packing, first)),
  }
}

pub fn Piles.size(self) -> Size { @sections.sum(each => each.pile_count()) }

pub fn Piles.into_sections(take self) -> List<Section> { take @sections }

pub fn Piles.add(edit self, more: Bundle, growth: Growth = section.usual_growth) {
  claim @added == old @added + more.ballots()

  @added += more.ballots()
  for first, packet in more.packets { @sections[first].add(packet, growth) }
}

// Returns how many ballots have each candidate first.
pub fn Piles.first_preferences(self) -> List<Size> {
  sharing.map(@sections, @size(), each => Size(each.ballots()))
}

// Returns the votes that each candidate would have with only some standing. It moves nothing, and
// goes through each pile's preferences in turn, so it can check the quicker ways.
pub fn Piles.votes_among(self, is_standing: [Bool]) -> List<Size> {
  shares = parallel.filled_by(@sections.size, first => share_out(self, first, is_standing))
  List.filled_by(@sections.size, to => shares.sum(share => share[to]))
}

simd fn share_out(piles: Piles, first: Candidate, is_standing: [Bool]) -> List<Size> {
  packing = piles.packing
  each = piles.sections[first]
  var votes = List<Size>.filled(is_standing.size, 0)
  if is_standing[first] {
    votes[first] = each.ballots()
    return votes
  }

  each.each_short(0, each.block_count(), (later, ballots) => {
    if packing.first_standing(later, is_standing) is some(to) { votes[to] += ballots }
  })

  each.each_long(0, each.block_count(), (words, ballots) => {
    for word in words {
      to = packing.first_standing(word, is_standing) else continue
      votes[to] += ballots
      break
    }
  })

  votes
}

// Takes a candidate out of every ranking. The piles that had the candidate are rehashed, and merge
// with any whose remaining preferences agree. A pile with no preferences left is dropped.
pub fn Piles.strike(edit self, candidate: Candidate) -> OneSeatTransfers {
  require candidate < @sections.size

  leaving = replace(edit @sections[candidate], Section.new(@packing, candidate))
  candidate_count = @sections.size
  deals = deal_out(leaving, candidate, candidate_count)
  sharing.edit_each(edit @sections, @size(), (first, edit each) => {
    if each.pile_count() > 0 { each.strike(candidate) }
    receive(edit each, deals, first)
  })

  OneSeatTransfers {
    received: List.filled_by(candidate_count, to => {
      deals.sum(dealt => dealt.passed_on.packets[to].ballots)
    }),
    exhausted: deals.sum(dealt => dealt.exhausted),
  }
}

pub data Deal { passed_on: Bundle, exhausted: Size }

// Deals all of a candidate's section, in parts that the cores share.
pub fn deal_out(leaving: Section, candidate: Candidate, candidate_count: Size) -> List<Deal> {
  parallel.filled_by(leaving.block_count().ceil_div(blocks_per_deal), part => {
    deal(leaving, candidate, part * blocks_per_deal, Bundle.new(candidate_count))
  })
}

// Adds what was dealt to one candidate. The piles come in the order of their old hashes, which
// shows through in their new ones, so those of one deal have their homes close together. A table
// that grew as they came would be crowded there, and so it first makes room for them all.
pub fn receive(edit receiver: Section, deals: [Deal], candidate: Candidate) {
  receiver.reserve(deals.sum(dealt => dealt.passed_on.packets[candidate].pile_count()))
  for dealt in deals { receiver.add(dealt.passed_on.packets[candidate]) }
}

// Deals some of a candidate's piles to their next preferences.
simd fn deal(leaving: Section, candidate: Candidate, from_block: Size, take empty: Bundle) -> Deal {
  var passed_on = empty, exhausted = 0, rest = List<u64>()
  to_block = min(from_block + blocks_per_deal, leaving.block_count())
  leaving.each_short(from_block, to_block, (later, ballots) => {
    if later == ranking.empty { exhausted += ballots } else { passed_on.add_short(later, ballots) }
  })

  leaving.each_long(from_block, to_block, (words, ballots) => {
    rest.clear()
    for word in words { rest.push(word) }
    _ = passed_on.packing.strike(edit rest, candidate)
    passed_on.add(ranking.leading(rest), ballots)
  })

  Deal { passed_on, exhausted }
}
