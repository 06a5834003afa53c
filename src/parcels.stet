// The piles in a count for several seats, where a ballot can be worth less than a vote.
//
// A parcel is the piles that one candidate holds at one value. Each is a section of its own, so
// piles merge just when their holders, their values and their later preferences agree.
import ./piles { Piles, deal_out, receive }
import ./ranking { Candidate, Packing }
import ./section { Section }
import ./sharing

pub type Votes = Decimal(5) where it >= 0

// What one ballot gives its holder.
pub type Value = Votes where it <= 1

// Returns a ballot's value as it leaves a holder who keeps some of the votes. It's the old value
// times the surplus, divided by the votes, and only then cut to five decimals.
pub fn value_after(value: Value, kept: Votes, votes: Votes) -> Value {
  require kept <= votes

  // No ballot gains value, and it loses none if nothing is kept.
  claim result <= value
  claim if kept == 0 { result == value }

  spec exact = value.units * (votes.units - kept.units)
  claim if kept > 0 {
    result.units * votes.units <= exact < (result.units + 1) * votes.units
  }

  if kept == 0 { return value }
  value.mul_div((votes - kept).units, votes.units, :floor) else panic("a share fits")
}

// For each candidate, a parcel for each value. None of them is empty.
pub type Parcels { packing: Packing, held: List<Map<Value, Section>> }

pub data Holding { ballots: Size = 0, votes: Votes = 0 }

// Where a holder's votes went: to each of the others, out of the count, or in the cuts.
pub data MultiSeatTransfers { received: List<Votes>, exhausted: Votes, rounding: Votes }

// Every ballot begins with a value of 1.
pub fn Parcels.new(take piles: Piles) -> Parcels {
  packing = piles.packing
  var held = List<Map<Value, Section>>()
  for first_preferences in take piles.into_sections() {
    var parcels = Map<Value, Section>()
    if first_preferences.pile_count() > 0 { parcels[1] = first_preferences }
    held.push(parcels)
  }

  Parcels { packing, held }
}

pub fn Parcels.pile_count(self) -> Size {
  var count = 0
  for parcels in @held {
    for _, parcel in parcels { count += parcel.pile_count() }
  }

  count
}

// Returns what each candidate holds, added up from the piles themselves.
pub fn Parcels.holdings(self) -> List<Holding> { sharing.map(@held, @pile_count(), holding_of) }

fn holding_of(parcels: Map<Value, Section>) -> Holding {
  var holding = Holding {}
  for value, parcel in parcels {
    ballots = parcel.ballots()
    holding.ballots += ballots
    holding.votes += value * ballots
  }

  holding
}

// Takes a candidate who no longer stands out of everyone's later preferences. The candidate's own
// ballots stay where they are.
pub fn Parcels.pass_over(edit self, leaver: Candidate) {
  sharing.edit_each(edit @held, @pile_count(), (holder, edit parcels) => {
    if holder == leaver { return }
    for _, edit parcel in parcels { parcel.strike(leaver) }
  })
}

// Drops the ballots of a winner who has no surplus.
pub fn Parcels.set_aside(edit self, winner: Candidate) { @held[winner].clear() }

// Moves all of a holder's ballots to their next preferences, less the votes that the holder keeps.
pub fn Parcels.move_on(edit self, holder: Candidate, kept: Votes) -> MultiSeatTransfers {
  leaving = replace(edit @held[holder], Map())
  votes = holding_of(leaving).votes
  (packing, candidate_count) = (@packing, @held.size)
  var received = List<Votes>.filled(candidate_count, 0), exhausted: Votes = 0, lost: Votes = 0
  for old_value, parcel in leaving {
    value = value_after(old_value, kept, votes)
    deals = deal_out(parcel, holder, candidate_count)
    for dealt in deals {
      for to, packet in dealt.passed_on.packets { received[to] += value * packet.ballots }
      exhausted += value * dealt.exhausted

      // This counts the ballots that were dealt, so one that's mislaid can't pass for rounding.
      lost += (old_value - value) * (dealt.passed_on.ballots() + dealt.exhausted)
    }

    sharing.edit_each(edit @held, parcel.pile_count(), (to, edit parcels) => {
      if deals.all(dealt => dealt.passed_on.packets[to].ballots == 0) { return }
      receive(edit parcels.get_or_insert_by(value, () => Section.new(packing, to)), deals, to)
    })
  }

  MultiSeatTransfers { received, exhausted, rounding: lost - kept }
}
