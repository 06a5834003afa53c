// The count: it eliminates the weakest candidate in each round, until one has a majority.
import parallel
import ./piles { Piles, Transfers }
import ./ranking { Candidate }
import ./tally { Tally }
import ./ties { TieRule, Weakest }

pub data Elimination { weakest: Weakest, transfers: Transfers }

// The first two lists have an item for each round, and every round but the last has an elimination.
pub data Count { tallies: List<Tally>, pile_counts: List<Size>, eliminations: List<Elimination> }

pub data Recount { without: Candidate, winner: Candidate? }

// There's no winner only if no ballot was active to begin with.
pub fn Count.winner(self) -> Candidate? { (try @tallies.last()).winner() }

// The withdrawn leave before the first round, so their votes never count in a tie.
pub fn run(take piles: Piles, rule: TieRule, withdrawn: [Candidate] = []) -> Count {
  claim result.tallies.size == result.eliminations.size + 1
  claim every round in result.tallies { round.votes.sum() + round.exhausted == (old piles).added }

  var tally = Tally.new(piles.added, piles.first_preferences())
  for leaver in withdrawn { tally.remove(leaver, piles.strike(leaver)) }

  var tallies = List<Tally>(), pile_counts = List<Size>(), eliminations = List<Elimination>()
  loop {
    tallies.push(tally)
    pile_counts.push(piles.size)
    if tally.winner() is not none or tally.active() == 0 { break }
    weakest = ties.weakest(tallies, rule)
    transfers = piles.strike(weakest.candidate)
    tally.remove(weakest.candidate, transfers)
    eliminations.push(Elimination { weakest, transfers })
  }

  // The tally has only followed the transfers, so this would notice a pile that had gone astray.
  if piles.first_preferences() != tally.votes { panic("the piles don't match the last round") }
  Count { tallies, pile_counts, eliminations }
}

// Returns who would win if each of the other candidates withdrew too. Every recount starts from a
// copy of the piles, so no ballot is read or packed again.
pub fn recount_each(piles: Piles, rule: TieRule, withdrawn: [Candidate]) -> List<Recount> {
  standing = rule.lot.filter(candidate => not withdrawn.has(candidate)).sorted()
  parallel.map(standing, without => {
    Recount { without, winner: run(piles, rule, withdrawn + [without]).winner() }
  })
}
