// Recounts without each candidate in turn. They all share one read-only copy of the piles, so no
// ballot is read, packed or moved again.
//
// They're done before the plain count, which moves the piles themselves and so can check them.
import parallel
import ./audit { Audit }
import ./count { Count, Papers }
import ./piles { Piles, Transfers }
import ./ranking { Candidate }
import ./shelf { Destinations, Shelf }
import ./tally { Tally }
import ./ties { TieRule }

// The rehearsal has all the cores to itself, so it deals the shelves in this many parts.
const rehearsal_parts = 16

pub data Recount { without: Candidate, last_round: Tally }

// The piles as they were before the count, with a shelf for each first preference.
type Archive { valid: Size, pile_count: Size, first_preferences: List<Size>, shelves: List<Shelf> }

fn Archive.new(piles: Piles) -> Archive {
  shelves = parallel.map(piles.sections, section => Shelf.new(piles.packing, section))
  Archive {
    valid: piles.added,
    pile_count: piles.size(),
    first_preferences: shelves.map(each => each.ballots()),
    shelves,
  }
}

// Returns each candidate's votes, and the ballots that are exhausted. The shelves are dealt in
// parts, which the cores share.
fn Archive.votes(self, is_standing: [Bool], parts: Size) -> (List<Size>, Size) {
  require parts > 0

  shares = parallel.filled_by(parts, part => {
    var destinations = Destinations.new(is_standing)
    for first in part..@shelves.size by parts {
      if not is_standing[first] { @shelves[first].deal(edit destinations) }
    }

    destinations.totals()
  })

  var votes = List<Size>.filled_by(is_standing.size, to => shares.sum(share => share.0[to]))
  for first, ballots in @first_preferences {
    if is_standing[first] { votes[first] += ballots }
  }

  (votes, shares.sum(share => share.1))
}

// Returns the count, and how it would end if each of the other candidates withdrew too.
pub fn count_and_recount(
  take piles: Piles,
  rule: TieRule,
  withdrawn: [Candidate],
) -> (Count, List<Recount>) {
  (rehearsal, recounts) = Archive.new(piles).recount_each(rule, withdrawn)
  var audit = Audit.new(piles, recounts.map(recount => recount.last_round))
  moved = count.run(edit audit, rule, withdrawn)
  audit.finish()
  if moved.tallies != rehearsal { panic("the archive doesn't match the count") }
  (moved, recounts)
}

// It first rehearses the plain count, whose rounds it also returns.
fn Archive.recount_each(
  self,
  rule: TieRule,
  withdrawn: [Candidate],
) -> (List<Tally>, List<Recount>) {
  rehearsal = @count(rule, withdrawn, known: [], parts: rehearsal_parts).tallies
  standing = rule.lot.filter(candidate => not withdrawn.has(candidate)).sorted()
  recounts = parallel.map(standing, without => {
    rounds = @count(rule, withdrawn + [without], known: rehearsal, parts: 1).tallies
    Recount { without, last_round: rounds[rounds.size - 1] }
  })

  (rehearsal, recounts)
}

// `known` may have any rounds of the same ballots.
fn Archive.count(
  self,
  rule: TieRule,
  withdrawn: [Candidate],
  known: [Tally],
  parts: Size,
) -> Count {
  is_standing = List.filled(@shelves.size, true)
  var view = View {
    archive: self,
    known,
    parts,
    is_standing,
    votes: @first_preferences,
    exhausted: 0,
  }

  count.run(edit view, rule, withdrawn)
}

// The archive, as it looks to one recount.
type View {
  archive: read Archive,
  known: [Tally],
  parts: Size,
  is_standing: List<Bool>,
  votes: List<Size>,
  exhausted: Size,
}

View is Papers {
  fn valid(self) -> Size { @archive.valid }

  // Nothing is merged here.
  fn pile_count(self) -> Size { @archive.pile_count }

  fn votes(self) -> List<Size> { @votes }

  fn take_out(edit self, leaver: Candidate) -> Transfers {
    @is_standing[leaver] = false

    // Votes depend only on who is standing. Most recounts come to the plain count's rounds, once
    // it has eliminated the one who withdrew.
    (votes, exhausted) = if @known.first_where(round => round.standing == @is_standing)
        is some(round) {
      (copy round.votes, round.exhausted)
    } else {
      @archive.votes(@is_standing, @parts)
    }

    @votes[leaver] = 0
    received = List<Size>.filled_by(votes.size, each => votes[each] - @votes[each])
    transfers = Transfers { received, exhausted: exhausted - @exhausted }
    (@votes, @exhausted) = (votes, exhausted)
    transfers
  }
}
