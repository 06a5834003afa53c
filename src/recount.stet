// Recounts without each candidate in turn. They all share one read-only copy of the piles, so no
// ballot is read, packed or moved again.
import parallel
import ./count { Count, Papers }
import ./piles { Piles, Transfers }
import ./ranking { Candidate }
import ./shelf { Destinations, Shelf }
import ./tally { Tally }
import ./ties { TieRule }

pub data Recount { without: Candidate, winner: Candidate? }

// The piles as they were before the count, with a shelf for each first preference.
pub type Archive {
  valid: Size,
  pile_count: Size,
  first_preferences: List<Size>,
  shelves: List<Shelf>,
}

pub fn Archive.new(piles: Piles) -> Archive {
  shelves = parallel.map(piles.sections, section => Shelf.new(piles.packing, section))
  Archive {
    valid: piles.added,
    pile_count: piles.size(),
    first_preferences: shelves.map(each => each.ballots()),
    shelves,
  }
}

// Returns each candidate's votes, and the ballots that are exhausted.
fn Archive.votes(self, is_standing: [Bool]) -> (List<Size>, Size) {
  var destinations = Destinations.new(is_standing)
  for first, each in @shelves {
    if not is_standing[first] { each.deal(edit destinations) }
  }

  var (votes, exhausted) = destinations.totals()
  for first, ballots in @first_preferences {
    if is_standing[first] { votes[first] += ballots }
  }

  (votes, exhausted)
}

// Returns who would win if each of the other candidates withdrew too. `known` may have any rounds
// of the same ballots.
pub fn Archive.recount_each(
  self,
  rule: TieRule,
  withdrawn: [Candidate],
  known: [Tally],
) -> List<Recount> {
  standing = rule.lot.filter(candidate => not withdrawn.has(candidate)).sorted()
  parallel.map(standing, without => {
    Recount {
      without,
      winner: count.run(View.new(self, known), rule, withdrawn + [without]).winner(),
    }
  })
}

// The archive, as it looks to one recount.
type View {
  archive: read Archive,
  known: [Tally],
  is_standing: List<Bool>,
  votes: List<Size>,
  exhausted: Size,
}

fn View.new(archive: Archive, known: [Tally]) -> View {
  is_standing = List.filled(archive.shelves.size, true)
  View { archive, known, is_standing, votes: archive.first_preferences, exhausted: 0 }
}

View is Papers {
  fn valid(self) -> Size { @archive.valid }

  // Nothing is merged here.
  fn pile_count(self) -> Size { @archive.pile_count }

  fn votes(self) -> List<Size> { @votes }

  fn take_out(edit self, leaver: Candidate) -> Transfers {
    @is_standing[leaver] = false

    // Votes depend only on who is standing. Most recounts come to the plain count's rounds, once
    // it has eliminated the one who withdrew.
    (votes, exhausted) = if @known.first_where(round => round.standing == @is_standing)
        is some(round) {
      (copy round.votes, round.exhausted)
    } else {
      @archive.votes(@is_standing)
    }

    @votes[leaver] = 0
    received = List<Size>.filled_by(votes.size, each => votes[each] - @votes[each])
    transfers = Transfers { received, exhausted: exhausted - @exhausted }
    (@votes, @exhausted) = (votes, exhausted)
    transfers
  }
}
