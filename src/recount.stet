// Recounts for one seat, without each candidate in turn. They all share one read-only copy of the
// piles, so no ballot is read, packed or moved again. Those for several seats are in seats.stet.
//
// They're done before the plain count, which moves the piles themselves and so can check them.
import parallel
import ./audit { Audit }
import ./count { OneSeatCount, Papers }
import ./piles { Piles, OneSeatTransfers }
import ./ranking { Candidate }
import ./shelf { Destinations, Shelf }
import ./tally { OneSeatTally }
import ./ties { TieRule }

// The rehearsal has all the cores to itself, so it deals the shelves in this many parts.
const rehearsal_parts = 16

// Only the last round is kept, but the claims are about the whole count.
pub data OneSeatRecount {
  without: Candidate,
  last_round: OneSeatTally,
  whole: ProofOnly<OneSeatCount>,
}

// Whether its last round is that of a count by the same rules, with one more candidate withdrawn.
spec fn OneSeatRecount.is_by_the_rules(
  self,
  valid: Size,
  rule: TieRule,
  withdrawn: [Candidate],
) -> Bool {
  @whole.keeps_the_rules(valid, rule, withdrawn + [@without])
    and @whole.tallies.last() == @last_round
}

// Whether there's such a recount for each candidate who hasn't withdrawn, and for nobody else.
pub spec fn are_recounts(
  recounts: [OneSeatRecount],
  valid: Size,
  rule: TieRule,
  withdrawn: [Candidate],
) -> Bool {
  is_permutation(
    recounts.map(each => each.without),
    rule.lot.filter(each => not withdrawn.has(each)),
  ) and every recount in recounts { recount.is_by_the_rules(valid, rule, withdrawn) }
}

// The piles as they were before the count, with a shelf for each first preference.
type Archive { valid: Size, pile_count: Size, first_preferences: List<Size>, shelves: List<Shelf> }

fn Archive.new(piles: Piles) -> Archive {
  shelves = parallel.map(piles.sections, section => Shelf.new(piles.packing, section))
  Archive {
    valid: piles.added,
    pile_count: piles.size(),
    first_preferences: shelves.map(each => each.ballots()),
    shelves,
  }
}

// Returns each candidate's votes, and the ballots that are exhausted. The shelves are dealt in
// parts, which the cores share.
fn Archive.votes(self, is_standing: [Bool], parts: Size) -> (List<Size>, Size) {
  require parts > 0

  shares = parallel.filled_by(parts, part => {
    var destinations = Destinations.new(is_standing)
    for first in part..@shelves.size by parts {
      if not is_standing[first] { @shelves[first].deal(edit destinations) }
    }

    destinations.totals()
  })

  var votes = List<Size>.filled_by(is_standing.size, to => shares.sum(share => share.0[to]))
  for first, ballots in @first_preferences {
    if is_standing[first] { votes[first] += ballots }
  }

  (votes, shares.sum(share => share.1))
}

// Returns the count, and how it would end if each of the other candidates withdrew too.
pub fn count_and_recount(
  take piles: Piles,
  rule: TieRule,
  withdrawn: [Candidate],
) -> (OneSeatCount, List<OneSeatRecount>) {
  claim result.0.keeps_the_rules((old piles).added, rule, withdrawn)
  claim are_recounts(result.1, (old piles).added, rule, withdrawn)
  claim Audit.finish returned _

  (rehearsal, recounts) = Archive.new(piles).recount_each(rule, withdrawn)
  var audit = Audit.new(piles, recounts.map(recount => recount.last_round))
  moved = count.run(edit audit, rule, withdrawn)
  audit.finish()
  if moved.tallies != rehearsal { panic("the archive doesn't match the count") }
  (moved, recounts)
}

// It first rehearses the plain count, whose rounds it also returns.
fn Archive.recount_each(
  self,
  rule: TieRule,
  withdrawn: [Candidate],
) -> (List<OneSeatTally>, List<OneSeatRecount>) {
  claim are_recounts(result.1, @valid, rule, withdrawn)

  rehearsal = @count(rule, withdrawn, known: [], parts: rehearsal_parts).tallies
  standing = rule.lot.filter(candidate => not withdrawn.has(candidate)).sorted()
  recounts = parallel.map(standing, without => @recount(rule, withdrawn, without, rehearsal))
  prove recounts.map(each => each.without) == standing
  (rehearsal, recounts)
}

fn Archive.recount(
  self,
  rule: TieRule,
  withdrawn: [Candidate],
  without: Candidate,
  known: [OneSeatTally],
) -> OneSeatRecount {
  claim result.without == without and result.is_by_the_rules(@valid, rule, withdrawn)

  whole = @count(rule, withdrawn + [without], known, parts: 1)
  OneSeatRecount {
    without,
    last_round: whole.tallies[whole.tallies.size - 1],
    whole: proof_only(whole),
  }
}

// `known` may have any rounds of the same ballots.
fn Archive.count(
  self,
  rule: TieRule,
  withdrawn: [Candidate],
  known: [OneSeatTally],
  parts: Size,
) -> OneSeatCount {
  claim result.keeps_the_rules(@valid, rule, withdrawn)

  is_standing = List.filled(@shelves.size, true)
  var view = View {
    archive: self,
    known,
    parts,
    is_standing,
    votes: @first_preferences,
    exhausted: 0,
  }

  count.run(edit view, rule, withdrawn)
}

// The archive, as it looks to one recount.
type View {
  archive: read Archive,
  known: [OneSeatTally],
  parts: Size,
  is_standing: List<Bool>,
  votes: List<Size>,
  exhausted: Size,
}

View is Papers {
  fn valid(self) -> Size { @archive.valid }

  // Nothing is merged here.
  fn pile_count(self) -> Size { @archive.pile_count }

  fn votes(self) -> List<Size> { @votes }

  fn take_out(edit self, leaver: Candidate) -> OneSeatTransfers {
    @is_standing[leaver] = false

    // Votes depend only on who is standing. Most recounts come to the plain count's rounds, once
    // it has eliminated the one who withdrew.
    (votes, exhausted) = if @known.first_where(round => round.standing == @is_standing)
        is some(round) {
      (copy round.votes, round.exhausted)
    } else {
      @archive.votes(@is_standing, @parts)
    }

    @votes[leaver] = 0
    received = List<Size>.filled_by(votes.size, each => votes[each] - @votes[each])
    transfers = OneSeatTransfers { received, exhausted: exhausted - @exhausted }
    (@votes, @exhausted) = (votes, exhausted)
    transfers
  }
}
