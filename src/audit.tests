import sim
import tasks
import ./samples
import ./ties { TieRule }

// Candidate 2 is eliminated, and then 0 wins. The round is one in which the leaver's two ballots
// have gone to the others.
fn count_and_check(leaver: Candidate, received: List<Size>) {
  piles = samples.piles_of(3, [[0, 1], [0, 1], [1, 0], [1, 2], [2, 0], [2, 0]])
  var round = OneSeatTally.new(6, [2, 2, 2])
  round.remove(leaver, OneSeatTransfers { received, exhausted: 0 })
  var audit = Audit.new(piles, [round])
  _ = count.run(edit audit, TieRule { method: :lot, lot: [0, 1, 2] })
  audit.finish()
}

test "a round that matches the piles passes, whether or not the count eliminates anyone in it" {
  expect count_and_check(0, [0, 2, 0]) succeeds
  expect count_and_check(1, [1, 0, 1]) succeeds
  expect count_and_check(2, [2, 0, 0]) succeeds
}

test "ballots that add up, but went to the wrong candidate, stop the count" {
  sim.allow_panics(1)
  leaver = each(0, 1, 2)
  wrong: List<List<Size>> = [[0, 1, 1], [2, 0, 0], [1, 1, 0]]
  expect tasks.isolated(() => count_and_check(leaver, wrong[leaver])) fails tasks.StopReport { .. }
}
