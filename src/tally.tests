import sim
import tasks

test "exactly half isn't a majority" {
  expect OneSeatTally.new(10, [5, 4, 1]).winner() is none
  expect OneSeatTally.new(11, [4, 6, 1]).winner() == 1
  expect OneSeatTally.new(0, [0]).winner() is none
}

test "exhausted ballots lower the majority" {
  var tally = OneSeatTally.new(12, [5, 4, 3])
  expect tally.majority() == 7
  tally.remove(2, OneSeatTransfers { received: [1, 0, 0], exhausted: 2 })
  expect tally.votes == [6, 4, 0] and tally.standing == [true, true, false]
  expect tally.active() == 10 and tally.exhausted == 2
  expect tally.majority() == 6 and tally.winner() == 0
}

test "transfers that lose, add or misplace a ballot stop the count" {
  sim.allow_panics(1)
  received: List<Size> = each([1, 1, 0], [2, 2, 0], [1, 1, 1])
  expect tasks.isolated(() => {
    var tally = OneSeatTally.new(12, [5, 4, 3])
    tally.remove(2, OneSeatTransfers { received, exhausted: 0 })
  }) fails tasks.StopReport { .. }
}
