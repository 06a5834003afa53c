import sim
import tasks

fn with_a_winner() -> MultiSeatTally {
  var tally = MultiSeatTally.new(12, [7, 4, 1])
  tally.elect([0])
  tally
}

test "a winner keeps the quota, and a loser nothing" {
  var tally = with_a_winner()
  tally.move_on(0, 5, MultiSeatTransfers {
    received: [0, 0, 1.14284],
    exhausted: 0.85713,
    rounding: 0.00003,
  })

  tally.move_on(2, 0, MultiSeatTransfers { received: [0, 1, 0], exhausted: 1.14284, rounding: 0 })

  expect tally.votes == [5, 5, 0] and tally.standing == [false, true, false]
  expect tally.exhausted == 1.99997 and tally.rounding == 0.00003
}

test "transfers that lose, add or misplace any part of a vote stop the count" {
  sim.allow_panics(1)
  received: List<Votes> = each([0, 0.99999, 0], [0, 1.00001, 0], [0.00001, 0.99999, 0])
  expect tasks.isolated(() => {
    var tally = with_a_winner()
    tally.move_on(2, 0, MultiSeatTransfers { received, exhausted: 0, rounding: 0 })
  }) fails tasks.StopReport { .. }
}

test "so do first preferences that don't add up to the valid ballots" {
  sim.allow_panics(1)
  expect tasks.isolated(() => MultiSeatTally.new(12, [7, 4, 0])) fails tasks.StopReport { .. }
}
