import sim
import tasks

fn with_a_winner() -> Standings {
  var standings = Standings.new(12, [7, 4, 1])
  standings.elect([0])
  standings
}

test "a winner keeps the quota, and a loser nothing" {
  var standings = with_a_winner()
  standings.move_on(0, 5, Moves {
    received: [0, 0, 1.14284],
    exhausted: 0.85713,
    rounding: 0.00003,
  })

  standings.move_on(2, 0, Moves { received: [0, 1, 0], exhausted: 1.14284, rounding: 0 })
  expect standings.votes == [5, 5, 0] and standings.standing == [false, true, false]
  expect standings.exhausted == 1.99997 and standings.rounding == 0.00003
}

test "transfers that lose, add or misplace any part of a vote stop the count" {
  sim.allow_panics(1)
  received: List<Votes> = each([0, 0.99999, 0], [0, 1.00001, 0], [0.00001, 0.99999, 0])
  expect tasks.isolated(() => {
    var standings = with_a_winner()
    standings.move_on(2, 0, Moves { received, exhausted: 0, rounding: 0 })
  }) fails tasks.StopReport { .. }
}

test "so do first preferences that don't add up to the valid ballots" {
  sim.allow_panics(1)
  expect tasks.isolated(() => Standings.new(12, [7, 4, 0])) fails tasks.StopReport { .. }
}
