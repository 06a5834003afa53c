import ./samples

fn parcels_of(candidate_count: Size, ballots: [List<Candidate>]) -> Parcels {
  Parcels.new(samples.piles_of(candidate_count, ballots))
}

// Cutting 2/3 first would give 0.59999.
test "a value is cut once, after it's multiplied and divided" {
  expect value_after(1, kept: 6, votes: 11) == 0.45454
  expect value_after(0.9, kept: 1, votes: 3) == 0.6
  expect value_after(0.00001, kept: 1, votes: 3) == 0
  expect value_after(1, kept: 1_000_000_000_000, votes: 3_000_000_000_000) == 0.66666
}

test "a surplus is shared among all the ballots, and the cuts are rounding" {
  var parcels = parcels_of(3, [[0, 1], [0, 1, 2], [0], [1, 0], [2]])
  parcels.pass_over(0)
  expect parcels.move_on(0, kept: 2)
    == MultiSeatTransfers { received: [0, 0.66666, 0], exhausted: 0.33333, rounding: 0.00001 }
  expect parcels.holdings()
    == [Holding {}, Holding { ballots: 3, votes: 1.66666 }, Holding { ballots: 1, votes: 1 }]
}

test "piles merge only if they have the same value" {
  var parcels = parcels_of(4, [[0, 2], [0, 3, 2], [1, 2], [1, 2], [2]])
  for winner in 0..2 {
    parcels.pass_over(winner)
    _ = parcels.move_on(winner, kept: 1)
  }

  expect parcels.pile_count() == 3
  parcels.pass_over(3)
  expect parcels.move_on(3, kept: 0)
    == MultiSeatTransfers { received: [0, 0, 0.5, 0], exhausted: 0, rounding: 0 }
  expect parcels.pile_count() == 2
}

test "a winner's piles merge while they wait, and get no more ballots" {
  var parcels = parcels_of(3, [[0, 1, 2], [0, 2], [1, 0, 2]])
  parcels.pass_over(0)
  parcels.pass_over(1)
  expect parcels.move_on(1, kept: 0).received == [0, 0, 1]
  expect parcels.pile_count() == 2
  parcels.set_aside(0)
  expect parcels.holdings() == [Holding {}, Holding {}, Holding { ballots: 1, votes: 1 }]
}

test "ballots that are worth nothing are still held, and still move" {
  var parcels = parcels_of(3, [[0, 1, 2], [0, 1, 2]])
  parcels.pass_over(0)
  expect parcels.move_on(0, kept: 1.99999)
    == MultiSeatTransfers { received: [0, 0, 0], exhausted: 0, rounding: 0.00001 }
  parcels.pass_over(1)
  _ = parcels.move_on(1, kept: 0)
  expect parcels.holdings()[2] == Holding { ballots: 2, votes: 0 }
}

test "ballots that are worth nothing pass over a leaver too" {
  var parcels = parcels_of(4, [[0, 1, 2, 3], [0, 1, 3]])
  parcels.pass_over(0)
  _ = parcels.move_on(0, kept: 1.99999)
  expect parcels.holdings()[1] == Holding { ballots: 2, votes: 0 } and parcels.pile_count() == 2
  parcels.pass_over(2)
  expect parcels.pile_count() == 1
  parcels.pass_over(1)
  _ = parcels.move_on(1, kept: 0)
  expect parcels.holdings().map(holding => holding.ballots) == [0, 0, 0, 2]
}
