const by_lot = TieRule { method: :lot, lot: [3, 2, 1, 0] }

// Returns who has the quota in a first round with these votes, and the step that follows.
fn decide(votes: List<Votes>, seats: Int) -> (List<Candidate>, Step) {
  first = MultiSeatTally.new(votes.sum(), votes)
  quota = quota_for(first.valid.to_int(:floor), seats)
  winners = with_quota([first], by_lot, quota)
  var now = copy first
  now.elect(winners)
  (winners, next([first], now, by_lot, seats, quota))
}

test "the quota is rounded down before 1 is added" {
  expect [19, 20, 23, 24].map(active => quota_for(active, 3)) == [5, 6, 6, 7]
  expect quota_for(0, 2) == 1 and quota_for(2, 2) == 1 and quota_for(3, 2) == 2
  expect quota_for(800_000, Int.max_value()) == 1
}

test "the count ends when the seats are full, even with a surplus" {
  expect decide([4, 5, 0, 0], seats: 2) == ([1, 0], :seats_full)
}

test "the rest are elected before any surplus moves, even with no votes" {
  expect decide([9, 0, 1, 0], seats: each(4, 5)) == ([0], :elect_the_rest([2, 3, 1]))
}

test "a surplus moves before anyone is eliminated" {
  expect decide([5, 5, 1, 0], seats: 3)
    == ([1, 0], :move_surplus(Choice { candidate: 1, tied: [1, 0], settled_in: none }))
}

test "a winner with just the quota has no surplus" {
  expect decide([4, 3, 1, 2], seats: 2)
    == ([0], :eliminate(Choice { candidate: 2, tied: [2], settled_in: 0 }))
}

test "without an active ballot, not even the rest are elected" {
  expect decide([0, 0, 0, 0], seats: each(2, 4)) == ([], :no_ballots)
}
