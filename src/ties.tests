import ./piles { OneSeatTransfers }

fn rounds_of(votes: [List<Size>]) -> List<OneSeatTally> {
  votes.map(row => OneSeatTally.new(row.sum(), row))
}

test "without a tie, the rule makes no difference" {
  rule = TieRule { method: each(Method.all), lot: [0, 1, 2] }
  expect weakest(rounds_of([[1, 3, 2], [5, 3, 4]]), rule)
    == Choice { candidate: 1, tied: [1], settled_in: 1 }
}

test "each method can choose a different candidate" {
  rounds = rounds_of([[1, 2, 3, 9], [5, 4, 5, 9], [6, 6, 6, 9]])
  lot: List<Candidate> = [0, 1, 2, 3]
  expect weakest(rounds, TieRule { method: :forwards, lot })
    == Choice { candidate: 0, tied: [0, 1, 2], settled_in: 0 }
  expect weakest(rounds, TieRule { method: :backwards, lot })
    == Choice { candidate: 1, tied: [0, 1, 2], settled_in: 1 }
  expect weakest(rounds, TieRule { method: :lot, lot })
    == Choice { candidate: 2, tied: [0, 1, 2], settled_in: none }
}

test "a candidate who has escaped a tie isn't brought back by another round or the lot" {
  rounds = rounds_of([[2, 2, 1], [3, 3, 4], [5, 5, 5]])
  expect weakest(rounds, TieRule { method: :backwards, lot: [1, 0, 2] })
    == Choice { candidate: 0, tied: [1, 0, 2], settled_in: none }
}

test "a candidate with no votes goes out, but not one who is out already" {
  var tally = OneSeatTally.new(2, [1, 0, 1, 0])
  tally.remove(3, OneSeatTransfers { received: [0, 0, 0, 0], exhausted: 0 })
  expect weakest([tally], TieRule { method: each(Method.all), lot: [0, 1, 2, 3] }).candidate == 1
}

test "the strongest goes by each method turned round" {
  rounds = rounds_of([[3, 2, 1, 0], [4, 5, 4, 0], [6, 6, 6, 0]])
  among = [true; 4]
  lot: List<Candidate> = [3, 2, 1, 0]
  expect choose(rounds, TieRule { method: :forwards, lot }, :strongest, among)
    == Choice { candidate: 0, tied: [2, 1, 0], settled_in: 0 }
  expect choose(rounds, TieRule { method: :backwards, lot }, :strongest, among)
    == Choice { candidate: 1, tied: [2, 1, 0], settled_in: 1 }
  expect choose(rounds, TieRule { method: :lot, lot }, :strongest, among)
    == Choice { candidate: 2, tied: [2, 1, 0], settled_in: none }
}

test "only those who are asked about can be the strongest" {
  rule = TieRule { method: each(Method.all), lot: [0, 1, 2] }
  expect choose(rounds_of([[9, 1, 2]]), rule, :strongest, among: [false, true, true])
    == Choice { candidate: 2, tied: [2], settled_in: 0 }
}
