// Puts a count into words.
import ./ballots { BallotBox, Flaw, Rejected }
import ./characters
import ./count { OneSeatCount, Elimination }
import ./election { Election }
import ./outcome { Outcome }
import ./ranking { Candidate }
import ./seats { MultiSeatCount }
import ./ties { Choice }

pub fn heading(
  election: Election,
  box: BallotBox,
  file_names: [Text],
  withdrawn: [Candidate],
) -> Text {
  require file_names.size == box.files.size

  has_several = file_names.size > 1
  var text = "Ballots: {cast_and_valid(box.cast, box.piles.added)}\n"
  if has_several {
    for at, file in box.files {
      text.add("  {file_names[at]}: {cast_and_valid(file.cast, file.valid)}\n")
    }
  }

  for flaw in Flaw.all {
    Rejected { ballots, first_line, first_file } = box.rejected.get(flaw) else continue
    place = if has_several { "{first_line} of {file_names[first_file]}" } else { "{first_line}" }
    text.add("Rejected: {ballots.with_commas()} {flaw.description} (first on line {place})\n")
  }

  if election.seats > 1 { text.add("Seats: {election.seats.with_commas()}\n") }
  lot = election.rule.lot.map(candidate => election.names[candidate]).join(" > ")
  text.add("Ties: {election.rule.method.name}\nLot: {lot}\n")
  for leaver in withdrawn { text.add("Withdrawn: {election.names[leaver]}\n") }
  text
}

// Returns all that follows the heading.
pub fn body(names: [Text], outcome: Outcome) -> Text {
  match outcome {
    :one_seat(count, recounts) => one_seat_rounds(names, count)
      + recounts_table(names, recounts, each => (each.without, as_list(each.last_round.winner())))
    :multi_seat(count, recounts) => multi_seat_rounds(names, count)
      + recounts_table(names, recounts, each => (each.without, each.winners))
  }
}

fn one_seat_rounds(names: [Text], count: OneSeatCount) -> Text {
  var text = ""
  for at, tally in count.tallies {
    text.add(round_heading(at, tally.active(), count.pile_counts[at], tally.majority()))
    text.add(votes_table(names, tally.votes, each => tally.standing[each], [
      ("(exhausted)", tally.exhausted),
      ("(valid)", tally.valid),
    ]))

    Elimination { weakest, transfers } = count.eliminations.get(at) else continue
    text.add(elimination(names, weakest))
    text.add(transfers_table(names, transfers.received, [("(exhausted)", transfers.exhausted)]))
  }

  text + verdict(names, as_list(count.winner()), seat_count: 1)
}

fn multi_seat_rounds(names: [Text], count: MultiSeatCount) -> Text {
  var text = ""
  for at, round in count.rounds {
    tally = count.figures[at]
    text.add(round_heading(at, round.active, round.pile_count, count.quota.to_int(:floor)))
    text.add(votes_table(names, tally.votes, each => tally.is_in_the_count(each), [
      ("(exhausted)", tally.exhausted),
      ("(rounding)", tally.rounding),
      ("(valid)", tally.valid),
    ]))

    for winner in round.reached_quota { text.add("Reached the quota: {names[winner]}\n") }
    match round.step {
      :no_ballots | :seats_full => {}
      :elect_the_rest(rest) => for winner in rest {
        text.add("Elected without the quota: {names[winner]}\n")
      }
      :move_surplus(winner) => {
        votes = tally.votes[winner.candidate]
        text.add(tie_line(names, winner) + "Surplus: {names[winner.candidate]}, ")
        text.add("{(votes - count.quota).text().with_commas()} of {votes.text().with_commas()}\n")
      }
      :eliminate(loser) => text.add(elimination(names, loser))
    }

    transfers = round.transfers else continue
    text.add(transfers_table(names, transfers.received, [
      ("(exhausted)", transfers.exhausted),
      ("(rounding)", transfers.rounding),
    ]))
  }

  text + verdict(names, count.winners, count.seats)
}

// `result_of` returns who withdrew from a recount, and who won it.
fn recounts_table<R>(
  names: [Text],
  recounts: List<R>?,
  result_of: fn(R) -> (Candidate, List<Candidate>),
) -> Text {
  all = recounts else return ""
  var rows: List<(Text, Text)> = [("If withdrawn", "Elected")]
  for (without, winners) in all.map(result_of) {
    elected = winners.map(winner => names[winner]).join(" > ")
    rows.push((names[without], if winners.is_empty() { "(nobody)" } else { elected }))
  }

  "\n" + two_columns(rows)
}

fn cast_and_valid(cast: Size, valid: Size) -> Text {
  "{cast.with_commas()} cast, {valid.with_commas()} valid"
}

fn round_heading(at: Size, active: Int, pile_count: Size, to_win: Int) -> Text {
  "\nRound {at + 1}: {counted(active, "active ballot")}"
    + " in {counted(pile_count, "pile")}, {to_win.with_commas()} to win\n"
}

fn as_list(winner: Candidate?) -> List<Candidate> {
  if winner is some(one) { [one] } else { [] }
}

fn verdict(names: [Text], winners: [Candidate], seat_count: Int) -> Text {
  if winners.is_empty() {
    return "\nNo winner: no ballot ranks a candidate who is standing\n"
  }

  var text = "\n"
  for winner in winners { text.add("Elected: {names[winner]}\n") }
  unfilled = seat_count - winners.size
  if unfilled > 0 { text.add("Unfilled seats: {unfilled.with_commas()}\n") }
  text
}

fn tie_line(names: [Text], choice: Choice) -> Text {
  if choice.tied.size == 1 { return "" }
  how = if choice.settled_in is some(round) { "round {round + 1}" } else { "the lot" }
  "Tied: {choice.tied.map(candidate => names[candidate]).join(" = ")}, settled by {how}\n"
}

fn elimination(names: [Text], loser: Choice) -> Text {
  tie_line(names, loser) + "Eliminated: {names[loser.candidate]}\n"
}

// The other rows follow the candidates'.
fn votes_table<N: Number>(
  names: [Text],
  votes: [N],
  is_listed: fn(Candidate) -> Bool,
  others: [(Text, N)],
) -> Text {
  var rows = List<(Text, N)>()
  for candidate, held in votes {
    if is_listed(candidate) { rows.push((names[candidate], held)) }
  }

  number_table(rows + others)
}

// It leaves out any row that got nothing.
fn transfers_table<N: Number>(names: [Text], received: [N], others: [(Text, N)]) -> Text {
  var rows = List<(Text, N)>()
  for candidate, votes in received {
    if votes > 0 { rows.push(("to {names[candidate]}", votes)) }
  }

  number_table(rows + others.filter(((_, votes)) => votes > 0))
}

// The table is indented, and its numbers are aligned on the right.
fn number_table<N: Shown>(rows: [(Text, N)]) -> Text {
  cells = rows.map(((label, n)) => ("  {label}", "{n}".with_commas()))
  widest = cells.map(((_, number)) => number.size).max() else 0
  two_columns(cells.map(((label, number)) => (label, number.pad_start(widest))))
}

// `unicode.format_table` would leave the direction marks out of the names.
fn two_columns(rows: [(Text, Text)]) -> Text {
  widths = rows.map(((left, _)) => characters.width_of(left))
  widest = widths.max() else 0
  var text = ""
  for at, (left, right) in rows {
    text.add("{left}{" ".repeat(widest - widths[at])}  {right}\n")
  }

  text
}

fn counted(n: Int, noun: Str) -> Text { "{n.with_commas()} {noun}{if n == 1 { "" } else { "s" }}" }
