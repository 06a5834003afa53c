// Puts a count into words.
import unicode
import ./ballots { BallotBox, Flaw, Rejected }
import ./count { Count, Elimination }
import ./election { Election }
import ./piles { Transfers }
import ./ranking { Candidate }
import ./recount { Recount }
import ./tally { Tally }
import ./ties { Choice }

pub fn heading(election: Election, box: BallotBox, withdrawn: [Candidate]) -> Text {
  var text = "Ballots: {box.cast.with_commas()} cast, {box.piles.added.with_commas()} valid\n"
  for flaw in Flaw.all {
    Rejected { ballots, first_line } = box.rejected.get(flaw) else continue
    text.add("Rejected: {ballots.with_commas()} {flaw.description} (first on line {first_line})\n")
  }

  lot = election.rule.lot.map(candidate => election.names[candidate]).join(" > ")
  text.add("Ties: {election.rule.method.name}\nLot: {lot}\n")
  for leaver in withdrawn { text.add("Withdrawn: {election.names[leaver]}\n") }
  text
}

pub fn rounds(names: [Text], count: Count) -> Text {
  var text = ""
  for at, tally in count.tallies {
    pile_count = count.pile_counts[at]
    text.add("\nRound {at + 1}: {counted(tally.active(), "active ballot")}")
    text.add(" in {counted(pile_count, "pile")}, {tally.majority().with_commas()} to win\n")
    text.add(votes_table(names, tally))
    if count.eliminations.get(at) is some(Elimination { weakest, transfers }) {
      text.add(tie_line(names, weakest))
      text.add(elimination(names, weakest.candidate, transfers))
    }
  }

  text + "\n{verdict(names, count)}\n"
}

pub fn recounts(names: [Text], results: [Recount]) -> Text {
  var rows: List<List<Text>> = [["If withdrawn", "Elected"]]
  for Recount { without, last_round, .. } in results {
    elected = if last_round.winner() is some(candidate) { names[candidate] } else { "(nobody)" }
    rows.push([names[without], elected])
  }

  "\n" + unicode.format_table(rows, [])
}

fn verdict(names: [Text], count: Count) -> Text {
  winner = count.winner() else return "No winner: no ballot ranks a candidate who is standing"
  "Elected: {names[winner]}"
}

fn votes_table(names: [Text], tally: Tally) -> Text {
  var rows = List<(Text, Int)>()
  for candidate, votes in tally.votes {
    if tally.standing[candidate] { rows.push((names[candidate], votes)) }
  }

  figures(rows + [("(exhausted)", tally.exhausted), ("(valid)", tally.valid)])
}

fn tie_line(names: [Text], weakest: Choice) -> Text {
  if weakest.tied.size == 1 { return "" }
  how = if weakest.settled_in is some(round) { "round {round + 1}" } else { "the lot" }
  "Tied: {weakest.tied.map(candidate => names[candidate]).join(" = ")}, settled by {how}\n"
}

fn elimination(names: [Text], leaver: Candidate, transfers: Transfers) -> Text {
  var rows = List<(Text, Int)>()
  for candidate, ballots in transfers.received {
    if ballots > 0 { rows.push(("to {names[candidate]}", ballots)) }
  }

  if transfers.exhausted > 0 { rows.push(("(exhausted)", transfers.exhausted)) }
  "Eliminated: {names[leaver]}\n{figures(rows)}"
}

// The empty first column indents the table.
fn figures(rows: [(Text, Int)]) -> Text {
  unicode.format_table(rows.map(((label, n)) => ["", label, n.with_commas()]), [
    :left,
    :left,
    :right,
  ])
}

fn counted(n: Int, noun: Str) -> Text { "{n.with_commas()} {noun}{if n == 1 { "" } else { "s" }}" }
