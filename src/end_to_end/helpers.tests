// What the tests in this folder share. They run the real main on a simulated machine.
import server/scenarios { CommandResult, run_command, write_file }
import ../main { with_tool }
import ../ranking { Candidate }

// Returns an election file. By default it has no `seats:` line, and its lot is in declared order.
pub fn election_of(names: [Text], seats: Int? = none, ties: Str = "lot", lot: Str? = none) -> Text {
  var text = if seats is some(number) { "seats: {number}\n" } else { "" }
  for name in names { text.add("candidate: {name}\n") }
  in_order = names.join(" > ")
  text + "ties: {ties}\nlot: {lot else in_order}\n"
}

pub fn ballots_of(piles: [(Int, Str)]) -> Text {
  piles.map(((ballots, line)) => "{line}\n".repeat(ballots)).join("")
}

// In a drawn election, each candidate's name is "C" and a number.
pub fn names_of(candidates: [Candidate]) -> List<Text> { candidates.map(each => "C{each}") }

pub fn ranking_of(candidates: [Candidate]) -> Text { names_of(candidates).join(" > ") }

// Counts the election "e" from the file "b", on a machine of its own. It expects the same result
// from standard input, apart from the file's name in a message.
pub fn run_count(declared: Str, ballots: Str, options: Str = "") -> CommandResult {
  var result = CommandResult {}
  with_tool(() => {
    write_file("e", declared)
    write_file("b", ballots)
    result = run_command("e b {options}")
    expect run_command("e - {options}", input: ballots)
      == CommandResult { ..result, stderr: result.stderr.replace("pilecount: b:", "pilecount: -:") }
  })

  result
}

// Sets up the election "e" and two branches' ballots, for a test that names several files.
pub fn with_branches(scene: fn()) {
  with_tool(() => {
    write_file("e", election_of(["Ann", "Bob", "Cy"], ties: "backwards"))
    write_file("north.txt", "Ann\nAnn > Bob\nCy > Bob\nAnn\n")
    write_file("south.txt", "Bob\nBob > Cy\nCy > Bob\nBob\n")
    scene()
  })
}

pub fn success(report: Str) -> CommandResult { CommandResult { stdout: report } }

pub fn refusal(exit_code: u8, message: Str) -> CommandResult {
  CommandResult { exit_code, stderr: "pilecount: {message}\n" }
}

// Expects a success. Returns its report from the first round on, with one space wherever it has
// several.
pub fn rounds_in(result: CommandResult) -> List<Text> {
  printed = result.stdout
  expect result == success(printed)
  lines = printed.lines().map(line => line.words().list().join(" ")).filter(line => line != "")
  lines[lines.find_where(line => line.starts_with("Round 1:")) else 0..].list()
}
