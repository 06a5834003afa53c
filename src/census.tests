import sim
import tasks

// Reads six bytes at a time, and goes back over two of them, as a stretch does when it cuts a line.
fn census_of(input: [u8], from: Size, to: Size) -> Census {
  var census = Census.new(from)
  for at in max(from - 1, 0)..to by 4 { census.see(at, input[at..].first_items(6), limit: to) }
  census
}

test "bytes that are read twice, or belong to another stretch, are counted once" {
  (text, lines) =
    each(("", 0), ("\n", 1), ("Ann", 1), ("Ann\n\nBo\r\nCy\n", 4), ("Ann\n\nBo\nCy", 4))
  cut = each(0..=text.size)
  var whole = census_of(text, 0, cut)
  whole.append(census_of(text, cut, text.size))
  expect whole.confirm(text.size, lines) succeeds
}

test "a line that's dropped or read twice stops the count" {
  sim.allow_panics(1)
  cast = each(2, 4)
  expect tasks.isolated(
    () => census_of("Ann\nBo\nCy", 0, 9).confirm(9, cast)
  ) fails tasks.StopReport { .. }
}

test "so do bytes that were never read" {
  sim.allow_panics(1)
  (from, to) = each((1, 9), (0, 8))
  expect tasks.isolated(
    () => census_of("Ann\nBo\nCy", from, to).confirm(9, 3)
  ) fails tasks.StopReport { .. }
}

fn check_inputs(inputs: [Str], expected: Int) {
  require_complete(inputs.map(input => census_of(input, 0, input.size)), expected)
}

test "the inputs' lines are added up, and each has to end in a line feed" {
  expect check_inputs(["Ann\n\n", "", "Bo\n"], 3) succeeds
  expect check_inputs(["Ann\n\n", "", "Bo\n"], 2) fails :wrong_number(2, 3)
  expect check_inputs(["Ann", "Bo\n"], 1) fails :wrong_number(1, 2)
  expect check_inputs(["Ann\n", "Bo\nAnn", "Cy", "Bo\n"], 5) fails :no_line_feed(1, 2)
}
