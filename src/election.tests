fn mistake_in(text: Str) -> Text {
  _ = parse(text) catch e {
    return if e.line is some(line) { "{line}: {e.message}" } else { e.message }
  }

  "no mistake"
}

test "it reads the candidates, the rule and the lot, in any order" {
  election =
    parse("lot: Bo>Lee, Ann\n\n# Nominees\ncandidate:  Lee, Ann \ncandidate:Bo\nties: forwards")
  expect election.names == ["Lee, Ann", "Bo"]
  expect election.rule == TieRule { method: :forwards, lot: [1, 0] }
}

test "a file that was saved on Windows is read" {
  expect parse("\u{feff}candidate: Zoë\r\nties: lot\r\nlot: Zoë\r\n").names == ["Zoë"]
}

test "there's one seat unless more are declared" {
  rest = "candidate: A\nties: lot\nlot: A\n"
  expect parse(rest).seats == 1
  expect parse("seats: 1\n" + rest).seats == 1
  expect parse(rest + " seats :12 \r\n").seats == 12
}

test "the seats are declared once, as a whole number from 1 up" {
  expect mistake_in("seats: 2\nseats: 2") == "2: the seats are declared twice"
  number = each("0", "-1", "+2", "2.0", "two", "", "2 3", "1,000", "9223372036854775808")
  expect mistake_in("seats: {number}") == "1: the seats have to be a whole number, 1 or more"
}

test "nothing else has a default" {
  expect mistake_in("") == `there's no "candidate:" line`
  expect mistake_in("candidate: A\nlot: A") == `there's no "ties:" line`
  expect mistake_in("candidate: A\nties: lot") == `there's no "lot:" line`
}

test "an unclear declaration is refused" {
  expect mistake_in("\nseat: 2") == `2: expected "seats:", "candidate:", "ties:" or "lot:"`
  expect mistake_in("ties: coin") == "1: the tie rule has to be backwards, forwards or lot"
  expect mistake_in("ties: lot\nties: lot") == "2: the tie rule is declared twice"
  expect mistake_in("lot: A\nlot: A") == "2: the lot is declared twice"
}

test "a name that a ballot couldn't give, or that could be taken for another, is refused" {
  expect mistake_in("candidate: ") == "1: the candidate has no name"
  expect mistake_in("candidate: Ann\ncandidate: ANN") == `2: "ANN" is declared twice`
  name = "A{each(">", "=", "\t", "\u{1b}")}B"
  expect mistake_in("candidate: {name}")
    == "1: a name can't have >, = or a control character in it: \"{name}\""
}

test "the lot has every candidate once" {
  start = "candidate: A\ncandidate: B\nties: lot\n"
  expect mistake_in(start + "lot: A") == `4: "B" isn't in the lot`
  expect mistake_in(start + "lot: A > B > A") == `4: "A" is in the lot twice`
  expect mistake_in(start + "lot: A > B > C") == `4: "C" isn't a candidate`
}
