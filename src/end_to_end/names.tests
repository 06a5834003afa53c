// Names that have hidden or wide characters, or that look alike.
import random
import system
import server/scenarios { run_command, write_file }
import ../main { with_tool }
import ./helpers { ballots_of, election_of, refusal, run_count, success }

// The first and last code of each range, copied from Unicode's lists. The spaces are its white
// space, less the ordinary one and the control characters.
const default_ignorables: List<(Int, Int)> = [
  (0xad, 0xad),
  (0x34f, 0x34f),
  (0x61c, 0x61c),
  (0x115f, 0x1160),
  (0x17b4, 0x17b5),
  (0x180b, 0x180f),
  (0x200b, 0x200f),
  (0x202a, 0x202e),
  (0x2060, 0x206f),
  (0x3164, 0x3164),
  (0xfe00, 0xfe0f),
  (0xfeff, 0xfeff),
  (0xffa0, 0xffa0),
  (0xfff0, 0xfff8),
  (0x1bca0, 0x1bca3),
  (0x1d173, 0x1d17a),
  (0xe0000, 0xe0fff),
]

const other_spaces: List<(Int, Int)> = [
  (0xa0, 0xa0),
  (0x1680, 0x1680),
  (0x2000, 0x200a),
  (0x2028, 0x2029),
  (0x202f, 0x202f),
  (0x205f, 0x205f),
  (0x3000, 0x3000),
]

const hidden_ranges: List<(Int, Int)> = default_ignorables + other_spaces

// It gives both ends of each range, and all of a short one.
fn hidden_characters() -> List<Char> {
  var all = List<Char>()
  for (first, last) in hidden_ranges {
    for code in first..=last {
      if code < first + 16 or code == last {
        all.push(Char.of(u32(code)) else panic("it's a character"))
      }
    }
  }

  all
}

fn code_of(c: Char) -> Text { "<U+{Int(c).hex(4).upper_ascii()}>" }

// These end a line, or change the direction of what follows the name.
fn is_layout_control(c: Char) -> Bool { c is '\u{2028}'..='\u{202e}' | '\u{2066}'..='\u{2069}' }

test "a name may have a direction mark, which is printed and takes no width" with scenarios {
  declared = election_of(["Ann\u{200f}", "\u{200e}Bob", "Cy\u{61c} Diaz", "Dee"])
  ballots = """
    Ann\u{200f}
    Ann\u{200f} > \u{200e}Bob
    \u{200e}Bob
    \u{200e}Bob > Dee
    Cy\u{61c} Diaz > Dee > Ann\u{200f}

    """
  expect run_count(declared, ballots, "--withdraw 'Cy\u{61c} Diaz' --each-withdrawn") == success("""
    Ballots: 5 cast, 5 valid
    Ties: lot
    Lot: Ann\u{200f} > \u{200e}Bob > Cy\u{61c} Diaz > Dee
    Withdrawn: Cy\u{61c} Diaz

    Round 1: 5 active ballots in 5 piles, 3 to win
      Ann\u{200f}          2
      \u{200e}Bob          2
      Dee          1
      (exhausted)  0
      (valid)      5
    Eliminated: Dee
      to Ann\u{200f}  1

    Round 2: 5 active ballots in 3 piles, 3 to win
      Ann\u{200f}          3
      \u{200e}Bob          2
      (exhausted)  0
      (valid)      5

    Elected: Ann\u{200f}

    If withdrawn  Elected
    Ann\u{200f}           \u{200e}Bob
    \u{200e}Bob           Ann\u{200f}
    Dee           Ann\u{200f}

    """)
}

test "a wide letter takes two columns, and a combining accent none" with scenarios {
  declared = """
    # Drawn before the vote
    lot: Bob > Zoe\u{308} > 佐々木 小次郎
    ties: lot

    candidate: 佐々木 小次郎
    candidate: Zoe\u{308}
    candidate: Bob

    """
  ballots = "佐々木 小次郎\n佐々木 小次郎>Bob\nBob\n> Bob >\nZoe\u{308} > > 佐々木 小次郎\n\n"
  expect run_count(declared, ballots, "--cast 5 --cast 6 --each-withdrawn") == success("""
    Ballots: 6 cast, 5 valid
    Rejected: 1 blank (first on line 6)
    Ties: lot
    Lot: Bob > Zoe\u{308} > 佐々木 小次郎

    Round 1: 5 active ballots in 4 piles, 3 to win
      佐々木 小次郎  2
      Zoe\u{308}            1
      Bob            2
      (exhausted)    0
      (valid)        5
    Eliminated: Zoe\u{308}
      to 佐々木 小次郎  1

    Round 2: 5 active ballots in 3 piles, 3 to win
      佐々木 小次郎  3
      Bob            2
      (exhausted)    0
      (valid)        5

    Elected: 佐々木 小次郎

    If withdrawn   Elected
    佐々木 小次郎  Bob
    Zoe\u{308}            佐々木 小次郎
    Bob            佐々木 小次郎

    """)
}

test "a name that overrides the direction is refused, and shown" with scenarios {
  expect run_count(election_of(["Bob", "Ann\u{202e}"]), "Bob\n")
    == refusal(1, `e:2: a name can't have >, = or a control character in it: "Ann<U+202E>"`)
}

test "a hidden character in a declared name is kept in the report, and shown in any message"
    with scenarios {
  set_time_limit(120s)
  for c in hidden_characters() {
    (name, shown) = ("A{c}x", "\"A{code_of(c)}x\"")
    if is_layout_control(c) {
      expect run_count(election_of([name]), "")
        == refusal(1, "e:1: a name can't have >, = or a control character in it: {shown}")
      continue
    }

    expect run_count(election_of([name, "Bob", name]), "")
      == refusal(1, "e:3: {shown} is declared twice")
    expect run_count(election_of([name, "Bob"], lot: "{name} > {name}"), "")
      == refusal(1, "e:4: {shown} is in the lot twice")
    expect run_count(election_of([name, "Bob"], lot: "Bob"), "")
      == refusal(1, "e:4: {shown} isn't in the lot")

    // These reports have the name in each kind of table.
    for seats in 1..=2 {
      reports = [name, "Ax"].map(first => {
        ballots = ballots_of([(3, first), (4, "Bob"), (2, "Cy > {first}")])
        run_count(election_of([first, "Bob", "Cy"], seats), ballots, "--each-withdrawn").stdout
      })

      (printed, plain) = (reports[0], reports[1])
      expect printed.contains("  to {name}  ") and plain.contains("  to Ax  ")
      expect printed.replace(" ", "") == plain.replace("Ax", name).replace(" ", "")
      if c is '\u{200e}' | '\u{200f}' | '\u{61c}' { expect printed == plain.replace("Ax", name) }
    }
  }
}

test "a name that looks like an earlier one, or like nothing, is refused" with scenarios {
  ballots = ballots_of([(2, "Ann"), (2, "Ann\u{200b}"), (3, "Bob")])
  expect run_count(election_of(["Ann", "Ann\u{200b}", "Bob"]), ballots)
    == refusal(1, `e:2: "Ann<U+200B>" is declared twice`)
  expect run_count(election_of(["Ann Lee", "Bob", "ann \u{200e}\u{a0}Lee"]), "Bob\n")
    == refusal(1, `e:3: "ann <U+200E><U+00A0>Lee" is declared twice`)
  expect run_count(election_of(["Bob", "\u{200b}"]), "Bob\n")
    == refusal(1, "e:2: the candidate has no name")
}

test "a space between words still tells two names apart, and may be of any kind" with scenarios {
  ballots = "AnnLee\nAnn Lee\nAnnLee > Ann Lee\nBo\u{a0}Chen > AnnLee\nAnn Lee > AnnLee\n"
  expect run_count(election_of(["Ann Lee", "AnnLee", "Bo\u{a0}Chen"]), ballots) == success("""
    Ballots: 5 cast, 5 valid
    Ties: lot
    Lot: Ann Lee > AnnLee > Bo\u{a0}Chen

    Round 1: 5 active ballots in 5 piles, 3 to win
      Ann Lee      2
      AnnLee       2
      Bo\u{a0}Chen      1
      (exhausted)  0
      (valid)      5
    Eliminated: Bo\u{a0}Chen
      to AnnLee  1

    Round 2: 5 active ballots in 4 piles, 3 to win
      Ann Lee      2
      AnnLee       3
      (exhausted)  0
      (valid)      5

    Elected: AnnLee

    """)
}

// Puts invisible characters anywhere in a name, and any spaces for each space and at its ends.
fn disguise(name: Str, edit rng: random.Rng) -> Text {
  allowed = hidden_characters().filter(c => not is_layout_control(c)) + [' ']
  (spaces, invisible) = (allowed.filter(c => c.is_space()), allowed.filter(c => not c.is_space()))
  var chars = rng.sample(allowed, rng.below(3))
  for c in name.chars {
    if c == ' ' {
      for _ in 0..=rng.below(3) {
        chars += rng.sample(spaces, 1) + rng.sample(invisible, rng.below(2))
      }
    } else {
      chars += [c] + rng.sample(invisible, rng.below(2))
    }
  }

  chars += rng.sample(spaces, rng.below(2)) + rng.sample(invisible, rng.below(2))
  chars.map(c => "{c}").join("")
}

// The names in a row look alike, apart from case, and no others do.
const lookalikes: List<List<Text>> = [
  ["Ann Lee", "ANN lee"],
  ["AnnLee"],
  ["An n Lee"],
  ["Ann"],
  ["Zo\u{eb}", "Zoe\u{308}"],
  ["Zoe"],
]

test "however two names are disguised, both can stand just when they look different" (seed: u32)
    with scenarios {
  var rng = random.new(seed)
  one = lookalikes[rng.below(lookalikes.size)]
  other = if rng.chance(0.5) { one } else { lookalikes[rng.below(lookalikes.size)] }
  first = disguise(one[rng.below(one.size)], edit rng)
  second = disguise(other[rng.below(other.size)], edit rng)
  blank = disguise(" ".repeat(rng.below(3)), edit rng)
  hidden = hidden_characters()
  shown =
    second.trim().char_list().map(c => if hidden.has(c) { code_of(c) } else { "{c}" }).join("")
  expect run_count(election_of([first, blank]), "") == refusal(1, "e:2: the candidate has no name")
  result = run_count(election_of([first, second]), "\n{second}\n")
  if one == other {
    expect result == refusal(1, "e:2: \"{shown}\" is declared twice")
  } else {
    expect result.stdout.ends_with("\nElected: {second.trim()}\n")
  }
}

test "ballots, the lot and --withdraw need a name's exact spelling" with scenarios {
  (name, shown) = each(
    ("Ann Lee\u{200b}", "Ann Lee<U+200B>"),
    ("Ann\u{a0}Lee", "Ann<U+00A0>Lee"),
    ("Ann  Lee", "Ann  Lee"),
  )
  message = "\"{shown}\" isn't a candidate"
  declared = election_of(["Ann Lee"])
  expect run_count(declared, name) == refusal(1, "b:1: {message}")
  expect run_count(declared, "", "-w '{name}'") == refusal(2, "--withdraw: {message}")
  expect run_count(election_of(["Ann Lee"], lot: name), "") == refusal(1, "e:3: {message}")
}

test "a ballot needs a name's direction mark too" with scenarios {
  expect run_count(election_of(["Ann\u{200f}", "Bob"]), "Ann\u{200f}\nBob > Ann\n")
    == refusal(1, `b:2: "Ann" isn't a candidate`)
}

test "the mark in the middle of two files that were joined is shown" with scenarios {
  joined = "\u{feff}Ann > Bob\r\nBob\r\n" + "\u{feff}Ann\r\nCyd > Ann\r\n"
  expect run_count(election_of(["Ann", "Bob", "Cyd"]), joined)
    == refusal(1, `b:3: "<U+FEFF>Ann" isn't a candidate`)
}

// Gives a name with these characters in it, in each place where a name can be unknown.
fn check_unknown_name(codes: [Int]) {
  var name = "X", shown = "X"
  for code in codes {
    c = Char.of(u32(code)) else continue

    // These would end the name, or can't be in an argument, or stand for a stray byte in one.
    if c is '\n' | '>' | '=' | '\'' | '\u{0}' | '\u{10fe80}'..='\u{10feff}' { continue }
    is_hidden = hidden_ranges.any(((first, last)) => first <= code <= last)
    name.push_char(c)
    shown.add(if is_hidden { code_of(c) } else { "{c}" })
  }

  message = "{system.unquoted_line("\"{shown}x\" isn't a candidate")}"
  with_tool(() => {
    expect run_command("election -", input: "{name}x\n") == refusal(1, "-:1: {message}")
    expect run_command("election -", input: "Bo Chen = {name}x") == refusal(1, "-:1: {message}")
    write_file("odd", election_of(["Ann"], lot: "Ann > {name}x"))
    expect run_command("odd ballots") == refusal(1, "odd:3: {message}")
    expect run_command("election ballots -w '{name}x'") == refusal(2, "--withdraw: {message}")
  })
}

test "in any unknown name, just what's hidden is written as its code" (drawn: List<Char>)
    with scenarios {
  check_unknown_name(drawn.map(c => Int(c)))
}

test "that holds for every hidden character, its neighbors, and all of Latin-1" with scenarios {
  (first, last) = (hidden_ranges + [(1, 0xff)])[each(0..=hidden_ranges.size)]
  for codes in List.filled_by(last - first + 3, i => first - 1 + i).chunks(256) {
    check_unknown_name(codes)
  }
}
