// Reads what was declared before the vote: the seats, the candidates, the tie rule and the lot.
//
//     seats: 1
//     candidate: Ann Lee
//     candidate: Bo Chen
//     ties: backwards
//     lot: Bo Chen > Ann Lee
import ./characters { quoted }
import ./ranking { Candidate }
import ./ties { Method, TieRule }

pub type Seats = Int where it >= 1

pub type Election {
  pub readonly seats: Seats,
  pub readonly names: List<Text>,
  pub readonly rule: TieRule,
}
  claim @names.size > 0

  // Every candidate is in the lot, so every tie can be settled.
  claim every candidate in 0..@names.size { @rule.lot.has(candidate) }

// A mistake in a file. There's no line number if the mistake is that a line is missing.
pub data Mistake { line: Int? = none, message: Text }

// What has been read so far. The lot is kept as text, since it may come before the candidates.
type Draft {
  seats: Seats? = none,
  names: List<Text> = [],
  name_keys: Set<Text> = Set(),
  method: Method? = none,
  lot: (Int, Text)? = none,
}

pub fn parse(text: Str) -> Election {
  var draft = Draft {}
  for index, line in text.trim_prefix("\u{feff}").lines() {
    if not line.is_blank() and not line.trim().starts_with("#") { draft.read(index + 1, line) }
  }

  names = take draft.names
  if names.is_empty() { fail Mistake { message: "there's no \"candidate:\" line" } }
  method = draft.method else fail Mistake { message: "there's no \"ties:\" line" }
  (line, order) = draft.lot else fail Mistake { message: "there's no \"lot:\" line" }
  lot = parse_lot(line, order, names)
  Election { seats: draft.seats else 1, names, rule: TieRule { method, lot } }
}

pub fn Election.find(self, name: Str) -> Candidate? {
  try @names.find_where(declared => declared == name)
}

fn Draft.read(edit self, line: Int, text: Str) {
  (key, rest) = text.cut(':')
  value = (rest else "").trim()
  match key.trim() {
    "seats" => {
      if @seats is not none {
        fail Mistake { line, message: "the seats are declared twice" }
      }

      @seats = parse_seats(value)
        else fail Mistake { line, message: "the seats have to be a whole number, 1 or more" }
    }
    "candidate" => @add_candidate(line, value)
    "ties" => {
      if @method is not none {
        fail Mistake { line, message: "the tie rule is declared twice" }
      }

      @method = Method.from_name(value)
        else fail Mistake { line, message: "the tie rule has to be backwards, forwards or lot" }
    }
    "lot" => {
      if @lot is not none { fail Mistake { line, message: "the lot is declared twice" } }
      @lot = (line, copy value)
    }
    else => fail Mistake {
      line,
      message: "expected \"seats:\", \"candidate:\", \"ties:\" or \"lot:\"",
    }
  }
}

fn parse_seats(text: Str) -> Seats? { Seats.of(try text.parse_digits(10)) }

fn Draft.add_candidate(edit self, line: Int, name: Str) {
  key = characters.lookalike_key(name)
  if key.is_empty() { fail Mistake { line, message: "the candidate has no name" } }
  if name.chars.any(characters.is_refused) {
    fail Mistake {
      line,
      message: "a name can't have >, = or a control character in it: {quoted(name)}",
    }
  }

  if not @name_keys.add(key) {
    fail Mistake { line, message: "{quoted(name)} is declared twice" }
  }

  @names.push(name)
}

fn parse_lot(line: Int, text: Str, names: [Text]) -> List<Candidate> {
  claim if succeeds {
    every candidate in 0..names.size { result.has(candidate) }
  }

  var lot = List<Candidate>()
  for part in text.split('>') {
    name = part.trim()
    candidate = names.find_where(declared => declared == name) else fail unknown_name(line, name)
    if lot.has(candidate) {
      fail Mistake { line, message: "{quoted(name)} is in the lot twice" }
    }

    lot.push(candidate)
  }

  for candidate, name in names {
    if not lot.has(candidate) {
      fail Mistake { line, message: "{quoted(name)} isn't in the lot" }
    }
  }

  lot
}

pub fn unknown_name(line: Int, name: [u8]) -> Mistake {
  Mistake { line, message: not_a_candidate(name.utf8_lossy()) }
}

pub fn not_a_candidate(name: Str) -> Text { "{quoted(name)} isn't a candidate" }
