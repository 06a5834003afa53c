// Counts an input's lines from its bytes, just as they're read. It shares nothing with the code
// that cuts and scans them, so a line that's dropped or read twice there makes the two counts
// differ.
import cpu/simd512

// What's known of the bytes in `from..to`.
pub type Census {
  pub readonly from: Size,
  pub readonly to: Size,
  line_feeds: Size = 0,
  ends_in_line: Bool = false,  // whether the last byte isn't a line feed
}
  claim @from <= @to

// Whether it's true of an input.
pub spec fn Census.is_of(self, input: [u8]) -> Bool {
  @to <= input.size
    and @line_feeds == input[@from..@to].count(byte => byte == '\n')
    and @ends_in_line == (@from < @to and input[@to - 1] != '\n')
}

// The last line needs no line feed.
pub spec fn line_count(input: [u8]) -> Int {
  input.count(byte => byte == '\n') + Int(input.last() is some(last) and last != '\n')
}

pub fn Census.new(from: Size) -> Census {
  claim result.from == from and result.to == from
  claim every input: List<u8> {
    if from <= input.size { result.is_of(input) }
  }

  Census { from, to: from }
}

// Takes the bytes that were read at an offset. It passes over any that it has already counted, and
// any from `limit` on.
pub fn Census.see(edit self, at: Size, bytes: [u8], limit: Size) {
  require at <= @to or @to >= limit
  claim @from == old @from and @to == max(old @to, min(at + bytes.size, limit))
  claim every input: List<u8> {
    if (old self).is_of(input) and input.slice(at, at + bytes.size) == bytes { @is_of(input) }
  }

  end = min(at + bytes.size, limit)
  if end <= @to { return }
  unseen = bytes[@to - at..end - at]
  @append(Census {
    from: @to,
    to: end,
    line_feeds: count_line_feeds(unseen),
    ends_in_line: unseen[unseen.size - 1] != '\n',
  })
}

// Takes the census of the bytes that come next.
pub fn Census.append(edit self, next: Census) {
  require next.from == @to
  claim @from == old @from and @to == next.to
  claim every input: List<u8> {
    if (old self).is_of(input) and next.is_of(input) { @is_of(input) }
  }

  if next.to == next.from { return }
  (@to, @line_feeds, @ends_in_line) = (next.to, @line_feeds + next.line_feeds, next.ends_in_line)
}

pub fn Census.lines(self) -> Int { @line_feeds + Int(@ends_in_line) }

// Stops the count unless the whole input was seen, and a ballot was cast for each of its lines.
pub fn Census.confirm(self, size: Size, cast: Size) {
  claim cast == @lines()
  claim every input: List<u8> {
    if input.size == size and @is_of(input) { cast == line_count(input) }
  }

  if @from != 0 or @to != size { panic("part of the input wasn't read") }
  if cast != @lines() { panic("the ballots cast don't match the lines") }
}

// Why ballots don't pass `--cast`. An input is given by its position.
pub type Incomplete = wrong_number(expected: Int, found: Int) | no_line_feed(input: Size, line: Int)

// Whether each census is true of its input, as far as it goes.
spec fn are_of(censuses: [Census], inputs: [List<u8>]) -> Bool {
  censuses.size == inputs.size
    and every i in 0..inputs.size { censuses[i].from == 0 and censuses[i].is_of(inputs[i]) }
}

spec fn reach_the_ends(censuses: [Census], inputs: [List<u8>]) -> Bool {
  censuses.size == inputs.size and every i in 0..inputs.size { censuses[i].to == inputs[i].size }
}

// Takes each input's census, and the number of ballots that were received. Fails unless the inputs
// have that many lines between them, and a line feed shows that the last of each is whole.
pub fn require_complete(censuses: [Census], expected: Int) {
  require censuses.all(each => each.from == 0)
  claim if succeeds { censuses.sum(each => each.lines()) == expected }
  claim every inputs: List<List<u8>> {
    if are_of(censuses, inputs) and reach_the_ends(censuses, inputs) {
      succeeds
        == (inputs.sum(input => line_count(input)) == expected
          and every input in inputs { input.is_empty() or input.last() == '\n' })
    }
  }

  // If any of them have lost their ends, at any bytes, they never pass with their true number.
  claim every wholes: List<List<u8>> {
    if are_of(censuses, wholes)
        and not reach_the_ends(censuses, wholes)
        and expected == wholes.sum(whole => line_count(whole)) {
      fails
    }
  }

  found = censuses.sum(each => each.lines())
  if found != expected { fail Incomplete.wrong_number(expected, found) }
  if censuses.find_where(each => each.ends_in_line) is some(input) {
    fail Incomplete.no_line_feed(input, censuses[input].lines())
  }
}

simd fn count_line_feeds(bytes: [u8]) -> Size {
  claim result == bytes.count(byte => byte == '\n')

  simd512.enable()
  bytes.count(byte => byte == '\n')
}
