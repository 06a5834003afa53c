// Counts an input's lines from its bytes, just as they're read. It shares nothing with the code
// that cuts and scans them, so a line that's dropped or read twice there makes the two counts
// differ.
import cpu/simd512
import ./election { Mistake }

// What's known of the bytes in `from..to`.
pub type Census {
  pub readonly from: Size,
  pub readonly to: Size,
  line_feeds: Size = 0,
  ends_in_line: Bool = false,  // whether the last byte isn't a line feed
}
  claim @from <= @to

// Whether it's true of an input.
pub spec fn Census.is_of(self, input: [u8]) -> Bool {
  @to <= input.size
    and @line_feeds == input[@from..@to].count(byte => byte == '\n')
    and @ends_in_line == (@from < @to and input[@to - 1] != '\n')
}

// The last line needs no line feed.
pub spec fn line_count(input: [u8]) -> Int {
  input.count(byte => byte == '\n') + Int(input.last() is some(last) and last != '\n')
}

pub fn Census.new(from: Size) -> Census {
  claim result.from == from and result.to == from
  claim every input: List<u8> {
    if from <= input.size { result.is_of(input) }
  }

  Census { from, to: from }
}

// Takes the bytes that were read at an offset. It passes over any that it has already counted, and
// any from `limit` on.
pub fn Census.see(edit self, at: Size, bytes: [u8], limit: Size) {
  require at <= @to or @to >= limit
  claim @from == old @from and @to == max(old @to, min(at + bytes.size, limit))
  claim every input: List<u8> {
    if (old self).is_of(input) and input.slice(at, at + bytes.size) == bytes { @is_of(input) }
  }

  end = min(at + bytes.size, limit)
  if end <= @to { return }
  unseen = bytes[@to - at..end - at]
  @append(Census {
    from: @to,
    to: end,
    line_feeds: count_line_feeds(unseen),
    ends_in_line: unseen[unseen.size - 1] != '\n',
  })
}

// Takes the census of the bytes that come next.
pub fn Census.append(edit self, next: Census) {
  require next.from == @to
  claim @from == old @from and @to == next.to
  claim every input: List<u8> {
    if (old self).is_of(input) and next.is_of(input) { @is_of(input) }
  }

  if next.to == next.from { return }
  (@to, @line_feeds, @ends_in_line) = (next.to, @line_feeds + next.line_feeds, next.ends_in_line)
}

pub fn Census.lines(self) -> Int { @line_feeds + Int(@ends_in_line) }

// Stops the count unless the whole input was seen, and a ballot was cast for each of its lines.
pub fn Census.confirm(self, size: Size, cast: Size) {
  claim cast == @lines()
  claim every input: List<u8> {
    if input.size == size and @is_of(input) { cast == line_count(input) }
  }

  if @from != 0 or @to != size { panic("part of the input wasn't read") }
  if cast != @lines() { panic("the ballots cast don't match the lines") }
}

// Takes the number of ballots that were received. Fails unless the input has that many lines, and
// a line feed shows that the last of them is whole.
pub fn Census.require_complete(self, expected: Int) {
  require @from == 0
  claim if succeeds { @lines() == expected }
  claim every input: List<u8> {
    if input.size == @to and @is_of(input) {
      succeeds == (line_count(input) == expected and (input.is_empty() or input.last() == '\n'))
    }
  }

  // Ballots that have lost their end, at any byte, never pass with their true number.
  claim every whole: List<u8> {
    if @to < whole.size and @is_of(whole) and expected == line_count(whole) { fails }
  }

  found = @lines()
  if found != expected {
    fail Mistake { message: "wrong number of ballots: expected {expected}, found {found}" }
  }

  if @ends_in_line {
    fail Mistake {
      line: found,
      message: "the last line has no line feed, so the ballots may have been cut short",
    }
  }
}

simd fn count_line_feeds(bytes: [u8]) -> Size {
  claim result == bytes.count(byte => byte == '\n')

  simd512.enable()
  bytes.count(byte => byte == '\n')
}
