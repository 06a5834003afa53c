// Counts the lines whose codes are the same as an earlier valid line's, so that they needn't be
// checked, packed or looked up in the table of piles one by one.
//
// It's only a cache. A line has one slot that it could be in, and may be left out.
import masks
import ./bundle { Bundle }
import ./ranking { mix }
import ./separators { ends_line, reach, room, window }

const slot_bits = 11
const slot_count = 1 << slot_bits

// A line with more codes than this never matches.
const longest = 32

// A line is hashed by its first eight codes and its last eight. For a shorter line the factor's low
// bits are 0, so that what follows has no effect. Both are looked up by its size.
const offsets: List<u8> = List.filled_by(256, size => u8(max(size - 8, 0)))

const factors: List<u64> =
  List.filled_by(256, size => { (mix(u64(size)) | 1) <<% (8 * (8 - size.clamp(1, 8))) })

inline fn slot_of(codes: [u8], at: u16, size: u16) -> Int {
  require codes.size >= reach

  sample = codes.load_le64(at) +% codes.load_le64(Int(at) + offsets[u8.wrap(size)])
  Int((sample *% factors[u8.wrap(size)]) >> (64 - slot_bits))
}

// A slot has a line's codes, followed by whatever came after them. The extra line is never read.
type Slots { lines: [[u8; longest]; slot_count + 1], counts: [Int; slot_count] }

pub type Repeats { slots: Box<Slots> }

pub fn Repeats.new() -> Repeats {
  Repeats {
    slots: Box.of(Slots { lines: [[0; longest]; slot_count + 1], counts: [0; slot_count] }),
  }
}

// Counts the lines that it knows. It writes the positions of the others, and returns their number.
pub simd fn Repeats.sift(
  edit self,
  codes: [u8],
  starts: [u16],
  line_count: Size,
  edit others: [u16],
) -> Size {
  require codes.size >= reach, starts.size >= room, others.size >= room, line_count <= window

  edit slots = @slots.value
  var known = 0
  for line in 0..line_count {
    start = starts[line]
    size = starts[line + 1] -% start
    slot = slot_of(codes, start, size)
    agreeing = masks.bitmask_x32(k => codes[Int(start) + k] == slots.lines[slot][k])
    is_known = Int((~agreeing).trailing_zeros() >= size)
    slots.counts[slot] += is_known
    others[line - known] = u16(line)
    known += is_known
  }

  line_count - known
}

// Remembers a line if it's valid, unless its slot has one that has already been repeated.
pub inline fn Repeats.offer(edit self, codes: [u8], at: u16, size: u16, is_valid: Bool) {
  require codes.size >= reach

  slot = slot_of(codes, at, size)
  is_wanted = is_valid & (@slots.value.counts[slot] == 0)
  @slots.value.lines[if is_wanted { slot } else { slot_count }].copy_from(
    codes[at..Int(at) + longest]
  )
}

// Adds the ballots that were counted here to a bundle.
pub fn Repeats.add_to(self, edit valid: Bundle) {
  var codes = [u8(0); 2 * longest]
  for slot, ballots in @slots.value.counts {
    if ballots == 0 { continue }
    codes[..longest].copy_from(@slots.value.lines[slot])
    last = codes.find_where(code => code >= ends_line) else panic("only whole lines match")
    valid.add_bytes(codes, 0, last + 1, ballots)
  }
}
