// Finds where ranks and lines end, 64 bytes at a time.
import masks
import cpu/filters
import cpu/simd512

// This much text is scanned at a time, which stays in the fastest cache from one pass to the next.
pub const window = 12 << 10

// Vectors read and write past the end of what's in use, so a list with an item for each of a
// window's bytes has a margin.
pub const room = window + 128

// A buffer of this size can be read at any 16-bit place, and a little beyond, with no check.
pub const reach = (1 << 16) + 4096

pub const rank_ends = ascii_set(">\n")

// It's added to the last code of a line.
pub const ends_line: u8 = 0x80

// Writes the low eight bits of each rank's size, which includes its separator, and returns the
// number of ranks.
pub simd fn measure_ranks(text: [u8], size: Size, edit sizes: [u8]) -> Size {
  require size <= window, text.size >= room, sizes.size >= room

  // First it lists the low eight bits of the place after each separator.
  simd512.enable()
  sizes[0] = 0
  var row = [u8(0); 64], end = 1
  for k in 0..64 { row[k] = u8(k + 1) }
  whole = size & ~63
  for at in 0..whole by 64 {
    end = filters.append_selected_u8(row, separators_at(text, at), edit sizes, end)
    for k in 0..64 { row[k] = row[k] +% 64 }
  }

  last = separators_at(text, whole) & below(size - whole)
  count = filters.append_selected_u8(row, last, edit sizes, end) - 1
  for i in 0..count { sizes[i] = sizes[i + 1] -% sizes[i] }
  count
}

inline fn separators_at(text: [u8], at: Size) -> u64 {
  require at + 64 <= text.size

  masks.bitmask_x64(k => (text[at + k] == '>') | (text[at + k] == '\n'))
}

// Writes where each line's codes begin, and then where the last line's end. Returns the number of
// lines.
pub simd fn find_lines(codes: [u8], size: Size, edit starts: [u16]) -> Size {
  require size <= window, codes.size >= room, starts.size >= room

  simd512.enable()
  starts[0] = 0
  var row = [u16(0); 32], count = 1
  for k in 0..32 { row[k] = u16(k + 1) }
  for at in 0..size by 32 {
    found = u64(masks.bitmask_x32(k => codes[at + k] >= ends_line)) & below(min(size - at, 32))
    count = filters.append_selected_u16(row, found, edit starts, count)
    for k in 0..32 { row[k] = row[k] +% 32 }
  }

  count - 1
}

inline fn below(bit: Int) -> u64 { (u64(1) << bit) - 1 }
