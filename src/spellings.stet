// Turns lines of names into a byte for each rank, without trimming or searching.
//
// A rank's text runs from the separator before it through its own, which is `>` or a line feed. The
// usual ways to write each name as a rank are in a table, whose hash is chosen to give each a slot
// of its own. So a rank takes one hash and one vector comparison.
import cpu/simd
import cpu/simd512
import ./ranking { mix }
import ./separators { ends_line, rank_ends, reach, room, window }

// A rank's code is its candidate's number plus one, or 0 if its text isn't in the table, and it has
// to leave room for `ends_line`.
pub const most_candidates = 127

const longest = 64
const slot_bits = 14

// Each code has a spelling in each style: with a space before the name or not, and followed either
// by " >" or LF, or by ">" or CR LF.
const styles = 4

// The low byte is the code, and the rest is the style. Spelling 0 matches nothing.
type Spelling = u16 where it < 256 * styles

// Half of a spelling's text. The mask is 0 past the text's end.
data Half { bytes: [u8; 32], mask: [u8; 32] }

// Texts of one size are hashed by their first eight bytes, the eight at an offset, and a factor.
// For a text of under eight, the factor's low bits are 0, so that what follows has no effect.
type Table {
  heads: [Half; 256 * styles],
  tails: [Half; 256 * styles],
  slots: [Spelling; 1 << slot_bits],
  factors: [u64; 256],
  offsets: [u8; 256],
  has_tails: Bool,
}

inline fn Table.slot(self, text: [u8], at: Size, size: u8) -> Int {
  sample = text.load_le64(at) +% text.load_le64(at + @offsets[size])
  Int((sample *% @factors[size]) >> (64 - slot_bits))
}

pub type Spellings { table: Box<Table> }

pub fn Spellings.new(names: [Text]) -> Spellings {
  require names.size <= most_candidates

  blank = Half { bytes: [0; 32], mask: [0; 32] }
  var table = Box.of(Table {
    heads: [blank; 256 * styles],
    tails: [blank; 256 * styles],
    slots: [0; 1 << slot_bits],
    factors: [0; 256],
    offsets: [0; 256],
    has_tails: false,
  })

  // No text has a 1 where it's masked off.
  table.value.heads[0].bytes[0] = 1
  for size, group in list_spellings(names) { table.value.add(u8(size), group) }
  Spellings { table }
}

type Listed { spelling: Spelling, text: List<u8> }

// Returns the spellings of each size. Their texts are padded with zeros.
fn list_spellings(names: [Text]) -> Map<Int, List<Listed>> {
  var by_size = Map<Int, List<Listed>>()
  for style in 0..styles {
    before = if style % 2 == 0 { " " } else { "" }
    (between, last) = if style < 2 { (" >", "\n") } else { (">", "\r\n") }
    for candidate, name in names {
      for (after, flag) in [(between, u8(0)), (last, ends_line)] {
        var text = concat([before, name, after])
        size = text.size
        if size > longest { continue }
        text.grow_to(longest, 0)
        spelling = Spelling(u16(256 * style + flag + candidate + 1))
        by_size.get_or_insert(size, []).push(Listed { spelling, text })
      }
    }
  }

  by_size
}

// Adds the spellings of one size. It tries hashes until one gives them all a slot, or else settles
// for the best.
fn Table.add(edit self, size: u8, group: [Listed]) {
  if size > 32 { @has_tails = true }
  for Listed { spelling, text } in group {
    for k in 0..Int(size) {
      edit half = if k < 32 { @heads[spelling] } else { @tails[spelling] }
      half.bytes[k % 32] = text[k]
      half.mask[k % 32] = 255
    }
  }

  var best = 0, most = (0, 0)
  for attempt in 0..100 {
    given = @give_slots(size, group, attempt)
    if given.size == group.size { return }

    // The first two styles are the commonest, so they matter most.
    score = (given.count(slot => @slots[slot] < 2 * 256), given.size)
    if score > most { (best, most) = (attempt, score) }
    for slot in given { @slots[slot] = 0 }
  }

  _ = @give_slots(size, group, best)
}

// Returns the slots that were given. A spelling whose slot is taken is left out.
fn Table.give_slots(edit self, size: u8, group: [Listed], attempt: Int) -> List<Int> {
  beyond_eight = Int(size) - 8
  @offsets[size] = if beyond_eight < 0 {
    0
  } else {
    u8(beyond_eight - attempt % (beyond_eight + 1))
  }

  @factors[size] = (mix(u64(256 * attempt + size)) | 1) <<% (8 * max(-beyond_eight, 0))
  var given = List<Int>()
  for Listed { spelling, text } in group {
    slot = @slot(text, 0, size)
    if @slots[slot] == 0 {
      @slots[slot] = spelling
      given.push(slot)
    }
  }

  given
}

// A rank that isn't in the table: which one it is, and where its text begins.
pub data Odd { rank: Size, place: Size }

// Writes a code for each rank in the first `size` bytes, and returns how many there are. `sizes` is
// scratch space.
pub simd fn Spellings.encode(
  self,
  text: [u8],
  size: Size,
  edit sizes: [u8],
  edit codes: [u8],
  edit odd: List<Odd>,
) -> Size {
  require size <= window, text.size >= reach, sizes.size >= room, codes.size >= size

  simd512.enable()
  count = separators.measure_ranks(text, size, edit sizes)
  if @table.value.has_tails {
    @table.value.encode(text, sizes[..count], edit codes[..count], edit odd, has_tails: true)
  } else {
    @table.value.encode(text, sizes[..count], edit codes[..count], edit odd, has_tails: false)
  }

  count
}

inline fn Table.encode(
  self,
  text: [u8],
  sizes: [u8],
  edit codes: [u8],
  edit odd: List<Odd>,
  has_tails: Bool,
) {
  require text.size >= reach, codes.size == sizes.size

  var at = u16(0), done: Size = 0
  while done < sizes.size {
    while done + 8 <= sizes.size {
      var next = Int(at), differences = [u8(0); 32]
      for k in 0..8 {
        size = sizes[done + k]
        codes[done + k] = @look_up(text, next, size, has_tails, edit differences)
        next += size
      }

      if not simd.is_zero_u8x32(differences) { break }
      (at, done) = (u16(next), done + 8)
    }

    // These are the last few, or one of them is odd. An odd rank may be longer than its size says.
    for _ in 0..min(8, sizes.size - done) {
      var differences = [u8(0); 32], end = Int(at) + sizes[done] - 1
      codes[done] = @look_up(text, at, sizes[done], has_tails, edit differences)
      if not simd.is_zero_u8x32(differences) {
        end = at + text[at..].find_in_or_end(rank_ends)
        codes[done] = if text[end] == '\n' { ends_line } else { 0 }
        odd.push(Odd { rank: done, place: at })
      }

      (at, done) = (u16(end + 1), done + 1)
    }
  }
}

// Returns a rank's code, which is right unless this sets a bit in `differences`.
inline fn Table.look_up(
  self,
  text: [u8],
  at: Size,
  size: u8,
  has_tails: Bool,
  edit differences: [u8; 32],
) -> u8 {
  require at + 512 <= text.size

  spelling = @slots[@slot(text, at, size)]
  @heads[spelling].compare(text, at, edit differences)
  if has_tails { @tails[spelling].compare(text, at + 32, edit differences) }

  u8.wrap(spelling)
}

inline fn Half.compare(self, text: [u8], at: Size, edit differences: [u8; 32]) {
  require at + 32 <= text.size

  for k in 0..32 { differences[k] |= (text[at + k] & @mask[k]) ^ @bytes[k] }
}
