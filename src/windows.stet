// Reads a window of lines in a few passes: it measures the ranks, turns them into codes, sets aside
// the repeated lines, and checks and packs the rest. A line that's in doubt goes to the plain
// parser.
part of ballots

fn Clerk.add_window(edit self, roll: Roll, table: Spellings, text: [u8], size: Size) {
  require size <= window, text.size >= reach

  @odd_ranks.clear()
  rank_count = table.encode(text, size, edit @sizes, edit @codes, edit @odd_ranks)

  // Few of these lines could be read from their codes.
  if 2 * @odd_ranks.size > rank_count {
    for line in text[..size - 1].split('\n') { @add_line(roll, line) }
    return
  }

  line_count = separators.find_lines(@codes, rank_count, edit @line_starts)
  new_count = @repeats.sift(@codes, @line_starts, line_count, edit @new_lines)
  @short_rankings.grow_to(max(new_count, @short_rankings.size), 0)
  other_count = pack_short(
    @codes,
    @line_starts,
    @batch.valid.packing,
    edit @new_lines[..new_count],
    edit @short_rankings[..new_count],
    edit @repeats,
  )

  @batch.valid.add_each(@short_rankings[..new_count - other_count])
  @add_others(roll, text, other_count)
  @batch.cast += line_count
}

// Adds the first of the new lines, which are long or in doubt.
simd fn Clerk.add_others(edit self, roll: Roll, text: [u8], other_count: Size) {
  simd512.enable()
  for i in 0..other_count {
    line = Int(@new_lines[i])
    start = @line_starts[line]
    count = @line_starts[line + 1] - start
    if is_plainly_valid(@codes, start, count) {
      @batch.valid.add_bytes(@codes, start, count, 1)
    } else {
      @read_doubtful(roll, text, start, count, @batch.cast + line + 1)
    }
  }
}

// Reads a line whose codes may not make a valid ballot. If any rank is odd, it goes back to the
// text.
fn Clerk.read_doubtful(edit self, roll: Roll, text: [u8], start: Size, count: Size, number: Size) {
  first_odd = @odd_ranks.get(@odd_ranks.partition_point(odd => odd.rank < start))
  if first_odd is some(Odd { rank, place }) and rank < start + count {
    from = (text[..place].find_last('\n') else -1) + 1
    @read_line(roll, text[from..].cut('\n').0, number)
    return
  }

  for code in @codes[start..start + count] {
    candidate = Int(code & ~ends_line) - 1
    if @last_ranked_on[candidate] == number { return @batch.reject(:repeated, number) }
    @last_ranked_on[candidate] = number
  }

  @batch.valid.add_bytes(@codes, start, count, 1)
}

// Packs the lines that are plainly valid and fit in a word. It moves the others to the front of
// `lines`, and returns their number.
simd fn pack_short(
  codes: [u8],
  starts: [u16],
  packing: Packing,
  edit lines: [u16],
  edit words: [u64],
  edit seen: Repeats,
) -> Size {
  require codes.size >= reach, starts.size >= room, words.size == lines.size

  simd512.enable()
  var packed = 0
  for i in 0..lines.size {
    line = lines[i]
    start = starts[line]
    count = starts[Int(line) + 1] -% start
    is_valid = is_plainly_valid(codes, start, count)
    seen.offer(codes, start, count, is_valid)
    words[packed] = packing.pack_bytes(codes, start, min(Int(count), packing.fields_per_word))
    lines[i - packed] = line
    packed += Int(is_valid & (count <= packing.fields_per_word))
  }

  lines.size - packed
}

// Returns true only if the codes make a valid ballot: each sets a bit of its own, and none is odd.
// With more than 31 candidates some share a bit, so a valid ballot may get false too.
inline fn is_plainly_valid(codes: [u8], at: u16, count: u16) -> Bool {
  require codes.size >= reach

  var seen = u32(0)
  for k in 0..32 {
    bit = u32(1) << (u32(codes[Int(at) + k]) & 31)
    seen |= if u32(k) < u32(count) { bit } else { 0 }
  }

  (seen >> 1).count_ones() == count
}
